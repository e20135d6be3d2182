// Why no room's bytes are disturbed by another room, by a move that's waiting or by a new slab.
part of store

spec fn Store.has_slabs_of(self, other: Store) -> Bool {
  @has_sizes_of(other) and @slabs == other.slabs and @has_queue_of(other)
}

spec fn Store.has_queue_of(self, other: Store) -> Bool {
  @queue == other.queue and @batch == other.batch
}

pub proof fn room_is_in_a_valid_store(store: Store, home: Home) {
  about store.has(home)

  require store.has(home)

  claim store.is_valid() and store.bytes_now(home).size == home.slots * store.tile_size
  claim home.slab < store.slabs.size
    and home.used_end(store.tile_size) <= store.slab(home.slab).size

  unfold store.has(home)
}

pub proof fn others_are_kept(store: Store, before: Store, was: Home, home: Home) {
  about store.keeps_others(before, was, home)

  require store.keeps_others(before, was, home)

  claim store.has_sizes_of(before) and store.is_valid() and store.has(home)

  unfold store.keeps_others(before, was, home)
}

pub proof fn keeping_adds_up(last: Store, middle: Store, first: Store, home: Home) {
  require last.keeps(middle, home), middle.keeps(first, home)
  claim last.keeps(first, home)

  unfold last.keeps(middle, home)
  unfold middle.keeps(first, home)
  unfold last.keeps(first, home)
}

pub proof fn changes_add_up(
  last: Store,
  middle: Store,
  first: Store,
  home: Home,
  between: Home,
  was: Home,
) {
  require last.keeps_others(middle, between, home), middle.keeps_others(first, was, between)
  claim last.keeps_others(first, was, home)

  unfold last.keeps_others(middle, between, home)
  unfold middle.keeps_others(first, was, between)
  prove every other: Home {
    if first.has(other) and other.is_apart(was, last.tile_size) {
      last.keeps(first, other) and other.is_apart(home, last.tile_size)
    }
  } by {
    unfold middle.keeps(first, other)
    prove middle.has(other) and other.is_apart(between, last.tile_size)
    keeping_adds_up(last, middle, first, other)
  }

  unfold last.keeps_others(first, was, home)
}

pub proof fn doing_nothing_keeps_all(store: Store) {
  require store.is_valid()
  claim store.keeps_all(store)

  prove every home: Home {
    if store.has(home) { store.keeps(store, home) }
  } by {
    unfold store.keeps(store, home)
  }
}

pub proof fn all_includes_others(store: Store, before: Store, home: Home) {
  require store.keeps_all(before), before.has(home)
  claim store.keeps_others(before, home, home) and store.view(home).follows(before.view(home))

  unfold store.keeps(before, home)
  unfold store.keeps_others(before, home, home)
}

proof fn slot_is_in_room(store: Store, home: Home, slot: Int) {
  require 0 <= slot < home.slots
  claim 0 <= slot * store.tile_size
    and home.start + slot * store.tile_size + store.tile_size <= home.used_end(store.tile_size)
}

proof fn shown_slot(store: Store, home: Home, slot: Int) {
  require 0 <= slot < home.slots
  claim store.view(home).tiles[slot] == store.tile(home, slot)
    and store.view(home).waiting[slot] == store.waiting(home, slot)

  unfold store.view(home)
}

proof fn shown_byte(store: Store, home: Home, slot: Int, at: Int) {
  require 0 <= at < store.tile_size
  claim store.tile(home, slot)[at]
    == store.settled(home.slab, home.start + slot * store.tile_size + at)

  unfold store.tile(home, slot)
}

proof fn own_move_stays_in_room(store: Store, home: Home, move: Move, limit: Int) {
  require store.is_own(home, move), store.cell_size * move.current.side() == store.tile_size
  require limit <= home.start or home.used_end(store.tile_size) <= limit
  claim move.stays_below(store.cell_size, limit)

  unfold move.stays_below(store.cell_size, limit)
  prove every pair in move.pairs {
    (pair.slot + 1) * store.tile_size <= home.slots * store.tile_size
  } by {
    slot_is_in_room(store, home, pair.slot)
  }
}

proof fn limit_can_rise(move: Move, cell_size: CellSize, limit: Int, higher: Int) {
  require move.start < limit <= higher, move.stays_below(cell_size, limit)
  claim move.stays_below(cell_size, higher)

  unfold move.stays_below(cell_size, limit)
  unfold move.stays_below(cell_size, higher)
}

proof fn outside_move_misses_room(store: Store, home: Home, move: Move, at: Int) {
  require store.is_outside(home, move), home.start <= at < home.end(store.tile_size)
  claim not move.touches(store.cell_size, at)

  unfold move.touches(store.cell_size, at)
  if move.start < home.start and move.touches(store.cell_size, at) {
    touched_byte_is_below(move, store.cell_size, home.start, at)
  }
}

// Only a room's own moves touch its bytes, and they only shuffle those of slots that are waiting.
proof fn moves_keep_to_room(store: Store, home: Home, moves: [Move], at: Int) {
  spec (size, from) = (store.tile_size, origin(moves, store.cell_size, at))

  require store.has(home), every move in moves { move.slab == home.slab and store.queue.has(move) }
  require home.start <= at, not home.is_shared or at < home.end(size)
  decreases moves.size

  claim if store.waits(home, (at - home.start) / size) {
    home.start <= from < home.used_end(size) and store.waits(home, (from - home.start) / size)
  } else {
    from == at
  }

  unfold store.has(home)
  unfold store.is_valid()
  prove if store.waits(home, (at - home.start) / size) { (at - home.start) / size < home.slots }
  quotient_bound(at - home.start, size, home.slots)
  if moves.last() is some(last) {
    spec next = last.source(store.cell_size, at)
    prove store.queue.has(last)
    move_stays_in_its_slots(last, store.cell_size, at)
    if last.touches(store.cell_size, at) {
      if store.is_outside(home, last) { outside_move_misses_room(store, home, last, at) }
      prove store.is_own(home, last) and store.cell_size * last.current.side() == size
      unfold last.touches(store.cell_size, at)
      unfold last.touches(store.cell_size, next)
      prove store.waits(home, (at - home.start) / size)
        and store.waits(home, (next - home.start) / size)
      quotient_bound(next - home.start, size, home.slots)
      prove home.start <= next < home.used_end(size)
    }

    moves_keep_to_room(store, home, moves[..moves.size - 1], next)
  }
}

proof fn byte_comes_from_room(store: Store, home: Home, slot: Int, at: Int) {
  spec (size, place) = (store.tile_size, home.start + slot * store.tile_size + at)
  spec from = origin(store.moves(home.slab), store.cell_size, place)

  require store.has(home),
    0 <= slot < (if home.is_shared { home.capacity } else { home.slots + 1 }),
    0 <= at < size

  claim if store.waits(home, slot) {
    home.start <= from < home.used_end(size) and store.waits(home, (from - home.start) / size)
  } else {
    from == place
  }

  claim store.waits(home, slot) == (store.waiting(home, slot) is not none)
  claim if store.waits(home, slot) { slot < home.slots }

  unfold store.has(home)
  index_splits(slot, at, size)
  scaling_keeps_order(slot, home.capacity, size)
  moves_keep_to_room(store, home, store.moves(home.slab), place)
}

// A room looks the same if each of its bytes will settle to the same value.
proof fn same_tiles(store: Store, home: Home, before: Store, was: Home) {
  require store.tile_size == before.tile_size, home.slots == was.slots
  require every at in 0..home.slots * store.tile_size {
    store.settled(home.slab, home.start + at) == before.settled(was.slab, was.start + at)
  }

  require every slot in 0..home.slots {
    store.waiting(home, slot) is none or store.waiting(home, slot) == before.waiting(was, slot)
  }

  claim store.view(home).follows(before.view(was))

  prove every slot in 0..home.slots { store.tile(home, slot) == before.tile(was, slot) } by {
    slot_is_in_room(store, home, slot)
    prove every at in 0..store.tile_size {
      store.tile(home, slot)[at] == before.tile(was, slot)[at]
    } by {
      shown_byte(store, home, slot, at)
      shown_byte(before, was, slot, at)
      prove store.settled(home.slab, home.start + (slot * store.tile_size + at))
        == before.settled(was.slab, was.start + (slot * store.tile_size + at))
    }
  }

  unfold store.view(home)
  unfold before.view(was)
}

proof fn used_byte_comes_from_room(store: Store, home: Home, at: Int) {
  spec from = origin(store.moves(home.slab), store.cell_size, home.start + at)

  require store.has(home), 0 <= at < home.slots * store.tile_size

  claim home.start <= from < home.used_end(store.tile_size)
  claim if store.is_still(home) { from == home.start + at }

  unfold store.has(home)
  quotient_bound(at, store.tile_size, home.slots)
  byte_comes_from_room(store, home, at / store.tile_size, at % store.tile_size)
}

// The general case of a change that's somewhere else.
proof fn untouched_room_is_kept(store: Store, before: Store, home: Home) {
  spec (now, was) = (store.slab(home.slab), before.slab(home.slab))

  require before.has(home), store.is_valid(), store.has_sizes_of(before), store.has_queue_of(before)
  require store.slabs.size >= before.slabs.size, now.size == was.size
  require every at in 0..now.size {
    now[at] == was[at] or (home.is_shared and not home.start <= at < home.end(store.tile_size))
  }

  require store.open is none
    or (store.open is some(open)
      and (open.number != home.slab
        or (home.is_shared and home.end(store.tile_size) <= open.taken)))

  claim store.keeps(before, home)

  unfold before.has(home)
  prove home.start <= home.used_end(store.tile_size)
    and (not home.is_shared or home.used_end(store.tile_size) <= home.end(store.tile_size))
  prove store.has_bytes(home)
  prove store.has(home) by { unfold store.has(home) }
  prove every at in 0..home.slots * store.tile_size {
    store.settled(home.slab, home.start + at) == before.settled(home.slab, home.start + at)
  } by {
    used_byte_comes_from_room(before, home, at)
  }

  same_tiles(store, home, before, home)
  unfold store.keeps(before, home)
}

// Whether only the bytes that a room has, or has set aside, are different.
pub spec fn Store.differs_only_in(self, before: Store, home: Home) -> Bool {
  (now, was) = (@slab(home.slab), before.slab(home.slab))
  @has_sizes_of(before)
    and @has_queue_of(before)
    and @open == before.open
    and @slabs.size == before.slabs.size
    and (every n in 0..@slabs.size { n == home.slab or @slabs[n] == before.slabs[n] })
    and (not home.is_shared
      or (now.size == was.size and every at in 0..now.size {
        now[at] == was[at] or home.start <= at < home.used_end(@tile_size)
      }))
}

proof fn change_in_room_keeps_others(store: Store, before: Store, was: Home, home: Home) {
  require before.has(was),
    store.differs_only_in(before, home),
    home == Home { ..was, slots: home.slots, capacity: home.capacity }
  require home.slots >= was.slots or before.is_still(was)
  require if home.is_shared {
    home.capacity == was.capacity and was.slots <= home.slots <= home.capacity
  } else {
    store.slab(home.slab).size == home.used_end(store.tile_size)
  }

  claim store.keeps_others(before, was, home)

  spec size = store.tile_size
  unfold before.has(was)
  unfold before.is_valid()
  scaling_keeps_order(was.slots, home.slots, size)
  scaling_keeps_order(home.slots, home.capacity, size)
  prove if store.open is some(open) { store.has_space(open) }
  prove store.is_valid() by { unfold store.is_valid() }
  prove store.has_bytes(home)
  prove store.has(home) by { unfold store.has(home) }
  prove every other: Home {
    if before.has(other) and other.is_apart(was, size) {
      store.keeps(before, other) and other.is_apart(home, size)
    }
  } by {
    unfold before.has(other)
    untouched_room_is_kept(store, before, other)
  }

  unfold store.keeps_others(before, was, home)
}

// A room in a slab of its own doesn't depend on its capacity, and no room depends on the totals.
proof fn own_slab_has_any_capacity(store: Store, was: Home, home: Home) {
  require store.has(was), not was.is_shared, home == Home { ..was, capacity: home.capacity }
  claim store.keeps_others(store, was, home) and store.view(home).follows(store.view(was))

  unfold store.has(was)
  change_in_room_keeps_others(store, store, was, home)
  same_tiles(store, home, store, was)
}

proof fn totals_dont_matter(store: Store, before: Store, home: Home) {
  require before.has(home), store.has_slabs_of(before), store.open == before.open
  claim store.keeps_others(before, home, home) and store.view(home).follows(before.view(home))

  unfold before.has(home)
  change_in_room_keeps_others(store, before, home, home)
  same_tiles(store, home, before, home)
}

// A slot that isn't waiting has its bytes where the view says.
pub proof fn ready_slot_has_its_bytes(store: Store, home: Home, slot: Int, at: Int) {
  require store.has(home), store.view(home).is_ready(slot), 0 <= at < store.tile_size
  claim store.bytes_now(home).get(slot * store.tile_size + at) == store.view(home).tiles[slot][at]

  unfold store.has(home)
  shown_slot(store, home, slot)
  shown_byte(store, home, slot, at)
  slot_is_in_room(store, home, slot)
  byte_comes_from_room(store, home, slot, at)
}

pub proof fn caught_up_slots_are_ready(store: Store, home: Home) {
  require store.is_caught_up()
  claim every waiting in store.view(home).waiting { waiting is none }

  unfold store.view(home)
}

// Writing to a slot that isn't waiting changes nothing else.
pub proof fn slot_is_written(store: Store, before: Store, home: Home, slot: Int) {
  spec (size, now, was) = (store.tile_size, store.bytes_now(home), before.bytes_now(home))

  require before.has(home), before.view(home).is_ready(slot), store.differs_only_in(before, home)
  require store.has_slab_size_of(before, home)
  require now.size == was.size,
    every at in 0..now.size { now[at] == was[at] or slot * size <= at < slot * size + size }

  claim store.keeps_others(before, home, home)
    and store.view(home).waiting == before.view(home).waiting
  claim every other in 0..home.slots {
    other == slot or store.view(home).tiles[other] == before.view(home).tiles[other]
  }

  unfold before.has(home)
  change_in_room_keeps_others(store, before, home, home)
  shown_slot(before, home, slot)
  byte_comes_from_room(before, home, slot, 0)
  prove every other in 0..home.slots {
    other == slot or store.tile(home, other) == before.tile(home, other)
  } by {
    slot_is_in_room(store, home, other)
    prove every at in 0..size { store.tile(home, other)[at] == before.tile(home, other)[at] } by {
      spec from = origin(before.moves(home.slab), before.cell_size, home.start + other * size + at)
        - home.start
      shown_byte(store, home, other, at)
      shown_byte(before, home, other, at)
      byte_comes_from_room(before, home, other, at)
      index_splits(other, at, size)
      prove 0 <= from < now.size and from / size != slot
      if slot * size <= from < slot * size + size {
        division_is_unique(from, size, slot, from - slot * size)
      }

      prove now[from] == was[from]
    }
  }

  unfold store.view(home)
  unfold before.view(home)
}

pub spec fn Store.has_slab_size_of(self, before: Store, home: Home) -> Bool {
  @slab(home.slab).size == before.slab(home.slab).size
}

proof fn slot_is_added(store: Store, before: Store, was: Home, home: Home) {
  spec (size, now, bytes) = (store.tile_size, store.slab(was.slab), before.slab(was.slab))

  require before.has(was),
    home == Home { ..was, slots: home.slots },
    home.slots == was.slots + 1,
    store.differs_only_in(before, home)
  require if was.is_shared {
    was.slots < was.capacity and now == bytes
  } else {
    now.size == bytes.size + size
      and now[..bytes.size] == bytes
      and are_zeros(now, bytes.size, now.size)
  }

  claim store.keeps_others(before, was, home)
    and store.view(home).follows(before.view(was).with_zeros(size))

  unfold before.has(was)
  change_in_room_keeps_others(store, before, was, home)
  scaling_keeps_order(was.slots, was.capacity, size)
  prove every slot in 0..was.slots { store.tile(home, slot) == before.tile(was, slot) } by {
    slot_is_in_room(store, was, slot)
    prove every at in 0..size { store.tile(home, slot)[at] == before.tile(was, slot)[at] } by {
      shown_byte(store, home, slot, at)
      shown_byte(before, was, slot, at)
      byte_comes_from_room(before, was, slot, at)
    }
  }

  prove every at in 0..size { store.tile(home, was.slots)[at] == 0 } by {
    shown_byte(store, home, was.slots, at)
    byte_comes_from_room(before, was, was.slots, at)
  }

  byte_comes_from_room(before, was, was.slots, 0)
  prove store.tile(home, was.slots) == range_list(0, size).map(_ => u8(0))
  prove every slot in 0..home.slots { store.waiting(home, slot) == before.waiting(was, slot) }
  unfold store.view(home)
  unfold before.view(was)
}

proof fn new_slab_keeps_all(store: Store, before: Store) {
  require before.is_valid(),
    store.has_sizes_of(before),
    store.has_queue_of(before),
    store.open == before.open
  require store.slabs.size == before.slabs.size + 1,
    store.slabs[..before.slabs.size] == before.slabs
  claim store.keeps_all(before) and store.moves(before.slabs.size) == []
  claim every home: Home {
    if home.slab == before.slabs.size
        and not home.is_shared
        and home.start == 0
        and store.slab(home.slab).size == home.used_end(store.tile_size) {
      store.has(home) and store.is_still(home)
    }
  } by {
    unfold store.has(home)
  }

  unfold before.is_valid()
  prove store.is_valid() by { unfold store.is_valid() }
  prove every home: Home {
    if before.has(home) { store.keeps(before, home) }
  } by {
    unfold before.has(home)
    untouched_room_is_kept(store, before, home)
  }
}

proof fn same_bytes_look_the_same(store: Store, home: Home, before: Store, was: Home) {
  require store.has(home), before.has(was), store.is_still(home), before.is_still(was)
  require store.has_sizes_of(before),
    home.slots == was.slots,
    store.bytes_now(home) == before.bytes_now(was)
  claim store.view(home).follows(before.view(was))

  prove every at in 0..home.slots * store.tile_size {
    store.settled(home.slab, home.start + at) == before.settled(was.slab, was.start + at)
  } by {
    used_byte_comes_from_room(store, home, at)
    used_byte_comes_from_room(before, was, at)
    prove store.bytes_now(home)[at] == before.bytes_now(was)[at]
  }

  same_tiles(store, home, before, was)
}

proof fn moving_keeps_others(store: Store, before: Store, home: Home, was: Home) {
  require store.keeps_all(before), store.has(home), home.slab == before.slabs.size
  claim store.keeps_others(before, was, home)

  unfold store.keeps_others(before, was, home)
}

proof fn slab_is_emptied(store: Store, before: Store, was: Home) {
  spec home = Home { ..was, slots: 0 }

  require before.has(was),
    before.is_still(was),
    not was.is_shared,
    store.differs_only_in(before, home),
    store.slab(was.slab).size == 0

  claim store.keeps_others(before, was, home)

  unfold before.has(was)
  change_in_room_keeps_others(store, before, was, home)
}

proof fn zeros_are_set_aside(
  store: Store,
  grown: Store,
  before: Store,
  fresh: OpenSlab,
  size: Int,
) {
  require before.is_valid(),
    grown.keeps_all(before),
    store.has_slabs_of(grown),
    grown.has_queue_of(before),
    size >= 0
  require grown.open == before.open
  require before.open == fresh
    or (fresh.number == before.slabs.size
      and fresh.taken == 0
      and grown.slabs.size == before.slabs.size + 1
      and are_zeros(grown.slab(fresh.number), 0, grown.slab(fresh.number).size))
  require store.open is some(open)
    and open.number == fresh.number
    and open.taken == fresh.taken + size <= grown.slab(fresh.number).size
    and open.taken <= open.mapped
  claim store.keeps_all(before) and store.is_set_aside(before, fresh.number, fresh.taken, size)

  unfold before.is_valid()
  unfold grown.is_valid()
  prove every move in store.queue {
    move.slab != fresh.number or store.stays_below(move, fresh.taken)
  }

  prove every move in store.queue {
    move.slab != fresh.number or store.stays_below(move, fresh.taken + size)
  } by {
    limit_can_rise(move, store.cell_size, fresh.taken, fresh.taken + size)
  }

  prove store.is_valid() by { unfold store.is_valid() }
  prove every other: Home {
    if before.has(other) {
      other.slab != fresh.number or (other.is_shared and other.end(store.tile_size) <= fresh.taken)
    }
  } by {
    unfold before.has(other)
  }

  prove every home: Home {
    if before.has(home) { store.keeps(before, home) }
  } by {
    unfold grown.keeps(before, home)
    untouched_room_is_kept(store, grown, home)
    keeping_adds_up(store, grown, before, home)
  }
}

proof fn room_moves_in(store: Store, aside: Store, before: Store, was: Home, home: Home) {
  spec size = store.tile_size

  require aside.keeps_all(before),
    aside.is_set_aside(before, home.slab, home.start, home.capacity * size)
  require home.is_shared, home.slots < home.capacity, store.differs_only_in(aside, home)

  claim store.keeps_others(before, was, home) and store.is_still(home)

  spec empty = Home { ..home, slots: 0 }
  unfold aside.is_valid()
  prove aside.has(empty) by { unfold aside.has(empty) }
  prove aside.keeps_others(before, was, empty) by { unfold aside.keeps_others(before, was, empty) }
  change_in_room_keeps_others(store, aside, empty, home)
  changes_add_up(store, aside, before, home, empty, was)
}

proof fn catching_up_keeps_all(store: Store, before: Store) {
  require before.is_valid(),
    store.has_sizes_of(before),
    store.open == before.open,
    store.is_caught_up()
  require have_run(store.slabs, before.slabs, before.queue, before.cell_size)
  claim store.keeps_all(before)

  unfold before.is_valid()
  if before.open is some(open) {
    spec moves = before.moves(open.number)
    prove every at in open.taken..store.slab(open.number).size {
      store.slab(open.number)[at] == 0
    } by {
      prove every move in moves { not move.touches(before.cell_size, at) } by {
        touched_byte_is_below(move, before.cell_size, open.taken, at)
      }

      moves_stay_in_their_slots(moves, before.cell_size, at)
    }

    prove store.has_space(open)
  }

  prove store.is_valid() by { unfold store.is_valid() }
  prove every home: Home {
    if before.has(home) { store.keeps(before, home) }
  } by {
    catching_up_keeps_room(store, before, home)
  }
}

proof fn catching_up_keeps_room(store: Store, before: Store, home: Home) {
  require before.has(home),
    store.is_valid(),
    store.has_sizes_of(before),
    store.open == before.open,
    store.is_caught_up()
  require have_run(store.slabs, before.slabs, before.queue, before.cell_size)
  claim store.keeps(before, home)

  spec (size, bytes) = (store.tile_size, store.slab(home.slab))
  unfold before.has(home)
  prove queue.has_run(bytes, before.slab(home.slab), before.moves(home.slab), before.cell_size)
  if home.is_shared {
    prove every at in home.used_end(size)..home.end(size) { bytes[at] == 0 } by {
      quotient_bound(at - home.start, size, home.slots)
      quotient_bound(at - home.start, size, home.capacity)
      byte_comes_from_room(before, home, (at - home.start) / size, (at - home.start) % size)
    }
  }

  prove store.has(home) by { unfold store.has(home) }
  prove store.moves(home.slab) == []
  same_tiles(store, home, before, home)
  unfold store.keeps(before, home)
}

spec fn Store.has_one_more_move(self, before: Store, move: Move) -> Bool {
  @has_sizes_of(before)
    and @slabs == before.slabs
    and @open == before.open
    and @batch == before.batch
    and @queue == before.queue + [move]
}

proof fn new_move_comes_last(store: Store, before: Store, move: Move, slab: Int, at: Int) {
  require store.has_one_more_move(before, move)
  claim store.settled(slab, at)
    == before.settled(slab, if slab == move.slab { move.source(store.cell_size, at) } else { at })

  if slab == move.slab {
    prove store.moves(slab) == before.moves(slab) + [move]
    prove store.moves(slab)[..before.moves(slab).size] == before.moves(slab)
  } else {
    prove store.moves(slab) == before.moves(slab)
  }
}

spec fn Store.is_queued(self, before: Store, was: Home, home: Home, move: Move) -> Bool {
  before.has(was)
    and @has_one_more_move(before, move)
    and home == Home { ..was, queued: home.queued }
    and move.slab == home.slab
    and @is_own(home, move)
    and can_exchange(move.pairs, move.current, move.target)
    and @cell_size * move.current.side() == @tile_size
}

proof fn queued_move_is_valid(store: Store, before: Store, was: Home, home: Home, move: Move) {
  require store.is_queued(before, was, home, move)
  claim store.has(home)

  spec (size, cell_size) = (store.tile_size, store.cell_size)
  unfold before.has(was)
  unfold before.is_valid()
  scaling_keeps_order(home.slots, home.capacity, size)
  scaling_keeps_order(0, home.capacity, size)
  own_move_stays_in_room(store, home, move, move.start)
  prove every other in before.queue {
    other.slab != move.slab
      or (move.stays_below(cell_size, other.start) and other.stays_below(cell_size, move.start))
  } by {
    own_move_stays_in_room(store, home, move, other.start)
    unfold other.stays_below(cell_size, move.start)
  }

  if store.open is some(open) {
    if open.number == move.slab { own_move_stays_in_room(store, home, move, open.taken) }
    prove store.has_space(open)
  }

  prove store.is_valid() by { unfold store.is_valid() }
  unfold store.has(home)
}

proof fn queued_move_keeps_room(
  store: Store,
  before: Store,
  was: Home,
  home: Home,
  move: Move,
  other: Home,
) {
  require store.is_queued(before, was, home, move),
    store.is_valid(),
    before.has(other),
    other.is_apart(was, store.tile_size)
  claim store.keeps(before, other)

  spec size = store.tile_size
  unfold before.has(was)
  unfold before.has(other)
  if other.slab == move.slab {
    scaling_keeps_order(home.slots, home.capacity, size)
    scaling_keeps_order(0, home.capacity, size)
    scaling_keeps_order(0, other.capacity, size)
    own_move_stays_in_room(store, home, move, other.start)
    prove store.is_outside(other, move)
  }

  prove store.has(other) by { unfold store.has(other) }
  prove every at in 0..other.slots * size {
    store.settled(other.slab, other.start + at) == before.settled(other.slab, other.start + at)
  } by {
    new_move_comes_last(store, before, move, other.slab, other.start + at)
    if other.slab == move.slab {
      outside_move_misses_room(store, other, move, other.start + at)
      move_stays_in_its_slots(move, store.cell_size, other.start + at)
    }
  }

  prove every slot in 0..other.slots { store.waits(other, slot) == before.waits(other, slot) }
  same_tiles(store, other, before, other)
  unfold store.keeps(before, other)
}

proof fn queued_move_shows(
  store: Store,
  before: Store,
  was: Home,
  home: Home,
  move: Move,
  slot: Int,
  at: Int,
) {
  spec size = store.cell_size * move.current.side()
  spec from = source_of(move.pairs, move.current, move.target, store.cell_size, slot * size + at)

  require store.is_queued(before, was, home, move), 0 <= slot < home.slots, 0 <= at < size

  claim before.view(was).tiles.get(from / size) is some(tile)
    and tile.get(from % size) == store.view(home).tiles[slot][at]

  index_splits(slot, at, size)
  exchange_stays_in_its_slots(
    move.pairs,
    move.current,
    move.target,
    store.cell_size,
    slot * size + at,
  )
  prove 0 <= from and from / size < home.slots
  shown_slot(store, home, slot)
  shown_byte(store, home, slot, at)
  shown_slot(before, was, from / size)
  shown_byte(before, was, from / size, from % size)
  new_move_comes_last(store, before, move, home.slab, home.start + slot * size + at)
  unfold move.source(store.cell_size, home.start + slot * size + at)
}

proof fn move_is_queued(
  store: Store,
  before: Store,
  was: Home,
  home: Home,
  patch: Area,
  move: Move,
) {
  require store.is_queued(before, was, home, move)
  require home.queued is some((_, area))
    and area.holds(patch)
    and (was.queued is none
      or (was.queued is some((batch, earlier)) and (batch != before.batch or area.holds(earlier))))
  claim store.keeps_others(before, was, home)
  claim store.view(home)
    .is_exchanged(before.view(was), patch, move.pairs, move.current, move.target, store.cell_size)

  spec (size, now, then) =
    (store.cell_size * move.current.side(), store.view(home), before.view(was))
  queued_move_is_valid(store, before, was, home, move)
  prove every other: Home {
    if before.has(other) and other.is_apart(was, store.tile_size) { store.keeps(before, other) }
  } by {
    queued_move_keeps_room(store, before, was, home, move, other)
  }

  unfold store.keeps_others(before, was, home)
  prove every slot in 0..home.slots {
    every at in 0..size {
      from = source_of(move.pairs, move.current, move.target, store.cell_size, slot * size + at)
      then.tiles.get(from / size) is some(tile) and tile.get(from % size) == now.tiles[slot][at]
    }
  } by {
    queued_move_shows(store, before, was, home, move, slot, at)
  }

  prove every slot in 0..home.slots {
    if now.waiting[slot] is some(area) {
      area.holds(patch)
        and (has_slot(move.pairs, slot)
          or (then.waiting[slot] is some(earlier) and area.holds(earlier)))
    }
  } by {
    shown_slot(store, home, slot)
    shown_slot(before, was, slot)
    unfold before.has(was)
    prove has_slot(move.pairs, slot) or before.waits(was, slot)
  }
}

pub proof fn following_is_alike(view: View, before: View, tile_size: Int) {
  require tile_size > 0, view.follows(before) or view.follows(before.with_zeros(tile_size))
  claim view.is_like(before)

  prove every slot: Int {
    view.waits_for(slot) is none or view.waits_for(slot) == before.waits_for(slot)
  } by {
    unfold view.waits_for(slot)
    unfold before.waits_for(slot)
  }

  prove every slot: Int {
    every at: Int { view.byte(slot, at) == before.byte(slot, at) }
  } by {
    unfold view.byte(slot, at)
    unfold before.byte(slot, at)
  }
}

pub proof fn ready_byte_is_there(store: Store, home: Home, slot: Int, at: Int) {
  require store.has(home),
    0 <= slot < home.slots,
    store.view(home).waits_for(slot) is none,
    0 <= at < store.tile_size
  claim store.bytes_now(home).get(slot * store.tile_size + at) == store.view(home).byte(slot, at)

  unfold store.view(home).waits_for(slot)
  unfold store.view(home).byte(slot, at)
  ready_slot_has_its_bytes(store, home, slot, at)
}

pub proof fn only_that_slot_changes(store: Store, before: Store, home: Home, slot: Int) {
  spec (size, now, was) = (store.tile_size, store.bytes_now(home), before.bytes_now(home))
  spec (view, earlier) = (store.view(home), before.view(home))

  require before.has(home), 0 <= slot < home.slots, earlier.waits_for(slot) is none
  require store.differs_only_in(before, home), store.has_slab_size_of(before, home)
  require now.size == was.size,
    every at in 0..now.size { now[at] == was[at] or slot * size <= at < slot * size + size }

  claim store.keeps_others(before, home, home) and view.waits_less(earlier)
  claim every other: Int { other == slot or view.has_slot_of(earlier, other) }

  unfold earlier.waits_for(slot)
  slot_is_written(store, before, home, slot)
  prove every other: Int { view.waits_for(other) == earlier.waits_for(other) } by {
    unfold view.waits_for(other)
    unfold earlier.waits_for(other)
  }

  prove every other: Int {
    every at: Int {
      other == slot or view.byte(other, at) == earlier.byte(other, at)
    }
  } by {
    unfold view.byte(other, at)
    unfold earlier.byte(other, at)
  }
}

pub proof fn doing_nothing_keeps_others(store: Store, home: Home) {
  require store.has(home)
  claim store.keeps_others(store, home, home)

  doing_nothing_keeps_all(store)
  all_includes_others(store, store, home)
}

pub proof fn waiting_slots_are_listed(view: View) {
  claim every slot: Int {
    view.waits_for(slot) is none
      or (0 <= slot < view.waiting.size and view.waits_for(slot) == view.waiting[slot])
  } by {
    unfold view.waits_for(slot)
  }
}
