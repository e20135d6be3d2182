// Why no room's bytes are disturbed by another room, by a move that's waiting or by a new slab.
part of store

spec fn Store.has_slabs_of(self, other: Store) -> Bool {
  @has_sizes_of(other) and @slabs == other.slabs and @has_queue_of(other)
}

spec fn Store.has_queue_of(self, other: Store) -> Bool {
  @queue == other.queue and @batch == other.batch
}

pub proof fn held_slot_is_in_room(room: Room, slot: Int) {
  about room.holds(slot)

  require room.holds(slot)

  claim 0 <= slot < room.size()
}

pub proof fn room_is_in_a_valid_store(store: Store, home: Home) {
  about store.has(home)

  require store.has(home)

  claim store.is_valid() and store.bytes_now(home).size == home.slots * store.tile_size
  claim home.slab < store.slabs.size
    and home.used_end(store.tile_size) <= store.slab(home.slab).size
}

pub proof fn others_are_kept(store: Store, before: Store, was: Home, home: Home) {
  about store.keeps_others(before, was, home)

  require store.keeps_others(before, was, home)

  claim store.has_sizes_of(before) and store.is_valid() and store.has(home)
}

pub proof fn changes_add_up(
  last: Store,
  middle: Store,
  first: Store,
  home: Home,
  between: Home,
  was: Home,
) {
  require last.keeps_others(middle, between, home), middle.keeps_others(first, was, between)
  claim last.keeps_others(first, was, home)
}

pub proof fn doing_nothing_keeps_all(store: Store) {
  require store.is_valid()
  claim store.keeps_all(store)
}

pub proof fn all_includes_others(store: Store, before: Store, home: Home) {
  require store.keeps_all(before), before.has(home)
  claim store.keeps_others(before, home, home) and store.view(home).follows(before.view(home))
}

proof fn shown_slot(store: Store, home: Home, slot: Int) {
  require 0 <= slot < home.slots
  claim store.view(home).tiles[slot] == store.tile(home, slot)
    and store.view(home).waiting[slot] == store.waiting(home, slot)
}

proof fn shown_byte(store: Store, home: Home, slot: Int, at: Int) {
  require 0 <= at < store.tile_size
  claim store.tile(home, slot)[at]
    == store.settled(home.slab, home.start + slot * store.tile_size + at)
}

proof fn own_move_stays_in_room(store: Store, home: Home, move: Move, limit: Int) {
  require store.is_own(home, move), store.cell_size * move.current.side() == store.tile_size
  require limit <= home.start or home.used_end(store.tile_size) <= limit
  claim move.stays_below(store.cell_size, limit)
}

proof fn outside_move_misses_room(store: Store, home: Home, move: Move, at: Int) {
  require store.is_outside(home, move), home.start <= at < home.end(store.tile_size)
  claim not move.touches(store.cell_size, at)
}

// Only a room's own moves touch its bytes, and they only shuffle those of slots that are waiting.
proof fn moves_keep_to_room(store: Store, home: Home, moves: [Move], at: Int) {
  spec (size, from) = (store.tile_size, origin(moves, store.cell_size, at))

  require store.has(home), every move in moves { move.slab == home.slab and store.queue.has(move) }
  require home.start <= at, not home.is_shared or at < home.end(size)
  decreases moves.size

  claim if store.waits(home, (at - home.start) / size) {
    home.start <= from < home.used_end(size) and store.waits(home, (from - home.start) / size)
  } else {
    from == at
  }

  if moves.last() is some(last) {
    spec next = last.source(store.cell_size, at)
    move_stays_in_its_slots(last, store.cell_size, at)
    if last.touches(store.cell_size, at) {
      prove store.is_own(home, last) and store.cell_size * last.current.side() == size
    }

    moves_keep_to_room(store, home, moves[..moves.size - 1], next)
  }
}

proof fn byte_comes_from_room(store: Store, home: Home, slot: Int, at: Int) {
  spec (size, place) = (store.tile_size, home.start + slot * store.tile_size + at)
  spec from = origin(store.moves(home.slab), store.cell_size, place)

  require store.has(home),
    0 <= slot < (if home.is_shared { home.capacity } else { home.slots + 1 }),
    0 <= at < size

  claim if store.waits(home, slot) {
    home.start <= from < home.used_end(size) and store.waits(home, (from - home.start) / size)
  } else {
    from == place
  }

  claim store.waits(home, slot) == (store.waiting(home, slot) is not none)
  claim if store.waits(home, slot) { slot < home.slots }

  moves_keep_to_room(store, home, store.moves(home.slab), place)
}

// A room looks the same if each of its bytes will settle to the same value.
proof fn same_tiles(store: Store, home: Home, before: Store, was: Home) {
  require store.tile_size == before.tile_size, home.slots == was.slots
  require every at in 0..home.slots * store.tile_size {
    store.settled(home.slab, home.start + at) == before.settled(was.slab, was.start + at)
  }

  require every slot in 0..home.slots {
    store.waiting(home, slot) is none or store.waiting(home, slot) == before.waiting(was, slot)
  }

  claim store.view(home).follows(before.view(was))

  prove every slot in 0..home.slots { store.tile(home, slot) == before.tile(was, slot) }
}

proof fn used_byte_comes_from_room(store: Store, home: Home, at: Int) {
  spec from = origin(store.moves(home.slab), store.cell_size, home.start + at)

  require store.has(home), 0 <= at < home.slots * store.tile_size

  claim home.start <= from < home.used_end(store.tile_size)
  claim if store.is_still(home) { from == home.start + at }

  byte_comes_from_room(store, home, at / store.tile_size, at % store.tile_size)
}

// The general case of a change that's somewhere else.
proof fn untouched_room_is_kept(store: Store, before: Store, home: Home) {
  spec (now, was) = (store.slab(home.slab), before.slab(home.slab))

  require before.has(home), store.is_valid(), store.has_sizes_of(before), store.has_queue_of(before)
  require store.slabs.size >= before.slabs.size
  require if home.is_shared { home.end(store.tile_size) <= now.size } else { now.size == was.size }
  require every at in 0..min(now.size, was.size) {
    now[at] == was[at] or (home.is_shared and not home.start <= at < home.end(store.tile_size))
  }

  require store.open is none
    or (store.open is some(open)
      and (open.number != home.slab
        or (home.is_shared and home.end(store.tile_size) <= open.taken)))

  claim store.keeps(before, home)

  prove every at in 0..home.slots * store.tile_size {
    store.settled(home.slab, home.start + at) == before.settled(home.slab, home.start + at)
  } by {
    used_byte_comes_from_room(before, home, at)
  }

  same_tiles(store, home, before, home)
}

// The open slab may grow or shrink, beyond what has been taken of it.
proof fn spare_end_doesnt_matter(store: Store, before: Store, open: OpenSlab) {
  spec (now, was) = (store.slab(open.number), before.slab(open.number))

  require before.is_valid(),
    before.open == open,
    store.has_sizes_of(before),
    store.has_queue_of(before)
  require store.slabs.size == before.slabs.size,
    every n in 0..store.slabs.size { n == open.number or store.slabs[n] == before.slabs[n] }
  require open.taken <= now.size,
    every at in 0..now.size {
      now[at] == if at < was.size { was[at] } else { 0 }
    }

  require store.open is none
    or (store.open is some(next)
      and next.number == open.number
      and open.taken <= next.taken <= min(next.mapped, now.size))

  claim store.keeps_all(before)

  prove store.is_valid()
  prove every home: Home {
    if before.has(home) { store.keeps(before, home) }
  } by {
    untouched_room_is_kept(store, before, home)
  }
}

// Whether only the bytes that a room has, or has set aside, are different.
pub spec fn Store.differs_only_in(self, before: Store, home: Home) -> Bool {
  (now, was) = (@slab(home.slab), before.slab(home.slab))
  @has_sizes_of(before)
    and @has_queue_of(before)
    and @open == before.open
    and @slabs.size == before.slabs.size
    and (every n in 0..@slabs.size { n == home.slab or @slabs[n] == before.slabs[n] })
    and (not home.is_shared
      or (now.size == was.size and every at in 0..now.size {
        now[at] == was[at] or home.start <= at < home.used_end(@tile_size)
      }))
}

proof fn change_in_room_keeps_others(store: Store, before: Store, was: Home, home: Home) {
  require before.has(was),
    store.differs_only_in(before, home),
    home == Home { ..was, slots: home.slots, capacity: home.capacity }
  require home.slots >= was.slots or before.is_still(was)
  require if home.is_shared {
    home.capacity == was.capacity and was.slots <= home.slots <= home.capacity
  } else {
    store.slab(home.slab).size == home.used_end(store.tile_size)
  }

  claim store.keeps_others(before, was, home)

  spec size = store.tile_size
  scaling_keeps_order(was.slots, home.slots, size)
  scaling_keeps_order(home.slots, home.capacity, size)
  prove store.is_valid()
  prove every other: Home {
    if before.has(other) and other.is_apart(was, size) {
      store.keeps(before, other) and other.is_apart(home, size)
    }
  } by {
    untouched_room_is_kept(store, before, other)
  }
}

proof fn totals_dont_matter(store: Store, before: Store, home: Home) {
  require before.has(home), store.has_slabs_of(before), store.open == before.open
  claim store.keeps_others(before, home, home) and store.view(home).follows(before.view(home))
}

// A slot that isn't waiting has its bytes where the view says.
pub proof fn ready_slot_has_its_bytes(store: Store, home: Home, slot: Int, at: Int) {
  require store.has(home), store.view(home).is_ready(slot), 0 <= at < store.tile_size
  claim store.bytes_now(home).get(slot * store.tile_size + at) == store.view(home).tiles[slot][at]

  shown_slot(store, home, slot)
  byte_comes_from_room(store, home, slot, at)
}

// Writing to a slot that isn't waiting changes nothing else.
pub proof fn slot_is_written(store: Store, before: Store, home: Home, slot: Int) {
  spec (size, now, was) = (store.tile_size, store.bytes_now(home), before.bytes_now(home))

  require before.has(home), before.view(home).is_ready(slot), store.differs_only_in(before, home)
  require store.has_slab_size_of(before, home)
  require now.size == was.size,
    every at in 0..now.size { now[at] == was[at] or slot * size <= at < slot * size + size }

  claim store.keeps_others(before, home, home)
    and store.view(home).waiting == before.view(home).waiting
  claim every other in 0..home.slots {
    other == slot or store.view(home).tiles[other] == before.view(home).tiles[other]
  }

  change_in_room_keeps_others(store, before, home, home)
  shown_slot(before, home, slot)
  byte_comes_from_room(before, home, slot, 0)
  prove every other in 0..home.slots {
    other == slot or store.tile(home, other) == before.tile(home, other)
  } by {
    prove every at in 0..size { store.tile(home, other)[at] == before.tile(home, other)[at] } by {
      shown_byte(before, home, other, at)
    }
  }
}

pub spec fn Store.has_slab_size_of(self, before: Store, home: Home) -> Bool {
  @slab(home.slab).size == before.slab(home.slab).size
}

proof fn slot_is_added(store: Store, before: Store, was: Home, home: Home) {
  spec (size, now, bytes) = (store.tile_size, store.slab(was.slab), before.slab(was.slab))

  require before.has(was),
    home == Home { ..was, slots: home.slots },
    home.slots == was.slots + 1,
    store.differs_only_in(before, home)
  require if was.is_shared {
    was.slots < was.capacity and now == bytes
  } else {
    now.size == bytes.size + size
      and now[..bytes.size] == bytes
      and are_zeros(now, bytes.size, now.size)
  }

  claim store.keeps_others(before, was, home)
    and store.view(home).follows(before.view(was).with_zeros(size))

  change_in_room_keeps_others(store, before, was, home)
  prove every slot in 0..was.slots { store.tile(home, slot) == before.tile(was, slot) }

  prove every at in 0..size { store.tile(home, was.slots)[at] == 0 } by {
    byte_comes_from_room(before, was, was.slots, at)
  }

  byte_comes_from_room(before, was, was.slots, 0)
}

proof fn same_bytes_look_the_same(store: Store, home: Home, before: Store, was: Home) {
  require store.has(home), before.has(was), store.is_still(home), before.is_still(was)
  require store.has_sizes_of(before),
    home.slots == was.slots,
    store.bytes_now(home) == before.bytes_now(was)
  claim store.view(home).follows(before.view(was))

  prove every at in 0..home.slots * store.tile_size {
    store.settled(home.slab, home.start + at) == before.settled(was.slab, was.start + at)
  } by {
    used_byte_comes_from_room(store, home, at)
  }

  same_tiles(store, home, before, was)
}

proof fn slab_is_emptied(store: Store, before: Store, was: Home) {
  spec home = Home { ..was, slots: 0 }

  require before.has(was),
    before.is_still(was),
    not was.is_shared,
    store.differs_only_in(before, home),
    store.slab(was.slab).size == 0

  claim store.keeps_others(before, was, home)

  change_in_room_keeps_others(store, before, was, home)
}

proof fn room_moves_in(store: Store, aside: Store, before: Store, was: Home, home: Home) {
  spec size = store.tile_size

  require aside.keeps_all(before),
    aside.is_set_aside(before, home.slab, home.start, home.capacity * size)
  require home.is_shared, home.slots < home.capacity, store.differs_only_in(aside, home)

  claim store.keeps_others(before, was, home) and store.is_still(home)

  spec empty = Home { ..home, slots: 0 }
  change_in_room_keeps_others(store, aside, empty, home)
  changes_add_up(store, aside, before, home, empty, was)
}

proof fn catching_up_keeps_all(store: Store, before: Store) {
  require before.is_valid(),
    store.has_sizes_of(before),
    store.open == before.open,
    store.is_caught_up()
  require have_run(store.slabs, before.slabs, before.queue, before.cell_size)
  claim store.keeps_all(before)

  if before.open is some(open) {
    spec moves = before.moves(open.number)
    prove every at in open.taken..store.slab(open.number).size {
      store.slab(open.number)[at] == 0
    } by {
      prove every move in moves { not move.touches(before.cell_size, at) } by {
        touched_byte_is_below(move, before.cell_size, open.taken, at)
      }

      moves_stay_in_their_slots(moves, before.cell_size, at)
    }
  }

  prove every home: Home {
    if before.has(home) { store.keeps(before, home) }
  } by {
    catching_up_keeps_room(store, before, home)
  }
}

proof fn catching_up_keeps_room(store: Store, before: Store, home: Home) {
  require before.has(home),
    store.is_valid(),
    store.has_sizes_of(before),
    store.open == before.open,
    store.is_caught_up()
  require have_run(store.slabs, before.slabs, before.queue, before.cell_size)
  claim store.keeps(before, home)

  spec (size, bytes) = (store.tile_size, store.slab(home.slab))
  if home.is_shared {
    prove every at in home.used_end(size)..home.end(size) { bytes[at] == 0 } by {
      byte_comes_from_room(before, home, (at - home.start) / size, (at - home.start) % size)
    }
  }

  same_tiles(store, home, before, home)
}

spec fn Store.has_one_more_move(self, before: Store, move: Move) -> Bool {
  @has_sizes_of(before)
    and @slabs == before.slabs
    and @open == before.open
    and @batch == before.batch
    and @queue == before.queue + [move]
}

proof fn new_move_comes_last(store: Store, before: Store, move: Move, slab: Int, at: Int) {
  require store.has_one_more_move(before, move)
  claim store.settled(slab, at)
    == before.settled(slab, if slab == move.slab { move.source(store.cell_size, at) } else { at })
}

spec fn Store.is_queued(self, before: Store, was: Home, home: Home, move: Move) -> Bool {
  before.has(was)
    and @has_one_more_move(before, move)
    and home == Home { ..was, queued: home.queued }
    and move.slab == home.slab
    and @is_own(home, move)
    and can_exchange(move.pairs, move.current, move.target)
    and @cell_size * move.current.side() == @tile_size
}

proof fn queued_move_is_valid(store: Store, before: Store, was: Home, home: Home, move: Move) {
  require store.is_queued(before, was, home, move)
  claim store.has(home)

  spec cell_size = store.cell_size
  own_move_stays_in_room(store, home, move, move.start)
  prove every other in before.queue {
    other.slab != move.slab
      or (move.stays_below(cell_size, other.start) and other.stays_below(cell_size, move.start))
  }

  if store.open is some(open) {
    if open.number == move.slab { own_move_stays_in_room(store, home, move, open.taken) }
  }
}

proof fn queued_move_keeps_room(
  store: Store,
  before: Store,
  was: Home,
  home: Home,
  move: Move,
  other: Home,
) {
  require store.is_queued(before, was, home, move),
    store.is_valid(),
    before.has(other),
    other.is_apart(was, store.tile_size)
  claim store.keeps(before, other)

  spec size = store.tile_size
  if other.slab == move.slab { prove store.is_outside(other, move) }

  prove store.has(other)
  prove every at in 0..other.slots * size {
    store.settled(other.slab, other.start + at) == before.settled(other.slab, other.start + at)
  } by {
    if other.slab == move.slab {
      outside_move_misses_room(store, other, move, other.start + at)
      move_stays_in_its_slots(move, store.cell_size, other.start + at)
    }
  }

  same_tiles(store, other, before, other)
}

proof fn queued_move_shows(
  store: Store,
  before: Store,
  was: Home,
  home: Home,
  move: Move,
  slot: Int,
  at: Int,
) {
  spec size = store.cell_size * move.current.side()
  spec from = source_of(move.pairs, move.current, move.target, store.cell_size, slot * size + at)

  require store.is_queued(before, was, home, move), 0 <= slot < home.slots, 0 <= at < size

  claim before.view(was).tiles.get(from / size) is some(tile)
    and tile.get(from % size) == store.view(home).tiles[slot][at]

  exchange_stays_in_its_slots(
    move.pairs,
    move.current,
    move.target,
    store.cell_size,
    slot * size + at,
  )
  shown_slot(store, home, slot)
  shown_byte(store, home, slot, at)
  shown_slot(before, was, from / size)
  shown_byte(before, was, from / size, from % size)
  new_move_comes_last(store, before, move, home.slab, home.start + slot * size + at)
}

proof fn move_is_queued(
  store: Store,
  before: Store,
  was: Home,
  home: Home,
  patch: Area,
  move: Move,
) {
  require store.is_queued(before, was, home, move)
  require home.queued is some((_, area))
    and area.holds(patch)
    and (was.queued is none
      or (was.queued is some((batch, earlier)) and (batch != before.batch or area.holds(earlier))))
  claim store.keeps_others(before, was, home)
  claim store.view(home)
    .is_exchanged(before.view(was), patch, move.pairs, move.current, move.target, store.cell_size)

  spec (size, now, then) =
    (store.cell_size * move.current.side(), store.view(home), before.view(was))
  queued_move_is_valid(store, before, was, home, move)
  prove every other: Home {
    if before.has(other) and other.is_apart(was, store.tile_size) { store.keeps(before, other) }
  } by {
    queued_move_keeps_room(store, before, was, home, move, other)
  }

  prove every slot in 0..home.slots {
    every at in 0..size {
      from = source_of(move.pairs, move.current, move.target, store.cell_size, slot * size + at)
      then.tiles.get(from / size) is some(tile) and tile.get(from % size) == now.tiles[slot][at]
    }
  } by {
    queued_move_shows(store, before, was, home, move, slot, at)
  }

  prove every slot in 0..home.slots {
    if now.waiting[slot] is some(area) {
      area.holds(patch)
        and (has_slot(move.pairs, slot)
          or (then.waiting[slot] is some(earlier) and area.holds(earlier)))
    }
  } by {
    shown_slot(store, home, slot)
    shown_slot(before, was, slot)
  }
}

pub proof fn following_is_alike(view: View, before: View, tile_size: Int) {
  require tile_size > 0, view.follows(before) or view.follows(before.with_zeros(tile_size))
  claim view.is_like(before)
}

pub proof fn ready_byte_is_there(store: Store, home: Home, slot: Int, at: Int) {
  require store.has(home),
    0 <= slot < home.slots,
    store.view(home).waits_for(slot) is none,
    0 <= at < store.tile_size
  claim store.bytes_now(home).get(slot * store.tile_size + at) == store.view(home).byte(slot, at)

  ready_slot_has_its_bytes(store, home, slot, at)
}

proof fn still_room_has_its_bytes(store: Store, home: Home) {
  spec (size, view) = (store.tile_size, store.view(home))

  require store.has(home), store.is_still(home)

  claim every waiting in view.waiting { waiting is none }
  claim every at in 0..home.slots * size {
    store.bytes_now(home)[at] == view.byte_at(at, size)
  } by {
    ready_byte_is_there(store, home, at / size, at % size)
  }
}

pub proof fn only_that_slot_changes(store: Store, before: Store, home: Home, slot: Int) {
  spec (size, now, was) = (store.tile_size, store.bytes_now(home), before.bytes_now(home))
  spec (view, earlier) = (store.view(home), before.view(home))

  require before.has(home), 0 <= slot < home.slots, earlier.waits_for(slot) is none
  require store.differs_only_in(before, home), store.has_slab_size_of(before, home)
  require now.size == was.size,
    every at in 0..now.size { now[at] == was[at] or slot * size <= at < slot * size + size }

  claim store.keeps_others(before, home, home) and view.waits_less(earlier)
  claim every other: Int { other == slot or view.has_slot_of(earlier, other) }

  slot_is_written(store, before, home, slot)
}

pub proof fn doing_nothing_keeps_others(store: Store, home: Home) {
  require store.has(home)
  claim store.keeps_others(store, home, home)
}
