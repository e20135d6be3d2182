// What the claims about the store mean. Nothing here runs.
part of store

// Whether a slot holds a block.
pub spec fn Room.holds(self, slot: Int) -> Bool {
  opaque
  0 <= slot < @blocks.size and not @spare.any(spare => spare == slot)
}

pub spec fn Room.size(self) -> Int { @blocks.size }

// No slot is spare twice over.
pub spec fn Room.is_valid(self) -> Bool {
  opaque
  (every slot in @spare { slot < @blocks.size }) and every j in 0..@spare.size {
    every i in 0..j { @spare[i] != @spare[j] }
  }
}

// All that the store needs to know of a room, to find its bytes.
pub spec data Home {
  slab: Size,
  start: Size,
  capacity: Size,
  is_shared: Bool,
  slots: Size,
  queued: (Int, Area)?,
}

pub spec fn Room.home(self) -> Home {
  Home {
    slab: @slab,
    start: @start,
    capacity: @capacity,
    is_shared: @is_in_shared_slab,
    slots: @blocks.size,
    queued: @queued,
  }
}

// Whether two rooms have no bytes in common, even among those that they've set aside.
pub spec fn Home.is_apart(self, other: Home, tile_size: Int) -> Bool {
  @slab != other.slab
    or (@is_shared
      and other.is_shared
      and (@end(tile_size) <= other.start or other.end(tile_size) <= @start))
}

// What a room has in each slot, as it will be once the waiting moves have been made. For a slot
// that one of them touches, `waiting` has the area that makes the store catch up.
pub spec data View { tiles: List<List<u8>>, waiting: List<Area?> }

// A slot that the room doesn't have yet counts as zeros.
pub spec fn View.byte(self, slot: Int, at: Int) -> u8 {
  opaque
  tile = @tiles.get(slot) else return 0
  tile.get(at) else 0
}

// The same, counting from the first slot's start.
pub spec fn View.byte_at(self, at: Int, tile_size: Int) -> u8 {
  if tile_size > 0 { @byte(at / tile_size, at % tile_size) } else { 0 }
}

pub spec fn View.waits_for(self, slot: Int) -> Area? {
  opaque
  @waiting.get(slot) else none
}

// Whether no slot is waiting for a move that may be in this area.
pub spec fn View.is_ready_for(self, area: Area) -> Bool {
  every slot: Int {
    if @waits_for(slot) is some(queued) { not area.meets(queued) }
  }
}

// Whether no slot has begun to wait.
pub spec fn View.waits_less(self, before: View) -> Bool {
  every slot: Int {
    @waits_for(slot) is none or @waits_for(slot) == before.waits_for(slot)
  }
}

pub spec fn View.has_slot_of(self, other: View, slot: Int) -> Bool {
  every at: Int { @byte(slot, at) == other.byte(slot, at) }
}

// Whether it has the same bytes, though it may have more slots of zeros.
pub spec fn View.is_like(self, before: View) -> Bool {
  @waits_less(before) and every slot: Int { @has_slot_of(before, slot) }
}

pub spec fn View.is_ready(self, slot: Int) -> Bool { @waiting.get(slot) is some(none) }

// Whether nothing has changed, except that some moves may have been made.
pub spec fn View.follows(self, before: View) -> Bool {
  @tiles == before.tiles
    and @waiting.size == before.waiting.size
    and every slot in 0..@waiting.size {
      @waiting[slot] is none or @waiting[slot] == before.waiting[slot]
    }
}

pub spec fn View.with_zeros(self, tile_size: Int) -> View {
  View { tiles: @tiles + [range_list(0, tile_size).map(_ => u8(0))], waiting: @waiting + [none] }
}

pub spec fn Store.view(self, home: Home) -> View {
  opaque

  claim result.tiles.size == home.slots and result.waiting.size == home.slots
  claim every tile in result.tiles { tile.size == @tile_size }

  View {
    tiles: range_list(0, home.slots).map(slot => @tile(home, slot)),
    waiting: range_list(0, home.slots).map(slot => @waiting(home, slot)),
  }
}

// A room's bytes as they are now.
pub spec fn Store.bytes_now(self, home: Home) -> [u8] {
  @slab(home.slab).slice(home.start, home.start + home.slots * @tile_size) else []
}

pub spec fn Store.suits(self, shape: Shape) -> Bool {
  @tile_cells == shape.side() and @tile_size == @cell_size * shape.side()
}

pub spec fn Store.has_sizes_of(self, other: Store) -> Bool {
  @cell_size == other.cell_size
    and @tile_size == other.tile_size
    and @tile_cells == other.tile_cells
}

// Whether a room that was at `was` is now at `home`, and every other room is as it was, and still
// apart from it.
pub spec fn Store.keeps_others(self, before: Store, was: Home, home: Home) -> Bool {
  opaque
  @has_sizes_of(before) and @is_valid() and @has(home) and every other: Home {
    if before.has(other) and other.is_apart(was, @tile_size) {
      @keeps(before, other) and other.is_apart(home, @tile_size)
    }
  }
}

pub spec fn Store.keeps_all(self, before: Store) -> Bool {
  @has_sizes_of(before) and @is_valid() and every home: Home {
    if before.has(home) { @keeps(before, home) }
  }
}

pub spec fn Store.keeps(self, before: Store, home: Home) -> Bool {
  opaque
  @has(home) and @view(home).follows(before.view(home))
}

// Whether a patch's slots have the bytes that an exchange leaves there, and any request that
// reaches a slot which is waiting will have the store catch up.
pub spec fn View.is_exchanged(
  self,
  before: View,
  patch: Area,
  pairs: [Pair],
  current: Shape,
  target: Shape,
  cell_size: CellSize,
) -> Bool {
  size = cell_size * current.side()
  @tiles.size == before.tiles.size
    and @waiting.size == before.waiting.size
    and (every slot in 0..@tiles.size {
      @tiles[slot].size == size and every at in 0..size {
        from = source_of(pairs, current, target, cell_size, slot * size + at)
        before.tiles.get(from / size) is some(tile) and tile.get(from % size) == @tiles[slot][at]
      }
    })
    and every slot in 0..@waiting.size {
      if @waiting[slot] is some(area) {
        area.holds(patch)
          and (has_slot(pairs, slot)
            or (before.waiting[slot] is some(earlier) and area.holds(earlier)))
      }
    }
}

// Whether some bytes have hopped and left zeros behind, and no slot is waiting.
pub spec fn View.has_hopped(self, before: View, hops: [Hop], size: Int) -> Bool {
  @tiles.size == before.tiles.size
    and (every waiting in @waiting { waiting is none })
    and every at in 0..@tiles.size * size { @has_hopped_at(before, hops, size, at) }
}

pub spec fn View.has_hopped_at(self, before: View, hops: [Hop], size: Int, at: Int) -> Bool {
  if lands_at(hops, at) {
    any hop in hops {
      hop.to == at and before.byte_at(hop.from, size) == @byte_at(at, size)
    }
  } else {
    @byte_at(at, size) == if leaves(hops, at) { 0 } else { before.byte_at(at, size) }
  }
}

spec fn Home.end(self, tile_size: Int) -> Int { @start + @capacity * tile_size }
spec fn Home.used_end(self, tile_size: Int) -> Int { @start + @slots * tile_size }

spec fn Store.moves(self, slab: Int) -> [Move] { in_slab(@queue, slab) }

spec fn Store.slab(self, number: Int) -> [u8] { @slabs.get(number) else [] }

spec fn are_zeros(bytes: [u8], start: Int, end: Int) -> Bool {
  0 <= start <= end <= bytes.size and every at in start..end { bytes[at] == 0 }
}

spec fn Store.stays_below(self, move: Move, limit: Int) -> Bool {
  move.start < limit and move.stays_below(@cell_size, limit)
}

// The waiting moves make sense, and the open slab is all zeros beyond what has been taken of it.
pub spec fn Store.is_valid(self) -> Bool {
  opaque
  are_sound(@queue)
    and (every move in @queue {
      move.slab < @slabs.size and @cell_size * move.current.side() == @tile_size
    })
    and (every a in @queue {
      every b in @queue { a.slab != b.slab or a.stays_below(@cell_size, b.start) }
    })
    and if @open is some(open) { @has_space(open) } else { true }
}

spec fn Store.has_space(self, open: OpenSlab) -> Bool {
  open.number < @slabs.size
    and open.taken <= open.mapped
    and are_zeros(@slab(open.number), open.taken, @slab(open.number).size)
    and every move in @queue { move.slab != open.number or @stays_below(move, open.taken) }
}

// A room's bytes are there, and each waiting move is either its own, which it knows of, or outside
// it.
pub spec fn Store.has(self, home: Home) -> Bool {
  opaque
  @is_valid() and @has_bytes(home) and every move in @queue {
    move.slab != home.slab or @is_own(home, move) or @is_outside(home, move)
  }
}

spec fn Store.has_bytes(self, home: Home) -> Bool {
  (bytes, end) = (@slab(home.slab), home.end(@tile_size))
  home.slab < @slabs.size
    and if home.is_shared {
      0 < home.capacity
        and home.slots <= home.capacity
        and are_zeros(bytes, home.used_end(@tile_size), end)
        and (@open is none
          or (@open is some(open) and (open.number != home.slab or end <= open.taken)))
    } else {
      home.start == 0
        and bytes.size == home.used_end(@tile_size)
        and (@open is none or (@open is some(open) and open.number != home.slab))
    }
}

spec fn Store.is_own(self, home: Home, move: Move) -> Bool {
  move.start == home.start
    and home.queued is some((batch, _))
    and batch == @batch
    and every pair in move.pairs { pair.slot < home.slots }
}

spec fn Store.is_outside(self, home: Home, move: Move) -> Bool {
  home.is_shared
    and move.start != home.start
    and (move.start >= home.end(@tile_size) or @stays_below(move, home.start))
}

spec fn Store.is_still(self, home: Home) -> Bool {
  every move in @queue { move.slab != home.slab or move.start != home.start }
}

pub spec fn Store.is_caught_up(self) -> Bool { @queue.size == 0 }

// A byte of a slab, as it will be once the waiting moves have been made.
spec fn Store.settled(self, slab: Int, at: Int) -> u8 {
  @slab(slab).get(origin(@moves(slab), @cell_size, at)) else 0
}

spec fn Store.tile(self, home: Home, slot: Int) -> [u8] {
  opaque

  claim result.size == @tile_size

  range_list(0, @tile_size).map(at => @settled(home.slab, home.start + slot * @tile_size + at))
}

spec fn Store.waits(self, home: Home, slot: Int) -> Bool {
  any move in @queue {
    move.slab == home.slab and move.start == home.start and has_slot(move.pairs, slot)
  }
}

spec fn Store.waiting(self, home: Home, slot: Int) -> Area? {
  if @waits(home, slot) and home.queued is some((_, area)) { area } else { none }
}

// Whether a room's slots are as they were, wherever they may have been put.
spec fn Store.has_moved(self, before: Store, room: Room, was: Room) -> Bool {
  @keeps_others(before, was.home(), room.home())
    and @view(room.home()).follows(before.view(was.home()))
    and room.blocks.size == was.blocks.size
    and room.spare == was.spare
}

// Whether some zeros in a shared slab belong to no room, and never will be given to another.
spec fn Store.is_set_aside(self, before: Store, slab: Int, start: Int, size: Int) -> Bool {
  @open is some(open)
    and open.number == slab
    and open.taken == start + size
    and are_zeros(@slab(slab), start, start + size)
    and (every move in @queue { move.slab != slab or @stays_below(move, start) })
    and every other: Home {
      if before.has(other) {
        other.slab != slab or (other.is_shared and other.end(@tile_size) <= start)
      }
    }
}
