// What the claims about the queue mean. Nothing here runs.
part of queue

// Whether a byte of the move's slab is in one of its slots.
pub spec fn Move.touches(self, cell_size: CellSize, at: Int) -> Bool {
  opaque
  at >= @start and has_slot(@pairs, (at - @start) / (cell_size * @current.side()))
}

// Where the byte that it leaves at `at` was before.
pub spec fn Move.source(self, cell_size: CellSize, at: Int) -> Int {
  opaque
  if at < @start {
    at
  } else {
    @start + source_of(@pairs, @current, @target, cell_size, at - @start)
  }
}

// The same, for some moves in one slab that are made in order.
pub spec fn origin(moves: [Move], cell_size: CellSize, at: Int) -> Int {
  last = moves.last() else return at
  origin(moves[..moves.size - 1], cell_size, last.source(cell_size, at))
}

pub spec fn in_slab(moves: [Move], slab: Int) -> [Move] { moves.filter(move => move.slab == slab) }

pub spec fn are_sound(moves: [Move]) -> Bool {
  every move in moves { can_exchange(move.pairs, move.current, move.target) }
}

// No move in a slab reaches as far as a later room that has moves.
pub spec fn keep_to_their_rooms(moves: [Move], cell_size: CellSize) -> Bool {
  every move in moves {
    every other in moves { move.stays_below(cell_size, other.start) }
  }
}

pub spec fn Move.stays_below(self, cell_size: CellSize, limit: Int) -> Bool {
  opaque
  limit <= @start or every pair in @pairs {
    @start + (pair.slot + 1) * (cell_size * @current.side()) <= limit
  }
}

pub spec fn has_run(slab: [u8], before: [u8], moves: [Move], cell_size: CellSize) -> Bool {
  slab.size == before.size
    and every at in 0..slab.size { before.get(origin(moves, cell_size, at)) == slab[at] }
}

pub spec fn have_run(
  slabs: [List<u8>],
  before: [List<u8>],
  moves: [Move],
  cell_size: CellSize,
) -> Bool {
  slabs.size == before.size
    and every n in 0..slabs.size { has_run(slabs[n], before[n], in_slab(moves, n), cell_size) }
}

spec fn Move.has_run(self, slots: [u8], before: [u8], cell_size: CellSize) -> Bool {
  slots.size == before.size and every at in 0..slots.size {
    before.get(source_of(@pairs, @current, @target, cell_size, at)) == slots[at]
  }
}

// Like `has_run`, for the part of a slab that begins at `start`.
spec fn room_has_run(
  slots: [u8],
  before: [u8],
  start: Int,
  moves: [Move],
  cell_size: CellSize,
) -> Bool {
  slots.size == before.size and every at in 0..slots.size {
    before.get(origin(moves, cell_size, start + at) - start) == slots[at]
  }
}
