// Why moves have the same effect in order, and a room at a time.
part of queue

pub proof fn move_stays_in_its_slots(move: Move, cell_size: CellSize, at: Int) {
  require can_exchange(move.pairs, move.current, move.target)
  claim if move.touches(cell_size, at) {
    move.touches(cell_size, move.source(cell_size, at))
  } else {
    move.source(cell_size, at) == at
  }

  claim if move.touches(cell_size, at) { at >= move.start }

  if at >= move.start {
    exchange_stays_in_its_slots(move.pairs, move.current, move.target, cell_size, at - move.start)
  }
}

pub spec fn any_touches(moves: [Move], cell_size: CellSize, at: Int) -> Bool {
  any move in moves { move.touches(cell_size, at) }
}

// Moves only shuffle the bytes that they touch.
pub proof fn moves_stay_in_their_slots(moves: [Move], cell_size: CellSize, at: Int) {
  spec from = origin(moves, cell_size, at)

  require are_sound(moves)

  claim if any_touches(moves, cell_size, at) {
    any_touches(moves, cell_size, from)
  } else {
    from == at
  }

  if moves.last() is some(last) {
    spec earlier = moves[..moves.size - 1]
    move_stays_in_its_slots(last, cell_size, at)
    moves_stay_in_their_slots(earlier, cell_size, last.source(cell_size, at))
  }
}

pub proof fn touched_byte_is_below(move: Move, cell_size: CellSize, limit: Int, at: Int) {
  require move.stays_below(cell_size, limit), move.start < limit, move.touches(cell_size, at)
  claim move.start <= at < limit
}

proof fn slab_has_one_more_move(
  slabs: [List<u8>],
  before: [List<u8>],
  first: [List<u8>],
  moves: [Move],
  n: Int,
  cell_size: CellSize,
) {
  spec (move, k) = (moves[n], moves[n].slab)

  require 0 <= n < moves.size, have_run(before, first, moves[..n], cell_size)
  require k < slabs.size == before.size,
    every other in 0..slabs.size { other == k or slabs[other] == before[other] }
  require move.start <= slabs[k].size == before[k].size,
    slabs[k][..move.start] == before[k][..move.start]
  require move.has_run(slabs[k][move.start..], before[k][move.start..], cell_size)

  claim have_run(slabs, first, moves[..n + 1], cell_size)

  spec (earlier, own) = (in_slab(moves[..n], k), in_slab(moves[..n + 1], k))
  prove own == earlier + [move] and own[..own.size - 1] == earlier
}

spec fn in_room(moves: [Move], start: Int) -> [Move] { moves.filter(move => move.start == start) }

// No move touches a byte before the first bound, and between two bounds, only one room's moves
// matter.
spec fn are_rooms(moves: [Move], bounds: [Int], cell_size: CellSize) -> Bool {
  bounds.size > 0
    and (every at in 0..bounds[0] { origin(moves, cell_size, at) == at })
    and every n in 0..bounds.size - 1 {
      every at in bounds[n]..bounds[n + 1] {
        origin(moves, cell_size, at) == origin(in_room(moves, bounds[n]), cell_size, at)
      }
    }
}

// Between a room's start and the next one's, only that room's moves matter.
proof fn other_rooms_dont_matter(
  moves: [Move],
  cell_size: CellSize,
  start: Int,
  end: Int?,
  at: Int,
) {
  require are_sound(moves), start <= at, end is none or at < (end else 0)
  require every move in moves {
    if move.start < start {
      move.stays_below(cell_size, start)
    } else {
      end is some(limit)
          and (move.start >= limit or (move.start == start and move.stays_below(cell_size, limit)))
        or (end is none and move.start == start)
    }
  }

  claim origin(moves, cell_size, at) == origin(in_room(moves, start), cell_size, at)

  if moves.last() is some(last) {
    spec (earlier, from) = (moves[..moves.size - 1], last.source(cell_size, at))
    move_stays_in_its_slots(last, cell_size, at)

    other_rooms_dont_matter(earlier, cell_size, start, end, from)
  }
}

proof fn bounds_cut_rooms(moves: [Move], bounds: [Int], cell_size: CellSize) {
  spec count = bounds.size - 1

  require count >= 0, are_sound(moves), keep_to_their_rooms(moves, cell_size)
  require every j in 0..count {
    every i in 0..j { bounds[i] < bounds[j] }
  }

  require every move in moves { bounds[..count].has(move.start) }
  require every n in 0..count {
    any move in moves { move.start == bounds[n] }
  }

  claim are_rooms(moves, bounds, cell_size)

  prove every at in 0..bounds[0] { origin(moves, cell_size, at) == at } by {
    moves_stay_in_their_slots(moves, cell_size, at)
  }

  prove every n in 0..count {
    every at in bounds[n]..bounds[n + 1] {
      origin(moves, cell_size, at) == origin(in_room(moves, bounds[n]), cell_size, at)
    }
  } by {
    other_rooms_dont_matter(
      moves,
      cell_size,
      bounds[n],
      if n + 1 < count { bounds[n + 1] } else { none },
      at,
    )
  }
}
