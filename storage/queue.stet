// Exchanges that are waiting to be carried out. One patch is too little work to share among cores,
// so they're saved up until a request needs one of them, and then each room is one job.
import parallel
import ./exchange { Pair, can_exchange, exchange, exchange_stays_in_its_slots, has_slot, source_of }
import ./geometry { CellSize, Shape }

part terms/queue
part proofs/queue

// An exchange in the room that begins at `start` in a slab.
pub data Move { slab: Size, start: Size, pairs: List<Pair>, current: Shape, target: Shape }

// Moves in one room are made in the order that they're given.
pub fn run_in_order(edit slabs: [List<u8>], moves: [Move], cell_size: CellSize) {
  proved require are_sound(moves)
  claim have_run(slabs, old slabs, moves, cell_size)

  for _n, move in moves {
    // Each byte has come from where the moves so far say.
    invariant have_run(slabs, old slabs, moves[.._n], cell_size)

    spec before = slabs
    move.run(edit slabs[move.slab][move.start..], cell_size)
    proof slab_has_one_more_move(slabs, before, old slabs, moves, _n, cell_size)
  }
}

// The same, with different rooms on different cores.
pub fn run_on_cores(edit slabs: [List<u8>], moves: [Move], cell_size: CellSize) {
  proved require are_sound(moves)
  proved require every n in 0..slabs.size { keep_to_their_rooms(in_slab(moves, n), cell_size) }
  claim have_run(slabs, old slabs, moves, cell_size)

  by_slab = moves.group_by(move => Int(move.slab))

  // Each part runs from a slab or a room that has moves up to the next one.
  bounds = bounds_of(by_slab.keys(), slabs.size)
  prove every n in 0..bounds.size - 1 {
    by_slab.get(bounds[n]) is some(own) and own == in_slab(moves, bounds[n])
  }

  prove every k in 0..slabs.size { bounds[..bounds.size - 1].has(k) or in_slab(moves, k) == [] }
  parallel.parts(edit slabs, bounds, (n, edit part) => {
    invariant every k in 0..slabs.size {
      if k < bounds[n] {
        has_run(slabs[k], (old slabs)[k], in_slab(moves, k), cell_size)
      } else {
        slabs[k] == (old slabs)[k]
      }
    }

    run_rooms_on_cores(edit part[0], by_slab[bounds[n]], cell_size)
  })
}

fn run_rooms_on_cores(edit slab: [u8], moves: [Move], cell_size: CellSize) {
  proved require are_sound(moves), keep_to_their_rooms(moves, cell_size)
  claim has_run(slab, old slab, moves, cell_size)

  by_room = moves.group_by(move => Int(move.start))
  bounds = bounds_of(by_room.keys(), slab.size)
  prove every move in moves { bounds[..bounds.size - 1].has(move.start) }
  prove every n in 0..bounds.size - 1 {
    by_room.get(bounds[n]) is some(own) and own == in_room(moves, bounds[n]) and own.size > 0
  }

  proof bounds_cut_rooms(moves, bounds, cell_size)
  parallel.parts(edit slab, bounds, (n, edit slots) => {
    invariant every at in 0..slab.size {
      (old slab).get(if at < bounds[n] { origin(moves, cell_size, at) } else { at }) == slab[at]
    }

    run_room(edit slots, bounds[n], by_room[bounds[n]], cell_size)
  })
}

// The starts in order, and then the end.
fn bounds_of(take starts: List<Int>, end: Size) -> List<Int> {
  proved require starts.all_distinct(start => start)
  claim result.size == starts.size + 1 and result[starts.size] == end
  claim every j in 0..starts.size {
    every i in 0..j { result[i] < result[j] }
  }

  claim every start in starts { result[..starts.size].has(start) }
  claim every n in 0..starts.size { starts.has(result[n]) }

  starts.sort()
  starts + [end]
}

fn run_room(edit slots: [u8], _start: Int, moves: [Move], cell_size: CellSize) {
  proved require are_sound(moves), every move in moves { move.start == _start }
  claim room_has_run(slots, old slots, _start, moves, cell_size)

  for _n, move in moves {
    invariant room_has_run(slots, old slots, _start, moves[.._n], cell_size)

    move.run(edit slots, cell_size)
  }
}

fn Move.run(self, edit slots: [u8], cell_size: CellSize) {
  proved require can_exchange(@pairs, @current, @target)
  claim @has_run(slots, old slots, cell_size)

  exchange(edit slots, @pairs, @current, @target, cell_size)
}
