// Exchanges that are waiting to be carried out. One patch is too little work to share among cores,
// so they're saved up until a request needs one of them, and then each room is one job.
import parallel
import ./exchange { Pair, exchange }
import ./geometry { CellSize, Shape }

// An exchange in the room that begins at `start` in a slab.
pub data Move { slab: Size, start: Size, pairs: List<Pair>, current: Shape, target: Shape }

// Moves in one room are made in the order that they're given.
pub fn run_in_order(edit slabs: [List<u8>], moves: [Move], cell_size: CellSize) {
  for move in moves { move.run(edit slabs[move.slab][move.start..], cell_size) }
}

// The same, with different rooms on different cores.
pub fn run_on_cores(edit slabs: [List<u8>], take moves: List<Move>, cell_size: CellSize) {
  moves.sort_by(move => (move.slab, move.start))
  by_slab = moves.chunks_by(move => move.slab)

  // Each part runs from a slab or a room that has moves up to the next one.
  slab_bounds: List<Int> = by_slab.map(group => group[0].slab) + [slabs.size]
  parallel.parts(edit slabs, slab_bounds, (n, edit part) => {
    by_room = by_slab[n].chunks_by(move => move.start)
    room_bounds: List<Int> = by_room.map(group => group[0].start) + [part[0].size]
    parallel.parts(edit part[0], room_bounds, (k, edit slots) => {
      for move in by_room[k] { move.run(edit slots, cell_size) }
    })
  })
}

fn Move.run(self, edit slots: [u8], cell_size: CellSize) {
  exchange(edit slots, @pairs, @current, @target, cell_size)
}
