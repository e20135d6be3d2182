// Reshapes a patch that has few written cells, by moving just their bytes.
//
// An exchange may rearrange a megabyte for the sake of one cell. But every other byte is a zero, so
// it comes to the same to lift out the written cells, and put them down where they belong.
import ./buffer { place_in_tile, tile_pitch }
import ./exchange {
  Pair, are_in_order, can_exchange, cell_is_exchanged, find_number, has_slot, slot_for, source_of,
}
import ./geometry { Area, CellSize, Line, Shape }
import ./terms/patch { Patch, cell_is_in_two_tiles, patch_is_whole_tiles }
import ./store { Slot }

part terms/hops
part proofs/hops

// Where a byte is among a room's slots, and where it has to go.
pub data Hop { from: Size, to: Size }

// An exchange rearranges about this many cells in the time that it takes one to hop.
const hop_cost = 128

// Whether it's quicker for this many cells to hop than to exchange a patch's tiles.
pub fn is_quicker_to_hop(cells: Size, pairs: [Pair], current: Shape, target: Shape) -> Bool {
  // A tile with one row isn't regrouped, and just swaps a piece with each of the others.
  is_one_row = current.height() == 1 or target.height() == 1
  piece = min(current.width(), target.width())
  in_each_tile = if is_one_row { pairs.size * piece } else { current.height() * current.width() }
  cells * hop_cost <= pairs.size * in_each_tile
}

// The hops of a patch's cells that are in these rows and columns of the region.
pub fn hops_for(
  area: Area,
  pairs: [Pair],
  current: Shape,
  target: Shape,
  cell_size: CellSize,
  rows: [Size],
  columns: [Size],
) -> List<Hop> {
  spec hopping = Hopping { patch: Patch { area, current, target }, pairs, cell_size }
  proved require hopping.is_valid()
  claim hopping.allows_all(result)
  claim every row in rows {
    every column in columns { hopping.has_cell(result, row, column) }
  }

  across = columns.filter(column => area.left <= column < area.right)
  var hops = List<Hop>()
  for _i, row in rows {
    if not area.top <= row < area.bottom { continue }
    for _j, column in across {
      invariant hopping.allows_all(hops) and hopping.has_cells(hops, rows[.._i], across)
      invariant hopping.has_cells(hops, [row], across[.._j])

      from =
        find_cell(area, pairs, current, cell_size, row, column, proof_only(hopping)) else continue
      to = find_cell(area, pairs, target, cell_size, row, column, proof_only(hopping)) else continue
      spec before = hops
      hops.append(List.filled_by(cell_size, byte => Hop { from: from + byte, to: to + byte }))
      proof cell_is_added(hopping, hops, before, row, column)
    }
  }

  hops
}

// Where a cell starts in one of the shapes, if its tile has a pair.
inline fn find_cell(
  area: Area,
  pairs: [Pair],
  shape: Shape,
  cell_size: CellSize,
  row: Line,
  column: Line,
  _hopping: ProofOnly<Hopping>,
) -> Size? {
  proved require _hopping.is_valid(), _hopping.patch.has_shape(shape), area.has(row, column)
  proved require _hopping.patch.area == area,
    _hopping.pairs == pairs,
    _hopping.cell_size == cell_size
  claim result == _hopping.start(shape, row, column)

  proof cell_is_numbered(_hopping.patch, shape, cell_size, row, column)
  number = ((row - area.top) >> shape.row_bits) + ((column - area.left) >> shape.column_bits)
  slot = try find_slot(pairs, number)
  slot * (cell_size << shape.side_bits()) + shape.cell_number(row, column) * cell_size
}

fn find_slot(pairs: [Pair], number: Size) -> Slot? {
  proved require are_in_order(pairs, 1 << 20)
  claim result == slot_for(pairs, number)

  pair = try pairs.get(pairs.partition_point(pair => pair.number < number))
  if pair.number == number { pair.slot } else { none }
}

// All the bytes are lifted out before any is put down, since one may go where another was.
pub fn make_hops(edit slots: [u8], hops: [Hop]) {
  claim every at in 0..slots.size {
    if lands_at(hops, at) {
      any hop in hops { hop.to == at and (old slots).get(hop.from) == slots[at] }
    } else {
      slots[at] == if leaves(hops, at) { 0 } else { (old slots)[at] }
    }
  }

  bytes = hops.map(hop => slots[hop.from])
  for _n, hop in hops {
    invariant every at in 0..slots.size {
      slots[at] == if leaves(hops[.._n], at) { 0 } else { (old slots)[at] }
    }

    slots[hop.from] = 0
  }

  spec cleared = slots
  for n, hop in hops {
    invariant every at in 0..slots.size {
      if lands_at(hops[..n], at) {
        any k in 0..n { hops[k].to == at and bytes[k] == slots[at] }
      } else {
        slots[at] == cleared[at]
      }
    }

    slots[hop.to] = bytes[n]
  }
}
