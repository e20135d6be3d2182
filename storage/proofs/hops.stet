// Why a cell's hops take its bytes where an exchange would.
part of hops

// The code's shifts find a cell's number in its patch, and its place in its tile.
proof fn cell_is_numbered(
  patch: Patch,
  shape: Shape,
  cell_size: CellSize,
  row: Line,
  column: Line,
) {
  spec (area, tile) = (patch.area, shape.tile_of(row, column))

  require patch.has_shape(shape), area.has(row, column)

  claim patch.number_at(shape, row, column)
    == ((row - area.top) >> shape.row_bits) + ((column - area.left) >> shape.column_bits)
  claim place_in_tile(shape, cell_size, row, column, 0)
    == shape.cell_number(row, column) * cell_size
  claim cell_size << shape.side_bits() == cell_size * patch.current.side()
    and patch.count() <= 1 << 20

  spec (height, width) = (shape.height(), shape.width())
  patch_is_whole_tiles(patch, shape)
  unfold patch.is_valid()
  geometry.numbering_finds_cell(shape, row, column)
  geometry.shifts_divide(row - area.top, shape.row_bits)
  geometry.shifts_divide(column - area.left, shape.column_bits)
  division_is_unique(row - area.top, height, row / height - area.top / height, row % height)
  division_is_unique(column - area.left, width, column / width - area.left / width, column % width)
  division_is_unique(shape.top_of(tile) - area.top, height, row / height - area.top / height, 0)
  division_is_unique(shape.left_of(tile) - area.left, width, column / width - area.left / width, 0)
}

pub proof fn byte_follows_start(hopping: Hopping, shape: Shape, row: Int, column: Int, byte: Int) {
  claim if slot_for(hopping.pairs, hopping.patch.number_at(shape, row, column)) is some(slot) {
    hopping.start(shape, row, column) is some(start)
      and start + byte
        == slot * hopping.tile_size() + place_in_tile(shape, hopping.cell_size, row, column, byte)
  } else {
    hopping.start(shape, row, column) is none
  }
}

proof fn byte_may_hop(hopping: Hopping, hop: Hop, row: Int, column: Int, byte: Int) {
  spec (patch, pairs, cell_size) = (hopping.patch, hopping.pairs, hopping.cell_size)

  require hopping.is_valid(), patch.area.has(row, column), 0 <= byte < cell_size
  require hopping.start(patch.current, row, column) == hop.from - byte
  require hopping.start(patch.target, row, column) == hop.to - byte

  claim hopping.allows(hop)

  spec place = place_in_tile(patch.target, cell_size, row, column, byte)
  byte_follows_start(hopping, patch.current, row, column, byte)
  byte_follows_start(hopping, patch.target, row, column, byte)
  buffer.place_is_in_tile(patch.target, cell_size, row, column, byte)
  unfold slot_for(pairs, patch.number_at(patch.target, row, column))
  if find_number(pairs, patch.number_at(patch.target, row, column)) is some(n) {
    cell_is_exchanged(pairs, patch, cell_size, n, row, column, byte)
    index_splits(pairs[n].slot, place, hopping.tile_size())
  }
}

proof fn cell_is_added(hopping: Hopping, hops: [Hop], before: [Hop], row: Int, column: Int) {
  spec (patch, size) = (hopping.patch, hopping.cell_size)

  require hopping.is_valid(), patch.area.has(row, column), hopping.allows_all(before)
  require hops.size == before.size + size, hops[..before.size] == before
  require every byte in 0..size {
    hopping.start(patch.current, row, column) == hops[before.size + byte].from - byte
      and hopping.start(patch.target, row, column) == hops[before.size + byte].to - byte
  }

  claim hopping.allows_all(hops) and hopping.has_cell(hops, row, column)
  claim every y: Size {
    every x: Size {
      hopping.has_cell(hops, y, x) or not hopping.has_cell(before, y, x)
    }
  }

  prove every n in before.size..hops.size { hopping.allows(hops[n]) } by {
    byte_may_hop(hopping, hops[n], row, column, n - before.size)
  }
}
