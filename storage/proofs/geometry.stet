// Lemmas that turn the code's shifts and masks into plain facts about tiles' corners.
part of geometry

pub proof fn shifts_divide(n: Int, bits: Bits) {
  require 0 <= n <= 1 << 57
  claim n >> bits == n / (1 << bits) and n & ((1 << bits) - 1) == n % (1 << bits) by { cases bits }
  claim n << bits == n * (1 << bits)
}

pub proof fn side_is_area(shape: Shape) { claim shape.side() == shape.height() * shape.width() }

// Every cell is in the tile that `tile_of` names.
pub proof fn cell_is_in_its_tile(shape: Shape, row: Int, column: Int) {
  about shape.tile_of(row, column)
  spec tile = shape.tile_of(row, column)

  require shape.has_cell(row, column)

  claim 0 <= tile < shape.side() and shape.tile_has(tile, row, column)
  claim shape.top_of(tile) == row / shape.height() * shape.height()
  claim shape.left_of(tile) == column / shape.width() * shape.width()

  side_is_area(shape)
  quotient_bound(row, shape.height(), shape.width())
  quotient_bound(column, shape.width(), shape.height())
  index_splits(row / shape.height(), column / shape.width(), shape.height())
  scaling_keeps_order(row / shape.height(), shape.width(), shape.height())
  unfold shape.tile_of(row, column)
  unfold shape.top_of(tile)
  unfold shape.left_of(tile)
}

pub proof fn tile_is_in_region(shape: Shape, tile: Int) {
  require 0 <= tile < shape.side()
  claim 0 <= shape.top_of(tile) <= shape.side() - shape.height()
  claim 0 <= shape.left_of(tile) <= shape.side() - shape.width()

  side_is_area(shape)
  quotient_bound(tile, shape.height(), shape.width())
  scaling_keeps_order(tile / shape.height(), shape.width(), shape.height())
  scaling_keeps_order(tile % shape.height(), shape.height(), shape.width())
  unfold shape.top_of(tile)
  unfold shape.left_of(tile)
}

// Tiles don't overlap, and they're numbered row by row.
pub proof fn tiles_are_in_order(shape: Shape, a: Int, b: Int) {
  require 0 <= a < b
  claim shape.top_of(a) + shape.height() <= shape.top_of(b)
    or (shape.top_of(a) == shape.top_of(b) and shape.left_of(a) + shape.width() <= shape.left_of(b))

  scaling_keeps_order(a / shape.height(), b / shape.height(), shape.height())
  scaling_keeps_order(a % shape.height(), b % shape.height(), shape.width())
  unfold shape.top_of(a)
  unfold shape.left_of(a)
  unfold shape.top_of(b)
  unfold shape.left_of(b)
}

pub proof fn only_one_tile_has_a_cell(shape: Shape, tile: Int, row: Int, column: Int) {
  require 0 <= tile < shape.side(), shape.has_cell(row, column)
  claim shape.tile_has(tile, row, column) == (shape.tile_of(row, column) == tile)

  spec own = shape.tile_of(row, column)
  if own != tile { tiles_are_in_order(shape, min(own, tile), max(own, tile)) }
}

// Two tiles are in the same rows or in different ones, and likewise for their columns.
pub proof fn tiles_line_up(shape: Shape, a: Int, b: Int) {
  require 0 <= a, 0 <= b

  spec (down, across) = (shape.top_of(a) - shape.top_of(b), shape.left_of(a) - shape.left_of(b))
  claim down == 0 or down >= shape.height() or -down >= shape.height()
  claim across == 0 or across >= shape.width() or -across >= shape.width()
  claim if down == 0 and across == 0 { a == b }

  scaling_keeps_order(a / shape.height(), b / shape.height(), shape.height())
  scaling_keeps_order(a % shape.height(), b % shape.height(), shape.width())
  unfold shape.top_of(a)
  unfold shape.left_of(a)
  unfold shape.top_of(b)
  unfold shape.left_of(b)
}

// The code's numbering finds the same tile, and the cell's place in it.
pub proof fn numbering_finds_cell(shape: Shape, row: Line, column: Line) {
  spec tile = shape.tile_of(row, column)

  require shape.has_cell(row, column)

  claim shape.tile_number(row >> shape.row_bits, column >> shape.column_bits) == tile
  claim row & (shape.height() - 1) == row - shape.top_of(tile)
  claim column & (shape.width() - 1) == column - shape.left_of(tile)
  claim shape.cell_number(row, column)
    == (row - shape.top_of(tile)) * shape.width() + column - shape.left_of(tile)

  shifts_divide(row, shape.row_bits)
  shifts_divide(column, shape.column_bits)
  shifts_divide(row >> shape.row_bits, shape.row_bits)
  shifts_divide(row & (shape.height() - 1), shape.column_bits)
  cell_is_in_its_tile(shape, row, column)
  unfold shape.tile_of(row, column)
}

pub proof fn next_tile_is_beside(shape: Shape, tile: Int) {
  require 0 <= tile < shape.side(), shape.left_of(tile) + shape.width() < shape.side()
  claim tile + 1 < shape.side()
  claim shape.top_of(tile + 1) == shape.top_of(tile)
  claim shape.left_of(tile + 1) == shape.left_of(tile) + shape.width()

  side_is_area(shape)
  quotient_bound(tile, shape.height(), shape.width())
  scaling_keeps_order(tile % shape.height() + 1, shape.height(), shape.width())
  index_splits(tile / shape.height(), tile % shape.height() + 1, shape.height())
  quotient_bound(tile + 1, shape.height(), shape.width())
  unfold shape.top_of(tile)
  unfold shape.left_of(tile)
  unfold shape.top_of(tile + 1)
  unfold shape.left_of(tile + 1)
}
