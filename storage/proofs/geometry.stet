// Lemmas that turn the code's shifts and masks into plain facts about tiles' corners.
part of geometry

pub proof fn shifts_divide(n: Int, bits: Bits) {
  require 0 <= n <= 1 << 57
  claim n >> bits == n / (1 << bits) and n & ((1 << bits) - 1) == n % (1 << bits)
  claim n << bits == n * (1 << bits)
}

pub proof fn side_is_area(shape: Shape) { claim shape.side() == shape.height() * shape.width() }

// Every cell is in the tile that `tile_of` names.
pub proof fn cell_is_in_its_tile(shape: Shape, row: Int, column: Int) {
  about shape.tile_of(row, column)
  spec tile = shape.tile_of(row, column)

  require shape.has_cell(row, column)

  claim 0 <= tile < shape.side() and shape.tile_has(tile, row, column)
  claim shape.top_of(tile) == row / shape.height() * shape.height()
  claim shape.left_of(tile) == column / shape.width() * shape.width()

  side_is_area(shape)
}

pub proof fn tile_is_in_region(shape: Shape, tile: Int) {
  require 0 <= tile < shape.side()
  claim 0 <= shape.top_of(tile) <= shape.side() - shape.height()
  claim 0 <= shape.left_of(tile) <= shape.side() - shape.width()
}

// Tiles don't overlap, and they're numbered row by row.
pub proof fn tiles_are_in_order(shape: Shape, a: Int, b: Int) {
  require 0 <= a < b
  claim shape.top_of(a) + shape.height() <= shape.top_of(b)
    or (shape.top_of(a) == shape.top_of(b) and shape.left_of(a) + shape.width() <= shape.left_of(b))
}

pub proof fn only_one_tile_has_a_cell(shape: Shape, tile: Int, row: Int, column: Int) {
  require 0 <= tile < shape.side(), shape.has_cell(row, column)
  claim shape.tile_has(tile, row, column) == (shape.tile_of(row, column) == tile)
}

// Two tiles are in the same rows or in different ones, and likewise for their columns.
pub proof fn tiles_line_up(shape: Shape, a: Int, b: Int) {
  require 0 <= a, 0 <= b

  spec (down, across) = (shape.top_of(a) - shape.top_of(b), shape.left_of(a) - shape.left_of(b))
  claim down == 0 or down >= shape.height() or -down >= shape.height()
  claim across == 0 or across >= shape.width() or -across >= shape.width()
  claim if down == 0 and across == 0 { a == b }
}

// The code's numbering finds the same tile, and the cell's place in it.
pub proof fn numbering_finds_cell(shape: Shape, row: Line, column: Line) {
  spec tile = shape.tile_of(row, column)

  require shape.has_cell(row, column)

  claim shape.tile_number(row >> shape.row_bits, column >> shape.column_bits) == tile
  claim row & (shape.height() - 1) == row - shape.top_of(tile)
  claim column & (shape.width() - 1) == column - shape.left_of(tile)
  claim shape.cell_number(row, column)
    == (row - shape.top_of(tile)) * shape.width() + column - shape.left_of(tile)

  shifts_divide(row, shape.row_bits)
  shifts_divide(column, shape.column_bits)
}

pub proof fn next_tile_is_beside(shape: Shape, tile: Int) {
  require 0 <= tile < shape.side(), shape.left_of(tile) + shape.width() < shape.side()
  claim tile + 1 < shape.side()
  claim shape.top_of(tile + 1) == shape.top_of(tile)
  claim shape.left_of(tile + 1) == shape.left_of(tile) + shape.width()

  side_is_area(shape)
}

pub proof fn tile_has_its_number(shape: Shape, row: Int, column: Int) {
  spec tile = shape.tile_at(row, column)

  require 0 <= row < shape.width(), 0 <= column < shape.height()

  claim 0 <= tile < shape.side() and tile == shape.tile_number(row, column)
  claim tile / shape.height() == row and tile % shape.height() == column
  claim shape.top_of(tile) == row * shape.height() and shape.left_of(tile) == column * shape.width()
}

pub spec fn divide_up(n: Int, size: Int) -> Int {
  if size > 0 { (n + size - 1) / size } else { 0 }
}

pub proof fn shifts_round(shape: Shape, top: Line, left: Line, bottom: Line, right: Line) {
  spec (height, width) = (shape.height(), shape.width())
  claim top >> shape.row_bits == top / height and bottom >> shape.row_bits == bottom / height

  claim left >> shape.column_bits == left / width and right >> shape.column_bits == right / width

  claim (top + height - 1) >> shape.row_bits == divide_up(top, height)
    and ((bottom - 1) >> shape.row_bits) + 1 == divide_up(bottom, height)

  claim (left + width - 1) >> shape.column_bits == divide_up(left, width)
    and ((right - 1) >> shape.column_bits) + 1 == divide_up(right, width)

  claim if bottom <= shape.side() { bottom / height <= divide_up(bottom, height) <= width } by {
    quotient_bound(bottom + height - 1, height, width + 1)
  }

  claim if right <= shape.side() { right / width <= divide_up(right, width) <= height }
}

// Rounding outward finds the tiles that some cells reach, and rounding inward those that they fill.
pub proof fn rounding_finds_tiles(
  shape: Shape,
  top: Line,
  left: Line,
  bottom: Line,
  right: Line,
  tile: Int,
) {
  spec (height, width, row, column) =
    (shape.height(), shape.width(), shape.top_of(tile), shape.left_of(tile))
  claim shape.is_among(
    tile,
    top / height,
    left / width,
    divide_up(bottom, height),
    divide_up(right, width),
  ) == (top < row + height and row < bottom and left < column + width and column < right)
  claim shape.is_among(
    tile,
    divide_up(top, height),
    divide_up(left, width),
    bottom / height,
    right / width,
  ) == (top <= row and row + height <= bottom and left <= column and column + width <= right)
}

// So `overlap` can't panic on the shapes for a grid and for a part of it.
pub proof fn some_shape_suits_both(
  side_bits: Bits,
  rows: Size,
  columns: Size,
  height: Size,
  width: Size,
) {
  spec (part, whole) = (shapes_for(side_bits, rows, columns), shapes_for(side_bits, height, width))

  require rows <= height, columns <= width

  claim part.flattest <= whole.tallest and whole.flattest <= part.tallest
}

// Two cells of a region never share a place, and each place is inside the region's tiles.
// No other proof needs this. It stands alone, as a check on `tile_number` and `cell_number`.
pub proof fn cells_have_their_own_places(shape: Shape, a: (Size, Size), b: (Size, Size)) {
  spec side = 1 << (shape.row_bits + shape.column_bits)
  spec coarse_a = (a.0 >> shape.row_bits, a.1 >> shape.column_bits)
  spec coarse_b = (b.0 >> shape.row_bits, b.1 >> shape.column_bits)
  spec tile = shape.tile_number(coarse_a.0, coarse_a.1)
  spec cell = shape.cell_number(a.0, a.1)
  spec same_tile = tile == shape.tile_number(coarse_b.0, coarse_b.1)
  spec same_cell = cell == shape.cell_number(b.0, b.1)

  require a.0 < side, a.1 < side, b.0 < side, b.1 < side

  claim tile < side and cell < side
  claim if same_tile and same_cell { a == b } by {
    prove if same_tile { coarse_a == coarse_b } by { cases shape.row_bits }
    prove if same_cell {
      (a.0 & (shape.height() - 1)) == (b.0 & (shape.height() - 1))
        and (a.1 & (shape.width() - 1)) == (b.1 & (shape.width() - 1))
    } by {
      cases shape.column_bits
    }
  }
}
