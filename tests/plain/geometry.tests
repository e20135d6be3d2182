// Where cells are: areas of a grid, and the ways to cut a region into tiles.
//
// A tile holds 2^n cells, as many as fit in a block. A region is a square of 2^n by 2^n cells,
// which is the smallest that tiles of every shape fill exactly, from one row to one column. So a
// region always has 2^n tiles, and it can change their shape without disturbing its neighbors.

// The logarithm of a number of cells. A block has at most 2^20 bytes.
pub type Bits = Int where 0 <= it <= 20

// The rows `top..bottom` of the columns `left..right`. It's never empty.
pub data Area { top: Size, left: Size, bottom: Size, right: Size }
  where top < bottom and left < right

pub fn Area.height(self) -> Size { @bottom - @top }
pub fn Area.width(self) -> Size { @right - @left }

pub fn Area.meets(self, other: Area) -> Bool {
  @top < other.bottom and other.top < @bottom and @left < other.right and other.left < @right
}

// The cells that are in both areas, which have to overlap.
pub fn Area.overlap(self, other: Area) -> Area {
  require @top < other.bottom, other.top < @bottom, @left < other.right, other.left < @right

  Area {
    top: max(@top, other.top),
    left: max(@left, other.left),
    bottom: min(@bottom, other.bottom),
    right: min(@right, other.right),
  }
}

pub fn Area.moved(self, down: Int, across: Int) -> Area {
  Area { top: @top + down, left: @left + across, bottom: @bottom + down, right: @right + across }
}

// A rectangle's size, such as a tile's. Laid edge to edge from cell (0, 0), such rectangles form a
// coarser grid, with rows and columns of its own.
pub data Shape { row_bits: Bits, column_bits: Bits }

pub fn Shape.height(self) -> Size { 1 << @row_bits }
pub fn Shape.width(self) -> Size { 1 << @column_bits }

// The tile of 2^side_bits cells that's 2^row_bits high.
pub fn tile_shape(side_bits: Bits, row_bits: Bits) -> Shape {
  require row_bits <= side_bits

  Shape { row_bits, column_bits: side_bits - row_bits }
}

// The side of the regions that this shape is a tile of.
pub fn Shape.side_bits(self) -> Bits { @row_bits + @column_bits }

// The rows and columns of the coarser grid that hold any of these cells.
pub fn Shape.touching(self, cells: Area) -> Area {
  Area {
    top: cells.top >> @row_bits,
    left: cells.left >> @column_bits,
    bottom: ((cells.bottom - 1) >> @row_bits) + 1,
    right: ((cells.right - 1) >> @column_bits) + 1,
  }
}

// The rows and columns of the coarser grid that these cells fill completely, if there are any.
pub fn Shape.covered_by(self, cells: Area) -> Area? {
  top = (cells.top + @height() - 1) >> @row_bits
  left = (cells.left + @width() - 1) >> @column_bits
  bottom = cells.bottom >> @row_bits
  right = cells.right >> @column_bits
  if top < bottom and left < right { Area { top, left, bottom, right } } else { none }
}

// The cells at a row and column of the coarser grid.
pub fn Shape.cells_at(self, row: Size, column: Size) -> Area {
  Area {
    top: row << @row_bits,
    left: column << @column_bits,
    bottom: (row + 1) << @row_bits,
    right: (column + 1) << @column_bits,
  }
}

// The smallest rectangle that's made of whole tiles in both shapes. Each tile of one shape there
// overlaps each tile of the other, so a patch is the least that can be reshaped by itself.
pub fn patch_shape(a: Shape, b: Shape) -> Shape {
  Shape { row_bits: max(a.row_bits, b.row_bits), column_bits: max(a.column_bits, b.column_bits) }
}

// Numbers a region's tiles row by row. A region has as many tiles across as a tile has rows.
pub fn Shape.tile_number(self, row: Size, column: Size) -> Size { (row << @row_bits) + column }

// Where a cell is within its tile, whose cells are stored row by row.
pub fn Shape.cell_number(self, row: Size, column: Size) -> Size {
  ((row & (@height() - 1)) << @column_bits) + (column & (@width() - 1))
}

// The tile heights that suit a grid, as logarithms, with both ends included.
pub data ShapeRange { flattest: Bits, tallest: Bits } where flattest <= tallest

// Leaves out tiles that are at least twice as wide or as high as the grid, since most of each block
// would be wasted. If that leaves none, it returns the tiles that hold the whole grid.
pub fn shapes_for(side_bits: Bits, height: Size, width: Size) -> ShapeRange {
  by_height = min(bits_to_hold(height), side_bits)
  by_width = side_bits - min(bits_to_hold(width), side_bits)
  ShapeRange { flattest: min(by_height, by_width), tallest: max(by_height, by_width) }
}

// The shapes that are in both ranges, which have to share one.
pub fn ShapeRange.overlap(self, other: ShapeRange) -> ShapeRange {
  ShapeRange { flattest: max(@flattest, other.flattest), tallest: min(@tallest, other.tallest) }
}

pub fn ShapeRange.squarest(self, side_bits: Bits) -> Shape {
  tile_shape(side_bits, (side_bits / 2).clamp(@flattest, @tallest))
}

fn bits_to_hold(count: Size) -> Size {
  if count == 0 { 0 } else { u64(count - 1).bit_width() }
}
