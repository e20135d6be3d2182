// What the claims about shapes and areas mean. Nothing here runs.
part of geometry

pub spec fn Area.has(self, row: Int, column: Int) -> Bool {
  @top <= row < @bottom and @left <= column < @right
}

pub spec fn Area.holds(self, other: Area) -> Bool {
  @top <= other.top and other.bottom <= @bottom and @left <= other.left and other.right <= @right
}

// The rows in a region, and also its columns, its tiles, and the cells in each tile.
pub spec fn Shape.side(self) -> Int { 1 << (@row_bits + @column_bits) }

// Whether two shapes are for regions of the same size.
pub spec fn Shape.has_side_of(self, other: Shape) -> Bool {
  @row_bits + @column_bits == other.row_bits + other.column_bits <= 20
}

// Whether a tile is less than twice as high and as wide as some cells, or else holds them all.
pub spec fn Shape.suits(self, height: Int, width: Int) -> Bool {
  (@height() < 2 * max(height, 1) and @width() < 2 * max(width, 1))
    or (height <= @height() and width <= @width())
}

pub spec fn ShapeRange.has(self, side_bits: Bits, shape: Shape) -> Bool {
  shape.row_bits + shape.column_bits == side_bits and @flattest <= shape.row_bits <= @tallest
}

// The numbers of a region's tiles.
pub spec fn Shape.tiles(self) -> [Int] { range_list(0, @side()) }

pub spec fn Shape.has_cell(self, row: Int, column: Int) -> Bool {
  0 <= row < @side() and 0 <= column < @side()
}

pub spec fn Shape.has_area(self, area: Area) -> Bool {
  area.bottom <= @side() and area.right <= @side()
}

// The number of the tile that holds a cell.
pub spec fn Shape.tile_of(self, row: Int, column: Int) -> Int {
  opaque
  row / @height() * @height() + column / @width()
}

// The number of the tile at a row and column of the coarser grid.
pub spec fn Shape.tile_at(self, row: Int, column: Int) -> Int { row * @height() + column }

// Whether a tile is in these rows and columns of the coarser grid.
pub spec fn Shape.is_among(self, tile: Int, top: Int, left: Int, bottom: Int, right: Int) -> Bool {
  top <= tile / @height() < bottom and left <= tile % @height() < right
}

pub spec fn Shape.is_in(self, tiles: Area, tile: Int) -> Bool {
  @is_among(tile, tiles.top, tiles.left, tiles.bottom, tiles.right)
}

// Whether a region has all of these rows and columns of tiles.
pub spec fn Shape.has_tiles(self, tiles: Area) -> Bool {
  tiles.bottom <= @width() and tiles.right <= @height()
}

// The first row of the tile with this number, and its first column.
pub spec fn Shape.top_of(self, tile: Int) -> Int {
  opaque
  tile / @height() * @height()
}

pub spec fn Shape.left_of(self, tile: Int) -> Int {
  opaque
  tile % @height() * @width()
}

pub spec fn Shape.tile_has(self, tile: Int, row: Int, column: Int) -> Bool {
  @top_of(tile) <= row < @top_of(tile) + @height()
    and @left_of(tile) <= column < @left_of(tile) + @width()
}

pub spec fn Shape.is_tile(self, area: Area, tile: Int) -> Bool {
  area.top == @top_of(tile)
    and area.height() == @height()
    and area.left == @left_of(tile)
    and area.width() == @width()
}

// Whether an area has any of a tile's cells.
pub spec fn Shape.reaches(self, area: Area, tile: Int) -> Bool {
  area.top < @top_of(tile) + @height()
    and @top_of(tile) < area.bottom
    and area.left < @left_of(tile) + @width()
    and @left_of(tile) < area.right
}

// Whether it has all of them.
pub spec fn Shape.fills(self, area: Area, tile: Int) -> Bool {
  area.top <= @top_of(tile)
    and @top_of(tile) + @height() <= area.bottom
    and area.left <= @left_of(tile)
    and @left_of(tile) + @width() <= area.right
}
