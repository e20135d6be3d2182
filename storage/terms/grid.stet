// What the claims about a file mean. Nothing here runs.
part of grid

pub spec fn Extent.has(self, row: Int, column: Int) -> Bool {
  @top <= row < @bottom and @left <= column < @right
}

// How its buffer stores an extent. No buffer is as wide as the limit.
pub spec fn Extent.pitch(self, cell_size: CellSize) -> Pitch {
  Pitch { cell_size, row_size: min(@width() * cell_size, 1 << 56) }
}

pub spec fn Extent.has_size(self, cell_size: CellSize, size: Int) -> Bool {
  size == @height() * (@width() * cell_size) and size <= 1 << 56
}

// A request for all the cells of an extent.
pub spec data GridRequest {
  access: Access,
  extent: Extent,
  // For a copy's write, what the same call has just read from this grid.
  fetched: Extent? = none,
}

// A region's part of it, if it has any.
spec fn GridRequest.part_in(self, side: Int, key: (Int, Int)) -> Request? {
  area = try @extent.area_in(side, key)
  Request { access: @access, areas: [area], fetched: @fetched_in(side, key) }
}

spec fn GridRequest.fetched_in(self, side: Int, key: (Int, Int)) -> Area? {
  (try @fetched).area_in(side, key)
}

// Each region is sound, and has a room of its own in the store.
pub spec fn Grid.is_valid(self) -> Bool { @parts().is_valid() and @store.cell_size == @cell_size }

// What a byte of a cell holds, or none if the cell was never written.
pub spec fn Grid.byte(self, row: Int, column: Int, byte: Int) -> u8? {
  @parts().byte(row, column, byte)
}

pub spec fn Grid.has_cells_of(self, before: Grid) -> Bool {
  every row: Size {
    every column: Size {
      every byte in 0..@cell_size { @byte(row, column, byte) == before.byte(row, column, byte) }
    }
  }
}

// Whether an extent's cells have the bytes of its buffer, and all the others are as they were.
pub spec fn Grid.has_written(self, before: Grid, extent: Extent, cells: [u8]) -> Bool {
  every row: Size {
    every column: Size {
      every byte in 0..@cell_size {
        @byte(row, column, byte)
          == if extent.has(row, column) {
            cells.get(extent.pitch(@cell_size).offset(row - extent.top, column - extent.left, byte))
          } else {
            before.byte(row, column, byte)
          }
      }
    }
  }
}

// Whether a buffer has an extent's cells, with zeros for those that were never written.
pub spec fn Grid.is_read(self, extent: Extent, out: [u8]) -> Bool {
  extent.has_size(@cell_size, out.size)
    and every at in 0..out.size { out[at] == @byte_for(extent, at) }
}

pub spec fn Grid.byte_for(self, extent: Extent, at: Int) -> u8 {
  pitch = extent.pitch(@cell_size)
  @byte(extent.top + pitch.row_at(at), extent.left + pitch.column_at(at), pitch.byte_at(at)) else 0
}

// The tiles that have blocks, and the transfers that reshapes have made.
pub spec fn Grid.blocks(self) -> Int { @regions.values().sum(region => region.tiling().blocks()) }

pub spec fn Grid.reshape_transfers(self) -> Int {
  @regions.values().sum(region => region.reshape_transfers)
}

// The transfers that a request has to make, apart from reshaping.
pub spec fn Grid.cost(self, access: Access, extent: Extent) -> Int {
  @cost_from(access, extent, extent.top, extent.left)
}

// The reads that a copy's write is spared, if it has fetched its cells from this grid.
pub spec fn Grid.spared(self, request: GridRequest) -> Int {
  @spared_from(request, request.extent.top, request.extent.left)
}

// Whether the disk has counted the grid's blocks, its reshaping and `cost` other transfers.
pub spec fn Grid.is_counted(self, disk: Disk, before: Grid, earlier: Disk, cost: Int) -> Bool {
  disk.transfers_made() - earlier.transfers_made()
      == cost + @reshape_transfers() - before.reshape_transfers()
    and disk.blocks_in_use() - earlier.blocks_in_use() == @blocks() - before.blocks()
}

// Whether each region that a request reaches has served its part of it, and the rest are as they
// were.
pub spec fn Grid.has_served(self, before: Grid, request: GridRequest) -> Bool {
  @is_valid() and @has_sizes_of(before) and every key: (Int, Int) {
    if request.part_in(@side(), key) is some(part) {
      @has_served_region(before, key, part)
    } else {
      @regions.get(key) == before.regions.get(key)
    }
  }
}

// All of that, for a read.
pub spec fn Grid.follows_read(
  self,
  disk: Disk,
  before: Grid,
  earlier: Disk,
  extent: Extent,
) -> Bool {
  @has_cells_of(before)
    and @has_served(before, GridRequest { access: :read, extent })
    and @is_counted(disk, before, earlier, before.cost(:read, extent))
}

pub spec fn Grid.tile_size(self) -> Int { @cell_size * @side() }

pub spec fn Grid.has_sizes_of(self, other: Grid) -> Bool {
  @height == other.height
    and @width == other.width
    and @cell_size == other.cell_size
    and @side_bits == other.side_bits
}

pub spec fn Grid.can_read(self, extent: Extent, out: [u8], contents: Contents) -> Bool {
  @is_valid()
    and extent.has_size(@cell_size, out.size)
    and (contents is :anything or every byte in out { byte == 0 })
}

pub spec fn Grid.count_regions(self) -> Int { @regions.size }

// Whether the first `count` regions have ended their reshapes at the predicted cost, and none has
// begun another.
pub spec fn Grid.has_finished(self, before: Grid, count: Int) -> Bool {
  @regions.keys() == before.regions.keys() and every at in 0..@regions.size {
    (region, was) = (@regions.values()[at], before.regions.values()[at])
    if at < count {
      region.reshapes == was.reshapes
        and region.shape() == was.shape()
        and not region.is_reshaping()
        and region.reshape_transfers == was.committed()
    } else {
      region == was
    }
  }
}

// Whether two grids differ in nothing but their height and width.
pub spec fn Grid.has_tiles_of(self, other: Grid) -> Bool {
  identical(self, Grid { ..other, height: @height, width: @width })
}

pub spec fn Grid.has_written_in(self, extent: Extent) -> Bool {
  any row in extent.top..extent.bottom {
    any column in extent.left..extent.right { @byte(row, column, 0) is not none }
  }
}

// What a grid's cells depend on, which leaves out its height and width.
spec data Parts { side_bits: Bits, store: Store, regions: Map<(Int, Int), Region> }

spec fn Grid.parts(self) -> Parts {
  Parts { side_bits: @side_bits, store: @store, regions: @regions }
}

spec fn Grid.side(self) -> Int { 1 << @side_bits }

spec fn Parts.is_valid(self) -> Bool {
  opaque
  @store.is_valid()
    and (every shape: Shape {
      if shape.row_bits + shape.column_bits == @side_bits { @store.suits(shape) }
    })
    and (every _, region in @regions { @has(region) })
    and every a, first in @regions {
      every b, second in @regions {
        a == b or first.home().is_apart(second.home(), @store.tile_size)
      }
    }
}

spec fn Parts.has(self, region: Region) -> Bool {
  region.is_in(@store) and region.shape().row_bits + region.shape().column_bits == @side_bits
}

spec fn Parts.byte(self, row: Int, column: Int, byte: Int) -> u8? {
  opaque
  side = 1 << @side_bits
  region = try @regions.get((row / side, column / side))
  region.byte(@store, row % side, column % side, byte)
}

spec fn Grid.key_of(self, row: Int, column: Int) -> (Int, Int) { (row / @side(), column / @side()) }

// Whether tiles of this shape suit both the grid and one region's part of it.
spec fn Grid.is_suited_by(self, shape: Shape, key: (Int, Int)) -> Bool {
  shape.suits(@height, @width)
    and shape.suits(min(@height - key.0 * @side(), @side()), min(@width - key.1 * @side(), @side()))
}

spec fn first_shape(side_bits: Bits, height: Size, width: Size, key: (Int, Int)) -> Shape {
  opaque
  side = 1 << side_bits
  rows = (height - key.0 * side).clamp(0, min(side, height))
  columns = (width - key.1 * side).clamp(0, min(side, width))
  proof geometry.some_shape_suits_both(side_bits, rows, columns, height, width)
  allowed = shapes_for(side_bits, rows, columns).overlap(shapes_for(side_bits, height, width))
  allowed.squarest(side_bits)
}

spec fn Grid.standing(self, key: (Int, Int)) -> Standing {
  if @regions.get(key) is some(region) {
    region.standing()
  } else {
    Standing { shape: first_shape(@side_bits, @height, @width, key) }
  }
}

spec fn Grid.cost_in(self, access: Access, key: (Int, Int), area: Area) -> Int {
  if access is :write {
    return cost_for(@standing(key).written, @standing(key).shape, :write, area)
  }

  region = @regions.get(key) else return 0
  region.cost(:read, area)
}

spec fn Grid.spared_in(self, key: (Int, Int), area: Area, fetched: Area?) -> Int {
  spared_reads(@standing(key).written, @standing(key).shape, [area], fetched)
}

// Where the piece that starts at a row or a column ends.
spec fn piece_end(side: Int, end: Int, start: Int) -> Int {
  claim result > start or end <= start or start < 0

  min(start - start % max(side, 1) + max(side, 1), end)
}

spec fn starts_piece(side: Int, first: Int, end: Int, line: Int) -> Bool {
  side > 0 and first <= line < end and (line == first or line % side == 0)
}

// The part of an extent that's in a region, if any is.
spec fn Extent.area_in(self, side: Int, key: (Int, Int)) -> Area? {
  opaque
  (top, left) = (max(@top - key.0 * side, 0), max(@left - key.1 * side, 0))
  (bottom, right) = (min(@bottom - key.0 * side, side), min(@right - key.1 * side, side))
  if top < bottom and left < right and side <= 1 << 20 {
    Area { top, left, bottom, right }
  } else {
    none
  }
}

// Whether a piece starts at this cell, or the walk over them ends there.
spec fn Extent.is_corner(self, side: Int, row: Int, column: Int) -> Bool {
  (row, column) == (@bottom, @left)
    or (starts_piece(side, @top, @bottom, row) and starts_piece(side, @left, @right, column))
}

// The first cell of the next piece.
spec fn Extent.after(self, side: Int, row: Int, column: Int) -> (Int, Int) {
  right = piece_end(side, @right, column)
  if right < @right { (row, right) } else { (piece_end(side, @bottom, row), @left) }
}

spec fn Piece.is_at(self, side: Int, extent: Extent, pitch: Pitch, row: Int, column: Int) -> Bool {
  starts_piece(side, extent.top, extent.bottom, row)
    and starts_piece(side, extent.left, extent.right, column)
    and side <= 1 << 20
    and pitch.row_size == extent.width() * pitch.cell_size
    and @key == (row / side, column / side)
    and @area.top == row % side
    and @area.left == column % side
    and @area.height() == piece_end(side, extent.bottom, row) - row
    and @area.width() == piece_end(side, extent.right, column) - column
    and @offset == pitch.offset(row - extent.top, column - extent.left, 0)
}

spec fn Grid.is_at(self, piece: Piece, extent: Extent, row: Int, column: Int) -> Bool {
  piece.is_at(@side(), extent, extent.pitch(@cell_size), row, column)
}

spec fn Grid.cost_from(self, access: Access, extent: Extent, row: Int, column: Int) -> Int {
  decreases (max(extent.bottom - row, 0), max(extent.right - column, 0))

  if not extent.has(row, column) { return 0 }
  (key, next) = (@key_of(row, column), extent.after(@side(), row, column))
  own = if extent.area_in(@side(), key) is some(area) { @cost_in(access, key, area) } else { 0 }
  own + @cost_from(access, extent, next.0, next.1)
}

spec fn Grid.spared_from(self, request: GridRequest, row: Int, column: Int) -> Int {
  decreases (max(request.extent.bottom - row, 0), max(request.extent.right - column, 0))
  claim result >= 0 and (result == 0 or request.fetched is not none)

  extent = request.extent
  if not extent.has(row, column) { return 0 }
  (key, next) = (@key_of(row, column), extent.after(@side(), row, column))
  own = if extent.area_in(@side(), key) is some(area) {
    @spared_in(key, area, request.fetched_in(@side(), key))
  } else {
    0
  }

  own + @spared_from(request, next.0, next.1)
}

spec fn Grid.keeps_other_regions(self, before: Grid, key: (Int, Int)) -> Bool {
  @has_sizes_of(before) and every other: (Int, Int) {
    other == key or @regions.get(other) == before.regions.get(other)
  }
}

spec fn Grid.has_replaced(self, before: Grid, key: (Int, Int)) -> Bool {
  @keeps_other_regions(before, key)
    and @regions.get(key) is some(region)
    and before.regions.get(key) is some(was)
    and @blocks() - before.blocks() == region.tiling().blocks() - was.tiling().blocks()
    and @reshape_transfers() - before.reshape_transfers()
      == region.reshape_transfers - was.reshape_transfers
}

spec fn Grid.has_added(self, before: Grid, key: (Int, Int)) -> Bool {
  @is_valid()
    and @keeps_other_regions(before, key)
    and @has_cells_of(before)
    and @regions.has(key)
    and @standing(key) == before.standing(key)
    and @blocks() == before.blocks()
    and @reshape_transfers() == before.reshape_transfers()
}

spec fn Grid.has_piece(self, piece: Piece) -> Bool {
  piece.area.bottom <= @side() and piece.area.right <= @side()
}

spec fn Grid.can_serve(self, piece: Piece, pitch: Pitch) -> Bool {
  @is_valid()
    and @has_piece(piece)
    and pitch.cell_size == @cell_size
    and pitch.fits(piece.area.width())
}

// A read of a region that was never written leaves no trace.
spec fn Grid.has_served_region(self, before: Grid, key: (Int, Int), request: Request) -> Bool {
  if request.access is :read and not before.regions.has(key) {
    not @regions.has(key)
  } else {
    @regions.has(key) and @standing(key).has_served(before.standing(key), request)
  }
}

// One region's part of a call, and the grid and the disk as it found them. `cost` is the transfers
// that it has to count, apart from reshaping.
spec data Visit { grid: Grid, disk: Disk, key: (Int, Int), request: Request, cost: Int }

spec fn Grid.visit_to_read(self, disk: Disk, piece: Piece) -> Visit {
  request = Request { access: :read, areas: [piece.area] }
  Visit { grid: self, disk, key: piece.key, request, cost: @cost_in(:read, piece.key, piece.area) }
}

spec fn Grid.visit_to_write(self, disk: Disk, piece: Piece, fetched: Area?) -> Visit {
  request = Request { access: :write, areas: [piece.area], fetched }
  cost = @cost_in(:write, piece.key, piece.area) - @spared_in(piece.key, piece.area, fetched)
  Visit { grid: self, disk, key: piece.key, request, cost }
}

// Whether one region has recorded a request, and nothing else has changed but where bytes are kept.
spec fn Grid.has_recorded(self, before: Grid, key: (Int, Int), request: Request) -> Bool {
  before.is_valid()
    and @has_replaced(before, key)
    and @store.keeps_all(before.store)
    and @regions.get(key) is some(region)
    and before.regions.get(key) is some(was)
    and region.is_recording_of(was)
    and region.has_recorded(was, request)
}

// Whether the region has recorded and counted its request, and has yet to adapt.
spec fn Visit.is_taken(self, grid: Grid, disk: Disk) -> Bool {
  @grid.is_valid()
    and grid.has_replaced(@grid, @key)
    and grid.setting(disk, @key) is some(now)
    and @grid.setting(@disk, @key) is some(before)
    and now.has_taken(before, @request, @cost)
}

// Whether the region has served its request, and the others are as they were.
spec fn Visit.is_served(self, grid: Grid, disk: Disk) -> Bool {
  grid.is_valid()
    and grid.keeps_other_regions(@grid, @key)
    and grid.has_served_region(@grid, @key, @request)
    and grid.is_counted(disk, @grid, @disk, @cost)
}

spec fn Grid.setting(self, disk: Disk, key: (Int, Int)) -> Setting? {
  Setting { region: try @regions.get(key), disk, store: @store }
}

// Whether a buffer that starts at a piece has that piece's cells, and is otherwise as it was.
spec fn Grid.has_read_piece(self, piece: Piece, out: [u8], before: [u8], pitch: Pitch) -> Bool {
  (top, left) = (piece.key.0 * @side() + piece.area.top, piece.key.1 * @side() + piece.area.left)
  out.size == before.size and every at in 0..out.size {
    out[at]
      == if pitch.holds(piece.area.height(), piece.area.width(), at) {
        @byte(top + pitch.row_at(at), left + pitch.column_at(at), pitch.byte_at(at)) else 0
      } else {
        before[at]
      }
  }
}

// Whether a piece's cells have the bytes of a buffer that starts there, and all others are as they
// were.
spec fn Grid.has_written_piece(
  self,
  before: Grid,
  piece: Piece,
  cells: [u8],
  pitch: Pitch,
) -> Bool {
  every row: Size {
    every column: Size {
      every byte in 0..@cell_size {
        @has_written_byte(before, piece, cells, pitch, row, column, byte)
      }
    }
  }
}

spec fn Grid.has_written_byte(
  self,
  before: Grid,
  piece: Piece,
  cells: [u8],
  pitch: Pitch,
  row: Int,
  column: Int,
  byte: Int,
) -> Bool {
  (down, across) = (row % @side(), column % @side())
  @byte(row, column, byte)
    == if @key_of(row, column) == piece.key and piece.area.has(down, across) {
      cells.get(pitch.offset(down - piece.area.top, across - piece.area.left, byte))
    } else {
      before.byte(row, column, byte)
    }
}
