// One file: a sparse set of regions. It splits each request among them.
import ./buffer { Pitch }
import ./disk { Block, Disk }
import ./geometry { Area, Bits, Shape, ShapeRange, shapes_for }
import ./region { Region }
import ./selection { Cell, grouped }

pub type Grid {
  pub readonly height: Size,
  pub readonly width: Size,
  pub readonly cell_size: Size,
  side_bits: Bits,
  // The key is a row and column of regions. A region is added when it's first written to.
  regions: Map<(Size, Size), Region> = Map(),
} where cell_size >= 1

// How many reshapes have begun, how many of those are still under way, and the transfers that
// they've all made.
pub data Reshaping { begun: Int = 0, unfinished: Int = 0, transfers: Int = 0 }

// The part of a request that falls in one region.
data Piece { key: (Size, Size), area: Area, offset: Size }

pub fn Grid.new(height: Size, width: Size, cell_size: Size, block_size: Size) -> Grid {
  require 1 <= cell_size <= block_size

  Grid { height, width, cell_size, side_bits: u64(block_size / cell_size).bit_width() - 1 }
}

// Copies out the cells whose tiles have blocks, so `out` has to start as zeros.
pub fn Grid.read(edit self, edit disk: Disk, area: Area, edit out: [u8]) {
  pitch = @pitch(area)
  split(@region_shape(), area, pitch, piece => {
    allowed = @shapes_at(piece.key)
    edit region = @regions.get(piece.key) else return
    region.read(edit disk, piece.area, edit out[piece.offset..], pitch)
    region.adapt(edit disk, pitch.cell_size, allowed)
  })
}

// `fetched` is what a copy has just read from this grid.
pub fn Grid.write(edit self, edit disk: Disk, area: Area, cells: [u8], fetched: Area? = none) {
  (pitch, side_bits) = (@pitch(area), @side_bits)
  var parts = Map<(Size, Size), Area>()
  if fetched is some(held) {
    split(@region_shape(), held, @pitch(held), piece => { parts[piece.key] = piece.area })
  }

  split(@region_shape(), area, pitch, piece => {
    allowed = @shapes_at(piece.key)
    edit region =
      @regions.get_or_insert_by(piece.key, () => Region.new(allowed.squarest(side_bits)))
    region.write(edit disk, piece.area, cells[piece.offset..], pitch, parts.get(piece.key))
    region.adapt(edit disk, pitch.cell_size, allowed)
  })
}

// Like `read`, for a selection's cells.
pub fn Grid.read_cells(edit self, edit disk: Disk, cells: [Cell], edit out: [u8]) {
  cell_size = @cell_size
  for (key, own) in @by_region(cells) {
    allowed = @shapes_at(key)
    edit region = @regions.get(key) else continue
    region.read_cells(edit disk, own, edit out, cell_size)
    region.adapt(edit disk, cell_size, allowed)
  }
}

pub fn Grid.write_cells(edit self, edit disk: Disk, cells: [Cell], bytes: [u8]) {
  (cell_size, side_bits) = (@cell_size, @side_bits)
  for (key, own) in @by_region(cells) {
    allowed = @shapes_at(key)
    edit region = @regions.get_or_insert_by(key, () => Region.new(allowed.squarest(side_bits)))
    region.write_cells(edit disk, own, bytes, cell_size)
    region.adapt(edit disk, cell_size, allowed)
  }
}

// Each region's cells, counted from its corner. Regions come in the order that the buffer has them.
fn Grid.by_region(self, cells: [Cell]) -> List<((Size, Size), List<Cell>)> {
  side = 1 << @side_bits
  var parts = List<((Size, Size), List<Cell>)>()
  for key, own in grouped(cells, @region_shape()) {
    moved = own.map(cell => Cell { ..cell, row: cell.row % side, column: cell.column % side })
    parts.push(((key.0, key.1), moved))
  }

  parts.sorted_by(((_, own)) => own[0].offset)
}

pub fn Grid.finish_reshaping(edit self, edit disk: Disk) {
  for at in 0..@regions.size {
    @regions.value_at(at).finish_reshaping(edit disk, @cell_size)
  }
}

pub fn Grid.reshaping(self) -> Reshaping {
  var total = Reshaping {}
  for _, region in @regions {
    total.begun += region.reshapes
    total.unfinished += Int(region.is_reshaping())
    total.transfers += region.reshape_transfers
  }

  total
}

// A tile's place depends only on its region, and not on the grid's size, so nothing has to move.
pub fn Grid.grow(edit self, height: Size, width: Size) {
  require height >= @height, width >= @width

  @height = height
  @width = width
}

// The cells and the block of the tile that holds a cell, if that tile has a block.
pub fn Grid.tile_at(self, row: Size, column: Size) -> (Area, Block)? {
  key = (row >> @side_bits, column >> @side_bits)
  corner = @region_shape().cells_at(key.0, key.1)
  (tile, block) = try (try @regions.get(key)).tile_at(row - corner.top, column - corner.left)
  (tile.moved(corner.top, corner.left), block)
}

// Gives every block back to the disk.
pub fn Grid.release(take self, edit disk: Disk) {
  for (_, region) in take @regions.into_list() { region.release(edit disk) }
}

fn Grid.region_shape(self) -> Shape { Shape { row_bits: @side_bits, column_bits: @side_bits } }

// A region's tiles should suit both its part of the grid, which may be a thin strip, and the whole.
fn Grid.shapes_at(self, key: (Size, Size)) -> ShapeRange {
  shapes_for(@side_bits, @height - (key.0 << @side_bits), @width - (key.1 << @side_bits))
    .overlap(shapes_for(@side_bits, @height, @width))
}

fn Grid.pitch(self, area: Area) -> Pitch {
  Pitch { cell_size: @cell_size, row_size: area.width() * @cell_size }
}

// Visits each region that an area reaches. A piece's area counts from its region's corner, and its
// offset is where it starts in the request's buffer.
fn split(region_shape: Shape, area: Area, pitch: Pitch, visit: fn(Piece)) {
  keys = region_shape.touching(area)
  for row in keys.top..keys.bottom {
    for column in keys.left..keys.right {
      region = region_shape.cells_at(row, column)
      part = region.overlap(area)
      visit(Piece {
        key: (row, column),
        area: part.moved(-region.top, -region.left),
        offset: pitch.offset(area, part),
      })
    }
  }
}
