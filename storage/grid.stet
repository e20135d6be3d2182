// One file: a sparse set of regions. It splits each request among them.
import parallel
import ./buffer { Contents, Pitch, clear_cells }
import ./disk { Block, Disk }
import ./geometry { Area, Bits, Shape, ShapeRange, shapes_for }
import ./region { Region }
import ./store { PageSize, Store }

// A large read is cut into about this many jobs, which is enough to keep the cores evenly busy.
const most_bands = 64

pub type Grid {
  pub readonly height: Size,
  pub readonly width: Size,
  pub readonly cell_size: Size where it >= 1,
  side_bits: Bits,
  store: Store,
  // The key is a row and column of regions. A region is added when it's first written to.
  regions: Map<(Size, Size), Region> = Map(),
}

// How many reshapes have begun, how many of those are still under way, and the transfers that
// they've all made.
pub data Reshaping { begun: Int = 0, unfinished: Int = 0, transfers: Int = 0 }

// The part of a request that falls in one region.
data Piece { key: (Size, Size), area: Area, offset: Size }

pub fn Grid.new(
  height: Size,
  width: Size,
  cell_size: Size,
  block_size: Size,
  page_size: PageSize,
) -> Grid {
  require 1 <= cell_size <= block_size

  side_bits = u64(block_size / cell_size).bit_width() - 1
  Grid {
    height,
    width,
    cell_size,
    side_bits,
    store: Store.new(cell_size, 1 << side_bits, page_size),
  }
}

pub fn Grid.read(edit self, edit disk: Disk, area: Area, edit out: [u8], contents: Contents) {
  pitch = @pitch(area)
  if out.size >= @store.page_size / 32 and @region_shape().touching(area).height() > 1 {
    @store.catch_up()
    disk.count(@read_on_cores(area, edit out, contents))
    split(@region_shape(), area, pitch, piece => {
      allowed = @shapes_at(piece.key)
      edit region = @regions.get(piece.key) else return
      region.record(:read, piece.area)
      region.adapt(edit disk, edit @store, allowed)
    })

    return
  }

  split(@region_shape(), area, pitch, piece => {
    allowed = @shapes_at(piece.key)
    edit region = @regions.get(piece.key) else {
      if contents is :anything { clear_cells(edit out[piece.offset..], pitch, piece.area) }
      return
    }

    region.prepare_read(edit @store, piece.area)
    disk.count(region.read(@store, piece.area, edit out[piece.offset..], pitch, contents))
    region.record(:read, piece.area)
    region.adapt(edit disk, edit @store, allowed)
  })
}

// Cuts an area into bands between rows of regions, and returns how many blocks they read in all.
fn Grid.read_on_cores(self, area: Area, edit out: [u8], contents: Contents) -> Size {
  (pitch, keys) = (@pitch(area), @region_shape().touching(area))
  var tops: List<Size> = [area.top]
  for row in keys.top + 1..keys.bottom by keys.height().ceil_div(most_bands) {
    tops.push(row << @side_bits)
  }

  tops.push(area.bottom)

  bounds = tops.map(top => (top - area.top) * pitch.row_size)
  parallel
    .map_parts(edit out, bounds, (n, edit band) => {
      var reads = 0
      split(@region_shape(), Area { ..area, top: tops[n], bottom: tops[n + 1] }, pitch, piece => {
        if @regions.get(piece.key) is some(region) {
          reads += region.read(@store, piece.area, edit band[piece.offset..], pitch, contents)
        } else if contents is :anything {
          clear_cells(edit band[piece.offset..], pitch, piece.area)
        }
      })

      reads
    })
    .sum()
}

pub fn Grid.write(edit self, edit disk: Disk, area: Area, cells: [u8]) {
  pitch = @pitch(area)
  split(@region_shape(), area, pitch, piece => {
    allowed = @shapes_at(piece.key)
    at = @regions.position(piece.key) else @add_region(piece.key)
    edit region = @regions.value_at(at)
    region.write(edit disk, edit @store, piece.area, cells[piece.offset..], pitch)
    region.adapt(edit disk, edit @store, allowed)
  })
}

pub fn Grid.finish_reshaping(edit self, edit disk: Disk) {
  for at in 0..@regions.size {
    @regions.value_at(at).finish_reshaping(edit disk, edit @store)
  }

  @store.catch_up()
}

pub fn Grid.reshaping(self) -> Reshaping {
  var total = Reshaping {}
  for _, region in @regions {
    total.begun += region.reshapes
    total.unfinished += Int(region.is_reshaping())
    total.transfers += region.reshape_transfers
  }

  total
}

// A tile's place depends only on its region, and not on the grid's size, so nothing has to move.
pub fn Grid.grow(edit self, height: Size, width: Size) {
  require height >= @height, width >= @width

  claim identical(self, Grid { ..old self, height, width })

  @height = height
  @width = width
}

// Whether two grids differ in nothing but their height and width.
pub spec fn Grid.has_tiles_of(self, other: Grid) -> Bool {
  identical(self, Grid { ..other, height: @height, width: @width })
}

// The cells and the block of the tile that holds a cell, if that tile has a block.
pub fn Grid.tile_at(self, row: Size, column: Size) -> (Area, Block)? {
  key = (row >> @side_bits, column >> @side_bits)
  corner = @region_shape().cells_at(key.0, key.1)
  (tile, block) = try (try @regions.get(key)).tile_at(row - corner.top, column - corner.left)
  (tile.moved(corner.top, corner.left), block)
}

// Gives every block back to the disk.
pub fn Grid.release(self, edit disk: Disk) {
  for _, region in @regions { region.release(edit disk) }
}

fn Grid.region_shape(self) -> Shape { Shape { row_bits: @side_bits, column_bits: @side_bits } }

// Returns the new region's position.
fn Grid.add_region(edit self, key: (Size, Size)) -> Size {
  (allowed, (height, width)) = (@shapes_at(key), @size_at(key))
  room = @store.new_room(allowed.most_tiles(@side_bits, height, width))
  @regions[key] = Region.new(allowed.squarest(@side_bits), room)
  @regions.size - 1
}

// A region at the grid's edge may hold only a thin strip, and its tiles should suit that.
fn Grid.shapes_at(self, key: (Size, Size)) -> ShapeRange {
  (height, width) = @size_at(key)
  shapes_for(@side_bits, height, width)
}

// The height and width of a region's part of the grid.
fn Grid.size_at(self, key: (Size, Size)) -> (Size, Size) {
  side = 1 << @side_bits
  (min(@height - key.0 * side, side), min(@width - key.1 * side, side))
}

fn Grid.pitch(self, area: Area) -> Pitch {
  Pitch { cell_size: @cell_size, row_size: area.width() * @cell_size }
}

// Visits each region that an area reaches. A piece's area counts from its region's corner, and its
// offset is where it starts in the request's buffer.
fn split(region_shape: Shape, area: Area, pitch: Pitch, visit: fn(Piece)) {
  keys = region_shape.touching(area)
  for row in keys.top..keys.bottom {
    for column in keys.left..keys.right {
      region = region_shape.cells_at(row, column)
      part = region.overlap(area)
      visit(Piece {
        key: (row, column),
        area: part.moved(-region.top, -region.left),
        offset: pitch.offset(area, part),
      })
    }
  }
}
