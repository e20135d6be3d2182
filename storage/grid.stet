// One file: a sparse set of regions. It splits each request among them.
import parallel
import ./buffer { Contents, Pitch, clear_cells }
import ./disk { Block, Disk }
import ./geometry { Area, Bits, CellSize, ShapeRange, shapes_for }
import ./region { Region }
import ./store { PageSize, Store }

// A large read is cut into about this many jobs, which is enough to keep the cores evenly busy.
const most_bands = 64

pub type Grid {
  pub readonly height: Size,
  pub readonly width: Size,
  pub readonly cell_size: CellSize,
  side_bits: Bits,
  store: Store,
  // The key is a row and column of regions. A region is added when it's first written to.
  regions: Map<(Size, Size), Region> = Map(),
}

// How many reshapes have begun, how many of those are still under way, and the transfers that
// they've all made.
pub data Reshaping { begun: Int = 0, unfinished: Int = 0, transfers: Int = 0 }

// The rows `top..bottom` of a grid's columns `left..right`. It's never empty.
pub data Extent { top: Size, left: Size, bottom: Size, right: Size }
  where top < bottom and left < right

pub fn Extent.height(self) -> Size { @bottom - @top }
pub fn Extent.width(self) -> Size { @right - @left }

// The part of a request that falls in one region.
data Piece { key: (Size, Size), area: Area, offset: Size }

pub fn Grid.new(
  height: Size,
  width: Size,
  cell_size: Size,
  block_size: Size,
  page_size: PageSize,
) -> Grid {
  require 1 <= cell_size <= block_size

  side_bits = u64(block_size / cell_size).bit_width() - 1
  Grid {
    height,
    width,
    cell_size,
    side_bits,
    store: Store.new(cell_size, 1 << side_bits, page_size),
  }
}

pub fn Grid.read(edit self, edit disk: Disk, extent: Extent, edit out: [u8], contents: Contents) {
  has_bands = extent.top >> @side_bits < (extent.bottom - 1) >> @side_bits
  if has_bands and out.size >= @store.page_size / 32 {
    @read_large(edit disk, extent, edit out, contents)
  } else {
    @read_small(edit disk, extent, edit out, contents)
  }
}

// Like `read`, for a caller that wants a new list of this size.
pub fn Grid.read_new(edit self, edit disk: Disk, extent: Extent, size: Size) -> List<u8> {
  // A list has to be filled with zeros before other cores can write to it. If it fits in this
  // core's cache, that and handing it to and fro take longer than appending a column's tiles here.
  if extent.width() == 1 and size <= @store.page_size / 2 and @starts_in_column_tile(extent) {
    return @read_column(edit disk, extent)
  }

  var cells = List.filled(size, u8(0))
  @read(edit disk, extent, edit cells, :zeros)
  cells
}

simd fn Grid.read_small(
  edit self,
  edit disk: Disk,
  extent: Extent,
  edit out: [u8],
  contents: Contents,
) {
  pitch = @pitch(extent)
  split(@side_bits, extent, pitch, piece => {
    at = @regions.position(piece.key) else {
      if contents is :anything { clear_cells(edit out[piece.offset..], pitch, piece.area) }
      return
    }

    edit region = @regions.value_at(at)
    region.prepare_read(edit @store, piece.area, pitch)
    region.record(:read, piece.area)
    disk.count(region.read(@store, piece.area, edit out[piece.offset..], pitch, contents))
    if region.may_adapt() { @adapt(edit disk, at) }
  })
}

// The copying is shared among the cores. Regions then adapt in order, since they share the disk's
// free blocks.
simd fn Grid.read_large(
  edit self,
  edit disk: Disk,
  extent: Extent,
  edit out: [u8],
  contents: Contents,
) {
  @store.catch_up()
  disk.count(@copy_bands(extent, edit out, contents))
  split(@side_bits, extent, @pitch(extent), piece => {
    at = @regions.position(piece.key) else return
    edit region = @regions.value_at(at)
    region.record(:read, piece.area)
    if region.may_adapt() { @adapt(edit disk, at) }
  })
}

fn Grid.starts_in_column_tile(self, extent: Extent) -> Bool {
  @tile_at(extent.top, extent.left) is some((tile, _)) and tile.width() == 1
}

simd fn Grid.read_column(edit self, edit disk: Disk, extent: Extent) -> List<u8> {
  pitch = @pitch(extent)
  var cells = List<u8>()
  cells.reserve_exact(extent.height() * @cell_size)
  split(@side_bits, extent, pitch, piece => {
    at = @regions.position(piece.key)
      else return cells.grow_by(piece.area.height() * pitch.cell_size, 0)
    edit region = @regions.value_at(at)
    region.prepare_read(edit @store, piece.area, pitch)
    region.record(:read, piece.area)
    disk.count(region.append_column(@store, piece.area, edit cells, pitch))
    if region.may_adapt() { @adapt(edit disk, at) }
  })

  cells
}

// Cuts an extent into bands between rows of regions, and returns how many blocks they read in all.
fn Grid.copy_bands(self, extent: Extent, edit out: [u8], contents: Contents) -> Size {
  pitch = @pitch(extent)
  (first, last) = (extent.top >> @side_bits, (extent.bottom - 1) >> @side_bits)
  var tops: List<Size> = [extent.top]
  for row in first + 1..=last by (last - first).ceil_div(most_bands) {
    tops.push(row << @side_bits)
  }

  tops.push(extent.bottom)

  bounds = tops.map(top => (top - extent.top) * pitch.row_size)
  counts = parallel.map_parts(edit out, bounds, (n, edit band) => {
    var reads = 0
    split(@side_bits, Extent { ..extent, top: tops[n], bottom: tops[n + 1] }, pitch, piece => {
      if @regions.get(piece.key) is some(region) {
        reads += region.read(@store, piece.area, edit band[piece.offset..], pitch, contents)
      } else if contents is :anything {
        clear_cells(edit band[piece.offset..], pitch, piece.area)
      }
    })

    reads
  })

  counts.sum()
}

pub simd fn Grid.write(edit self, edit disk: Disk, extent: Extent, cells: [u8]) {
  pitch = @pitch(extent)
  split(@side_bits, extent, pitch, piece => {
    at = @regions.position(piece.key) else @add_region(piece.key)
    edit region = @regions.value_at(at)
    region.write(edit disk, edit @store, piece.area, cells[piece.offset..], pitch)
    if region.may_adapt() { @adapt(edit disk, at) }
  })
}

fn Grid.adapt(edit self, edit disk: Disk, at: Size) {
  allowed = @shapes_at(@regions.key_at(at))
  @regions.value_at(at).adapt(edit disk, edit @store, allowed)
}

pub fn Grid.finish_reshaping(edit self, edit disk: Disk) {
  for at in 0..@regions.size {
    @regions.value_at(at).finish_reshaping(edit disk, edit @store)
  }

  @store.catch_up()
}

pub fn Grid.reshaping(self) -> Reshaping {
  var total = Reshaping {}
  for _, region in @regions {
    total.begun += region.reshapes
    total.unfinished += Int(region.is_reshaping())
    total.transfers += region.reshape_transfers
  }

  total
}

// A tile's place depends only on its region, and not on the grid's size, so nothing has to move.
pub fn Grid.grow(edit self, height: Size, width: Size) {
  require height >= @height, width >= @width

  claim identical(self, Grid { ..old self, height, width })

  @height = height
  @width = width
}

// Whether two grids differ in nothing but their height and width.
pub spec fn Grid.has_tiles_of(self, other: Grid) -> Bool {
  identical(self, Grid { ..other, height: @height, width: @width })
}

// The cells and the block of the tile that holds a cell, if that tile has a block.
pub fn Grid.tile_at(self, row: Size, column: Size) -> (Extent, Block)? {
  key = (row >> @side_bits, column >> @side_bits)
  (top, left) = (key.0 << @side_bits, key.1 << @side_bits)
  (tile, block) = try (try @regions.get(key)).tile_at(row - top, column - left)
  (
    Extent {
      top: top + tile.top,
      left: left + tile.left,
      bottom: top + tile.bottom,
      right: left + tile.right,
    },
    block,
  )
}

// Gives every block back to the disk.
pub fn Grid.release(self, edit disk: Disk) {
  for _, region in @regions { region.release(edit disk) }
}

// Returns the new region's position.
fn Grid.add_region(edit self, key: (Size, Size)) -> Size {
  (allowed, (height, width)) = (@shapes_at(key), @size_at(key))
  room = @store.new_room(allowed.most_tiles(@side_bits, height, width))
  @regions[key] = Region.new(allowed.squarest(@side_bits), room)
  @regions.size - 1
}

// A region at the grid's edge may hold only a thin strip, and its tiles should suit that.
fn Grid.shapes_at(self, key: (Size, Size)) -> ShapeRange {
  (height, width) = @size_at(key)
  shapes_for(@side_bits, height, width)
}

// The height and width of a region's part of the grid.
fn Grid.size_at(self, key: (Size, Size)) -> (Size, Size) {
  side = 1 << @side_bits
  (min(@height - key.0 * side, side), min(@width - key.1 * side, side))
}

fn Grid.pitch(self, extent: Extent) -> Pitch {
  Pitch { cell_size: @cell_size, row_size: extent.width() * @cell_size }
}

// Visits each region that an extent reaches. A piece's offset is where it starts in the extent's
// buffer.
inline fn split(side_bits: Bits, extent: Extent, pitch: Pitch, visit: fn(Piece)) {
  side = 1 << side_bits
  var row = extent.top, row_start = 0
  while row < extent.bottom {
    top = row & (side - 1)
    bottom = min(top + (extent.bottom - row), side)
    var column = extent.left, offset = row_start
    while column < extent.right {
      left = column & (side - 1)
      right = min(left + (extent.right - column), side)
      visit(Piece {
        key: (row >> side_bits, column >> side_bits),
        area: Area { top, left, bottom, right },
        offset,
      })

      column += right - left
      offset += (right - left) * pitch.cell_size
    }

    row += bottom - top
    row_start += (bottom - top) * pitch.row_size
  }
}
