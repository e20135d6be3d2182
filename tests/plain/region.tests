// A square of a grid whose tiles share one shape, which it can change a patch at a time.
//
// Midway, a region has two layouts, and each patch has blocks in at most one of them. So a read
// takes what it finds in both. A write first moves the patches that it reaches, and goes to the new
// layout. The old one therefore never gains a tile, and a reshape costs exactly what was predicted
// for it.
import ./buffer { Pitch }
import ./disk { Block, Disk }
import ./footprint { Footprint }
import ./geometry { Area, Shape, ShapeRange, patch_shape }
import ./layout { Layout }
import ./ledger { Access, Ledger }
import ./selection { Cell, grouped }

pub type Region {
  layout: Layout,
  leaving: Leaving? = none,
  footprint: Footprint,
  ledger: Ledger,
  // How many reshapes have begun, and the transfers that they've made.
  pub readonly reshapes: Int = 0,
  pub readonly reshape_transfers: Int = 0,
}

// The layout that's being emptied, which always has a tile left. Patches are numbered row by row,
// and those before `next_patch` have been moved.
data Leaving { layout: Layout, next_patch: Size = 0 }

pub fn Region.new(shape: Shape) -> Region {
  side_bits = shape.side_bits()
  Region {
    layout: Layout.new(shape),
    footprint: Footprint.new(side_bits),
    ledger: Ledger.new(side_bits),
  }
}

pub fn Region.is_reshaping(self) -> Bool { @leaving is not none }

// The cells and the block of the tile that holds a cell, if that tile has a block.
pub fn Region.tile_at(self, row: Size, column: Size) -> (Area, Block)? {
  @layout.tile_at(row, column) else (try @leaving).layout.tile_at(row, column)
}

// Copies out the cells whose tiles have blocks, and leaves the rest of `out` as it was.
pub fn Region.read(edit self, edit disk: Disk, area: Area, edit out: [u8], pitch: Pitch) {
  require out.size >= pitch.span(area)

  @record(:read, area, none)
  @layout.read(edit disk, area, edit out, pitch)
  if @leaving is some(leaving) { leaving.layout.read(edit disk, area, edit out, pitch) }
}

pub fn Region.write(
  edit self,
  edit disk: Disk,
  area: Area,
  cells: [u8],
  pitch: Pitch,
  fetched: Area?,
) {
  require cells.size >= pitch.span(area)

  @record(:write, area, fetched)
  if @patch_shape() is some(shape) {
    patches = shape.touching(area)
    for row in patches.top..patches.bottom {
      for column in patches.left..patches.right {
        @move_patch(edit disk, shape.cells_at(row, column), pitch.cell_size)
      }
    }
  }

  @layout.write(edit disk, area, cells, pitch, fetched)
  @footprint.mark(area)
}

pub fn Region.read_cells(
  edit self,
  edit disk: Disk,
  cells: [Cell],
  edit out: [u8],
  cell_size: Size,
) {
  @record_cells(:read, cells)
  @layout.read_cells(edit disk, cells, edit out, cell_size)
  if @leaving is some(leaving) {
    leaving.layout.read_cells(edit disk, cells, edit out, cell_size)
  }
}

pub fn Region.write_cells(edit self, edit disk: Disk, cells: [Cell], bytes: [u8], cell_size: Size) {
  @record_cells(:write, cells)
  if @patch_shape() is some(shape) {
    for (row, column) in grouped(cells, shape).keys().sorted() {
      @move_patch(edit disk, shape.cells_at(row, column), cell_size)
    }
  }

  @layout.write_cells(edit disk, cells, bytes, cell_size)
  for cell in cells {
    @footprint.mark(Area {
      top: cell.row,
      left: cell.column,
      bottom: cell.row + 1,
      right: cell.column + 1,
    })
  }
}

// Begins a reshape if the ledger justifies one, and takes the next step of one that's under way.
pub fn Region.adapt(edit self, edit disk: Disk, cell_size: Size, allowed: ShapeRange) {
  if not @is_reshaping() {
    @begin_reshape(@ledger.choose(@footprint, @layout.shape, allowed) else return)
  }

  @advance(edit disk, cell_size)
}

pub fn Region.finish_reshaping(edit self, edit disk: Disk, cell_size: Size) {
  while @is_reshaping() { @advance(edit disk, cell_size) }
}

// Gives every block back to the disk.
pub fn Region.release(take self, edit disk: Disk) {
  @layout.release(edit disk)
  if take @leaving is some(leaving) { leaving.layout.release(edit disk) }
}

// A request that comes midway isn't recorded, since its cost is that of neither shape.
fn Region.record(edit self, access: Access, area: Area, fetched: Area?) {
  if not @is_reshaping() {
    @ledger.record(@footprint, @layout.shape, access, area, fetched)
  }
}

fn Region.record_cells(edit self, access: Access, cells: [Cell]) {
  if not @is_reshaping() {
    @ledger.record_cells(@footprint, @layout.shape, access, cells)
  }
}

fn Region.begin_reshape(edit self, shape: Shape) {
  require not @is_reshaping(), not @layout.is_empty()

  @ledger.adopt(shape)
  @leaving = Leaving { layout: replace(edit @layout, Layout.new(shape)) }
  @reshapes += 1
}

// Moves the next patch that has any tiles, if the region is being reshaped.
fn Region.advance(edit self, edit disk: Disk, cell_size: Size) {
  shape = @patch_shape() else return
  side = 1 << @layout.shape.side_bits()
  across = side / shape.width()
  edit leaving = @leaving else return
  for number in leaving.next_patch..across * (side / shape.height()) {
    patch = shape.cells_at(number / across, number % across)
    if leaving.layout.has_tiles_in(patch) {
      leaving.next_patch = number + 1
      @move_patch(edit disk, patch, cell_size)
      return
    }
  }

  panic("a layout that's being emptied has a tile left")
}

fn Region.patch_shape(self) -> Shape? { patch_shape((try @leaving).layout.shape, @layout.shape) }

// Moves a patch unless it has nothing to move, and ends the reshape if that was the last.
fn Region.move_patch(edit self, edit disk: Disk, patch: Area, cell_size: Size) {
  edit leaving = @leaving else return
  if not leaving.layout.has_tiles_in(patch) { return }

  (shape, before) = (@layout.shape, disk.transfers())
  leaving.layout.move_patch(
    edit @layout,
    edit disk,
    patch,
    cell_size,
    (row, column) => @footprint.has(shape, row, column),
  )
  @reshape_transfers += disk.transfers() - before
  if leaving.layout.is_empty() { @leaving = none }
}
