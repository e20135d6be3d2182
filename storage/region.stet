// A square of a grid whose tiles share one shape, which it can change a patch at a time.
//
// Midway, a region has two layouts, and each patch has blocks in at most one of them. So a read
// takes what it finds in both. A write first moves the patches that it reaches, and goes to the new
// layout. The old one therefore never gains a tile, and a reshape costs exactly what was predicted
// for it.
import ./buffer { Contents, Pitch, clear_cells }
import ./disk { Block, Disk }
import ./footprint { Access, Footprint }
import ./geometry { Area, Shape, ShapeRange, patch_shape }
import ./layout { Layout }
import ./ledger { Ledger }
import ./store { Room, Store }

pub type Region {
  room: Room,
  layout: Layout,
  leaving: Leaving? = none,
  footprint: Footprint,
  ledger: Ledger,
  // How many reshapes have begun, and the transfers that they've made.
  pub readonly reshapes: Int = 0,
  pub readonly reshape_transfers: Int = 0,
}

// The layout that's being emptied, which always has a tile left. Patches are numbered row by row,
// and those before `next_patch` have been moved.
data Leaving { layout: Layout, next_patch: Size = 0 }

pub fn Region.new(shape: Shape, take room: Room) -> Region {
  Region {
    room,
    layout: Layout.new(shape),
    footprint: Footprint.new(shape.side_bits()),
    ledger: Ledger.new(),
  }
}

pub fn Region.is_reshaping(self) -> Bool { @leaving is not none }

// The cells and the block of the tile that holds a cell, if that tile has a block.
pub fn Region.tile_at(self, row: Size, column: Size) -> (Area, Block)? {
  (tile, slot) = try (@layout.tile_at(row, column) else (try @leaving).layout.tile_at(row, column))
  (tile, @room.block(slot))
}

// Makes sure that the store has this area's bytes where the layouts say. A small area's are also
// sent for, so that they arrive while the request is being recorded.
pub inline fn Region.prepare_read(self, edit store: Store, area: Area, pitch: Pitch) {
  store.catch_up_for(@room, area)
  if area.height() <= 16 and area.width() <= 16 {
    @layout.prefetch(store.bytes(@room), area, pitch)
  }
}

// Copies out an area that has been prepared, and returns how many blocks it read. It changes
// nothing, so regions can be read on several cores. The request still has to be recorded.
pub inline fn Region.read(
  self,
  store: Store,
  area: Area,
  edit out: [u8],
  pitch: Pitch,
  contents: Contents,
) -> Size {
  require out.size >= pitch.span(area)

  if contents is :anything and not @footprint.surely_covers(area) {
    clear_cells(edit out, pitch, area)
  }

  bytes = store.bytes(@room)
  var reads = @layout.read(bytes, area, edit out, pitch)
  if @leaving is some(leaving) { reads += leaving.layout.read(bytes, area, edit out, pitch) }
  reads
}

// Like `read`, but it adds an area that's one cell wide to the end of a list.
pub inline fn Region.append_column(
  self,
  store: Store,
  area: Area,
  edit cells: List<u8>,
  pitch: Pitch,
) -> Size {
  require area.width() == 1

  (start, size) = (cells.size, area.height() * pitch.cell_size)
  if @layout.shape.width() == 1 and @layout.tile_at(area.top, area.left) is some((_, slot)) {
    cells.extend(store.bytes(@room)[slot * store.tile_size + area.top * pitch.cell_size..][..size])
    return 1
  }

  cells.grow_by(size, 0)
  @read(store, area, edit cells[start..], pitch, :zeros)
}

pub inline fn Region.write(
  edit self,
  edit disk: Disk,
  edit store: Store,
  area: Area,
  cells: [u8],
  pitch: Pitch,
) {
  require cells.size >= pitch.span(area)

  @record(:write, area)
  if @patch_shape() is some(shape) {
    patches = shape.touching(area)
    for row in patches.top..patches.bottom {
      for column in patches.left..patches.right {
        @move_patch(edit disk, edit store, shape.cells_at(row, column))
      }
    }
  }

  // A new tile may be given a slot that a move elsewhere in the room has yet to empty.
  store.catch_up_for(@room, if @footprint.surely_covers(area) { area } else { none })
  @layout.write(edit disk, edit store, edit @room, area, cells, pitch)
  @footprint.mark(area)
}

// If this is false, `adapt` would do nothing.
pub fn Region.may_adapt(self) -> Bool { @ledger.may_pay or @is_reshaping() }

// Begins a reshape if the ledger justifies one, and takes the next step of one that's under way.
pub fn Region.adapt(edit self, edit disk: Disk, edit store: Store, allowed: ShapeRange) {
  if not @is_reshaping() {
    @begin_reshape(@ledger.choose(@footprint, @layout.shape, allowed) else return)
  }

  @advance(edit disk, edit store)
}

pub fn Region.finish_reshaping(edit self, edit disk: Disk, edit store: Store) {
  while @is_reshaping() { @advance(edit disk, edit store) }
}

// Gives every block back to the disk.
pub fn Region.release(self, edit disk: Disk) {
  @layout.release(edit disk, @room)
  if @leaving is some(leaving) { leaving.layout.release(edit disk, @room) }
}

// A request that comes midway isn't recorded, since its cost is that of neither shape.
pub inline fn Region.record(edit self, access: Access, area: Area) {
  if not @is_reshaping() { @ledger.record(@footprint, @layout.shape, access, area) }
}

fn Region.begin_reshape(edit self, shape: Shape) {
  require not @is_reshaping(), not @layout.is_empty()

  @ledger.adopt(shape)
  @leaving = Leaving { layout: replace(edit @layout, Layout.new(shape)) }
  @reshapes += 1
}

// Moves the next patch that has any tiles, if the region is being reshaped.
fn Region.advance(edit self, edit disk: Disk, edit store: Store) {
  shape = @patch_shape() else return
  side = 1 << @layout.shape.side_bits()
  across = side / shape.width()
  edit leaving = @leaving else return
  for number in leaving.next_patch..across * (side / shape.height()) {
    patch = shape.cells_at(number / across, number % across)
    if leaving.layout.has_tiles_in(patch) {
      leaving.next_patch = number + 1
      @move_patch(edit disk, edit store, patch)
      return
    }
  }

  panic("a layout that's being emptied has a tile left")
}

fn Region.patch_shape(self) -> Shape? { patch_shape((try @leaving).layout.shape, @layout.shape) }

// Moves a patch unless it has nothing to move, and ends the reshape if that was the last.
fn Region.move_patch(edit self, edit disk: Disk, edit store: Store, patch: Area) {
  edit leaving = @leaving else return
  if not leaving.layout.has_tiles_in(patch) { return }

  (shape, before) = (@layout.shape, disk.transfers())
  pairs =
    leaving.layout.move_patch(edit @layout, edit disk, edit store, edit @room, patch, @footprint)
  store.reshape(edit @room, patch, pairs, leaving.layout.shape, shape)
  @reshape_transfers += disk.transfers() - before
  if leaving.layout.is_empty() { @leaving = none }
}
