// A region's tiles in one shape, and the slots that hold them. Areas here count from the region's
// corner, and a buffer starts with its area's first cell.
import ./buffer { Pitch, copy_cells }
import ./disk { Disk }
import ./exchange { Pair }
import ./geometry { Area, Shape }
import ./store { Room, Slot, Store }

pub type Layout { pub readonly shape: Shape, slots: List<Slot?>, tile_count: Size = 0 }

pub fn Layout.new(shape: Shape) -> Layout {
  Layout { shape, slots: List<Slot?>.filled(1 << shape.side_bits(), none) }
}

pub fn Layout.is_empty(self) -> Bool { @tile_count == 0 }

pub fn Layout.has_tiles_in(self, area: Area) -> Bool {
  tiles = @shape.touching(area)
  for row in tiles.top..tiles.bottom {
    for column in tiles.left..tiles.right {
      if @slot_at(row, column) is not none { return true }
    }
  }

  false
}

// The cells and the slot of the tile that holds a cell, if that tile has a block.
pub fn Layout.tile_at(self, cell_row: Size, cell_column: Size) -> (Area, Slot)? {
  (row, column) = (cell_row >> @shape.row_bits, cell_column >> @shape.column_bits)
  (@shape.cells_at(row, column), try @slot_at(row, column))
}

// Copies out the cells whose tiles have blocks, and leaves the rest of `out` as it was. Returns how
// many blocks it read.
pub simd fn Layout.read(self, bytes: [u8], area: Area, edit out: [u8], pitch: Pitch) -> Size {
  require out.size >= pitch.span(area)

  tiles = @shape.touching(area)
  tile_pitch = @tile_pitch(pitch.cell_size)
  tile_size = tile_pitch.row_size << @shape.row_bits
  var reads = 0
  for row in tiles.top..tiles.bottom {
    for column in tiles.left..tiles.right {
      slot = @slot_at(row, column) else continue
      tile = @shape.cells_at(row, column)
      part = tile.overlap(area)
      source = bytes.chunk(slot, tile_size)[tile_pitch.offset(tile, part)..]
      copy_cells(edit out[pitch.offset(area, part)..], pitch, source, tile_pitch, part)
      reads += 1
    }
  }

  reads
}

// Writes each tile once. A tile is read first only if it has old cells that have to be kept.
pub simd fn Layout.write(
  edit self,
  edit disk: Disk,
  edit store: Store,
  edit room: Room,
  area: Area,
  cells: [u8],
  pitch: Pitch,
) {
  require cells.size >= pitch.span(area)

  tiles = @shape.touching(area)
  tile_pitch = @tile_pitch(pitch.cell_size)
  for row in tiles.top..tiles.bottom {
    for column in tiles.left..tiles.right {
      tile = @shape.cells_at(row, column)
      part = tile.overlap(area)
      existing = @slot_at(row, column)
      slot = existing else @add_tile(edit disk, edit room, row, column, store.take_slot(edit room))
      disk.count(reads: Int(existing is not none and part != tile), writes: 1)
      tile_size = store.tile_size
      edit bytes = store.bytes(room).chunk(slot, tile_size)
      source = cells[pitch.offset(area, part)..]
      copy_cells(edit bytes[tile_pitch.offset(tile, part)..], tile_pitch, source, pitch, part)
    }
  }
}

// Moves a patch's tiles to another layout, and returns the slots whose bytes have to be exchanged.
// That reads each old tile once, and writes once each new tile that `is_written` names by its row
// and column. The old blocks are freed first, so that the new tiles can use them.
pub fn Layout.move_patch(
  edit self,
  edit target: Layout,
  edit disk: Disk,
  edit store: Store,
  edit room: Room,
  patch: Area,
  is_written: fn(Size, Size) -> Bool,
) -> List<Pair> {
  (old_tiles, new_tiles) = (@shape.touching(patch), target.shape.touching(patch))
  count = old_tiles.height() * old_tiles.width()
  for number in 0..count {
    (row, column) = nth_tile(old_tiles, number)
    slot = @slot_at(row, column) else continue
    disk.count(reads: 1)
    disk.release(room.block(slot))
    @tile_count -= 1
  }

  var pairs = List<Pair>(), emptied = List<Slot>()
  for number in 0..count {
    (old_row, old_column) = nth_tile(old_tiles, number)
    (row, column) = nth_tile(new_tiles, number)
    held = @slots[@shape.tile_number(old_row, old_column)].take()
    if is_written(row, column) {
      slot =
        target.add_tile(edit disk, edit room, row, column, held else store.take_slot(edit room))
      disk.count(reads: 0, writes: 1)
      pairs.push(Pair { number: u32(number), slot })
    } else if held is some(slot) {
      emptied.push(slot)
      pairs.push(Pair { number: u32(number), slot })
    }
  }

  // These still have cells until the exchange, so this patch mustn't take them for zeros.
  for slot in emptied { room.give_back(slot) }
  pairs
}

// In either shape, a patch's tiles are in one row or one column.
inline fn nth_tile(tiles: Area, number: Size) -> (Size, Size) {
  if tiles.width() == 1 {
    (tiles.top + number, tiles.left)
  } else {
    (tiles.top, tiles.left + number)
  }
}

// Gives every block back to the disk.
pub fn Layout.release(self, edit disk: Disk, room: Room) {
  for held in @slots {
    if held is some(slot) { disk.release(room.block(slot)) }
  }
}

// The slot of the tile at this row and column of tiles, if it has one.
inline fn Layout.slot_at(self, row: Size, column: Size) -> Slot? {
  @slots[@shape.tile_number(row, column)]
}

// Gives a tile a block, whose bytes are in this slot.
inline fn Layout.add_tile(
  edit self,
  edit disk: Disk,
  edit room: Room,
  row: Size,
  column: Size,
  slot: Slot,
) -> Slot {
  room.assign(slot, disk.allocate())
  @slots[@shape.tile_number(row, column)] = slot
  @tile_count += 1
  slot
}

fn Layout.tile_pitch(self, cell_size: Size) -> Pitch {
  Pitch { cell_size, row_size: @shape.width() * cell_size }
}
