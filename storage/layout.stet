// A region's tiles in one shape, and the slots that hold them. Areas here count from the region's
// corner, and a buffer starts with its area's first cell.
import ./buffer {
  Pitch, copy_and_prefetch, copy_runs, has_runs, is_in_runs, place_in_tile, tile_pitch,
}
import ./disk { Disk }
import ./exchange { Pair }
import ./geometry { Area, CellSize, Line, Shape, TileSize }
import ./store { Room, Slot, Store }

part proofs/layout

pub type Layout {
  pub readonly shape: Shape,
  slots: List<Slot?>,
  tile_count: Size = 0,
  // Every slot that it uses is below this.
  slot_limit: Line = 0,
  // The row after the last write.
  next_row: Line = 0,
}

pub spec fn Layout.slot(self, tile: Int) -> Slot? { @slots.get(tile) else none }
pub spec fn Layout.has(self, tile: Int) -> Bool { @slot(tile) is not none }

pub fn Layout.new(shape: Shape) -> Layout {
  Layout { shape, slots: List<Slot?>.filled(1 << shape.side_bits(), none) }
}

pub fn Layout.is_empty(self) -> Bool { @tile_count == 0 }

pub fn Layout.has_tiles_in(self, area: Area) -> Bool {
  tiles = @shape.touching(area)
  for row in tiles.top..tiles.bottom {
    for column in tiles.left..tiles.right {
      if @slot_at(row, column) is not none { return true }
    }
  }

  false
}

// The cells and the slot of the tile that holds a cell, if that tile has a block.
pub fn Layout.tile_at(self, cell_row: Size, cell_column: Size) -> (Area, Slot)? {
  (row, column) = (cell_row >> @shape.row_bits, cell_column >> @shape.column_bits)
  (@shape.cells_at(row, column), try @slot_at(row, column))
}

// The part of an area that's in one tile: its rows, the bytes in each, and where it starts in the
// tile and in the area's buffer.
data Share { tile: Size, rows: Line, run: Size, in_tile: Size, in_buffer: Size }

// Visits the tiles that an area touches, row by row. A visit is also given the row and column of
// its share's first cell, so that its invariants can say how far the walk has got.
inline fn each_share(shape: Shape, area: Area, pitch: Pitch, visit: fn(Int, Int, Share)) {
  proved require shape.has_area(area)

  proof walk_starts_at_first_tile(shape, area)
  var top = area.top, left = area.left, row_start = 0
  while top < area.bottom {
    invariant left == area.left and row_start == (top - area.top) * pitch.row_size
    invariant top == area.bottom or is_corner(shape, area, top, left)

    proof geometry.numbering_finds_cell(shape, top, left)
    rows = min(shape.height() - (top & (shape.height() - 1)), area.bottom - top)
    var in_buffer = row_start
    var tile = shape.tile_number(top >> shape.row_bits, left >> shape.column_bits)
    while left < area.right {
      invariant in_buffer == row_start + (left - area.left) * pitch.cell_size
      invariant left == area.right
        or (is_corner(shape, area, top, left)
          and tile == shape.tile_of(top, left)
          and top + rows == bottom_from(shape, area, top, left))

      proof geometry.numbering_finds_cell(shape, top, left)
      columns = min(shape.width() - (left & (shape.width() - 1)), area.right - left)
      run = columns * pitch.cell_size
      share = Share {
        tile,
        rows,
        run,
        in_tile: shape.cell_number(top, left) * pitch.cell_size,
        in_buffer,
      }

      prove left + columns == right_from(shape, area, top, left)
      prove share.is_at(shape, area, pitch, top, left) by {
        unfold pitch.offset(top - area.top, left - area.left, 0)
        unfold tile_pitch(shape, pitch.cell_size)
          .offset(top - shape.top_of(tile), left - shape.left_of(tile), 0)
      }

      visit(top, left, share)
      proof if left + columns < area.right { walk_goes_across(shape, area, top, left) }
      left += columns
      in_buffer += run
      tile += 1
    }

    proof if top + rows < area.bottom { walk_goes_down(shape, area, top) }
    left = area.left
    top += rows
    row_start += rows * pitch.row_size
  }
}

// Starts to bring an area's cells into the cache, all at once.
pub inline fn Layout.prefetch(self, bytes: [u8], area: Area, pitch: Pitch) {
  (row_size, tile_size) = @tile_sizes(pitch.cell_size)
  each_share(@shape, area, pitch, (_, _, share) => {
    slot = @slots[share.tile] else return
    start = slot * tile_size + share.in_tile
    for row in 0..share.rows {
      bytes.prefetch(start + row * row_size)
      bytes.prefetch(start + row * row_size + share.run - 1)
    }
  })
}

const tiles_ahead = 16

// Copies out the cells whose tiles have blocks, and leaves the rest of `out` as it was. Returns how
// many blocks it read.
pub simd fn Layout.read(self, bytes: [u8], area: Area, edit out: [u8], pitch: Pitch) -> Size {
  require out.size >= pitch.span(area)
  require bytes.size >= @slot_limit * (pitch.cell_size << @shape.side_bits())
  proved require @shape.has_area(area), pitch.fits(area.width())
  claim @has_read(bytes, area, out, old out, pitch, @shape.side())
  claim result == @shape.tiles().count(tile => @has(tile) and @shape.reaches(area, tile))

  (row_size, tile_size) = @tile_sizes(pitch.cell_size)

  // Going across the grain takes a few bytes from each of many tiles, and each is a cache miss. So
  // they're sent for some tiles ahead.
  tiles = @shape.touching(area)
  ahead = if tiles.width() > tiles_ahead {
    tiles_ahead
  } else if tiles.height() > tiles_ahead {
    tiles_ahead * @shape.height()
  } else {
    0
  }

  proof walk_starts_at_first_tile(@shape, area)
  proof buffer.narrower_fits(pitch, area.width(), area.width())
  var reads = 0
  each_share(@shape, area, pitch, (_top, _left, share) => {
    invariant reads == @count_reached(area, next_tile(@shape, area, _top, _left))
    invariant @has_read(bytes, area, out, old out, pitch, next_tile(@shape, area, _top, _left))

    spec before = out
    proof share_has_its_bytes(share, @shape, area, pitch, _top, _left, 0)
    proof count_steps(self, area, _top, _left)
    if ahead > 0 and @slots.get(share.tile + ahead) is some(some(later)) {
      bytes.prefetch(later * tile_size + share.in_tile)
    }

    slot = @slots[share.tile] else {
      proof read_steps(self, bytes, area, out, out, old out, pitch, share, _top, _left)
      return
    }

    source = bytes[slot * tile_size + share.in_tile..]
    copy_runs(edit out[share.in_buffer..], pitch.row_size, source, row_size, share.rows, share.run)
    proof read_steps(self, bytes, area, out, before, old out, pitch, share, _top, _left)
    reads += 1
  })

  reads
}

// Writes each tile once. A tile is read first only if it has old cells that have to be kept.
pub inline fn Layout.write(
  edit self,
  edit disk: Disk,
  edit store: Store,
  edit room: Room,
  area: Area,
  cells: [u8],
  pitch: Pitch,
) {
  require cells.size >= pitch.span(area)

  (shape, (row_size, tile_size)) = (@shape, @tile_sizes(pitch.cell_size))
  is_in_order = area.height() == 1 and area.top == @next_row
  @next_row = area.bottom
  each_share(shape, area, pitch, (_, _, share) => {
    existing = @slots[share.tile]
    slot = existing else @add_tile(edit disk, edit room, share.tile, store.take_slot(edit room))
    keeps_cells = existing is not none and (share.rows < shape.height() or share.run < row_size)
    disk.count(reads: Int(keeps_cells), writes: 1)

    edit bytes = store.bytes(room)
    (start, source) = (slot * tile_size + share.in_tile, cells[share.in_buffer..])
    if is_in_order and share.run >= 128 {
      next = if share.in_tile + row_size < tile_size {
        start + row_size
      } else {
        @likely_slot_below(share.tile, slot) * tile_size + (share.in_tile + row_size - tile_size)
      }

      copy_and_prefetch(edit bytes, start, source[..share.run], next)
    } else {
      copy_runs(edit bytes[start..], row_size, source, pitch.row_size, share.rows, share.run)
    }
  })
}

// A tile that has no block yet will probably be given the next slot.
inline fn Layout.likely_slot_below(self, tile: Size, slot: Slot) -> Size {
  if @slots.get(tile + @shape.height()) is some(some(below)) { below } else { Int(slot) + 1 }
}

// Moves a patch's tiles to another layout, and returns the slots whose bytes have to be exchanged.
// That reads each old tile once, and writes once each new tile that `is_written` names by its row
// and column. The old blocks are freed first, so that the new tiles can use them.
pub fn Layout.move_patch(
  edit self,
  edit target: Layout,
  edit disk: Disk,
  edit store: Store,
  edit room: Room,
  patch: Area,
  is_written: fn(Size, Size) -> Bool,
) -> List<Pair> {
  (old_tiles, new_tiles) = (@shape.touching(patch), target.shape.touching(patch))
  (old_first, old_step) = numbering(@shape, old_tiles)
  (new_first, new_step) = numbering(target.shape, new_tiles)
  count = old_tiles.height() * old_tiles.width()
  var reads = 0, writes = 0
  for number in 0..count {
    slot = @slots[old_first + number * old_step] else continue
    disk.release(room.block(slot))
    reads += 1
  }

  var pairs = List<Pair>(), emptied = List<Slot>()
  pairs.reserve(reads)
  (down, across) = (Int(new_tiles.width() == 1), Int(new_tiles.width() > 1))
  for number in 0..count {
    held = @slots[old_first + number * old_step].take()
    if is_written(new_tiles.top + number * down, new_tiles.left + number * across) {
      slot = held else store.take_slot(edit room)
      _ = target.add_tile(edit disk, edit room, new_first + number * new_step, slot)
      pairs.push(Pair { number: u32(number), slot })
      writes += 1
    } else if held is some(slot) {
      emptied.push(slot)
      pairs.push(Pair { number: u32(number), slot })
    }
  }

  // These still have cells until the exchange, so this patch mustn't take them for zeros.
  for slot in emptied { room.give_back(slot) }
  @tile_count -= reads
  disk.count(reads, writes)
  pairs
}

// In either shape, a patch's tiles are in one row or one column. This returns the number of the
// first, and the step to each of the others.
inline fn numbering(shape: Shape, tiles: Area) -> (Size, Line) {
  (shape.tile_number(tiles.top, tiles.left), if tiles.width() == 1 { shape.height() } else { 1 })
}

// Gives every block back to the disk.
pub fn Layout.release(self, edit disk: Disk, room: Room) {
  for held in @slots {
    if held is some(slot) { disk.release(room.block(slot)) }
  }
}

// The slot of the tile at this row and column of tiles, if it has one.
inline fn Layout.slot_at(self, row: Size, column: Size) -> Slot? {
  @slots[@shape.tile_number(row, column)]
}

// Gives the tile with this number a block, whose bytes are in this slot.
inline fn Layout.add_tile(
  edit self,
  edit disk: Disk,
  edit room: Room,
  tile: Size,
  slot: Slot,
) -> Slot {
  room.assign(slot, disk.allocate())
  @slots[tile] = slot
  @tile_count += 1
  @slot_limit = max(@slot_limit, Int(slot) + 1)
  slot
}

// The bytes in one row of a tile, and in all of it.
inline fn Layout.tile_sizes(self, cell_size: CellSize) -> (TileSize, TileSize) {
  claim result == (@shape.width() * cell_size, cell_size * @shape.side())

  (cell_size << @shape.column_bits, cell_size << @shape.side_bits())
}
