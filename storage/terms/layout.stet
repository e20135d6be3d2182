// What the claims about a layout mean. Nothing here runs.
part of layout

pub spec fn Layout.slot(self, tile: Int) -> Slot? { slot_in(@slots.items.get(tile) else 0) }
pub spec fn Layout.has(self, tile: Int) -> Bool { @slot(tile) is not none }

pub spec fn Layout.uses_for(self, tile: Int, slot: Int) -> Bool {
  @slot(tile) is some(own) and own == slot
}

pub spec fn Layout.count_tiles(self) -> Int {
  @slots.items.count(entry => slot_in(entry) is not none)
}

// The tiles that have slots, and that any of these areas reaches.
pub spec fn Layout.blocks_reached(self, areas: [Area]) -> Int {
  @shape.tiles().count(tile => is_reached(areas, @shape, tile) and @has(tile))
}

pub spec fn Layout.has_shape_of(self, other: Layout) -> Bool {
  @shape == other.shape and @slots.size == other.slots.size
}

pub spec fn Layout.has_each_tile(self) -> Bool {
  @shape.has_side_of(@shape) and @slots.size == @shape.side()
}

// Each tile that has a slot has one of its own, which the room holds.
pub spec fn Layout.is_in(self, room: Room) -> Bool {
  @has_each_tile()
    and @tile_count == @count_tiles()
    and (every tile in 0..@shape.side() {
      if @slot(tile) is some(slot) { room.holds(slot) }
    })
    and every a in 0..@shape.side() {
      every b in 0..@shape.side() { a == b or not @has(a) or @slot(a) != @slot(b) }
    }
}

// Whether two layouts share no slot.
pub spec fn Layout.is_apart(self, other: Layout) -> Bool {
  every a in 0..@shape.side() {
    every b in 0..other.shape.side() { not @has(a) or @slot(a) != other.slot(b) }
  }
}

// Some cells that are being written, and the layout, the room and the bytes that they found.
pub spec data Writing {
  area: Area,
  cells: List<u8>,
  pitch: Pitch,
  layout: Layout,
  room: Room,
  view: View,
}

// Whether a byte of a tile is in one of the cells.
pub spec fn Writing.covers(self, tile: Int, at: Int) -> Bool {
  (shape, own) = (@layout.shape, tile_pitch(@layout.shape, @pitch.cell_size))
  @area.has(shape.top_of(tile) + own.row_at(at), shape.left_of(tile) + own.column_at(at))
}

// What's written there.
pub spec fn Writing.byte(self, tile: Int, at: Int) -> u8? {
  (shape, own) = (@layout.shape, tile_pitch(@layout.shape, @pitch.cell_size))
  @cells.get(
    @pitch.offset(
      shape.top_of(tile) + own.row_at(at) - @area.top,
      shape.left_of(tile) + own.column_at(at) - @area.left,
      own.byte_at(at),
    )
  )
}

// No slot that the write may be given, or that it reaches, is waiting for a move.
pub spec fn Writing.can_start(self) -> Bool {
  shape = @layout.shape
  @layout.is_in(@room)
    and @room.is_valid()
    and shape.has_area(@area)
    and @pitch.fits(@area.width())
    and ((every slot: Int { @view.waits_for(slot) is none }) or every tile in 0..shape.side() {
      if shape.reaches(@area, tile) {
        @layout.slot(tile) is some(slot) and @view.waits_for(slot) is none
      }
    })
}

// Whether the tiles before `next` have been written, and nothing else has changed.
pub spec fn Writing.is_done(self, layout: Layout, room: Room, view: View, next: Int) -> Bool {
  opaque
  (shape, tile_size) = (@layout.shape, @pitch.cell_size * @layout.shape.side())
  layout.shape == shape
    and layout.is_in(room)
    and room.is_valid()
    and view.waits_less(@view)
    and (every slot: Int { room.holds(slot) or not @room.holds(slot) })
    and (every tile in 0..shape.side() {
      if tile < next and shape.reaches(@area, tile) and not @layout.has(tile) {
        layout.slot(tile) is some(slot) and not @room.holds(slot)
      } else {
        layout.slot(tile) == @layout.slot(tile)
      }
    })
    and (every tile in 0..shape.side() {
      if tile < next and shape.reaches(@area, tile) and layout.slot(tile) is some(slot) {
        every at in 0..tile_size {
          if @covers(tile, at) {
            @byte(tile, at) == view.byte(slot, at)
          } else {
            view.byte(slot, at) == @view.byte(slot, at)
          }
        }
      }
    })
    and every slot: Int {
      view.has_slot_of(@view, slot) or any tile in 0..shape.side() {
        tile < next and shape.reaches(@area, tile) and layout.uses_for(tile, slot)
      }
    }
}

// A patch that's being moved, the areas that have been written, and the layouts and the room as the
// move found them.
pub spec data Moving { area: Area, written: List<Area>, source: Layout, target: Layout, room: Room }

pub spec fn Moving.patch(self) -> Patch {
  Patch { area: @area, current: @source.shape, target: @target.shape }
}

pub spec fn Moving.can_start(self) -> Bool {
  @patch().is_valid()
    and @source.is_in(@room)
    and @target.is_in(@room)
    and @room.is_valid()
    and @source.is_apart(@target)
    and every tile in 0..@target.shape.side() {
      not (@target.has(tile) and @target.shape.reaches(@area, tile))
    }
}

// Whether the patch's nth new tile has any cell that was written.
pub spec fn Moving.keeps(self, n: Int) -> Bool {
  is_written(@written, @target.shape, @patch().tile(@target.shape, n))
}

// Whether the patch's first `count` tiles have left one layout, and their slots are in the pairs
// and the other layout. A new tile that has no old one's slot has one that was free.
pub spec fn Moving.has_moved(
  self,
  source: Layout,
  target: Layout,
  pairs: [Pair],
  count: Int,
) -> Bool {
  opaque
  (patch, current, shape) = (@patch(), @source.shape, @target.shape)
  source.has_shape_of(@source)
    and target.has_shape_of(@target)
    and are_in_order(pairs, count)
    and (every tile in 0..current.side() {
      source.slot(tile)
        == if current.reaches(@area, tile) and patch.number(current, tile) < count {
          none
        } else {
          @source.slot(tile)
        }
    })
    and (every tile in 0..shape.side() {
      n = patch.number(shape, tile)
      target.slot(tile)
        == if shape.reaches(@area, tile) and n < count and @keeps(n) {
          slot_for(pairs, n)
        } else {
          @target.slot(tile)
        }
    })
    and every n in 0..count {
      if @source.has(patch.tile(current, n)) {
        slot_for(pairs, n) == @source.slot(patch.tile(current, n))
      } else if @keeps(n) {
        slot_for(pairs, n) is some(slot) and not @room.holds(slot)
      } else {
        slot_for(pairs, n) is none
      }
    }
}

// Whether the room holds its other slots as before, and those of the pairs that have new tiles.
pub spec fn Moving.has_slots(self, room: Room, pairs: [Pair]) -> Bool {
  room.is_valid()
    and (every pair in pairs {
      pair.slot < room.size() and room.holds(pair.slot) == @keeps(pair.number)
    })
    and every slot: Int {
      has_slot(pairs, slot) or room.holds(slot) == @room.holds(slot)
    }
}

// Whether a room has the bytes that it had, apart from new slots of zeros, and so do the others.
pub spec fn has_kept_bytes(store: Store, room: Room, before: Store, was: Room) -> Bool {
  store.keeps_others(before, was.home(), room.home())
    and store.view(room.home()).is_like(before.view(was.home()))
}

// Whether a disk has this many more blocks in use, and has counted no transfer.
spec fn has_allocated(disk: Disk, before: Disk, blocks: Int) -> Bool {
  disk.blocks_in_use() == before.blocks_in_use() + blocks
    and disk.reads == before.reads
    and disk.writes == before.writes
}

// Whether this is the first cell that an area has in some tile.
spec fn is_corner(shape: Shape, area: Area, top: Int, left: Int) -> Bool {
  tile = shape.tile_of(top, left)
  shape.has_area(area)
    and area.has(top, left)
    and top == max(area.top, shape.top_of(tile))
    and left == max(area.left, shape.left_of(tile))
}

// The row after the last that an area has in this cell's tile, and likewise the column.
spec fn bottom_from(shape: Shape, area: Area, top: Int, left: Int) -> Int {
  min(shape.top_of(shape.tile_of(top, left)) + shape.height(), area.bottom)
}

spec fn right_from(shape: Shape, area: Area, top: Int, left: Int) -> Int {
  min(shape.left_of(shape.tile_of(top, left)) + shape.width(), area.right)
}

// The tile that a walk visits next, once it has got to this cell. Past the last, it's `side`.
spec fn next_tile(shape: Shape, area: Area, top: Int, left: Int) -> Int {
  below = bottom_from(shape, area, top, area.left)
  if top >= area.bottom { return shape.side() }
  if left < area.right { return shape.tile_of(top, left) }
  if below < area.bottom { shape.tile_of(below, area.left) } else { shape.side() }
}

// Whether this is the share of the tile whose first cell in the area is at `top` and `left`.
spec fn Share.is_at(self, shape: Shape, area: Area, pitch: Pitch, top: Int, left: Int) -> Bool {
  is_corner(shape, area, top, left)
    and @tile == shape.tile_of(top, left)
    and @rows == bottom_from(shape, area, top, left) - top
    and @run == (right_from(shape, area, top, left) - left) * pitch.cell_size
    and @in_tile == place_in_tile(shape, pitch.cell_size, top, left, 0)
    and @in_buffer == pitch.offset(top - area.top, left - area.left, 0)
}

// Whether `out` has the cells of the tiles before `next` that have slots, and is otherwise as it
// was.
pub spec fn Layout.has_read(
  self,
  bytes: [u8],
  area: Area,
  out: [u8],
  before: [u8],
  pitch: Pitch,
  next: Int,
) -> Bool {
  opaque
  out.size == before.size
    and every at in 0..out.size { @has_read_byte(bytes, area, out, before, pitch, next, at) }
}

pub spec fn Layout.has_read_byte(
  self,
  bytes: [u8],
  area: Area,
  out: [u8],
  before: [u8],
  pitch: Pitch,
  next: Int,
  at: Int,
) -> Bool {
  (row, column) = (area.top + pitch.row_at(at), area.left + pitch.column_at(at))
  tile = @shape.tile_of(row, column)
  if pitch.holds(area.height(), area.width(), at) and tile < next and @slot(tile) is some(slot) {
    out.get(at) == bytes.get(
      slot * (pitch.cell_size * @shape.side())
        + place_in_tile(@shape, pitch.cell_size, row, column, pitch.byte_at(at))
    )
  } else {
    out.get(at) == before.get(at)
  }
}

// The tiles before `next` that a write has to read first.
pub spec fn Layout.count_kept(self, area: Area, next: Int) -> Int {
  range_list(0, next)
    .count(tile => @has(tile) and @shape.reaches(area, tile) and not @shape.fills(area, tile))
}

spec fn Layout.has_one_more(
  self,
  before: Layout,
  room: Room,
  earlier: Room,
  tile: Int,
  slot: Slot,
) -> Bool {
  0 <= tile < before.slots.size
    and @shape == before.shape
    and @slots.items == before.slots.items.with_item_at(tile, u32(slot) + 1)
    and not earlier.holds(slot)
    and every other: Int { room.holds(other) == (earlier.holds(other) or other == slot) }
}

spec fn Share.is_written(
  self,
  bytes: [u8],
  before: [u8],
  shape: Shape,
  slot: Int,
  cells: [u8],
  pitch: Pitch,
) -> Bool {
  start = slot * (pitch.cell_size * shape.side()) + @in_tile
  0 <= start <= bytes.size == before.size
    and bytes[..start] == before[..start]
    and @in_buffer <= cells.size
    and has_runs(
      bytes[start..],
      before[start..],
      shape.width() * pitch.cell_size,
      cells[@in_buffer..],
      pitch.row_size,
      @rows,
      @run,
    )
}
