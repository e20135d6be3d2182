// The words that claims use for a region's tiles and what its cells hold. Nothing here is compiled.
import ../buffer { Pitch, place_in_tile, tile_pitch }
import ../exchange {
  Pair, can_exchange, cell_is_exchanged, exchange_stays_in_its_slots, find_number, has_slot,
  pair_has_its_slot, slot_for, source_of,
}
import ../geometry { Area, CellSize, Shape }
import ../hops { Hop, Hopping, byte_follows_start, lands_at, leaves }
import ../layout { Layout, Moving, Writing, tiles_are_counted }
import ../mesh { Mesh }
import ./patch {
  Patch, mirror_swaps_numbers, nth_tile_is_in_patch, patch_around, patch_around_has_cell,
  patch_is_whole_tiles, reached_tile_is_in_patch, tiles_of_a_patch_meet,
}
import ./prices { blocks_for, cost_for, counts_add, is_written, joint_cost, reads_for }
import ../store { Room, Slot, Store, View, ready_byte_is_there }

part proofs/tiling, proofs/hopping

// A region's slots, its layouts, and every area that has been written.
pub spec data Tiling { room: Room, layout: Layout, leaving: Layout?, written: List<Area> }

pub spec fn Tiling.side(self) -> Int { @layout.shape.side() }

pub spec fn Tiling.was_written(self, row: Int, column: Int) -> Bool {
  any area in @written { area.has(row, column) }
}

// Whether an area is inside the region, and has a cell that was written.
pub spec fn Tiling.has_written_in(self, area: Area) -> Bool {
  @layout.shape.has_area(area) and any cells in @written { cells.meets(area) }
}

// The slot of a cell's tile in the region's layout, and in the one that's being emptied.
pub spec fn Tiling.new_slot(self, row: Int, column: Int) -> Slot? {
  @layout.slot(@layout.shape.tile_of(row, column))
}

pub spec fn Tiling.old_slot(self, row: Int, column: Int) -> Slot? {
  leaving = try @leaving
  leaving.slot(leaving.shape.tile_of(row, column))
}

// What one byte of a cell holds.
pub spec fn Tiling.byte(
  self,
  view: View,
  cell_size: CellSize,
  row: Int,
  column: Int,
  byte: Int,
) -> u8 {
  opaque
  if @new_slot(row, column) is some(slot) {
    return view.byte(slot, place_in_tile(@layout.shape, cell_size, row, column, byte))
  }

  leaving = @leaving else return 0
  slot = @old_slot(row, column) else return 0
  view.byte(slot, place_in_tile(leaving.shape, cell_size, row, column, byte))
}

// Only tiles that were written have slots, and no two share one. Each written cell is in just one
// of the layouts.
pub spec fn Tiling.is_valid(self) -> Bool {
  opaque
  @room.is_valid()
    and @has_only_written(@layout)
    and (if @leaving is some(leaving) {
      @has_only_written(leaving)
        and leaving.shape.has_side_of(@layout.shape)
        and leaving.is_apart(@layout)
    } else {
      true
    })
    and every row in 0..@side() {
      every column in 0..@side() { @has_cell_once(row, column) }
    }
}

pub spec fn Tiling.has_only_written(self, layout: Layout) -> Bool {
  layout.is_in(@room) and every tile in 0..layout.shape.side() {
    is_written(@written, layout.shape, tile) or not layout.has(tile)
  }
}

spec fn Tiling.has_cell_once(self, row: Int, column: Int) -> Bool {
  layouts = Int(@new_slot(row, column) is not none) + Int(@old_slot(row, column) is not none)
  Int(@was_written(row, column)) <= layouts <= 1
}

// A slot without a block is all zeros, and so is a cell that was never written. A request that
// reaches a tile which is waiting for a move has the store catch up.
pub spec fn Tiling.is_sound(self, view: View, cell_size: CellSize) -> Bool {
  opaque
  (every slot: Int {
    @room.holds(slot) or every at in 0..cell_size * @side() { view.byte(slot, at) == 0 }
  })
    and (every row in 0..@side() {
      every column in 0..@side() {
        every byte in 0..cell_size {
          @was_written(row, column) or @byte(view, cell_size, row, column, byte) == 0
        }
      }
    })
    and is_watched(@layout, view)
    and if @leaving is some(leaving) { is_watched(leaving, view) } else { true }
}

spec fn is_watched(layout: Layout, view: View) -> Bool {
  every tile in 0..layout.shape.side() {
    if layout.slot(tile) is some(slot) and view.waits_for(slot) is some(area) {
      layout.shape.fills(area, tile)
    }
  }
}

pub spec fn Tiling.has_cells_of(
  self,
  view: View,
  before: Tiling,
  earlier: View,
  cell_size: CellSize,
) -> Bool {
  every row in 0..@side() {
    every column in 0..@side() {
      every byte in 0..cell_size {
        @byte(view, cell_size, row, column, byte)
          == before.byte(earlier, cell_size, row, column, byte)
      }
    }
  }
}

// Whether an area's cells have the bytes of its buffer, and all the others are as they were.
pub spec fn Tiling.has_written(
  self,
  view: View,
  before: Tiling,
  earlier: View,
  area: Area,
  cells: [u8],
  pitch: Pitch,
) -> Bool {
  every row in 0..@side() {
    every column in 0..@side() {
      every byte in 0..pitch.cell_size {
        now = @byte(view, pitch.cell_size, row, column, byte)
        if area.has(row, column) {
          cells.get(pitch.offset(row - area.top, column - area.left, byte)) == now
        } else {
          before.byte(earlier, pitch.cell_size, row, column, byte) == now
        }
      }
    }
  }
}

// Whether a buffer has an area's cells, and is otherwise as it was.
pub spec fn Tiling.is_read(
  self,
  view: View,
  area: Area,
  out: [u8],
  before: [u8],
  pitch: Pitch,
) -> Bool {
  out.size == before.size and every at in 0..out.size {
    out[at]
      == if pitch.holds(area.height(), area.width(), at) {
        @byte(
          view,
          pitch.cell_size,
          area.top + pitch.row_at(at),
          area.left + pitch.column_at(at),
          pitch.byte_at(at),
        )
      } else {
        before[at]
      }
  }
}

// The tiles that have blocks.
pub spec fn Tiling.blocks(self) -> Int { @layout.tile_count + (@leaving?.tile_count else 0) }

// Those of them that an area reaches.
pub spec fn Tiling.blocks_in(self, area: Area) -> Int {
  opaque
  blocks_in(@layout, area) + if @leaving is some(leaving) { blocks_in(leaving, area) } else { 0 }
}

pub spec fn blocks_in(layout: Layout, area: Area) -> Int {
  layout.shape.tiles().count(tile => layout.has(tile) and layout.shape.reaches(area, tile))
}

// The same for several areas, with each tile counted once.
pub spec fn Tiling.blocks_reached(self, areas: [Area]) -> Int {
  opaque
  @layout.blocks_reached(areas)
    + if @leaving is some(leaving) { leaving.blocks_reached(areas) } else { 0 }
}

// The transfers that a reshape has still to make.
pub spec fn Tiling.unmoved(self) -> Int {
  (@leaving?.tile_count else 0) + blocks_for(@written, @layout.shape) - @layout.tile_count
}
