// Why reading, writing and each step of a reshape keep a region's cells.
part of tiling

pub proof fn valid_tiling_has_its_layouts(tiling: Tiling) {
  require tiling.is_valid()
  claim tiling.room.is_valid() and tiling.layout.is_in(tiling.room)
  claim if tiling.leaving is some(leaving) {
    leaving.is_in(tiling.room)
      and leaving.shape.has_side_of(tiling.layout.shape)
      and leaving.shape.side() == tiling.side()
  }
}

proof fn cell_is_in_one_layout(tiling: Tiling, row: Int, column: Int) {
  require tiling.is_valid(), tiling.layout.shape.has_cell(row, column)
  claim tiling.has_cell_once(row, column)
}

proof fn written_cell_has_a_written_tile(tiling: Tiling, shape: Shape, row: Int, column: Int) {
  require shape.has_cell(row, column)
  claim if tiling.was_written(row, column) {
    is_written(tiling.written, shape, shape.tile_of(row, column))
  }
}

// The first cell that an area has in a tile.
spec fn corner_of(shape: Shape, area: Area, tile: Int) -> (Int, Int) {
  (max(area.top, shape.top_of(tile)), max(area.left, shape.left_of(tile)))
}

proof fn reached_tile_has_a_cell(shape: Shape, area: Area, tile: Int) {
  spec cell = corner_of(shape, area, tile)

  require 0 <= tile < shape.side(), shape.reaches(area, tile)

  claim shape.has_cell(cell.0, cell.1)
    and area.has(cell.0, cell.1)
    and shape.tile_of(cell.0, cell.1) == tile

  geometry.tile_is_in_region(shape, tile)
}

spec fn written_cell(tiling: Tiling, shape: Shape, tile: Int) -> (Int, Int) {
  opaque
  area = tiling.written.first_where(cells => shape.reaches(cells, tile)) else return (0, 0)
  corner_of(shape, area, tile)
}

proof fn written_tile_has_a_written_cell(tiling: Tiling, shape: Shape, tile: Int) {
  spec cell = written_cell(tiling, shape, tile)

  require 0 <= tile < shape.side(), is_written(tiling.written, shape, tile)

  claim shape.has_cell(cell.0, cell.1)
    and tiling.was_written(cell.0, cell.1)
    and shape.tile_of(cell.0, cell.1) == tile

  if tiling.written.first_where(cells => shape.reaches(cells, tile)) is some(area) {
    reached_tile_has_a_cell(shape, area, tile)
  }
}

// Whether none of a tile's cells is still in the layout that's being emptied.
pub spec fn Tiling.has_moved(self, tile: Int) -> Bool {
  every row in 0..@side() {
    every column in 0..@side() {
      @layout.shape.tile_of(row, column) != tile or @old_slot(row, column) is none
    }
  }
}

proof fn moved_tile_has_a_slot_if_written(tiling: Tiling, tile: Int) {
  spec shape = tiling.layout.shape

  require tiling.is_valid(), 0 <= tile < tiling.side(), tiling.has_moved(tile)

  claim tiling.layout.has(tile) == is_written(tiling.written, shape, tile)

  if is_written(tiling.written, shape, tile) {
    written_tile_has_a_written_cell(tiling, shape, tile)
  }
}

// Between reshapes, the tiles that have blocks are just those that were written.
pub proof fn settled_tiling_has_written_tiles(tiling: Tiling) {
  spec (layout, shape) = (tiling.layout, tiling.layout.shape)

  require tiling.is_valid(), tiling.leaving is none

  claim every tile in 0..shape.side() {
    layout.has(tile) == is_written(tiling.written, shape, tile)
  }

  claim layout.tile_count == blocks_for(tiling.written, shape) and tiling.unmoved() == 0

  prove every tile in 0..shape.side() {
    layout.has(tile) == is_written(tiling.written, shape, tile)
  } by {
    moved_tile_has_a_slot_if_written(tiling, tile)
  }

  tiles_are_counted(layout)
}

// No other proof needs this. It says that a read really costs what the ledger takes it to cost.
pub proof fn settled_read_costs_its_price(tiling: Tiling, area: Area) {
  spec (layout, shape) = (tiling.layout, tiling.layout.shape)

  require tiling.is_valid(), tiling.leaving is none

  claim tiling.blocks_in(area) == cost_for(tiling.written, shape, :read, area)

  settled_tiling_has_written_tiles(tiling)
  count_same(
    shape.tiles(),
    tile => layout.has(tile) and shape.reaches(area, tile),
    tile => is_written(tiling.written, shape, tile) and shape.reaches(area, tile),
  )
}

// Nor this, which says the same of a selection.
pub proof fn settled_selection_costs_its_price(tiling: Tiling, areas: [Area]) {
  require tiling.is_valid(), tiling.leaving is none
  claim tiling.blocks_reached(areas)
    == joint_cost(tiling.written, tiling.layout.shape, :read, areas)

  settled_tiling_has_written_tiles(tiling)
}

pub spec fn is_empty(layout: Layout) -> Bool {
  layout.has_each_tile()
    and layout.tile_count == layout.count_tiles() == 0
    and every tile: Int { not layout.has(tile) }
}

pub proof fn new_tiling_is_zeros(tiling: Tiling, view: View, cell_size: CellSize) {
  require tiling.room.is_valid(),
    is_empty(tiling.layout),
    tiling.leaving is none,
    tiling.written == [],
    view.tiles.size == 0
  claim tiling.is_valid() and tiling.is_sound(view, cell_size)
  claim every row: Int {
    every column: Int {
      every byte: Int { tiling.byte(view, cell_size, row, column, byte) == 0 }
    }
  }
}

pub proof fn like_view_has_same_cells(
  tiling: Tiling,
  view: View,
  before: View,
  cell_size: CellSize,
) {
  require tiling.is_valid(), tiling.is_sound(before, cell_size), view.is_like(before)
  claim tiling.is_sound(view, cell_size) and tiling.has_cells_of(view, tiling, before, cell_size)

  prove every row in 0..tiling.side() {
    every column in 0..tiling.side() {
      every byte in 0..cell_size {
        tiling.byte(view, cell_size, row, column, byte)
          == tiling.byte(before, cell_size, row, column, byte)
      }
    }
  } by {
    buffer.place_is_in_tile(tiling.layout.shape, cell_size, row, column, byte)
    if tiling.leaving is some(leaving) {
      buffer.place_is_in_tile(leaving.shape, cell_size, row, column, byte)
    }
  }
}

// A reshape begins by setting the layout aside, and ends when that's empty.
pub proof fn reshape_begins(tiling: Tiling, before: Tiling, view: View, cell_size: CellSize) {
  require before.is_valid(), before.is_sound(view, cell_size), before.leaving is none
  require tiling == Tiling { ..before, layout: tiling.layout, leaving: before.layout },
    is_empty(tiling.layout),
    before.layout.shape.has_side_of(tiling.layout.shape)
  claim tiling.is_valid()
    and tiling.is_sound(view, cell_size)
    and tiling.has_cells_of(view, before, view, cell_size)
  claim tiling.unmoved()
    == blocks_for(before.written, before.layout.shape)
      + blocks_for(before.written, tiling.layout.shape)

  settled_tiling_has_written_tiles(before)
  prove tiling.side() == before.side()
  prove tiling.is_valid()

  prove every row in 0..tiling.side() {
    every column in 0..tiling.side() {
      every byte in 0..cell_size {
        tiling.byte(view, cell_size, row, column, byte)
          == before.byte(view, cell_size, row, column, byte)
      }
    }
  }
}

pub proof fn reshape_ends(tiling: Tiling, before: Tiling, view: View, cell_size: CellSize) {
  require before.is_valid(),
    before.is_sound(view, cell_size),
    before.leaving is some(leaving) and leaving.tile_count == 0
  require tiling == Tiling { ..before, leaving: none }
  claim tiling.is_valid()
    and tiling.is_sound(view, cell_size)
    and tiling.has_cells_of(view, before, view, cell_size)

  valid_tiling_has_its_layouts(before)
  if before.leaving is some(leaving) {
    prove every row in 0..tiling.side() {
      every column in 0..tiling.side() { before.old_slot(row, column) is none }
    }
  }

  prove tiling.is_valid()

  prove every row in 0..tiling.side() {
    every column in 0..tiling.side() {
      every byte in 0..cell_size {
        tiling.byte(view, cell_size, row, column, byte)
          == before.byte(view, cell_size, row, column, byte)
      }
    }
  }
}

// Each patch has blocks in at most one of the layouts.
proof fn patch_is_in_one_layout(
  tiling: Tiling,
  leaving: Layout,
  area: Area,
  old_tile: Int,
  new_tile: Int,
) {
  spec (current, target) = (leaving.shape, tiling.layout.shape)

  require tiling.is_valid(), tiling.leaving == leaving, Patch { area, current, target }.is_valid()
  require 0 <= old_tile < tiling.side(),
    0 <= new_tile < tiling.side(),
    current.reaches(area, old_tile),
    target.reaches(area, new_tile)

  claim not (leaving.has(old_tile) and tiling.layout.has(new_tile))

  tiles_of_a_patch_meet(Patch { area, current, target }, old_tile, new_tile)
}

pub spec fn Tiling.moving(self, leaving: Layout, area: Area) -> Moving {
  Moving { area, written: @written, source: leaving, target: @layout, room: @room }
}

pub proof fn patch_can_move(tiling: Tiling, leaving: Layout, area: Area) {
  spec moving = tiling.moving(leaving, area)

  require tiling.is_valid(), tiling.leaving == leaving, moving.patch().is_valid()
  require any tile in 0..leaving.shape.side() {
    leaving.has(tile) and leaving.shape.reaches(area, tile)
  }

  claim moving.can_start()

  prove every old_tile in 0..tiling.side() {
    every new_tile in 0..tiling.side() {
      not (leaving.has(old_tile)
        and leaving.shape.reaches(area, old_tile)
        and tiling.layout.has(new_tile)
        and tiling.layout.shape.reaches(area, new_tile))
    }
  } by {
    patch_is_in_one_layout(tiling, leaving, area, old_tile, new_tile)
  }
}

// A patch's move: the tiling before and after, its area, and its pairs.
pub spec data PatchMove {
  before: Tiling,
  leaving: Layout,
  after: Tiling,
  left: Layout,
  area: Area,
  pairs: List<Pair>,
}

pub spec fn PatchMove.moving(self) -> Moving { @before.moving(@leaving, @area) }
pub spec fn PatchMove.patch(self) -> Patch { @moving().patch() }

pub spec fn PatchMove.is_made(self) -> Bool {
  @before.is_valid()
    and @before.leaving == @leaving
    and @after.leaving == @left
    and @after.written == @before.written
    and @moving().can_start()
    and @moving().has_moved(@left, @after.layout, @pairs, @patch().count())
    and @moving().has_slots(@after.room, @pairs)
    and @left.tile_count == @left.count_tiles()
    and @after.layout.tile_count == @after.layout.count_tiles()
}

pub proof fn step_has_its_pairs(step: PatchMove) {
  require step.is_made()
  claim step.left.has_shape_of(step.leaving) and step.after.layout.has_shape_of(step.before.layout)
  claim can_exchange(step.pairs, step.leaving.shape, step.before.layout.shape)
    and step.leaving.shape.side() == step.before.side()
}

proof fn nth_tile_is_moved(step: PatchMove, n: Int) {
  spec (moving, from) = (step.moving(), step.patch().tile(step.leaving.shape, n))

  require step.is_made(), 0 <= n < step.patch().count()

  claim if step.leaving.has(from) {
    slot_for(step.pairs, n) == step.leaving.slot(from)
  } else {
    if moving.keeps(n) {
      slot_for(step.pairs, n) is some(slot) and not step.before.room.holds(slot)
    } else {
      slot_for(step.pairs, n) is none
    }
  }

  claim if slot_for(step.pairs, n) is some(slot) {
    has_slot(step.pairs, slot)
      and step.after.room.holds(slot) == moving.keeps(n)
      and slot < step.after.room.size()
  }
}

// Whether a slot is that of a tile outside the patch.
spec fn PatchMove.is_outside(self, layout: Layout, tile: Int, slot: Slot) -> Bool {
  0 <= tile < @before.side()
    and layout.slot(tile) == slot
    and (layout == @before.layout or (layout == @leaving and not layout.shape.reaches(@area, tile)))
}

proof fn outside_slot_stays(step: PatchMove, layout: Layout, tile: Int, slot: Slot) {
  require step.is_made(), step.is_outside(layout, tile, slot)
  claim not has_slot(step.pairs, slot) and step.after.room.holds(slot)

  step_has_its_pairs(step)
  prove every pair in step.pairs { pair.slot != slot } by {
    nth_tile_is_moved(step, pair.number)
    nth_tile_is_in_patch(step.patch(), step.leaving.shape, pair.number)
  }
}

proof fn old_tile_is_moved(step: PatchMove, tile: Int) {
  spec shape = step.leaving.shape

  require step.is_made(), 0 <= tile < shape.side()

  claim step.left.slot(tile)
    == if shape.reaches(step.area, tile) { none } else { step.leaving.slot(tile) }
  claim if step.left.slot(tile) is some(slot) {
    not has_slot(step.pairs, slot) and step.after.room.holds(slot)
  }

  if shape.reaches(step.area, tile) { reached_tile_is_in_patch(step.patch(), shape, tile) }
  if step.left.slot(tile) is some(slot) { outside_slot_stays(step, step.leaving, tile, slot) }
}

proof fn new_tile_is_made(step: PatchMove, tile: Int) {
  spec (shape, layout) = (step.before.layout.shape, step.after.layout)
  spec n = step.patch().number(shape, tile)

  require step.is_made(), 0 <= tile < shape.side()

  claim if shape.reaches(step.area, tile) {
    0 <= n < step.patch().count()
      and step.patch().tile(shape, n) == tile
      and shape.fills(step.area, tile)
      and not step.before.layout.has(tile)
      and layout.has(tile) == is_written(step.before.written, shape, tile)
      and (layout.slot(tile) is none or layout.slot(tile) == slot_for(step.pairs, n))
  } else {
    layout.slot(tile) == step.before.layout.slot(tile)
  }

  claim if layout.slot(tile) is some(slot) {
    step.after.room.holds(slot) and has_slot(step.pairs, slot) == shape.reaches(step.area, tile)
  }

  unfold step.moving().has_moved(step.left, layout, step.pairs, step.patch().count())
  if shape.reaches(step.area, tile) {
    reached_tile_is_in_patch(step.patch(), shape, tile)
  } else {
    if layout.slot(tile) is some(slot) { outside_slot_stays(step, step.before.layout, tile, slot) }
  }
}

proof fn cell_is_in_patch_with_its_tile(patch: Patch, shape: Shape, row: Int, column: Int) {
  spec tile = shape.tile_of(row, column)

  require patch.has_shape(shape), shape.has_cell(row, column)

  claim 0 <= tile < shape.side() and shape.reaches(patch.area, tile) == patch.area.has(row, column)
  claim if patch.area.has(row, column) {
    0 <= patch.number(shape, tile) < patch.count()
      and patch.tile(shape, patch.number(shape, tile)) == tile
  }

  if shape.reaches(patch.area, tile) { reached_tile_is_in_patch(patch, shape, tile) }
}

pub proof fn cell_is_moved(step: PatchMove, row: Int, column: Int) {
  spec (before, after, shape) = (step.before, step.after, step.before.layout.shape)

  require step.is_made(), shape.has_cell(row, column)

  claim if step.area.has(row, column) {
    after.old_slot(row, column) is none
      and before.new_slot(row, column) is none
      and (after.new_slot(row, column) is not none or not before.was_written(row, column))
  } else {
    after.old_slot(row, column) == before.old_slot(row, column)
      and after.new_slot(row, column) == before.new_slot(row, column)
  }

  step_has_its_pairs(step)
  cell_is_in_patch_with_its_tile(step.patch(), shape, row, column)
  cell_is_in_patch_with_its_tile(step.patch(), step.leaving.shape, row, column)
  old_tile_is_moved(step, step.leaving.shape.tile_of(row, column))
  new_tile_is_made(step, shape.tile_of(row, column))
}

pub proof fn step_keeps_it_valid(step: PatchMove) {
  spec (before, after, left) = (step.before, step.after, step.left)

  require step.is_made()

  claim after.is_valid()

  spec (layout, side) = (after.layout, before.side())
  step_has_its_pairs(step)
  prove every tile in 0..side {
    if left.slot(tile) is some(slot) { step.leaving.slot(tile) == slot and after.room.holds(slot) }
  } by {
    old_tile_is_moved(step, tile)
  }

  prove after.has_only_written(left) by { unfold before.is_valid() }
  prove every tile in 0..side {
    if layout.slot(tile) is some(slot) {
      after.room.holds(slot) and is_written(after.written, layout.shape, tile)
    }
  } by {
    new_tile_is_made(step, tile)
  }

  prove every a in 0..side {
    every b in 0..side {
      a == b or not layout.has(a) or layout.slot(a) != layout.slot(b)
    }
  } by {
    new_tile_is_made(step, a)
    new_tile_is_made(step, b)
    pair_has_its_slot(step.pairs, step.patch().count())
  }

  prove every a in 0..side {
    every b in 0..side { not left.has(a) or left.slot(a) != layout.slot(b) }
  } by {
    old_tile_is_moved(step, a)
    new_tile_is_made(step, b)
  }

  prove every row in 0..side {
    every column in 0..side { after.has_cell_once(row, column) }
  } by {
    cell_is_moved(step, row, column)
  }
}

pub spec fn PatchMove.is_exchanged(self, view: View, before: View, cell_size: CellSize) -> Bool {
  @is_made()
    and @before.is_sound(before, cell_size)
    and view.tiles.size == @after.room.size()
    and view.is_exchanged(before, @area, @pairs, @leaving.shape, @before.layout.shape, cell_size)
}

proof fn byte_is_exchanged(
  step: PatchMove,
  view: View,
  before: View,
  cell_size: CellSize,
  slot: Int,
  at: Int,
) {
  spec size = cell_size * step.leaving.shape.side()
  spec from =
    source_of(step.pairs, step.leaving.shape, step.before.layout.shape, cell_size, slot * size + at)

  require step.is_exchanged(view, before, cell_size), 0 <= at < size

  claim view.byte(slot, at)
    == if has_slot(step.pairs, slot) {
      before.byte(from / size, from % size)
    } else {
      before.byte(slot, at)
    }

  if 0 <= slot < view.tiles.size {
    index_splits(slot, at, size)
    exchange_stays_in_its_slots(
      step.pairs,
      step.leaving.shape,
      step.before.layout.shape,
      cell_size,
      slot * size + at,
    )
  }
}

// Before the exchange, a pair's slot has its old tile's cells, even if those are just zeros.
proof fn pair_has_old_cells(
  step: PatchMove,
  before: View,
  cell_size: CellSize,
  row: Int,
  column: Int,
  byte: Int,
) {
  spec (current, value) =
    (step.leaving.shape, step.before.byte(before, cell_size, row, column, byte))

  require step.is_made(),
    step.before.is_sound(before, cell_size),
    current.has_cell(row, column),
    step.area.has(row, column),
    0 <= byte < cell_size

  claim value
    == if slot_for(step.pairs, step.patch().number_at(current, row, column)) is some(slot) {
      before.byte(slot, place_in_tile(current, cell_size, row, column, byte))
    } else {
      0
    }

  claim value == 0
    or step.moving().keeps(step.patch().number_at(step.before.layout.shape, row, column))

  step_has_its_pairs(step)
  cell_is_moved(step, row, column)
  cell_is_in_patch_with_its_tile(step.patch(), current, row, column)
  cell_is_in_patch_with_its_tile(step.patch(), step.before.layout.shape, row, column)
  nth_tile_is_moved(step, step.patch().number_at(current, row, column))
  buffer.place_is_in_tile(current, cell_size, row, column, byte)
  written_cell_has_a_written_tile(step.before, step.before.layout.shape, row, column)
}

// An exchange fills a cell's new place from a byte that has its value.
proof fn source_has_the_cell(
  step: PatchMove,
  before: View,
  cell_size: CellSize,
  slot: Slot,
  row: Int,
  column: Int,
  byte: Int,
) {
  spec (patch, current, target) = (step.patch(), step.leaving.shape, step.before.layout.shape)
  spec (pairs, size) = (step.pairs, cell_size * current.side())
  spec at = slot * size + place_in_tile(target, cell_size, row, column, byte)

  require step.is_made(), step.before.is_sound(before, cell_size)
  require target.has_cell(row, column), step.area.has(row, column), 0 <= byte < cell_size
  require slot_for(pairs, patch.number_at(target, row, column)) == slot

  claim before.byte_at(source_of(pairs, current, target, cell_size, at), size)
    == step.before.byte(before, cell_size, row, column, byte)

  spec (i, j) = (patch.number_at(current, row, column), patch.number_at(target, row, column))
  spec (y, x) = patch.mirror(row, column)
  step_has_its_pairs(step)
  cell_is_in_patch_with_its_tile(patch, current, row, column)
  pair_has_old_cells(step, before, cell_size, row, column, byte)
  if find_number(pairs, j) is some(n) {
    cell_is_exchanged(pairs, patch, cell_size, n, row, column, byte)
    if find_number(pairs, i) is some(k) {
      buffer.place_is_in_tile(current, cell_size, row, column, byte)
      index_splits(pairs[k].slot, place_in_tile(current, cell_size, row, column, byte), size)
    } else {
      mirror_swaps_numbers(patch, row, column)
      patch_is_whole_tiles(patch, current)
      nth_tile_is_moved(step, i)
      pair_has_old_cells(step, before, cell_size, y, x, byte)
      buffer.place_is_in_tile(current, cell_size, y, x, byte)
      index_splits(slot, place_in_tile(current, cell_size, y, x, byte), size)
    }
  }
}

// Afterward, it has its new tile's.
proof fn pair_has_new_cells(
  step: PatchMove,
  view: View,
  before: View,
  cell_size: CellSize,
  slot: Slot,
  row: Int,
  column: Int,
  byte: Int,
) {
  spec (patch, target) = (step.patch(), step.before.layout.shape)

  require step.is_exchanged(view, before, cell_size),
    target.has_cell(row, column),
    step.area.has(row, column),
    0 <= byte < cell_size
  require slot_for(step.pairs, patch.number_at(target, row, column)) == slot

  claim view.byte(slot, place_in_tile(target, cell_size, row, column, byte))
    == step.before.byte(before, cell_size, row, column, byte)

  step_has_its_pairs(step)
  buffer.place_is_in_tile(target, cell_size, row, column, byte)
  source_has_the_cell(step, before, cell_size, slot, row, column, byte)
}

proof fn step_keeps_cell(
  step: PatchMove,
  view: View,
  before: View,
  cell_size: CellSize,
  row: Int,
  column: Int,
  byte: Int,
) {
  spec (current, target) = (step.leaving.shape, step.before.layout.shape)

  require step.is_exchanged(view, before, cell_size),
    target.has_cell(row, column),
    0 <= byte < cell_size

  claim step.after.byte(view, cell_size, row, column, byte)
    == step.before.byte(before, cell_size, row, column, byte)

  step_has_its_pairs(step)
  cell_is_moved(step, row, column)
  new_tile_is_made(step, target.tile_of(row, column))
  if step.area.has(row, column) {
    if step.after.new_slot(row, column) is some(slot) {
      pair_has_new_cells(step, view, before, cell_size, slot, row, column, byte)
    }
  } else {
    buffer.place_is_in_tile(target, cell_size, row, column, byte)
    buffer.place_is_in_tile(current, cell_size, row, column, byte)
    old_tile_is_moved(step, current.tile_of(row, column))
    if step.after.new_slot(row, column) is some(slot) {
      byte_is_exchanged(
        step,
        view,
        before,
        cell_size,
        slot,
        place_in_tile(target, cell_size, row, column, byte),
      )
    }

    if step.after.old_slot(row, column) is some(slot) {
      byte_is_exchanged(
        step,
        view,
        before,
        cell_size,
        slot,
        place_in_tile(current, cell_size, row, column, byte),
      )
    }
  }
}

proof fn emptied_slot_is_zeros(
  step: PatchMove,
  view: View,
  before: View,
  cell_size: CellSize,
  slot: Int,
  at: Int,
) {
  spec shape = step.before.layout.shape

  require step.is_exchanged(view, before, cell_size),
    not step.after.room.holds(slot),
    0 <= at < cell_size * shape.side()

  claim view.byte(slot, at) == 0

  step_has_its_pairs(step)
  if step.pairs.first_where(pair => pair.slot == slot) is some(pair) {
    spec (tile, pitch) = (step.patch().tile(shape, pair.number), tile_pitch(shape, cell_size))
    spec (row, column) =
      (shape.top_of(tile) + pitch.row_at(at), shape.left_of(tile) + pitch.column_at(at))
    nth_tile_is_in_patch(step.patch(), shape, pair.number)
    buffer.place_has_a_cell(shape, cell_size, tile, at)
    pair_has_old_cells(step, before, cell_size, row, column, pitch.byte_at(at))
    pair_has_new_cells(step, view, before, cell_size, pair.slot, row, column, pitch.byte_at(at))
  } else {
    byte_is_exchanged(step, view, before, cell_size, slot, at)
  }
}

proof fn waiting_slot_is_watched(
  step: PatchMove,
  view: View,
  before: View,
  cell_size: CellSize,
  slot: Int,
) {
  require step.is_exchanged(view, before, cell_size)
  claim if view.waits_for(slot) is some(area) {
    area.holds(step.area)
      and (has_slot(step.pairs, slot)
        or (before.waits_for(slot) is some(earlier) and area.holds(earlier)))
  }
}

pub proof fn step_keeps_cells(step: PatchMove, view: View, before: View, cell_size: CellSize) {
  spec (after, side) = (step.after, step.before.side())

  require step.is_exchanged(view, before, cell_size)

  claim after.is_sound(view, cell_size) and after.has_cells_of(view, step.before, before, cell_size)

  step_has_its_pairs(step)
  prove every row in 0..side {
    every column in 0..side {
      every byte in 0..cell_size {
        after.byte(view, cell_size, row, column, byte)
          == step.before.byte(before, cell_size, row, column, byte)
      }
    }
  } by {
    step_keeps_cell(step, view, before, cell_size, row, column, byte)
  }

  prove every slot: Int {
    every at in 0..cell_size * side { after.room.holds(slot) or view.byte(slot, at) == 0 }
  } by {
    emptied_slot_is_zeros(step, view, before, cell_size, slot, at)
  }

  unfold step.before.is_sound(before, cell_size)
  prove every tile in 0..side {
    if after.layout.slot(tile) is some(slot) and view.waits_for(slot) is some(area) {
      after.layout.shape.fills(area, tile)
    }
  } by {
    new_tile_is_made(step, tile)
    waiting_slot_is_watched(step, view, before, cell_size, after.layout.slot(tile) else 0)
  }

  prove every tile in 0..side {
    if step.left.slot(tile) is some(slot) and view.waits_for(slot) is some(area) {
      step.left.shape.fills(area, tile)
    }
  } by {
    old_tile_is_moved(step, tile)
    waiting_slot_is_watched(step, view, before, cell_size, step.left.slot(tile) else 0)
  }

  unfold after.is_sound(view, cell_size)
}

// If a cell's tile was written in both shapes, one of the two has a slot.
proof fn covered_cell_has_a_slot(tiling: Tiling, row: Int, column: Int) {
  spec target = tiling.layout.shape

  require tiling.is_valid(),
    target.has_cell(row, column),
    is_written(tiling.written, target, target.tile_of(row, column))
  require if tiling.leaving is some(leaving) {
    is_written(tiling.written, leaving.shape, leaving.shape.tile_of(row, column))
  }

  claim tiling.new_slot(row, column) is not none or tiling.old_slot(row, column) is not none

  spec a = written_cell(tiling, target, target.tile_of(row, column))
  valid_tiling_has_its_layouts(tiling)
  written_tile_has_a_written_cell(tiling, target, target.tile_of(row, column))
  cell_is_in_one_layout(tiling, a.0, a.1)
  if tiling.leaving is some(leaving) {
    spec current = leaving.shape
    spec (around, b) = (
      patch_around(current, target, row, column),
      written_cell(tiling, current, current.tile_of(row, column)),
    )
    written_tile_has_a_written_cell(tiling, current, current.tile_of(row, column))
    cell_is_in_one_layout(tiling, b.0, b.1)
    patch_around_has_cell(current, target, row, column)
    cell_is_in_patch_with_its_tile(around, current, row, column)
    cell_is_in_patch_with_its_tile(around, target, a.0, a.1)
    cell_is_in_patch_with_its_tile(around, current, b.0, b.1)
    patch_is_in_one_layout(
      tiling,
      leaving,
      around.area,
      current.tile_of(a.0, a.1),
      target.tile_of(b.0, b.1),
    )
  }
}

// Whether every tile that an area reaches was written, in each of the shapes that are in use.
pub spec fn Tiling.covers(self, area: Area) -> Bool {
  has_written_all(@written, @layout.shape, area)
    and if @leaving is some(leaving) {
      has_written_all(@written, leaving.shape, area)
    } else {
      true
    }
}

spec fn has_written_all(written: [Area], shape: Shape, area: Area) -> Bool {
  every tile in 0..shape.side() {
    is_written(written, shape, tile) or not shape.reaches(area, tile)
  }
}

pub spec fn Tiling.is_in(self, store: Store) -> Bool {
  store.has(@room.home())
    and store.suits(@layout.shape)
    and @is_valid()
    and @is_sound(store.view(@room.home()), store.cell_size)
}

// A cell of an area that has been prepared is where its layout says.
proof fn ready_cell_is_there(
  tiling: Tiling,
  store: Store,
  layout: Layout,
  area: Area,
  row: Int,
  column: Int,
  byte: Int,
) {
  spec (home, shape) = (tiling.room.home(), layout.shape)
  spec place = place_in_tile(shape, store.cell_size, row, column, byte)

  require tiling.is_in(store),
    store.view(home).is_ready_for(area),
    layout == tiling.layout or tiling.leaving == layout
  require tiling.layout.shape.has_area(area), area.has(row, column), 0 <= byte < store.cell_size

  claim if layout.slot(shape.tile_of(row, column)) is some(slot) {
    store.bytes_now(home).get(slot * (store.cell_size * shape.side()) + place)
      == store.view(home).byte(slot, place)
  }

  valid_tiling_has_its_layouts(tiling)
  buffer.place_is_in_tile(shape, store.cell_size, row, column, byte)
  unfold tiling.is_sound(store.view(home), store.cell_size)
  if layout.slot(shape.tile_of(row, column)) is some(slot) {
    ready_byte_is_there(store, home, slot, place)
  }
}

// The buffer is cleared unless it needn't be, and then each layout copies in its own cells.
pub proof fn area_is_read(
  tiling: Tiling,
  store: Store,
  area: Area,
  out: [u8],
  midway: [u8],
  cleared: [u8],
  before: [u8],
  pitch: Pitch,
) {
  spec (home, bytes) = (tiling.room.home(), store.bytes_now(tiling.room.home()))

  require tiling.is_in(store),
    store.view(home).is_ready_for(area),
    tiling.layout.shape.has_area(area),
    pitch.cell_size == store.cell_size,
    pitch.fits(area.width())
  require cleared.size == before.size,
    every at in 0..cleared.size {
      if pitch.holds(area.height(), area.width(), at) {
        cleared[at] == 0 or tiling.covers(area)
      } else {
        cleared[at] == before[at]
      }
    }

  require tiling.layout.has_read(bytes, area, midway, cleared, pitch, tiling.side())
  require if tiling.leaving is some(leaving) {
    leaving.has_read(bytes, area, out, midway, pitch, leaving.shape.side())
  } else {
    out == midway
  }

  claim tiling.is_read(store.view(home), area, out, before, pitch)

  prove every at in 0..out.size {
    out[at]
      == if pitch.holds(area.height(), area.width(), at) {
        tiling.byte(
          store.view(home),
          pitch.cell_size,
          area.top + pitch.row_at(at),
          area.left + pitch.column_at(at),
          pitch.byte_at(at),
        )
      } else {
        before[at]
      }
  } by {
    spec (row, column, byte) =
      (area.top + pitch.row_at(at), area.left + pitch.column_at(at), pitch.byte_at(at))

    if pitch.holds(area.height(), area.width(), at) {
      ready_cell_is_there(tiling, store, tiling.layout, area, row, column, byte)
      if tiling.leaving is some(leaving) {
        ready_cell_is_there(tiling, store, leaving, area, row, column, byte)
      }

      cell_is_in_one_layout(tiling, row, column)
      if tiling.covers(area) { covered_cell_has_a_slot(tiling, row, column) }
    }
  }
}

// A tile that's one cell wide has a whole column's cells, one after another.
pub proof fn column_is_in_one_tile(
  tiling: Tiling,
  store: Store,
  area: Area,
  slot: Slot,
  pitch: Pitch,
) {
  spec (home, shape, size) = (tiling.room.home(), tiling.layout.shape, store.cell_size)

  require tiling.is_in(store),
    store.view(home).is_ready_for(area),
    shape.has_area(area),
    pitch.cell_size == size,
    pitch.row_size == size
  require shape.width() == 1, area.width() == 1, tiling.new_slot(area.top, area.left) == slot

  claim tiling.blocks_in(area) == 1
  claim every at in 0..area.height() * size {
    store.bytes_now(home).get(slot * store.tile_size + area.top * size + at) == tiling.byte(
      store.view(home),
      size,
      area.top + pitch.row_at(at),
      area.left + pitch.column_at(at),
      pitch.byte_at(at),
    )
  } by {
    spec (row, byte) = (area.top + pitch.row_at(at), pitch.byte_at(at))
    ready_cell_is_there(tiling, store, tiling.layout, area, row, area.left, byte)
  }

  spec own = shape.tile_of(area.top, area.left)
  geometry.cell_is_in_its_tile(shape, area.top, area.left)
  prove shape.top_of(own) == 0 and shape.left_of(own) == area.left
  prove every tile in 0..shape.side() { shape.reaches(area, tile) == (tile == own) }

  prices.count_is_within(
    own,
    own + 1,
    shape.side(),
    tile => tiling.layout.has(tile) and shape.reaches(area, tile),
  )
  if tiling.leaving is some(leaving) {
    prove every tile in 0..leaving.shape.side() {
      not (leaving.has(tile) and leaving.shape.reaches(area, tile))
    } by {
      spec cell = corner_of(leaving.shape, area, tile)
      reached_tile_has_a_cell(leaving.shape, area, tile)
      cell_is_in_one_layout(tiling, cell.0, cell.1)
    }
  }
}

// Whether every patch that an area reaches has been moved.
pub spec fn Tiling.is_clear_for(self, area: Area) -> Bool {
  every tile in 0..@side() { @has_moved(tile) or not @layout.shape.reaches(area, tile) }
}

// Likewise for the patches that hold a mesh's cells.
pub spec fn Tiling.is_clear_at(self, mesh: Mesh) -> Bool {
  opaque
  every row in 0..@side() {
    every column in 0..@side() {
      @has_moved(@layout.shape.tile_of(row, column)) or not mesh.has(row, column)
    }
  }
}

pub proof fn part_of_mesh_is_clear(tiling: Tiling, before: Tiling, mesh: Mesh, area: Area) {
  spec shape = tiling.layout.shape

  require before.is_clear_at(mesh), shape == before.layout.shape, tiling.leaving == before.leaving
  require every row in area.top..area.bottom {
    every column in area.left..area.right { mesh.has(row, column) }
  }

  claim tiling.is_clear_for(area)

  prove every tile in 0..shape.side() {
    tiling.has_moved(tile) or not shape.reaches(area, tile)
  } by {
    if shape.reaches(area, tile) {
      reached_tile_has_a_cell(shape, area, tile)
      prove before.has_moved(tile)
    }
  }
}

pub spec fn Tiling.writing(self, view: View, area: Area, cells: [u8], pitch: Pitch) -> Writing {
  Writing { area, cells, pitch, layout: @layout, room: @room, view }
}

pub proof fn write_can_start(tiling: Tiling, view: View, area: Area, cells: [u8], pitch: Pitch) {
  spec (layout, shape) = (tiling.layout, tiling.layout.shape)

  require tiling.is_valid(),
    tiling.is_sound(view, pitch.cell_size),
    tiling.is_clear_for(area),
    shape.has_area(area),
    pitch.fits(area.width())
  require (every slot: Int { view.waits_for(slot) is none })
    or (view.is_ready_for(area) and has_written_all(tiling.written, shape, area))

  claim tiling.writing(view, area, cells, pitch).can_start()
  claim layout.count_kept(area, shape.side()) == reads_for(tiling.written, shape, :write, area)

  prove every tile in 0..shape.side() {
    if shape.reaches(area, tile) { layout.has(tile) == is_written(tiling.written, shape, tile) }
  } by {
    moved_tile_has_a_slot_if_written(tiling, tile)
  }
}

pub spec fn Tiling.follows_write(self, view: View, before: Tiling, writing: Writing) -> Bool {
  before.is_valid()
    and before.is_sound(writing.view, writing.pitch.cell_size)
    and before.is_clear_for(writing.area)
    and writing.layout == before.layout
    and writing.room == before.room
    and writing.is_done(@layout, @room, view, before.side())
    and @leaving == before.leaving
    and @written == before.written + [writing.area]
}

proof fn tile_is_written(tiling: Tiling, view: View, before: Tiling, writing: Writing, tile: Int) {
  spec (shape, area, size) =
    (before.layout.shape, writing.area, writing.pitch.cell_size * before.side())

  require tiling.follows_write(view, before, writing), 0 <= tile < shape.side()

  claim tiling.layout.has(tile) == (before.layout.has(tile) or shape.reaches(area, tile))
  claim if tiling.layout.slot(tile) is some(slot) {
    before.layout.slot(tile) == slot or not (before.room.holds(slot) or before.layout.has(tile))
  }

  claim if tiling.layout.slot(tile) is some(slot) {
    every at in 0..size {
      if shape.reaches(area, tile) and writing.covers(tile, at) {
        writing.byte(tile, at) == view.byte(slot, at)
      } else {
        view.byte(slot, at) == writing.view.byte(slot, at)
      }
    }
  }
}

pub proof fn write_keeps_it_valid(tiling: Tiling, view: View, before: Tiling, writing: Writing) {
  spec (layout, shape, area) = (tiling.layout, before.layout.shape, writing.area)

  require tiling.follows_write(view, before, writing)

  claim tiling.is_valid() and layout.shape == shape and tiling.unmoved() == before.unmoved()

  valid_tiling_has_its_layouts(before)
  prove every tile in 0..shape.side() {
    layout.has(tile) == (before.layout.has(tile) or shape.reaches(area, tile))
  }

  prove every row in 0..shape.side() {
    every column in 0..shape.side() { tiling.has_cell_once(row, column) }
  } by {
    cell_is_in_one_layout(before, row, column)
    prove if shape.reaches(area, shape.tile_of(row, column)) {
      before.has_moved(shape.tile_of(row, column))
    }
  }

  prove every tile in 0..shape.side() {
    if shape.reaches(area, tile) {
      before.layout.has(tile) == is_written(before.written, shape, tile)
    }
  } by {
    moved_tile_has_a_slot_if_written(before, tile)
  }

  tiles_are_counted(layout)
  tiles_are_counted(before.layout)
  counts_add(
    shape.tiles(),
    tile => before.layout.has(tile),
    tile => shape.reaches(area, tile) and not before.layout.has(tile),
    tile => layout.has(tile),
  )
  counts_add(
    shape.tiles(),
    tile => is_written(before.written, shape, tile),
    tile => shape.reaches(area, tile) and not before.layout.has(tile),
    tile => is_written(tiling.written, shape, tile),
  )
}

proof fn cell_is_written(
  tiling: Tiling,
  view: View,
  before: Tiling,
  writing: Writing,
  row: Int,
  column: Int,
  byte: Int,
) {
  spec (shape, area, pitch) = (before.layout.shape, writing.area, writing.pitch)
  spec now = tiling.byte(view, pitch.cell_size, row, column, byte)

  require tiling.follows_write(view, before, writing),
    shape.has_cell(row, column),
    0 <= byte < pitch.cell_size

  claim if area.has(row, column) {
    writing.cells.get(pitch.offset(row - area.top, column - area.left, byte)) == now
  } else {
    before.byte(writing.view, pitch.cell_size, row, column, byte) == now
  }

  spec tile = shape.tile_of(row, column)
  write_keeps_it_valid(tiling, view, before, writing)
  buffer.place_is_in_tile(shape, pitch.cell_size, row, column, byte)
  tile_is_written(tiling, view, before, writing, tile)
  cell_is_in_one_layout(tiling, row, column)

  if tiling.leaving is some(leaving) {
    if tiling.old_slot(row, column) is some(slot) {
      geometry.cell_is_in_its_tile(leaving.shape, row, column)
      buffer.place_is_in_tile(leaving.shape, pitch.cell_size, row, column, byte)

      prove view.has_slot_of(writing.view, slot)
    }
  }
}

pub proof fn write_changes_its_cells(tiling: Tiling, view: View, before: Tiling, writing: Writing) {
  spec (area, pitch, side) = (writing.area, writing.pitch, before.side())

  require tiling.follows_write(view, before, writing), writing.can_start()

  claim tiling.is_sound(view, pitch.cell_size)
    and tiling.has_written(view, before, writing.view, area, writing.cells, pitch)

  write_keeps_it_valid(tiling, view, before, writing)
  prove every row in 0..side {
    every column in 0..side {
      every byte in 0..pitch.cell_size {
        now = tiling.byte(view, pitch.cell_size, row, column, byte)
        if area.has(row, column) {
          writing.cells.get(pitch.offset(row - area.top, column - area.left, byte)) == now
        } else {
          before.byte(writing.view, pitch.cell_size, row, column, byte) == now
        }
      }
    }
  } by {
    cell_is_written(tiling, view, before, writing, row, column, byte)
  }

  unfold writing.is_done(tiling.layout, tiling.room, view, side)
  prove every row in 0..side {
    every column in 0..side {
      tiling.was_written(row, column) == (before.was_written(row, column) or area.has(row, column))
    }
  }

  prove every slot: Int {
    tiling.room.holds(slot) or view.has_slot_of(writing.view, slot)
  }

  prove is_watched(tiling.layout, view)
}

// A change elsewhere in the store, or its catching up, leaves a region's cells as they were.
pub proof fn kept_tiling_has_same_cells(tiling: Tiling, store: Store, before: Store) {
  spec home = tiling.room.home()

  require tiling.is_in(before), store.has_sizes_of(before), store.keeps(before, home)

  claim tiling.is_in(store)
    and tiling.has_cells_of(store.view(home), tiling, before.view(home), store.cell_size)

  like_view_has_same_cells(tiling, store.view(home), before.view(home), store.cell_size)
}

pub proof fn unwritten_cell_is_zeros(
  tiling: Tiling,
  view: View,
  cell_size: CellSize,
  row: Int,
  column: Int,
  byte: Int,
) {
  require tiling.is_sound(view, cell_size),
    tiling.layout.shape.has_cell(row, column),
    0 <= byte < cell_size
  claim tiling.was_written(row, column) or tiling.byte(view, cell_size, row, column, byte) == 0
}

// A tile has a slot only if it was written, and a written cell's tile has one.
pub proof fn cell_has_its_tile(tiling: Tiling, row: Int, column: Int, area: Area?) {
  spec layout = if tiling.new_slot(row, column) is none {
    tiling.leaving else tiling.layout
  } else {
    tiling.layout
  }

  spec tile = layout.shape.tile_of(row, column)

  require tiling.is_valid(), tiling.layout.shape.has_cell(row, column)
  require if area is some(cells) {
    layout.has(tile) and layout.shape.is_tile(cells, tile)
  } else {
    not layout.has(tile)
  }

  claim if area is some(cells) {
    cells.has(row, column)
      and tiling.has_written_in(cells)
      and cells.height() * cells.width() == tiling.side()
  } else {
    not tiling.was_written(row, column)
  }

  geometry.cell_is_in_its_tile(layout.shape, row, column)
  geometry.tile_is_in_region(layout.shape, tile)
}

proof fn same_cells_have_same_tiles(tiling: Tiling, other: Tiling, shape: Shape) {
  require shape.side() == tiling.side(), tiling.has_written_cells_of(other)
  claim every tile in 0..shape.side() {
    is_written(tiling.written, shape, tile) == is_written(other.written, shape, tile)
  } by {
    if is_written(tiling.written, shape, tile) {
      written_tile_has_a_written_cell(tiling, shape, tile)
    }

    if is_written(other.written, shape, tile) {
      written_tile_has_a_written_cell(other, shape, tile)
    }
  }
}

pub spec fn Tiling.has_written_cells_of(self, other: Tiling) -> Bool {
  every row in 0..@side() {
    every column in 0..@side() { @was_written(row, column) == other.was_written(row, column) }
  }
}

// Only which cells were written matters, and not which areas they came in.
pub proof fn areas_dont_matter(tiling: Tiling, other: Tiling, store: Store) {
  spec view = store.view(tiling.room.home())

  require other.is_in(store),
    tiling == Tiling { ..other, written: tiling.written },
    tiling.has_written_cells_of(other)

  claim tiling.is_in(store) and tiling.unmoved() == other.unmoved()
  claim tiling.has_cells_of(view, other, view, store.cell_size)

  valid_tiling_has_its_layouts(other)
  same_cells_have_same_tiles(tiling, other, tiling.layout.shape)
  if tiling.leaving is some(leaving) { same_cells_have_same_tiles(tiling, other, leaving.shape) }
  prove tiling.is_valid()
  prove tiling.has_cells_of(view, other, view, store.cell_size)
  prove tiling.is_sound(view, store.cell_size)
}
