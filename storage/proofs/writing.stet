// Why a write changes just its own cells, and counts each tile that it reaches.
part of layout

spec fn count_touched(shape: Shape, area: Area, next: Int) -> Int {
  range_list(0, next).count(tile => shape.reaches(area, tile))
}

proof fn write_is_counted(
  layout: Layout,
  share: Share,
  area: Area,
  pitch: Pitch,
  top: Int,
  left: Int,
) {
  spec (shape, tile, row_size) = (layout.shape, share.tile, layout.shape.width() * pitch.cell_size)
  spec next = next_tile(shape, area, top, right_from(shape, area, top, left))
  spec is_partial = share.rows < shape.height() or share.run < row_size

  require share.is_at(shape, area, pitch, top, left)

  claim 0 <= tile < shape.side() and shape.reaches(area, tile) and 0 < share.run <= row_size
  claim layout.count_kept(area, next)
    == layout.count_kept(area, tile) + Int(layout.has(tile) and is_partial)
  claim count_touched(shape, area, next) == count_touched(shape, area, tile) + 1

  walk_skips_no_tile(shape, area, top, left)
  scaling_keeps_order(right_from(shape, area, top, left) - left, shape.width(), pitch.cell_size)
  prove is_partial == (not shape.fills(area, tile))
  prove every n in tile + 1..next + 1 {
    layout.count_kept(area, n)
      == layout.count_kept(area, tile) + Int(layout.has(tile) and is_partial)
  }

  prove every n in tile + 1..next + 1 {
    count_touched(shape, area, n) == count_touched(shape, area, tile) + 1
  }
}

proof fn tile_is_as_it_was(writing: Writing, layout: Layout, room: Room, view: View, tile: Int) {
  require writing.can_start(),
    writing.is_done(layout, room, view, tile),
    0 <= tile < layout.shape.side(),
    layout.shape.reaches(writing.area, tile)
  claim layout.is_in(room) and room.is_valid() and layout.slot(tile) == writing.layout.slot(tile)
  claim if layout.slot(tile) is some(slot) {
    room.holds(slot) and view.waits_for(slot) is none
  } else {
    every slot: Int { view.waits_for(slot) is none }
  }
}

proof fn one_run_is_written(
  to: [u8],
  before: [u8],
  start: Int,
  source: [u8],
  to_step: Int,
  source_step: Int,
  run: Int,
) {
  require 0 < run <= to_step, run <= source.size, 0 <= start <= to.size == before.size
  require every at in 0..to.size {
    to[at] == if start <= at < start + run { source[at - start] } else { before[at] }
  }

  claim to[..start] == before[..start]
    and has_runs(to[start..], before[start..], to_step, source, source_step, 1, run)
}

// A byte of a room is in a share's runs just if it's in one of the cells that are being written.
proof fn share_has_its_cells(writing: Writing, share: Share, top: Int, left: Int, at: Int) {
  spec (shape, area, pitch, tile) = (writing.layout.shape, writing.area, writing.pitch, share.tile)
  spec (own, within) = (tile_pitch(shape, pitch.cell_size), at - share.in_tile)

  require share.is_at(shape, area, pitch, top, left)

  claim is_in_runs(within, own.row_size, share.rows, share.run)
    == (0 <= at < pitch.cell_size * shape.side() and writing.covers(tile, at))
  claim if is_in_runs(within, own.row_size, share.rows, share.run) {
    writing.byte(tile, at) == writing.cells.get(
      share.in_buffer + within / own.row_size * pitch.row_size + within % own.row_size
    )
  }

  if at >= 0 {
    spec (down, across, columns) = (
      top - shape.top_of(tile),
      left - shape.left_of(tile),
      right_from(shape, area, top, left) - left,
    )
    buffer.tile_has_its_cells(shape, pitch.cell_size, at)
    buffer.part_has_same_cells(own, down, across, share.rows, columns, at)
    if within >= 0 {
      buffer.runs_are_cells(own, pitch, share.rows, columns, within)
    }

    buffer.offsets_add(
      pitch,
      top - area.top,
      left - area.left,
      shape.top_of(tile) + own.row_at(at) - area.top,
      shape.left_of(tile) + own.column_at(at) - area.left,
      own.byte_at(at),
    )
  }
}

spec fn Writing.has_written(self, view: View, before: View, tile: Int, slot: Int) -> Bool {
  view.waits_less(before)
    and (every other: Int { other == slot or view.has_slot_of(before, other) })
    and every at in 0..@pitch.cell_size * @layout.shape.side() {
      if @covers(tile, at) {
        @byte(tile, at) == view.byte(slot, at)
      } else {
        view.byte(slot, at) == before.byte(slot, at)
      }
    }
}

proof fn share_is_written(
  writing: Writing,
  store: Store,
  before: Store,
  home: Home,
  share: Share,
  slot: Int,
  top: Int,
  left: Int,
) {
  spec (shape, pitch, size) = (writing.layout.shape, writing.pitch, store.tile_size)
  spec (now, was, start) =
    (store.bytes_now(home), before.bytes_now(home), slot * store.tile_size + share.in_tile)

  require share.is_at(shape, writing.area, pitch, top, left), size == pitch.cell_size * shape.side()
  require before.has(home), 0 <= slot < home.slots, before.view(home).waits_for(slot) is none
  require store.differs_only_in(before, home), store.has_slab_size_of(before, home)
  require share.is_written(now, was, shape, slot, writing.cells, pitch)

  claim store.keeps_others(before, home, home)
  claim writing.has_written(store.view(home), before.view(home), share.tile, slot)

  prove every at in 0..now.size {
    if 0 <= at - slot * size < size and writing.covers(share.tile, at - slot * size) {
      writing.byte(share.tile, at - slot * size) == now[at]
    } else {
      now[at] == was[at]
    }
  } by {
    share_has_its_cells(writing, share, top, left, at - slot * size)
    if at < start { prove now[at] == was[at] }
  }

  only_that_slot_changes(store, before, home, slot)
  prove every at in 0..size {
    if writing.covers(share.tile, at) {
      writing.byte(share.tile, at) == store.view(home).byte(slot, at)
    } else {
      store.view(home).byte(slot, at) == before.view(home).byte(slot, at)
    }
  } by {
    ready_byte_is_there(store, home, slot, at)
  }
}

proof fn writing_steps(
  writing: Writing,
  layout: Layout,
  room: Room,
  view: View,
  ready: View,
  earlier: Layout,
  earlier_room: Room,
  earlier_view: View,
  slot: Slot,
  top: Int,
  left: Int,
) {
  spec (shape, area, tile) =
    (writing.layout.shape, writing.area, writing.layout.shape.tile_of(top, left))
  spec next = next_tile(shape, area, top, right_from(shape, area, top, left))

  require is_corner(shape, area, top, left),
    writing.is_done(earlier, earlier_room, earlier_view, tile)
  require layout.is_in(room),
    room.is_valid(),
    ready.is_like(earlier_view),
    writing.has_written(view, ready, tile, slot)
  require if earlier.has(tile) {
    layout == earlier and room == earlier_room and layout.slot(tile) == slot
  } else {
    layout.has_one_more(earlier, room, earlier_room, tile, slot)
  }

  claim writing.is_done(layout, room, view, next)

  spec size = writing.pitch.cell_size * shape.side()
  walk_skips_no_tile(shape, area, top, left)
  prove every other in 0..shape.side() {
    layout.slot(other) == if other == tile { slot } else { earlier.slot(other) }
  }

  prove every other in 0..shape.side() { other == tile or not layout.uses_for(other, slot) }
  prove earlier_view.has_slot_of(writing.view, slot)
  prove every other in 0..shape.side() {
    if other < next and shape.reaches(area, other) and layout.slot(other) is some(own) {
      every at in 0..size {
        if writing.covers(other, at) {
          writing.byte(other, at) == view.byte(own, at)
        } else {
          view.byte(own, at) == writing.view.byte(own, at)
        }
      }
    }
  }
}
