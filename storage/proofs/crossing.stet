// Why writing the cells where two strips cross changes just those, and leaves each its latest
// value.
part of region

// Whether no cell is still in the old layout, in the patches at these rows and columns of patches.
spec fn have_left(now: Tiling, shape: Shape, rows: [Line], columns: [Line]) -> Bool {
  every row in 0..now.side() {
    every column in 0..now.side() {
      now.old_slot(row, column) is none
        or not (rows.any(band => band == row / shape.height())
          and columns.any(band => band == column / shape.width()))
    }
  }
}

proof fn chosen_patch_is_valid(patch: Patch, mesh: Mesh, row: Int, column: Int) {
  spec shape = patch_shape(patch.current, patch.target)

  require is_cut_as(patch, shape, row, column), mesh.fits(patch.target.side())
  require meet(mesh.rows, row * shape.height(), shape.height()),
    meet(mesh.columns, column * shape.width(), shape.width())

  claim patch.is_valid()

  patch_is_valid(patch, row, column)
}

spec fn are_bands(bands: [Line], spans: [Span], size: Int) -> Bool {
  every band: Line { bands.has(band) == meet(spans, band * size, size) }
}

proof fn line_has_its_band(bands: [Line], spans: [Span], size: Int, line: Int) {
  require size > 0, are_bands(bands, spans, size), has_line(spans, line)
  claim bands.any(band => band == line / size)

  prove 0 <= line / size <= 1 << 20 and meet(spans, line / size * size, size)
}

proof fn chosen_patches_have_left(
  now: Tiling,
  current: Shape,
  mesh: Mesh,
  rows: [Line],
  columns: [Line],
) {
  spec (target, shape) = (now.layout.shape, patch_shape(current, now.layout.shape))

  require current.has_side_of(target), have_left(now, shape, rows, columns)
  require are_bands(rows, mesh.rows, shape.height()),
    are_bands(columns, mesh.columns, shape.width())

  claim now.is_clear_at(mesh)

  prove every top in 0..now.side() {
    every left in 0..now.side() {
      if mesh.has(top, left) { now.has_moved(target.tile_of(top, left)) }
    }
  } by {
    line_has_its_band(rows, mesh.rows, shape.height(), top)
    line_has_its_band(columns, mesh.columns, shape.width(), left)
    prove every row in 0..now.side() {
      every column in 0..now.side() {
        if target.tile_of(row, column) == target.tile_of(top, left) {
          now.old_slot(row, column) is none
        }
      }
    } by {
      tile_is_in_one_patch(current, target, (top, left), (row, column))
    }
  }
}

// A cell's source, once the stretches of rows before the ith have been written, and the first j
// stretches of columns in that one.
spec fn Crossing.source_by(self, i: Int, j: Int, row: Int, column: Int) -> (Int, Int)? {
  opaque
  (rows, columns) = (@down.stretches, @across.stretches)
  if not (0 <= i <= rows.size and 0 <= j <= columns.size) { return none }
  if i < rows.size
      and rows[i].lines.has(row)
      and latest_place(columns[..j], column) is some(across) {
    return (rows[i].place + row - rows[i].lines.start, across)
  }

  (try latest_place(rows[..i], row), try latest_place(columns, column))
}

spec fn Crossing.has_cell(
  self,
  now: Setting,
  before: Setting,
  written: [Area],
  source: (Int, Int)?,
  row: Int,
  column: Int,
) -> Bool {
  (tiling, was, size) = (now.region.tiling_with(written), before.region.tiling(), @pitch.cell_size)
  tiling.was_written(row, column) == (was.was_written(row, column) or source is not none)
    and every byte in 0..size {
      value = tiling.byte(now.store.view(now.region.home()), size, row, column, byte)
      if source is some((down, across)) {
        @cells.get(@pitch.offset(down, across, byte)) == value
      } else {
        was.byte(before.store.view(before.region.home()), size, row, column, byte) == value
      }
    }
}

spec fn Crossing.has_reached(
  self,
  now: Setting,
  before: Setting,
  written: [Area],
  i: Int,
  j: Int,
) -> Bool {
  opaque
  now.has_written_stretches(before, written) and every row in 0..before.region.shape().side() {
    every column in 0..before.region.shape().side() {
      @has_cell(now, before, written, @source_by(i, j, row, column), row, column)
    }
  }
}

proof fn stretches_start(chosen: Crossing, before: Setting) {
  require chosen.can_start(before)
  claim chosen.has_reached(before, before, before.region.tiling().written, 0, 0)
}

proof fn stretches_can_go_on(
  chosen: Crossing,
  now: Setting,
  before: Setting,
  written: [Area],
  i: Int,
  j: Int,
) {
  spec (rows, columns) = (chosen.down.stretches[i], chosen.across.stretches[j])
  spec (area, tiling) = (crossing(rows.lines, columns.lines), now.region.tiling_with(written))
  spec view = now.store.view(now.region.home())

  require 0 <= i < chosen.down.stretches.size, 0 <= j < chosen.across.stretches.size
  require chosen.can_start(before), chosen.has_reached(now, before, written, i, j)

  claim now.has_written_stretches(before, written) and tiling.is_clear_for(area)
  claim tiling.writing(view, area, chosen.cells, chosen.pitch).can_start()

  part_of_mesh_is_clear(tiling, before.region.tiling(), chosen.mesh(), area)
}

proof fn source_steps(chosen: Crossing, i: Int, j: Int, row: Int, column: Int) {
  spec (rows, columns) = (chosen.down.stretches[i], chosen.across.stretches[j])

  require 0 <= i < chosen.down.stretches.size, 0 <= j < chosen.across.stretches.size

  claim if crossing(rows.lines, columns.lines).has(row, column) {
    chosen.source_by(i, j + 1, row, column) is some((down, across))
      and down == rows.place + row - rows.lines.start
      and across == columns.place + column - columns.lines.start
  } else {
    chosen.source_by(i, j + 1, row, column) == chosen.source_by(i, j, row, column)
  }
}

proof fn stretches_step(
  chosen: Crossing,
  now: Setting,
  earlier: Setting,
  before: Setting,
  written: [Area],
  i: Int,
  j: Int,
) {
  spec (rows, columns, pitch) = (chosen.down.stretches[i], chosen.across.stretches[j], chosen.pitch)
  spec (area, start) = (
    crossing(rows.lines, columns.lines),
    rows.place * pitch.row_size + columns.place * pitch.cell_size,
  )
  spec (region, was, view) = (now.region, earlier.region, now.store.view(now.region.home()))
  spec writing = was.tiling_with(written)
    .writing(earlier.store.view(was.home()), area, chosen.cells[start..], pitch)

  require 0 <= i < chosen.down.stretches.size,
    0 <= j < chosen.across.stretches.size,
    start <= chosen.cells.size
  require chosen.can_start(before), chosen.has_reached(earlier, before, written, i, j)
  require region == Region { ..was, room: region.room, layout: region.layout },
    now.store.keeps_others(earlier.store, was.home(), region.home()),
    writing.is_done(region.layout, region.room, view, was.shape().side())
  require now.disk.transfers_made() == earlier.disk.transfers_made(),
    now.disk.blocks_in_use() - earlier.disk.blocks_in_use()
      == region.layout.tile_count - was.layout.tile_count

  claim chosen.has_reached(now, before, written + [area], i, j + 1)

  spec (tiling, side) = (region.tiling_with(written + [area]), before.region.shape().side())
  stretches_can_go_on(chosen, earlier, before, written, i, j)
  write_keeps_it_valid(tiling, view, was.tiling_with(written), writing)
  write_changes_its_cells(tiling, view, was.tiling_with(written), writing)
  changes_add_up(
    now.store,
    earlier.store,
    before.store,
    region.home(),
    was.home(),
    before.region.home(),
  )
  prove every row in 0..side {
    every column in 0..side {
      chosen.has_cell(
        now,
        before,
        written + [area],
        chosen.source_by(i, j + 1, row, column),
        row,
        column,
      )
    }
  } by {
    source_steps(chosen, i, j, row, column)
    prove chosen.has_cell(
      earlier,
      before,
      written,
      chosen.source_by(i, j, row, column),
      row,
      column,
    )
    prove tiling.was_written(row, column)
      == (was.tiling_with(written).was_written(row, column) or area.has(row, column))
    if area.has(row, column) {
      prove every byte in 0..pitch.cell_size {
        chosen.cells.get(
          pitch.offset(rows.place + row - area.top, columns.place + column - area.left, byte)
        ) == chosen.cells[start..].get(pitch.offset(row - area.top, column - area.left, byte))
      }
    }
  }
}

proof fn stretches_go_down(
  chosen: Crossing,
  now: Setting,
  before: Setting,
  written: [Area],
  i: Int,
) {
  spec (count, side) = (chosen.across.stretches.size, before.region.shape().side())

  require 0 <= i < chosen.down.stretches.size, chosen.has_reached(now, before, written, i, count)

  claim chosen.has_reached(now, before, written, i + 1, 0)

  prove every row in 0..side {
    every column in 0..side {
      chosen.source_by(i + 1, 0, row, column) == chosen.source_by(i, count, row, column)
    }
  }
}

proof fn stretches_end(chosen: Crossing, now: Setting, before: Setting, written: [Area]) {
  spec (all, view) =
    (before.region.tiling().written + chosen.mesh().areas(), now.store.view(now.region.home()))
  spec (tiling, count, side) =
    (now.region.tiling_with(all), chosen.down.stretches.size, before.region.shape().side())

  require chosen.can_start(before), chosen.has_reached(now, before, written, count, 0)

  claim now.has_written_stretches(before, all)
  claim chosen.is_written(
    tiling,
    view,
    before.region.tiling(),
    before.store.view(before.region.home()),
  )

  prove every row in 0..side {
    every column in 0..side {
      chosen.has_cell(now, before, written, chosen.source(row, column), row, column)
        and tiling.was_written(row, column)
          == now.region.tiling_with(written).was_written(row, column)
    }
  } by {
    prove chosen.source_by(count, 0, row, column) == chosen.source(row, column)
    chosen_cell_is_written(chosen, side, before.region.tiling(), tiling, row, column)
  }

  areas_dont_matter(tiling, now.region.tiling_with(written), now.store)
}

// A write's areas have just the cells that have a source.
pub proof fn chosen_cell_is_written(
  chosen: Crossing,
  side: Int,
  before: Tiling,
  now: Tiling,
  row: Int,
  column: Int,
) {
  require chosen.down.is_valid(side),
    chosen.across.is_valid(side),
    now.written == before.written + chosen.mesh().areas()
  claim now.was_written(row, column)
    == (before.was_written(row, column) or chosen.source(row, column) is not none)

  chosen_line_has_a_place(chosen.down, side, row)
  areas_have_the_cells(chosen.down.spans, chosen.across.spans, row, column)
}
