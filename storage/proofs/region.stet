// How a region's steps add up.
part of region

pub proof fn following_is_sound(now: Setting, before: Setting) {
  about now.follows(before)

  require now.follows(before)

  claim now.accounts_for(before, 0)
    and now.region.tiling().written == before.region.tiling().written
}

proof fn same_tiling_follows(now: Setting, before: Setting) {
  require before.region.is_in(before.store),
    now.region.is_in(now.store),
    now.region.tiling() == before.region.tiling()
  require now.store == before.store,
    now.disk == before.disk,
    now.region.reshape_transfers == before.region.reshape_transfers
  claim now.follows(before)
}

pub proof fn doing_nothing_follows(setting: Setting) {
  require setting.region.is_in(setting.store)
  claim setting.follows(setting)
}

proof fn steps_add_up(last: Setting, middle: Setting, first: Setting) {
  require last.follows(middle), middle.follows(first)
  claim last.follows(first)

  changes_add_up(
    last.store,
    middle.store,
    first.store,
    last.region.home(),
    middle.region.home(),
    first.region.home(),
  )
  prove last.region.tiling().side() == middle.region.tiling().side()
}

proof fn beginning_follows(now: Setting, before: Setting) {
  spec (region, was, written) = (now.region, before.region, before.region.tiling().written)

  require was.is_in(before.store),
    not was.is_reshaping(),
    region.has_begun(was),
    region.shape().has_side_of(was.shape())
  require now.store == before.store, now.disk == before.disk

  claim now.follows(before)
  claim region.committed()
    == was.committed() + blocks_for(written, was.shape()) + blocks_for(written, region.shape())

  reshape_begins(region.tiling(), was.tiling(), now.store.view(was.home()), now.store.cell_size)
}

spec fn Region.is_leaving(self, shape: Shape) -> Bool {
  @leaving is none or @leaving?.layout.shape == shape
}

// Whether that's so of these patches, up to one at a row and column.
spec fn has_left(
  now: Tiling,
  shape: Shape,
  patches: Area,
  next_row: Int,
  next_column: Int,
) -> Bool {
  every row in 0..now.side() {
    every column in 0..now.side() {
      (down, across) = (row / shape.height(), column / shape.width())
      now.old_slot(row, column) is none
        or not (patches.has(down, across)
          and (down < next_row or (down == next_row and across < next_column)))
    }
  }
}

spec fn is_cut_as(patch: Patch, shape: Shape, row: Int, column: Int) -> Bool {
  area = patch.area
  patch.current.has_side_of(patch.target)
    and area.top == row * shape.height()
    and area.height() == shape.height()
    and area.left == column * shape.width()
    and area.width() == shape.width()
}

proof fn touched_patch_is_valid(patch: Patch, area: Area, row: Int, column: Int) {
  spec shape = patch_shape(patch.current, patch.target)

  require is_cut_as(patch, shape, row, column),
    patch.target.has_area(area),
    shape.touching(area).has(row, column)

  claim patch.is_valid()

  geometry.shifts_divide(area.bottom - 1, shape.row_bits)
  geometry.shifts_divide(area.right - 1, shape.column_bits)
  quotient_bound(area.bottom - 1, shape.height(), row)
  quotient_bound(area.right - 1, shape.width(), column)
  patch_is_valid(patch, row, column)
}

proof fn numbered_patch_is_valid(patch: Patch, number: Int) {
  spec (shape, side) = (patch_shape(patch.current, patch.target), patch.target.side())
  spec across = side / shape.width()

  require across > 0,
    0 <= number < across * (side / shape.height()),
    is_cut_as(patch, shape, number / across, number % across)

  claim patch.is_valid() and patch.current.has_area(patch.area)
}

proof fn tile_is_in_one_patch(current: Shape, target: Shape, a: (Int, Int), b: (Int, Int)) {
  spec shape = patch_shape(current, target)

  require current.has_side_of(target),
    target.has_cell(a.0, a.1),
    target.tile_has(target.tile_of(a.0, a.1), b.0, b.1)

  claim a.0 / shape.height() == b.0 / shape.height() and a.1 / shape.width() == b.1 / shape.width()

  spec around = patch.patch_around(current, target, a.0, a.1)
  patch.patch_around_has_cell(current, target, a.0, a.1)
  patch.reached_tile_is_in_patch(around, target, target.tile_of(a.0, a.1))
}

proof fn touched_patches_have_left(now: Tiling, current: Shape, area: Area) {
  spec (target, shape) = (now.layout.shape, patch_shape(current, now.layout.shape))
  spec patches = shape.touching(area)

  require current.has_side_of(target), has_left(now, shape, patches, patches.bottom, patches.left)

  claim now.is_clear_for(area)

  prove every row in 0..now.side() {
    every column in 0..now.side() {
      now.old_slot(row, column) is none or not target.reaches(area, target.tile_of(row, column))
    }
  } by {
    spec tile = target.tile_of(row, column)
    spec (top, left) = (max(area.top, target.top_of(tile)), max(area.left, target.left_of(tile)))
    tile_is_in_one_patch(current, target, (row, column), (top, left))
    geometry.shifts_divide(top, shape.row_bits)
    geometry.shifts_divide(left, shape.column_bits)
  }
}

// `taken` is the store once the move has its slots, and `store` has the exchange waiting too.
proof fn patch_is_moved(step: PatchMove, store: Store, taken: Store, first: Store, between: Home) {
  spec (before, after, was, home) =
    (step.before, step.after, step.before.room.home(), step.after.room.home())

  require step.is_made(), before.is_in(first)
  require taken.keeps_others(first, was, between),
    store.keeps_others(taken, between, home),
    taken.view(between).is_like(first.view(was))
  require store.view(home).is_exchanged(
    taken.view(between),
    step.area,
    step.pairs,
    step.leaving.shape,
    before.layout.shape,
    first.cell_size,
  )

  claim after.is_in(store)
    and store.keeps_others(first, was, home)
    and has_left_patch(after, before, step.area)
  claim after.has_cells_of(store.view(home), before, first.view(was), store.cell_size)

  step_has_its_pairs(step)
  changes_add_up(store, taken, first, home, between, was)
  like_view_has_same_cells(before, taken.view(between), first.view(was), first.cell_size)
  step_keeps_it_valid(step)
  step_keeps_cells(step, store.view(home), taken.view(between), first.cell_size)
  prove every row in 0..after.side() {
    every column in 0..after.side() {
      after.old_slot(row, column) is none
        or (before.old_slot(row, column) is not none and not step.area.has(row, column))
    }
  } by {
    cell_is_moved(step, row, column)
  }
}

pub proof fn request_is_served(
  now: Setting,
  taken: Setting,
  before: Setting,
  request: Request,
  cost: Int,
) {
  spec (region, was) = (now.region, before.region)

  require taken.has_taken(before, request, cost), now.has_adapted(taken)

  claim now.accounts_for(before, cost) and region.standing().has_served(was.standing(), request)

  spec entry = Entry { request, written: was.tiling().written }
  following_is_sound(now, taken)
  changes_add_up(
    now.store,
    taken.store,
    before.store,
    region.home(),
    taken.region.home(),
    was.home(),
  )
  if region.reshapes != was.reshapes
      and not was.is_reshaping()
      and taken.region.history() == [entry] {
    earlier_requests_dont_matter(
      was.history(),
      entry,
      region.tiling().written,
      was.shape(),
      region.shape(),
    )
  }
}
