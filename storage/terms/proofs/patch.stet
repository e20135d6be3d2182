// Lemmas about a patch's tiles.
part of patch

pub proof fn shapes_differ_by_count(current: Shape, target: Shape) {
  spec (flat, tall, count) =
    (flatter(current, target), taller(current, target), tiles_in_patch(current, target))

  require current.has_side_of(target)

  claim count >= 1
    and tall.height() == count * flat.height()
    and flat.width() == count * tall.width()
  claim current.side() == target.side() and current.side() == flat.height() * count * tall.width()

  spec bits = tall.row_bits - flat.row_bits
  shift_of_sum(bits, flat.row_bits)
  shift_of_sum(bits, tall.column_bits)
  division_is_unique(tall.height(), flat.height(), 1 << bits, 0)
}

// A patch is one column of whole tiles, or one row.
pub proof fn patch_is_whole_tiles(patch: Patch, shape: Shape) {
  spec (area, count) = (patch.area, patch.count())

  require patch.has_shape(shape)

  claim shape.has_area(area) and count >= 1
  claim area.top % shape.height() == 0 and area.left % shape.width() == 0
  claim if shape.width() == area.width() {
    area.height() == count * shape.height()
  } else {
    area.height() == shape.height() and area.width() == count * shape.width()
  }

  shapes_differ_by_count(patch.current, patch.target)
}

pub proof fn nth_tile_is_in_patch(patch: Patch, shape: Shape, n: Int) {
  spec (area, tile) = (patch.area, patch.tile(shape, n))
  spec down = if shape.width() == area.width() { n } else { 0 }

  require patch.has_shape(shape), 0 <= n < patch.count()

  claim 0 <= tile < shape.side() and shape.fills(area, tile) and patch.number(shape, tile) == n
  claim shape.top_of(tile) == area.top + down * shape.height()
  claim shape.left_of(tile) == area.left + (n - down) * shape.width()

  spec (height, width) = (shape.height(), shape.width())
  spec (row, column) = (area.top + down * height, area.left + (n - down) * width)
  patch_is_whole_tiles(patch, shape)
  prove area.has(row, column) and row + height <= area.bottom and column + width <= area.right
  division_is_unique(row, height, area.top / height + down, 0)
  division_is_unique(column, width, area.left / width + n - down, 0)
  prove tile == shape.tile_of(row, column)

  prove shape.top_of(tile) == row and shape.left_of(tile) == column
}

pub proof fn reached_tile_is_in_patch(patch: Patch, shape: Shape, tile: Int) {
  spec (area, n) = (patch.area, patch.number(shape, tile))

  require patch.has_shape(shape), 0 <= tile < shape.side(), shape.reaches(area, tile)

  claim 0 <= n < patch.count() and patch.tile(shape, n) == tile and shape.fills(area, tile)

  spec (height, width) = (shape.height(), shape.width())
  spec (row, column) = (max(shape.top_of(tile), area.top), max(shape.left_of(tile), area.left))
  spec k = if width == area.width() {
    (row - area.top) / height
  } else {
    (column - area.left) / width
  }

  patch_is_whole_tiles(patch, shape)
  nth_tile_is_in_patch(patch, shape, k)
  prove shape.tile_has(patch.tile(shape, k), row, column)
  geometry.only_one_tile_has_a_cell(shape, tile, row, column)
}

// A cell's numbers say which flat tile's rows it's in, and which tall tile's columns.
pub proof fn cell_is_in_two_tiles(patch: Patch, row: Int, column: Int) {
  spec (flat, tall, area) = (patch.flat(), patch.tall(), patch.area)
  spec (i, j) = (patch.number_at(flat, row, column), patch.number_at(tall, row, column))
  spec (in_flat, in_tall) = (flat.tile_of(row, column), tall.tile_of(row, column))

  require patch.is_valid(), area.has(row, column)

  claim flat.has_cell(row, column) and tall.has_cell(row, column)
  claim 0 <= i < patch.count() and 0 <= j < patch.count()
  claim flat.top_of(in_flat) == area.top + i * flat.height() and flat.left_of(in_flat) == area.left
  claim tall.top_of(in_tall) == area.top and tall.left_of(in_tall) == area.left + j * tall.width()

  unfold patch.is_valid()
  reached_tile_is_in_patch(patch, flat, in_flat)
  reached_tile_is_in_patch(patch, tall, in_tall)
  nth_tile_is_in_patch(patch, flat, i)
  nth_tile_is_in_patch(patch, tall, j)
}

pub proof fn mirror_swaps_numbers(patch: Patch, row: Int, column: Int) {
  spec (flat, tall) = (patch.flat(), patch.tall())
  spec (y, x) = (patch.mirror(row, column).0, patch.mirror(row, column).1)
  spec (i, j) = (patch.number_at(flat, row, column), patch.number_at(tall, row, column))

  require patch.is_valid(), patch.area.has(row, column)

  claim patch.area.has(y, x)
    and patch.number_at(flat, y, x) == j
    and patch.number_at(tall, y, x) == i
  claim y - j * flat.height() == row - i * flat.height()
    and x - i * tall.width() == column - j * tall.width()

  unfold patch.mirror(row, column)
  shapes_differ_by_count(patch.current, patch.target)
  cell_is_in_two_tiles(patch, row, column)
  scaling_keeps_order(j, patch.count(), flat.height())
  scaling_keeps_order(i, patch.count(), tall.width())
  cell_is_in_two_tiles(patch, y, x)
  scaling_keeps_order(j, patch.number_at(flat, y, x), flat.height())
  scaling_keeps_order(i, patch.number_at(tall, y, x), tall.width())
}

// Each tile of one shape in a patch overlaps each tile of the other.
pub proof fn tiles_of_a_patch_meet(patch: Patch, old_tile: Int, new_tile: Int) {
  spec (current, target) = (patch.current, patch.target)
  spec (row, column) = (
    max(current.top_of(old_tile), target.top_of(new_tile)),
    max(current.left_of(old_tile), target.left_of(new_tile)),
  )

  require patch.is_valid(), 0 <= old_tile < current.side(), 0 <= new_tile < target.side()
  require current.reaches(patch.area, old_tile), target.reaches(patch.area, new_tile)

  claim target.has_cell(row, column)
    and current.tile_of(row, column) == old_tile
    and target.tile_of(row, column) == new_tile

  unfold patch.is_valid()
  reached_tile_is_in_patch(patch, current, old_tile)
  reached_tile_is_in_patch(patch, target, new_tile)
  prove current.tile_has(old_tile, row, column) and target.tile_has(new_tile, row, column)
  geometry.only_one_tile_has_a_cell(current, old_tile, row, column)
}

// Laid edge to edge, patches fill a region exactly.
pub proof fn patch_is_valid(patch: Patch, row: Int, column: Int) {
  spec (area, height, width) = (patch.area, patch.tall().height(), patch.flat().width())

  require patch.current.has_side_of(patch.target), row >= 0, column >= 0
  require area.top == row * height,
    area.height() == height,
    area.left == column * width,
    area.width() == width
  require area.top < patch.current.side(), area.left < patch.current.side()

  claim patch.is_valid()

  patch_fits_region(patch.current, patch.target, row, column)
}

proof fn patch_fits_region(current: Shape, target: Shape, row: Int, column: Int) {
  spec (flat, tall, side) = (flatter(current, target), taller(current, target), current.side())

  require current.has_side_of(target), row * tall.height() < side, column * flat.width() < side

  claim row * tall.height() + tall.height() <= side
    and column * flat.width() + flat.width() <= side
    and side <= 1 << 20

  geometry.side_is_area(flat)
}

pub proof fn patch_around_has_cell(current: Shape, target: Shape, row: Int, column: Int) {
  spec (patch, height, width) = (
    patch_around(current, target, row, column),
    taller(current, target).height(),
    flatter(current, target).width(),
  )

  require current.has_side_of(target), current.has_cell(row, column)

  claim patch.current == current
    and patch.target == target
    and patch.is_valid()
    and patch.area.has(row, column)
  claim patch.area.top == row / height * height
    and patch.area.left == column / width * width
    and patch.area.height() == height
    and patch.area.width() == width

  patch_fits_region(current, target, row / height, column / width)
}
