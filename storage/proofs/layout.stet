// Lemmas about a walk over an area's tiles, and the bytes that it reads or writes.
part of layout

proof fn walk_starts_at_first_tile(shape: Shape, area: Area) {
  spec first = shape.tile_of(area.top, area.left)

  require shape.has_area(area)

  claim is_corner(shape, area, area.top, area.left)
  claim every tile in 0..first { not shape.reaches(area, tile) } by {
    geometry.tiles_are_in_order(shape, tile, first)
  }
}

proof fn walk_goes_down(shape: Shape, area: Area, top: Int) {
  spec below = bottom_from(shape, area, top, area.left)
  spec (tile, next) = (shape.tile_of(top, area.left), shape.tile_of(below, area.left))

  require is_corner(shape, area, top, area.left), below < area.bottom

  claim is_corner(shape, area, below, area.left) and shape.top_of(next) == below

  geometry.tiles_line_up(shape, tile, next)
}

proof fn walk_goes_across(shape: Shape, area: Area, top: Int, left: Int) {
  spec (tile, right) = (shape.tile_of(top, left), right_from(shape, area, top, left))

  require is_corner(shape, area, top, left), right < area.right

  claim is_corner(shape, area, top, right) and shape.tile_of(top, right) == tile + 1
  claim shape.top_of(tile + 1) == shape.top_of(tile)

  geometry.next_tile_is_beside(shape, tile)
  geometry.only_one_tile_has_a_cell(shape, tile + 1, top, right)
}

proof fn walk_goes_on(shape: Shape, area: Area, top: Int, left: Int) {
  spec (below, right) = (bottom_from(shape, area, top, left), right_from(shape, area, top, left))

  require is_corner(shape, area, top, left)

  claim below == bottom_from(shape, area, top, area.left)
  claim right == area.right or is_corner(shape, area, top, right)
  claim below == area.bottom or is_corner(shape, area, below, area.left)

  if right < area.right { walk_goes_across(shape, area, top, left) }
  if below < area.bottom { walk_goes_down(shape, area, top) }
}

// A step passes just one of the area's tiles.
proof fn walk_skips_no_tile(shape: Shape, area: Area, top: Int, left: Int) {
  spec (tile, right) = (shape.tile_of(top, left), right_from(shape, area, top, left))
  spec next = next_tile(shape, area, top, right)

  require is_corner(shape, area, top, left)

  claim 0 <= tile < next <= shape.side() and shape.reaches(area, tile)
  claim every other in tile + 1..next { not shape.reaches(area, other) }

  if right < area.right { walk_goes_across(shape, area, top, left) }
}

// A byte of an area's buffer is in a share's runs just if its cell is in that share's tile.
proof fn share_has_its_bytes(
  share: Share,
  shape: Shape,
  area: Area,
  pitch: Pitch,
  top: Int,
  left: Int,
  at: Int,
) {
  spec (row, column) = (area.top + pitch.row_at(at), area.left + pitch.column_at(at))
  spec (within, is_in_area) = (at - share.in_buffer, pitch.holds(area.height(), area.width(), at))
  spec next = next_tile(shape, area, top, right_from(shape, area, top, left))

  require share.is_at(shape, area, pitch, top, left), pitch.fits(area.width()), at >= 0

  claim 0 < share.run <= pitch.row_size
  claim is_in_runs(within, pitch.row_size, share.rows, share.run)
    == (is_in_area and shape.tile_of(row, column) == share.tile)
  claim if is_in_area { not share.tile < shape.tile_of(row, column) < next }
  claim if is_in_area and shape.tile_of(row, column) == share.tile {
    share.in_tile
        + within / pitch.row_size * (shape.width() * pitch.cell_size)
        + within % pitch.row_size
      == place_in_tile(shape, pitch.cell_size, row, column, pitch.byte_at(at))
  }

  spec (columns, tile) = (right_from(shape, area, top, left) - left, share.tile)
  spec own = tile_pitch(shape, pitch.cell_size)
  walk_skips_no_tile(shape, area, top, left)
  buffer.byte_has_a_cell(pitch, at)
  buffer.part_has_same_cells(pitch, top - area.top, left - area.left, share.rows, columns, at)
  if within >= 0 {
    buffer.runs_are_cells(pitch, own, share.rows, columns, within)
  }

  if is_in_area { geometry.only_one_tile_has_a_cell(shape, tile, row, column) }
  buffer.offsets_add(
    own,
    top - shape.top_of(tile),
    left - shape.left_of(tile),
    row - shape.top_of(tile),
    column - shape.left_of(tile),
    pitch.byte_at(at),
  )
}

spec fn Layout.count_reached(self, area: Area, next: Int) -> Int {
  range_list(0, next).count(tile => @has(tile) and @shape.reaches(area, tile))
}

proof fn count_steps(layout: Layout, area: Area, top: Int, left: Int) {
  spec (shape, tile) = (layout.shape, layout.shape.tile_of(top, left))
  spec next = next_tile(shape, area, top, right_from(shape, area, top, left))

  require is_corner(shape, area, top, left)

  claim layout.count_reached(area, next) == layout.count_reached(area, tile) + Int(layout.has(tile))

  walk_skips_no_tile(shape, area, top, left)
  prove every n in tile + 1..next + 1 {
    layout.count_reached(area, n) == layout.count_reached(area, tile) + Int(layout.has(tile))
  }
}

proof fn read_steps(
  layout: Layout,
  bytes: [u8],
  area: Area,
  out: [u8],
  before: [u8],
  first: [u8],
  pitch: Pitch,
  share: Share,
  top: Int,
  left: Int,
) {
  spec (shape, start) = (layout.shape, share.in_buffer)
  spec next = next_tile(shape, area, top, right_from(shape, area, top, left))

  require share.is_at(shape, area, pitch, top, left), pitch.fits(area.width())
  require layout.has_read(bytes, area, before, first, pitch, share.tile)
  require if layout.slot(share.tile) is some(slot) {
    from = slot * (pitch.cell_size * shape.side()) + share.in_tile
    0 <= from <= bytes.size
      and start <= out.size == before.size
      and out[..start] == before[..start]
      and has_runs(
        out[start..],
        before[start..],
        pitch.row_size,
        bytes[from..],
        shape.width() * pitch.cell_size,
        share.rows,
        share.run,
      )
  } else {
    out == before
  }

  claim layout.has_read(bytes, area, out, first, pitch, next)

  walk_skips_no_tile(shape, area, top, left)
  prove every at in 0..out.size {
    layout.has_read_byte(bytes, area, out, first, pitch, next, at)
  } by {
    share_has_its_bytes(share, shape, area, pitch, top, left, at)
  }
}

pub proof fn tiles_are_counted(layout: Layout) {
  require layout.has_each_tile()
  claim layout.count_tiles() == layout.shape.tiles().count(tile => layout.has(tile))
  claim if layout.count_tiles() == 0 {
    every tile: Int { not layout.has(tile) }
  }
}

// How many of an area's tiles have slots, before the one at this row and column of tiles.
spec fn Layout.count_before(self, tiles: Area, row: Int, column: Int) -> Int {
  @shape.tiles().count(
    tile => @has(tile)
      and (@shape.is_among(tile, tiles.top, tiles.left, row, tiles.right)
        or @shape.is_among(tile, row, tiles.left, row + 1, column))
  )
}

proof fn one_more_is_counted(layout: Layout, tiles: Area, row: Int, column: Int) {
  spec (shape, own) = (layout.shape, layout.shape.tile_at(row, column))

  require shape.has_tiles(tiles), tiles.has(row, column)

  claim own == shape.tile_number(row, column)
  claim layout.count_before(tiles, row, column + 1)
    == layout.count_before(tiles, row, column) + Int(layout.has(own))

  geometry.tile_has_its_number(shape, row, column)
  count_differs_at(
    shape.tiles(),
    own,
    tile => layout.has(tile)
      and (shape.is_among(tile, tiles.top, tiles.left, row, tiles.right)
        or shape.is_among(tile, row, tiles.left, row + 1, column)),
    tile => layout.has(tile)
      and (shape.is_among(tile, tiles.top, tiles.left, row, tiles.right)
        or shape.is_among(tile, row, tiles.left, row + 1, column + 1)),
  )
}
