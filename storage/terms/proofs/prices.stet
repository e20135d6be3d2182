// Lemmas about counting tiles.
part of prices

pub proof fn one_more_area(written: [Area], area: Area, shape: Shape, tile: Int) {
  about is_written(written + [area], shape, tile)
  claim is_written(written + [area], shape, tile)
    == (is_written(written, shape, tile) or shape.reaches(area, tile))
}

pub proof fn counts_add(
  tiles: [Int],
  some_tiles: fn(Int) -> Bool,
  others: fn(Int) -> Bool,
  both: fn(Int) -> Bool,
) {
  require every tile in tiles { Int(some_tiles(tile)) + Int(others(tile)) == Int(both(tile)) }
  claim tiles.count(some_tiles) + tiles.count(others) == tiles.count(both)
}

pub proof fn part_with_same_count_is_all(
  tiles: [Int],
  part: fn(Int) -> Bool,
  whole: fn(Int) -> Bool,
) {
  require every tile in tiles { whole(tile) or not part(tile) }
  require tiles.count(part) == tiles.count(whole)
  claim every tile in tiles { part(tile) == whole(tile) }
}

// A count doesn't depend on how far its range goes beyond the tiles that it counts.
pub proof fn count_is_within(start: Int, end: Int, limit: Int, test: fn(Int) -> Bool) {
  require 0 <= start <= end <= limit,
    every tile in 0..limit { start <= tile < end or not test(tile) }
  claim range_list(0, limit).count(test) == range_list(start, end).count(test)

  prove range_list(0, limit)
    == range_list(0, start) + range_list(start, end) + range_list(end, limit)

  count_range(range_list(0, start), test)
}

// The tiles in some rows and columns of the coarser grid. There may be none.
pub proof fn rectangle_has_its_tiles(shape: Shape, top: Int, left: Int, bottom: Int, right: Int) {
  require 0 <= top, bottom <= shape.width(), 0 <= left, right <= shape.height()
  decreases max(bottom - top, 0)
  claim shape.tiles().count(tile => shape.is_among(tile, top, left, bottom, right))
    == max(bottom - top, 0) * max(right - left, 0)

  if top < bottom and left < right {
    spec start = (bottom - 1) * shape.height()
    rectangle_has_its_tiles(shape, top, left, bottom - 1, right)
    geometry.side_is_area(shape)
    scaling_keeps_order(bottom - 1, shape.width(), shape.height())
    prove every tile in 0..shape.side() {
      shape.is_among(tile, bottom - 1, left, bottom, right)
        == (start + left <= tile < start + right)
    }

    count_is_within(
      start + left,
      start + right,
      shape.side(),
      tile => shape.is_among(tile, bottom - 1, left, bottom, right),
    )
    counts_add(
      shape.tiles(),
      tile => shape.is_among(tile, top, left, bottom - 1, right),
      tile => shape.is_among(tile, bottom - 1, left, bottom, right),
      tile => shape.is_among(tile, top, left, bottom, right),
    )
  }
}

// A write reads the tiles with blocks that it reaches, apart from those that it fills.
pub proof fn write_skips_filled_tiles(written: [Area], shape: Shape, area: Area) {
  claim reads_for(written, shape, :write, area)
      + shape.tiles().count(tile => is_written(written, shape, tile) and shape.fills(area, tile))
    == reads_for(written, shape, :read, area)
}

proof fn one_area_fills_its_tiles(area: Area, shape: Shape, tile: Int) {
  claim is_filled([area], shape, tile) == shape.fills(area, tile)
}

pub proof fn one_area_has_its_price(written: [Area], shape: Shape, access: Access, area: Area) {
  about joint_cost(written, shape, access, [area])
  claim joint_cost(written, shape, access, [area]) == cost_for(written, shape, access, area)

  prove every tile in 0..shape.side() {
    is_filled([area], shape, tile) == shape.fills(area, tile)
      and is_reached([area], shape, tile) == shape.reaches(area, tile)
  } by {
    one_area_fills_its_tiles(area, shape, tile)
  }
}

pub proof fn joint_write_skips_filled_tiles(written: [Area], shape: Shape, areas: [Area]) {
  claim joint_reads(written, shape, :write, areas) + shape.tiles()
      .count(tile => is_filled(areas, shape, tile) and is_written(written, shape, tile))
    == joint_reads(written, shape, :read, areas)

  prove every tile in 0..shape.side() {
    is_reached(areas, shape, tile) or not is_filled(areas, shape, tile)
  }
}

// A copy's read and write together read each tile that either needs just once, and no other.
pub proof fn copy_reads_no_tile_twice(written: [Area], shape: Shape, fetched: Area, area: Area) {
  claim reads_for(written, shape, :read, fetched)
      + reads_for(written, shape, :write, area)
      - spared_reads(written, shape, [area], fetched)
    == shape.tiles().count(
      tile => is_written(written, shape, tile)
        and (shape.reaches(fetched, tile)
          or (shape.reaches(area, tile) and not shape.fills(area, tile)))
    )

  one_area_has_its_spared_reads(written, shape, area, fetched)
}

pub proof fn one_area_has_its_spared_reads(
  written: [Area],
  shape: Shape,
  area: Area,
  fetched: Area,
) {
  claim spared_reads(written, shape, [area], fetched) == shape.tiles().count(
    tile => is_written(written, shape, tile)
      and shape.reaches(area, tile)
      and not shape.fills(area, tile)
      and shape.reaches(fetched, tile)
  )

  prove every tile in 0..shape.side() {
    is_filled([area], shape, tile) == shape.fills(area, tile)
      and is_reached([area], shape, tile) == shape.reaches(area, tile)
  } by {
    one_area_fills_its_tiles(area, shape, tile)
  }
}
