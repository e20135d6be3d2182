// Why a footprint's rectangle or its bitmaps give the right counts.
part of footprint

spec fn Bounds.has_tile(self, shape: Shape, tile: Int) -> Bool {
  shape.is_among(tile, @top, @left, @bottom, @right)
}

proof fn bitmaps_can_take_over(
  bitmaps: Bitmaps,
  bounds: Bounds,
  count: Int,
  written: [Area],
  shape: Shape,
) {
  about tracks(bitmaps, count, written, shape), bounds.tracks(count, written, shape)

  require shows(bitmaps, bounds, shape), bounds.tracks(count, written, shape)

  claim tracks(bitmaps, count, written, shape)
}

proof fn shape_is_tracked(footprint: Footprint, shape: Shape) {
  spec (written, count) = (footprint.written, footprint.counts[shape.row_bits])

  require footprint.is_valid_for(shape)

  claim count == blocks_for(written, shape) and footprint.has_bounds()
  claim if footprint.gaps is :open(bitmaps) | :closed(bitmaps) {
    tracks(bitmaps, count, written, shape)
  }

  claim every tile in 0..shape.side() {
    is_written(written, shape, tile)
      == if footprint.gaps is :open(bitmaps) {
        bitmaps.bit(shape, tile)
      } else {
        footprint.bounds.reaches(shape, tile)
      }
  }

  prove footprint.tracks(footprint.bounds, written, shape.row_bits)
    and shape == shape_at(footprint.side_bits, shape.row_bits)
}

proof fn shift_up_divides(edge: Edge, bits: Bits) {
  claim shift_up(edge, i32(bits)) == divide_up(edge, 1 << bits)
    and edge >> i32(bits) == edge / (1 << bits)
}

// A cut finds the same tiles as its shape.
proof fn cut_finds_tiles(shape: Shape, cells: Bounds) {
  spec (touched, covered) = (cut_of(shape).touching(cells), cut_of(shape).covered_by(cells))

  require cells.is_within(shape.side())

  claim touched.bottom <= shape.width() and touched.right <= shape.height()
  claim covered.bottom <= shape.width() and covered.right <= shape.height()
  claim every tile in 0..shape.side() {
    touched.has_tile(shape, tile) == cells.reaches(shape, tile)
      and covered.has_tile(shape, tile)
        == (cells.top <= shape.top_of(tile)
          and shape.top_of(tile) + shape.height() <= cells.bottom
          and cells.left <= shape.left_of(tile)
          and shape.left_of(tile) + shape.width() <= cells.right)
  } by {
    geometry.rounding_finds_tiles(shape, cells.top, cells.left, cells.bottom, cells.right, tile)
  }

  shift_up_divides(cells.top, shape.row_bits)
  shift_up_divides(cells.bottom, shape.row_bits)
  shift_up_divides(cells.left, shape.column_bits)
  shift_up_divides(cells.right, shape.column_bits)
  geometry.shifts_round(shape, cells.top, cells.left, cells.bottom, cells.right)
}

proof fn shared_tiles_are_counted(shape: Shape, a: Bounds, b: Bounds, test: fn(Int) -> Bool) {
  spec (top, left, bottom, right) =
    (max(a.top, b.top), max(a.left, b.left), min(a.bottom, b.bottom), min(a.right, b.right))

  require a.bottom <= shape.width(), a.right <= shape.height()
  require every tile in 0..shape.side() {
    test(tile) == (a.has_tile(shape, tile) and b.has_tile(shape, tile))
  }

  claim a.shared_with(b) == shape.tiles().count(test)
  claim if a == b { a.count() == shape.tiles().count(test) }

  rectangle_has_its_tiles(shape, top, left, bottom, right)
  count_same(shape.tiles(), test, tile => shape.is_among(tile, top, left, bottom, right))
}

proof fn reached_tiles_are_counted(shape: Shape, cells: Bounds) {
  spec touched = cut_of(shape).touching(cells)

  require cells.is_within(shape.side())

  claim touched.count() == shape.tiles().count(tile => cells.reaches(shape, tile))

  cut_finds_tiles(shape, cells)
  shared_tiles_are_counted(shape, touched, touched, tile => cells.reaches(shape, tile))
}

proof fn bits_give_cost(
  bitmaps: Bitmaps,
  written: [Area],
  shape: Shape,
  access: Access,
  area: Area,
) {
  require shape.has_area(area),
    every tile in 0..shape.side() { bitmaps.bit(shape, tile) == is_written(written, shape, tile) }
  claim cost_by_bits(bitmaps, shape, access, area) == cost_for(written, shape, access, area)

  spec touched = shape.touching(area)
  unfold cost_by_bits(bitmaps, shape, access, area)
  unfold cost_for(written, shape, access, area)
  write_skips_filled_tiles(written, shape, area)
  rectangle_has_its_tiles(shape, touched.top, touched.left, touched.bottom, touched.right)
  count_same(
    shape.tiles(),
    tile => shape.is_among(tile, touched.top, touched.left, touched.bottom, touched.right),
    tile => shape.reaches(area, tile),
  )
  count_same(
    shape.tiles(),
    tile => shape.is_in(touched, tile) and bitmaps.bit(shape, tile),
    tile => is_written(written, shape, tile) and shape.reaches(area, tile),
  )
  if shape.covered_by(area) is some(tiles) {
    count_same(
      shape.tiles(),
      tile => shape.is_in(tiles, tile) and bitmaps.bit(shape, tile),
      tile => is_written(written, shape, tile) and shape.fills(area, tile),
    )
  } else {
    count_range(shape.tiles(), tile => is_written(written, shape, tile) and shape.fills(area, tile))
  }

  cases access
}

// Each of the formulas in `costs` gives the true cost, where it's used.
proof fn costs_are_right(footprint: Footprint, shape: Shape, access: Access, area: Area) {
  spec (cut, asked, written) = (cut_of(shape), Bounds.of(area), footprint.written)
  spec (touched, covered, stored) =
    (cut.touching(asked), cut.covered_by(asked), cut.touching(footprint.bounds))
  spec cost = cost_for(written, shape, access, area)

  require footprint.is_valid_for(shape), shape.has_area(area)

  claim if footprint.gaps is :open(bitmaps) { cost == cost_by_bits(bitmaps, shape, access, area) }

  claim if footprint.gaps is not :open(_) {
    cost
      == touched.shared_with(stored)
        + if access is :write { touched.count() - covered.shared_with(stored) } else { 0 }
  }

  claim if footprint.gaps is not :open(_) and footprint.bounds.holds(asked) {
    touched.shared_with(stored) == touched.count()
      and covered.shared_with(stored) == covered.count()
  }

  shape_is_tracked(footprint, shape)
  if footprint.gaps is :open(bitmaps) {
    bits_give_cost(bitmaps, written, shape, access, area)
  } else {
    write_skips_filled_tiles(written, shape, area)
    cut_finds_tiles(shape, asked)
    cut_finds_tiles(shape, footprint.bounds)
    shared_tiles_are_counted(shape, touched, touched, tile => shape.reaches(area, tile))
    shared_tiles_are_counted(
      shape,
      touched,
      stored,
      tile => is_written(written, shape, tile) and shape.reaches(area, tile),
    )
    shared_tiles_are_counted(
      shape,
      covered,
      stored,
      tile => is_written(written, shape, tile) and shape.fills(area, tile),
    )
    if footprint.bounds.holds(asked) {
      shared_tiles_are_counted(
        shape,
        touched,
        touched,
        tile => is_written(written, shape, tile) and shape.reaches(area, tile),
      )
      shared_tiles_are_counted(
        shape,
        covered,
        covered,
        tile => is_written(written, shape, tile) and shape.fills(area, tile),
      )
    }
  }
}

// How two spans of lines share out the span around them.
proof fn corners_are_empty(
  shared: (Int, Int),
  first: (Int, Int),
  second: (Int, Int),
  gap: (Int, Int),
) {
  spec (height, width) = (shared.0 + first.0 + second.0, shared.1 + first.1 + second.1)

  require shared.0 >= 0,
    shared.1 >= 0,
    first.0 >= 0,
    first.1 >= 0,
    second.0 >= 0,
    second.1 >= 0,
    gap.0 >= 0,
    gap.1 >= 0,
    height > 0,
    width > 0
  require (height + gap.0) * (width + gap.1)
    == (shared.0 + first.0) * (shared.1 + first.1)
      + (shared.0 + second.0) * (shared.1 + second.1)
      - shared.0 * shared.1

  claim gap == (0, 0) and (first.0 == 0 or second.1 == 0) and (second.0 == 0 or first.1 == 0)
}

// Whether two rectangles together are a rectangle.
spec fn make_a_rectangle(a: Bounds, b: Bounds) -> Bool {
  a.holds(b)
    or b.holds(a)
    or (a.top == b.top and a.bottom == b.bottom and a.left <= b.right and b.left <= a.right)
    or (a.left == b.left and a.right == b.right and a.top <= b.bottom and b.top <= a.bottom)
}

proof fn same_count_leaves_no_gap(a: Bounds, b: Bounds) {
  require a.top < a.bottom,
    a.left < a.right,
    b.top < b.bottom,
    b.left < b.right,
    a.around(b).count() == a.count_with(b)
  claim make_a_rectangle(a, b)

  spec (rows, columns) =
    (min(a.bottom, b.bottom) - max(a.top, b.top), min(a.right, b.right) - max(a.left, b.left))
  spec (shared, gap) = ((max(rows, 0), max(columns, 0)), (max(-rows, 0), max(-columns, 0)))
  spec (first, second) = (
    (a.bottom - a.top - shared.0, a.right - a.left - shared.1),
    (b.bottom - b.top - shared.0, b.right - b.left - shared.1),
  )
  spec around = a.around(b)
  prove around.count()
    == (shared.0 + first.0 + second.0 + gap.0) * (shared.1 + first.1 + second.1 + gap.1)
  prove a.count() == (shared.0 + first.0) * (shared.1 + first.1)
    and b.count() == (shared.0 + second.0) * (shared.1 + second.1)
  corners_are_empty(shared, first, second, gap)
}

spec fn Footprint.has_grown(self, was: Footprint, area: Area) -> Bool {
  was.is_valid()
    and was.has_area(area)
    and @side_bits == was.side_bits
    and @written == was.written + [area]
    and @gaps == was.gaps
    and @bounds
      == if was.bounds == Bounds {} { Bounds.of(area) } else { was.bounds.around(Bounds.of(area)) }
}

proof fn rectangle_grows(footprint: Footprint, was: Footprint, area: Area) {
  spec (bounds, added, side_bits) = (footprint.bounds, Bounds.of(area), footprint.side_bits)

  require footprint.has_grown(was, area), was.gaps is not :open(_)
  require (was.bounds.holds(added) and footprint.counts == was.counts)
    or (was.gaps is :never_had
      and bounds.count() == was.bounds.count_with(added)
      and every n in 0..=side_bits {
        footprint.counts[n] == cut_at(side_bits, n).touching(bounds).count()
      })

  claim footprint.is_valid()

  if was.bounds != Bounds {} and not was.bounds.holds(added) {
    same_count_leaves_no_gap(was.bounds, added)
  }

  prove every n in 0..=side_bits { footprint.tracks(bounds, footprint.written, n) } by {
    spec shape = shape_at(side_bits, n)
    shape_is_tracked(was, shape)
    prove every tile in 0..shape.side() {
      bounds.reaches(shape, tile) == is_written(was.written + [area], shape, tile)
    }

    reached_tiles_are_counted(shape, bounds)
    if was.bounds.holds(added) {
      count_same(
        shape.tiles(),
        tile => is_written(was.written, shape, tile),
        tile => is_written(footprint.written, shape, tile),
      )
    }
  }
}

proof fn area_is_added(
  bitmaps: Bitmaps,
  before: Bitmaps,
  count: Int,
  earlier: Int,
  written: [Area],
  shape: Shape,
  area: Area,
) {
  spec tiles = shape.touching(area)

  require tracks(before, earlier, written, shape)
  require every tile in 0..shape.side() {
    bitmaps.bit(shape, tile) == (before.bit(shape, tile) or shape.is_in(tiles, tile))
  }

  require count
    == earlier
      + shape.tiles().count(tile => shape.is_in(tiles, tile) and not before.bit(shape, tile))

  claim tracks(bitmaps, count, written + [area], shape)
}

proof fn other_shape_is_tracked(
  bitmaps: Bitmaps,
  before: Bitmaps,
  count: Int,
  written: [Area],
  shape: Shape,
  other: Shape,
) {
  require bitmaps.keeps_other_shapes(before, shape),
    other.has_side_of(shape),
    other != shape,
    tracks(before, count, written, other)
  claim tracks(bitmaps, count, written, other)
}

proof fn other_shapes_are_tracked(
  bitmaps: Bitmaps,
  before: Bitmaps,
  counts: PerShape,
  written: [Area],
  area: Area,
  shape: Shape,
) {
  spec side_bits = shape.row_bits + shape.column_bits

  require side_bits <= 20, bitmaps.keeps_other_shapes(before, shape)
  require every n in 0..=side_bits {
    tracks(
      before,
      counts[n],
      if n < shape.row_bits { written + [area] } else { written },
      shape_at(side_bits, n),
    )
  }

  claim every n in 0..=side_bits {
    n == shape.row_bits
      or tracks(
        bitmaps,
        counts[n],
        if n < shape.row_bits { written + [area] } else { written },
        shape_at(side_bits, n),
      )
  } by {
    other_shape_is_tracked(
      bitmaps,
      before,
      counts[n],
      if n < shape.row_bits { written + [area] } else { written },
      shape,
      shape_at(side_bits, n),
    )
  }
}

// If as many tiles are written as touch the bounds, they're the same tiles.
proof fn gaps_are_filled(footprint: Footprint, with_gaps: Footprint) {
  spec (bounds, written, side_bits) = (footprint.bounds, footprint.written, footprint.side_bits)

  require with_gaps.is_valid(),
    with_gaps.gaps is :open(bitmaps)
      and footprint == Footprint { ..with_gaps, gaps: :closed(bitmaps) }
  require every n in 0..=side_bits {
    footprint.counts[n] == cut_at(side_bits, n).touching(bounds).count()
  }

  claim footprint.is_valid()

  unfold with_gaps.is_valid()
  prove every n in 0..=side_bits { footprint.tracks(bounds, written, n) } by {
    spec shape = shape_at(side_bits, n)
    reached_tiles_are_counted(shape, bounds)

    part_with_same_count_is_all(
      shape.tiles(),
      tile => is_written(written, shape, tile),
      tile => bounds.reaches(shape, tile),
    )
    prove every tile in 0..shape.side() {
      bounds.reaches(shape, shape.tiles()[tile]) == is_written(written, shape, shape.tiles()[tile])
    }
  }
}

// The bitmaps or the bounds count the written tiles in an area of tiles.
proof fn blocks_are_counted(footprint: Footprint, shape: Shape, tiles: Area) {
  spec (written, stored) = (footprint.written, cut_of(shape).touching(footprint.bounds))

  require footprint.is_valid_for(shape), shape.has_tiles(tiles)

  claim shape.tiles().count(tile => shape.is_in(tiles, tile) and is_written(written, shape, tile))
    == if footprint.gaps is :open(bitmaps) {
      bits_among(bitmaps, shape, tiles)
    } else {
      Bounds.of(tiles).shared_with(stored)
    }

  shape_is_tracked(footprint, shape)
  if footprint.gaps is not :open(_) {
    cut_finds_tiles(shape, footprint.bounds)
    shared_tiles_are_counted(
      shape,
      Bounds.of(tiles),
      stored,
      tile => shape.is_in(tiles, tile) and is_written(written, shape, tile),
    )
  }
}

proof fn listed_tiles_are_counted(areas: [Area], shape: Shape) {
  require are_tiles_of(areas, shape)
  claim areas.sum(tiles => tiles.height() * tiles.width())
    == shape.tiles().count(tile => times_listed(areas, shape, tile) == 1)

  listed_tiles_add_up(areas, shape, _ => true)
  prove every tiles in areas {
    tiles.height() * tiles.width() == shape.tiles().count(tile => shape.is_in(tiles, tile))
  } by {
    rectangle_has_its_tiles(shape, tiles.top, tiles.left, tiles.bottom, tiles.right)
  }
}
