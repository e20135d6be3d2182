// What the claims about a footprint mean. Nothing here runs.
part of footprint

// Whether it says, for every shape of this one's size, just which tiles have been written.
pub spec fn Footprint.is_valid_for(self, shape: Shape) -> Bool {
  @is_valid() and shape.row_bits + shape.column_bits == @side_bits
}

pub spec fn Footprint.has_area(self, area: Area) -> Bool {
  area.bottom <= 1 << @side_bits and area.right <= 1 << @side_bits
}

spec fn Bounds.reaches(self, shape: Shape, tile: Int) -> Bool {
  @top < shape.top_of(tile) + shape.height()
    and shape.top_of(tile) < @bottom
    and @left < shape.left_of(tile) + shape.width()
    and shape.left_of(tile) < @right
}

spec fn Bounds.is_within(self, side: Int) -> Bool {
  @bottom <= side and @right <= side and (self == Bounds {} or (@top < @bottom and @left < @right))
}

spec fn shows(bitmaps: Bitmaps, bounds: Bounds, shape: Shape) -> Bool {
  every tile in 0..shape.side() {
    bitmaps.bit(shape, tile) == (bounds != Bounds {} and bounds.reaches(shape, tile))
  }
}

spec fn tracks(bitmaps: Bitmaps, count: Int, written: [Area], shape: Shape) -> Bool {
  opaque
  count == blocks_for(written, shape) and every tile in 0..shape.side() {
    bitmaps.bit(shape, tile) == is_written(written, shape, tile)
  }
}

spec fn tracks_all(bitmaps: Bitmaps, counts: PerShape, written: [Area], side_bits: Bits) -> Bool {
  every n in 0..=side_bits { tracks(bitmaps, counts[n], written, shape_at(side_bits, n)) }
}

spec fn Bounds.tracks(self, count: Int, written: [Area], shape: Shape) -> Bool {
  opaque
  count == blocks_for(written, shape)
    and every tile in 0..shape.side() { @reaches(shape, tile) == is_written(written, shape, tile) }
}

spec fn Footprint.has_bounds(self) -> Bool {
  @bounds.is_within(1 << @side_bits) and every area in @written { @bounds.holds(Bounds.of(area)) }
}

spec fn Footprint.tracks(self, bounds: Bounds, written: [Area], n: Int) -> Bool {
  shape = shape_at(@side_bits, n)
  count = @counts[shape.row_bits]
  match @gaps {
    :never_had => bounds.tracks(count, written, shape)
    :open(bitmaps) => tracks(bitmaps, count, written, shape)
    :closed(bitmaps) =>
      tracks(bitmaps, count, written, shape) and bounds.tracks(count, written, shape)
  }
}

pub spec fn Footprint.is_valid(self) -> Bool {
  opaque
  @has_bounds() and every n in 0..=@side_bits { @tracks(@bounds, @written, n) }
}

spec fn cut_at(side_bits: Bits, n: Int) -> Cut { cut_of(shape_at(side_bits, n)) }

spec fn cut_of(shape: Shape) -> Cut {
  Cut { row_bits: i32(shape.row_bits), column_bits: i32(shape.column_bits) }
}

spec fn bits_among(bitmaps: Bitmaps, shape: Shape, tiles: Area) -> Int {
  shape.tiles().count(tile => shape.is_in(tiles, tile) and bitmaps.bit(shape, tile))
}

spec fn cost_by_bits(bitmaps: Bitmaps, shape: Shape, access: Access, area: Area) -> Int {
  opaque
  touched = shape.touching(area)
  replaced = if shape.covered_by(area) is some(tiles) {
    bits_among(bitmaps, shape, tiles)
  } else {
    0
  }

  bits_among(bitmaps, shape, touched)
    + if access is :write { touched.height() * touched.width() - replaced } else { 0 }
}

// Whether some areas of tiles are inside the region, and don't overlap.
spec fn are_tiles_of(areas: [Area], shape: Shape) -> Bool {
  (every tiles in areas { shape.has_tiles(tiles) })
    and every tile in 0..shape.side() { times_listed(areas, shape, tile) <= 1 }
}
