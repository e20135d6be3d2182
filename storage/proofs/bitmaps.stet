// Why counting a word's bits counts tiles.
part of bitmaps

spec fn is_above(shape: Shape, tiles: Area, row: Int, tile: Int) -> Bool {
  shape.is_among(tile, tiles.top, tiles.left, row, tiles.right)
}

pub proof fn other_shape_is_kept(
  bitmaps: Bitmaps,
  before: Bitmaps,
  shape: Shape,
  other: Shape,
  tile: Int,
) {
  require bitmaps.keeps_other_shapes(before, shape), other.has_side_of(shape), other != shape
  claim bitmaps.bit(other, tile) == before.bit(other, tile)
}

proof fn ones_are_tiles(word: u64, start: Int, at: Int, test: fn(Int) -> Bool) {
  require start <= at * 64, every bit in 0..64 { has_bit(word, bit) == test(at * 64 + bit) }
  claim range_list(start, at * 64 + 64).count(test)
    == range_list(start, at * 64).count(test) + word.count_ones()

  prove every n in 0..65 {
    range_list(start, at * 64 + n).count(test)
      == range_list(start, at * 64).count(test) + count_ones(word, n)
  }
}

proof fn words_cover_range(shape: Shape, range: BitRange, test: fn(Int) -> Bool) {
  spec (start, end) = (range.start / 64 * 64, (range.end + 63) / 64 * 64)

  require range.start < range.end <= shape.side(),
    every tile in 0..shape.side() + 64 { range.has(tile) or not test(tile) }

  claim range_list(start, end).count(test) == shape.tiles().count(test)

  count_is_within(start, end, shape.side() + 64, test)
  count_is_within(0, shape.side(), shape.side() + 64, test)
}

spec fn BitRange.has_mask(self, shape: Shape, at: Int, mask: u64) -> Bool {
  @start / 64 <= at < words_in(shape)
    and every bit in 0..64 { has_bit(mask, bit) == @has(at * 64 + bit) }
}

proof fn word_is_counted(bitmaps: Bitmaps, shape: Shape, range: BitRange, at: Int, mask: u64) {
  spec (start, word) =
    (range.start / 64 * 64, bitmaps.words.items.get(first_word_of(shape) + at) else 0)

  require range.has_mask(shape, at, mask)

  claim range_list(start, at * 64 + 64).count(tile => range.has(tile) and bitmaps.bit(shape, tile))
    == range_list(start, at * 64).count(tile => range.has(tile) and bitmaps.bit(shape, tile))
      + (word & mask).count_ones()

  ones_are_tiles(word & mask, start, at, tile => range.has(tile) and bitmaps.bit(shape, tile))
}

// How many of the range's bits are set in the words before `next`.
spec fn Bitmaps.count_before(self, shape: Shape, range: BitRange, next: Int) -> Int {
  range_list(range.start / 64 * 64, next * 64).count(tile => range.has(tile) and @bit(shape, tile))
}

proof fn zeros_dont_count(bitmaps: Bitmaps, shape: Shape, range: BitRange, at: Int, next: Int) {
  spec start = range.start / 64 * 64

  require range.start / 64 <= at <= next
  require every word in at..next { not bitmaps.words.is_nonzero(first_word_of(shape) + word) }

  claim bitmaps.count_before(shape, range, next) == bitmaps.count_before(shape, range, at)

  prove every tile in at * 64..next * 64 { not bitmaps.bit(shape, tile) }
  prove every end in at * 64..=next * 64 {
    range_list(start, end).count(tile => range.has(tile) and bitmaps.bit(shape, tile))
      == bitmaps.count_before(shape, range, at)
  }
}

// Whether the range's bits have been set in the words before `next`.
spec fn Bitmaps.has_added(self, first: Bitmaps, shape: Shape, range: BitRange, next: Int) -> Bool {
  @keeps_other_shapes(first, shape) and every tile in 0..shape.side() + 64 {
    @bit(shape, tile) == (first.bit(shape, tile) or (range.has(tile) and tile < next * 64))
  }
}

proof fn word_is_added(
  bitmaps: Bitmaps,
  before: Bitmaps,
  first: Bitmaps,
  shape: Shape,
  range: BitRange,
  at: Int,
  mask: u64,
) {
  spec place = first_word_of(shape) + at
  spec (start, word) = (range.start / 64 * 64, before.words.items.get(place) else 0)

  require range.has_mask(shape, at, mask), before.has_added(first, shape, range, at)
  require if (mask & ~word) == 0 {
    bitmaps == before
  } else {
    0 <= place < before.words.size
      and bitmaps.words.items == before.words.items.with_item_at(place, word | mask)
  }

  claim bitmaps.has_added(first, shape, range, at + 1)
  claim range_list(start, at * 64 + 64)
      .count(tile => range.has(tile) and not first.bit(shape, tile))
    == range_list(start, at * 64).count(tile => range.has(tile) and not first.bit(shape, tile))
      + (mask & ~word).count_ones()

  ones_are_tiles(mask & ~word, start, at, tile => range.has(tile) and not first.bit(shape, tile))
}
