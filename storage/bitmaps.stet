// Which of a region's tiles hold written cells, in every shape at once.
import ./geometry { Area, Bits, Line, Shape }
import ./terms/prices { count_is_within, counts_add }
import ./sparse { Sparse }

part terms/bitmaps
part proofs/bitmaps

// One written cell sets a bit in every shape, and so takes a page for each.
const page_words = 8

// A bitmap for each shape, from the flattest to the tallest, with a bit for each tile number.
pub type Bitmaps { words: Sparse<u64, page_words> }

pub fn Bitmaps.new(side_bits: Bits) -> Bitmaps {
  claim every shape: Shape {
    every tile: Int { not result.bit(shape, tile) }
  }

  Bitmaps { words: Sparse<u64, page_words>.new((side_bits + 1) * words_per_shape(side_bits)) }
}

// Sets the bits of these rows and columns of tiles, and returns how many weren't set before.
pub inline fn Bitmaps.add(edit self, shape: Shape, tiles: Area) -> Size {
  proved require shape.has_tiles(tiles)
  claim @keeps_other_shapes(old self, shape)
  claim every tile in 0..shape.side() {
    @bit(shape, tile) == ((old self).bit(shape, tile) or shape.is_in(tiles, tile))
  }

  claim result
    == shape.tiles().count(tile => shape.is_in(tiles, tile) and not (old self).bit(shape, tile))

  if shape.row_bits < row_starts.size { return @add_range(shape, BitRange.of_rows(shape, tiles)) }
  var added = 0
  for row in tiles.top..tiles.bottom {
    invariant every tile in 0..shape.side() {
      @bit(shape, tile) == ((old self).bit(shape, tile) or is_above(shape, tiles, row, tile))
    }

    invariant added == shape.tiles()
      .count(tile => is_above(shape, tiles, row, tile) and not (old self).bit(shape, tile))

    range = BitRange.of_row(shape, tiles, row)
    proof counts_add(
      shape.tiles(),
      tile => is_above(shape, tiles, row, tile) and not (old self).bit(shape, tile),
      tile => range.has(tile) and not @bit(shape, tile),
      tile => is_above(shape, tiles, row + 1, tile) and not (old self).bit(shape, tile),
    )
    added += @add_range(shape, range)
  }

  added
}

pub fn Bitmaps.has(self, shape: Shape, row: Size, column: Size) -> Bool {
  proved require row < shape.width(), column < shape.height()
  claim result == @bit(shape, shape.tile_at(row, column))

  proof geometry.tile_has_its_number(shape, row, column)
  number = shape.tile_number(row, column)
  word = @words.get(first_word(shape) + (number >> 6))
  ((word >> (number & 63)) & 1) == 1
}

// The numbers of the tiles whose bits are set.
pub fn Bitmaps.tiles(self, shape: Shape) -> List<Size> {
  claim every tile in 0..shape.side() { result.has(tile) or not @bit(shape, tile) }

  first = first_word(shape)
  places = @words.find_nonzero(first, first + words_per_shape(shape.side_bits()))
  prove every tile in 0..shape.side() { places.has(first + tile / 64) or not @bit(shape, tile) }
  var tiles = List<Size>()
  for _n, place in places {
    word = @words.get(place)
    for bit in 0..64 {
      invariant every tile in 0..shape.side() {
        is_passed =
          places[.._n].has(first + tile / 64) or (first + tile / 64 == place and tile % 64 < bit)
        tiles.has(tile) or not (is_passed and @bit(shape, tile))
      }

      if ((word >> bit) & 1) == 1 { tiles.push((place - first) * 64 + bit) }
    }
  }

  tiles
}

pub inline fn Bitmaps.count_among(self, shape: Shape, tiles: Area) -> Size {
  proved require shape.has_tiles(tiles)
  claim result == shape.tiles().count(tile => shape.is_in(tiles, tile) and @bit(shape, tile))

  if shape.row_bits < row_starts.size { return @count_range(shape, BitRange.of_rows(shape, tiles)) }
  var count = 0
  for row in tiles.top..tiles.bottom {
    invariant count
      == shape.tiles().count(tile => is_above(shape, tiles, row, tile) and @bit(shape, tile))

    range = BitRange.of_row(shape, tiles, row)
    proof counts_add(
      shape.tiles(),
      tile => is_above(shape, tiles, row, tile) and @bit(shape, tile),
      tile => range.has(tile) and @bit(shape, tile),
      tile => is_above(shape, tiles, row + 1, tile) and @bit(shape, tile),
    )
    count += @count_range(shape, range)
  }

  count
}

inline fn Bitmaps.add_range(edit self, shape: Shape, range: BitRange) -> Size {
  proved require range.start < range.end <= shape.side()
  claim @keeps_other_shapes(old self, shape)
  claim every tile in 0..shape.side() {
    @bit(shape, tile) == ((old self).bit(shape, tile) or range.has(tile))
  }

  claim result == shape.tiles().count(tile => range.has(tile) and not (old self).bit(shape, tile))

  first = first_word(shape)
  proof words_cover_range(shape, range, tile => range.has(tile) and not @bit(shape, tile))
  var added = 0
  for at in range.start >> 6..(range.end + 63) >> 6 {
    invariant added == range_list(range.start / 64 * 64, at * 64)
      .count(tile => range.has(tile) and not (old self).bit(shape, tile))

    spec before = self
    mask = range.mask(at)
    word = @words.get(first + at)
    if (mask & ~word) != 0 {
      added += (mask & ~word).count_ones()
      _ = @words.replace(first + at, word | mask)
    }

    proof word_is_added(self, before, old self, shape, range, at, mask)
  }

  added
}

inline fn Bitmaps.count_range(self, shape: Shape, range: BitRange) -> Size {
  proved require range.start < range.end <= shape.side()
  claim result == shape.tiles().count(tile => range.has(tile) and @bit(shape, tile))

  first = first_word(shape)
  proof words_cover_range(shape, range, tile => range.has(tile) and @bit(shape, tile))
  var count = 0, at = range.start >> 6
  end = (range.end + 63) >> 6
  while at < end {
    invariant range.start / 64 <= at <= end and count == @count_before(shape, range, at)

    words = @words.stored_from(first + at).first_items(end - at)
    for n, word in words {
      invariant count == @count_before(shape, range, at + n)

      mask = range.mask(at + n)
      count += (word & mask).count_ones()
      proof word_is_counted(self, shape, range, at + n, mask)
    }

    if words.is_empty() {
      next = min(at + page_words - (first + at) % page_words, end)
      proof zeros_dont_count(self, shape, range, at, next)
      at = next
    } else {
      at += words.size
    }
  }

  count
}

fn words_per_shape(side_bits: Bits) -> Size { ((1 << side_bits) + 63) >> 6 }

inline fn first_word(shape: Shape) -> Size {
  claim result == first_word_of(shape)

  shape.row_bits * words_per_shape(shape.side_bits())
}

// Item n has a 1 in every 2^n bits. Multiplying by it repeats a row of 2^n bits across a word.
const row_starts: [u64; 7] = [
  0xffff_ffff_ffff_ffff,
  0x5555_5555_5555_5555,
  0x1111_1111_1111_1111,
  0x0101_0101_0101_0101,
  0x0001_0001_0001_0001,
  0x0000_0001_0000_0001,
  1,
]

// The tiles whose numbers are in `start..end`, and whose bit in each word is among `columns`.
data BitRange { start: Size, end: Size, columns: u64 }

// Where a word holds several rows of tiles, they're handled together, so a column costs as little
// as a row.
inline fn BitRange.of_rows(shape: Shape, tiles: Area) -> BitRange {
  proved require shape.has_tiles(tiles), shape.row_bits < row_starts.size
  claim result.start < result.end <= shape.side()
  claim every tile in 0..shape.side() { result.has(tile) == shape.is_in(tiles, tile) }

  BitRange {
    start: shape.tile_number(tiles.top, 0),
    end: shape.tile_number(tiles.bottom, 0),
    columns: repeated_columns(shape.row_bits, tiles.left, tiles.right),
  }
}

inline fn repeated_columns(row_bits: Bits, left: Int, right: Int) -> u64 {
  proved require row_bits < row_starts.size, 0 <= left < right <= 1 << row_bits
  claim every bit in 0..64 {
    has_bit(result, bit) == (left <= bit % (1 << row_bits) < right)
  }

  bits_between(left, right) * row_starts[row_bits]
}

inline fn BitRange.of_row(shape: Shape, tiles: Area, row: Line) -> BitRange {
  proved require shape.has_tiles(tiles), row < tiles.bottom
  claim result.start < result.end <= shape.side()
  claim every tile in 0..shape.side() {
    result.has(tile) == shape.is_among(tile, row, tiles.left, row + 1, tiles.right)
  }

  BitRange {
    start: shape.tile_number(row, tiles.left),
    end: shape.tile_number(row, tiles.right),
    columns: u64.max_value(),
  }
}

// The range's bits in one word.
inline fn BitRange.mask(self, at: Size) -> u64 {
  claim every bit in 0..64 { has_bit(result, bit) == @has(at * 64 + bit) }

  bits_between(max(@start - at * 64, 0), min(@end - at * 64, 64)) & @columns
}

inline fn bits_between(start: Int, end: Int) -> u64 {
  require 0 <= start < end <= 64
  claim every bit in 0..64 { has_bit(result, bit) == (start <= bit < end) }

  (u64.max_value() >> (64 - end)) & (u64.max_value() <<% start)
}
