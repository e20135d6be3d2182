// Which of a region's tiles hold written cells, in every shape at once.
import ./geometry { Area, Bits, Shape, tile_shape }

// A bitmap for each shape, from the flattest to the tallest, with a bit for each tile number.
pub type Bitmaps { words: List<u64> }

pub fn Bitmaps.new(side_bits: Bits) -> Bitmaps {
  Bitmaps { words: List.filled((side_bits + 1) * words_per_shape(side_bits), u64(0)) }
}

// Sets the bits of these rows and columns of tiles, and returns how many weren't set before.
pub inline fn Bitmaps.add(edit self, shape: Shape, tiles: Area) -> Size {
  var added = 0
  each_word(shape, tiles, (at, mask) => {
    added += (mask & ~@words[at]).count_ones()
    @words[at] |= mask
  })

  added
}

pub fn Bitmaps.has(self, shape: Shape, row: Size, column: Size) -> Bool {
  number = shape.tile_number(row, column)
  word = @words[shape.row_bits * words_per_shape(shape.side_bits()) + (number >> 6)]
  ((word >> (number & 63)) & 1) == 1
}

pub inline fn Bitmaps.count_among(self, shape: Shape, tiles: Area) -> Size {
  var count = 0
  each_word(shape, tiles, (at, mask) => { count += (@words[at] & mask).count_ones() })
  count
}

fn words_per_shape(side_bits: Bits) -> Size { ((1 << side_bits) + 63) >> 6 }

// Item n has a 1 in every 2^n bits. Multiplying by it repeats a row of 2^n bits across a word.
const row_starts: [u64; 7] = [
  0xffff_ffff_ffff_ffff,
  0x5555_5555_5555_5555,
  0x1111_1111_1111_1111,
  0x0101_0101_0101_0101,
  0x0001_0001_0001_0001,
  0x0000_0001_0000_0001,
  1,
]

// Visits each word that has bits for these tiles, with its position and a mask of those bits. Where
// a word holds several rows of tiles, they're handled together, so a column costs as little as a
// row.
inline fn each_word(shape: Shape, tiles: Area, visit: fn(Size, u64)) {
  base = shape.row_bits * words_per_shape(shape.side_bits())
  if shape.row_bits < row_starts.size {
    columns = bits_between(tiles.left, tiles.right) * row_starts[shape.row_bits]
    (start, end) = (shape.tile_number(tiles.top, 0), shape.tile_number(tiles.bottom, 0))
    each_word_between(start, end, (at, mask) => visit(base + at, mask & columns))
  } else {
    for row in tiles.top..tiles.bottom {
      (start, end) = (shape.tile_number(row, tiles.left), shape.tile_number(row, tiles.right))
      each_word_between(start, end, (at, mask) => visit(base + at, mask))
    }
  }
}

inline fn each_word_between(start: Size, end: Size, visit: fn(Size, u64)) {
  for at in start >> 6..(end + 63) >> 6 {
    visit(at, bits_between(max(start - at * 64, 0), min(end - at * 64, 64)))
  }
}

inline fn bits_between(start: Int, end: Int) -> u64 {
  require 0 <= start < end <= 64

  (u64.max_value() >> (64 - end)) & (u64.max_value() <<% start)
}
