// Tracks which of a region's tiles would have blocks, in every shape at once. That says exactly
// what a request or a reshape would cost in a shape that the region doesn't have.
import ./geometry { Area, Bits, Shape, tile_shape }

pub type Footprint {
  side_bits: Bits,
  // A bitmap for each shape, from the flattest to the tallest, with a bit for each tile number.
  words: List<u64>,
  // How many bits are set in each bitmap.
  counts: List<Size>,
}

pub fn Footprint.new(side_bits: Bits) -> Footprint {
  shapes = side_bits + 1
  Footprint {
    side_bits,
    words: List.filled(shapes * words_per_shape(side_bits), u64(0)),
    counts: List<Size>.filled(shapes, 0),
  }
}

// Notes that these cells have been written.
pub fn Footprint.mark(edit self, area: Area) {
  for row_bits in 0..=@side_bits {
    shape = tile_shape(@side_bits, row_bits)
    if @is_full(shape) { continue }
    each_word(shape, shape.touching(area), (at, mask) => {
      @counts[row_bits] += (mask & ~@words[at]).count_ones()
      @words[at] |= mask
    })
  }
}

// The blocks that the region would take in this shape.
pub fn Footprint.blocks(self, shape: Shape) -> Size { @counts[shape.row_bits] }

// Whether any cell has been written in the tile at this row and column of tiles.
pub fn Footprint.has(self, shape: Shape, row: Size, column: Size) -> Bool {
  number = shape.tile_number(row, column)
  word = @words[shape.row_bits * words_per_shape(@side_bits) + (number >> 6)]
  ((word >> (number & 63)) & 1) == 1
}

// The transfers that `Layout.read` would make.
pub fn Footprint.read_cost(self, shape: Shape, area: Area) -> Size {
  @blocks_among(shape, shape.touching(area))
}

// The transfers that `Layout.write` would make.
pub fn Footprint.write_cost(self, shape: Shape, area: Area) -> Size {
  touched = shape.touching(area)
  replaced = if shape.covered_by(area) is some(tiles) { @blocks_among(shape, tiles) } else { 0 }
  touched.height() * touched.width() + @blocks_among(shape, touched) - replaced
}

// The transfers that a reshape would make: a read for each old tile, and a write for each new one.
pub fn Footprint.reshape_cost(self, current: Shape, target: Shape) -> Size {
  @blocks(current) + @blocks(target)
}

fn Footprint.blocks_among(self, shape: Shape, tiles: Area) -> Size {
  if @is_full(shape) { return tiles.height() * tiles.width() }
  var count = 0
  each_word(shape, tiles, (at, mask) => { count += (@words[at] & mask).count_ones() })
  count
}

fn Footprint.is_full(self, shape: Shape) -> Bool { @blocks(shape) == 1 << @side_bits }

fn words_per_shape(side_bits: Bits) -> Size { ((1 << side_bits) + 63) >> 6 }

// Item n has a 1 in every 2^n bits. Multiplying by it repeats a row of 2^n bits across a word.
const row_starts: [u64; 7] = [
  0xffff_ffff_ffff_ffff,
  0x5555_5555_5555_5555,
  0x1111_1111_1111_1111,
  0x0101_0101_0101_0101,
  0x0001_0001_0001_0001,
  0x0000_0001_0000_0001,
  1,
]

// Visits each word that has bits for these tiles, with its position and a mask of those bits. Where
// a word holds several rows of tiles, they're handled together, so a column costs as little as a
// row.
inline fn each_word(shape: Shape, tiles: Area, visit: fn(Size, u64)) {
  base = shape.row_bits * words_per_shape(shape.side_bits())
  if shape.row_bits < row_starts.size {
    columns = bits_between(tiles.left, tiles.right) * row_starts[shape.row_bits]
    (start, end) = (shape.tile_number(tiles.top, 0), shape.tile_number(tiles.bottom, 0))
    each_word_between(start, end, (at, mask) => visit(base + at, mask & columns))
  } else {
    for row in tiles.top..tiles.bottom {
      (start, end) = (shape.tile_number(row, tiles.left), shape.tile_number(row, tiles.right))
      each_word_between(start, end, (at, mask) => visit(base + at, mask))
    }
  }
}

inline fn each_word_between(start: Size, end: Size, visit: fn(Size, u64)) {
  for at in start >> 6..(end + 63) >> 6 {
    visit(at, bits_between(max(start - at * 64, 0), min(end - at * 64, 64)))
  }
}

inline fn bits_between(start: Int, end: Int) -> u64 {
  require 0 <= start < end <= 64

  (u64.max_value() >> (64 - end)) & (u64.max_value() <<% start)
}
