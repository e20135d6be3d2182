// Turns a table's rows into columns. Its items are runs of bytes, all of one size.
import ./buffer { copy_runs }
import ./geometry { Line, TileSize }

// Small items are turned a square at a time, which uses all of each cache line that it reaches.
pub const square_side = 8

// Holds a square of the largest items that `with_small_size` takes.
pub type Square = [u8; square_side * square_side * 24]

pub inline fn blank_square() -> Square { [0; square_side * square_side * 24] }

// Calls `work` with the size as a constant, if it's a common small one. Otherwise it returns false.
pub inline fn with_small_size(size: Size, work: fn(Size)) -> Bool {
  match size {
    1 => work(1)
    2 => work(2)
    4 => work(4)
    8 => work(8)
    12 => work(12)
    16 => work(16)
    24 => work(24)
    else => return false
  }

  true
}

// Gathers a square whose rows start where `start_of` says.
pub inline fn load_square(edit square: Square, from: [u8], size: Size, start_of: fn(Size) -> Size) {
  line = square_side * size
  for row in 0..square_side {
    square.chunk(row, line).copy_from(from[start_of(row)..][..line])
  }
}

// Stores a square's columns as rows, which start where `start_of` says.
pub inline fn store_turned(edit to: [u8], square: Square, size: Size, start_of: fn(Size) -> Size) {
  if size == 8 { return store_turned_words(edit to, square, start_of) }
  for row in 0..square_side {
    edit line = to[start_of(row)..][..square_side * size]
    for n in 0..square_side {
      line.chunk(n, size).copy_from(square.chunk(n * square_side + row, size))
    }
  }
}

// These loops become shuffles of vectors.
inline fn store_turned_words(edit to: [u8], square: Square, start_of: fn(Size) -> Size) {
  var words = [[u64(0); square_side]; square_side], turned = [[u64(0); square_side]; square_side]
  for row in 0..square_side {
    for n in 0..square_side {
      words[row][n] = square.load_le64((row * square_side + n) * 8)
    }
  }

  for row in 0..square_side {
    for n in 0..square_side { turned[row][n] = words[n][row] }
  }

  for row in 0..square_side {
    edit line = to[start_of(row)..][..square_side * 8]
    for n in 0..square_side { line.store_le64(n * 8, turned[row][n]) }
  }
}

// Copies `height` rows of `width` items, so that they become `width` rows of `height`.
pub simd fn transpose(edit to: [u8], from: [u8], height: Line, width: Line, size: TileSize) {
  if height == 2 and with_small_size(size, small => interleave(edit to, from, width, small)) {
    return
  }

  if height % square_side == 0
      and width % square_side == 0
      and transpose_squares(edit to, from, height, width, size) {
    return
  }

  (to_line, from_line) = (height * size, width * size)
  if width >= height {
    for row in 0..height {
      copy_runs(edit to[row * size..], to_line, from[row * from_line..], size, width, size)
    }
  } else {
    for row in 0..width {
      copy_runs(edit to[row * to_line..], size, from[row * size..], from_line, height, size)
    }
  }
}

inline fn interleave(edit to: [u8], from: [u8], width: Line, size: Size) {
  (upper, lower) = (from[..width * size], from[width * size..2 * width * size])
  edit both = to[..2 * width * size]
  for n in 0..width {
    both.chunk(2 * n, size).copy_from(upper.chunk(n, size))
    both.chunk(2 * n + 1, size).copy_from(lower.chunk(n, size))
  }
}

// Returns false, and does nothing, unless the items are small.
inline fn transpose_squares(
  edit to: [u8],
  from: [u8],
  height: Line,
  width: Line,
  size: TileSize,
) -> Bool {
  with_small_size(size, small => {
    var square = blank_square()
    for top in 0..height by square_side {
      for left in 0..width by square_side {
        load_square(edit square, from, small, row => ((top + row) * width + left) * small)
        store_turned(edit to, square, small, row => ((left + row) * height + top) * small)
      }
    }
  })
}
