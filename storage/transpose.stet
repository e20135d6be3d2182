// Turns a table's rows into columns. Its items are runs of bytes, all of one size.
import ./buffer { copy_runs, has_runs }
import ./geometry { Line, TileSize }

part terms/transpose
part proofs/transpose

// Small items are turned a square at a time, which uses all of each cache line that it reaches.
pub const square_side = 8

// Holds a square of the largest items that `with_small_size` takes.
pub type Square = [u8; square_side * square_side * 24]

pub inline fn blank_square() -> Square { [0; square_side * square_side * 24] }

// Calls `work` with the size as a constant, if it's a common small one. Otherwise it returns false.
pub inline fn with_small_size(size: Size, work: fn(Size)) -> Bool {
  match size {
    1 => work(1)
    2 => work(2)
    4 => work(4)
    8 => work(8)
    12 => work(12)
    16 => work(16)
    24 => work(24)
    else => return false
  }

  true
}

// Where each of a square's rows starts in a buffer.
pub type Starts = [Size; square_side]

pub inline fn row_starts(start_of: fn(Size) -> Size) -> Starts {
  var starts: Starts = [0; square_side]
  for row in 0..square_side { starts[row] = start_of(row) }
  starts
}

pub inline fn load_square(edit square: Square, from: [u8], size: Size, starts: Starts) {
  claim is_loaded(square, from, size, starts)

  line = square_side * size
  for row in 0..square_side {
    square.chunk(row, line).copy_from(from[starts[row]..][..line])
  }
}

// Stores a square's columns as rows.
pub inline fn store_turned(edit to: [u8], square: Square, size: Size, starts: Starts) {
  proved require size > 0, are_apart(starts, size)
  claim is_stored(to, old to, square, size, starts)

  if size == 8 { return store_turned_words(edit to, square, starts) }
  for row in 0..square_side {
    spec before = to
    edit line = to[starts[row]..][..square_side * size]
    for n in 0..square_side {
      line.chunk(n, size).copy_from(square.chunk(n * square_side + row, size))
    }

    proof store_steps(to, before, old to, square, size, starts, row)
  }
}

// These loops become shuffles of vectors.
inline fn store_turned_words(edit to: [u8], square: Square, starts: Starts) {
  proved require are_apart(starts, 8)
  claim is_stored(to, old to, square, 8, starts)

  var words = [[u64(0); square_side]; square_side], turned = [[u64(0); square_side]; square_side]
  for row in 0..square_side {
    for n in 0..square_side {
      words[row][n] = square.load_le64((row * square_side + n) * 8)
    }
  }

  for row in 0..square_side {
    for n in 0..square_side { turned[row][n] = words[n][row] }
  }

  for row in 0..square_side {
    spec before = to
    edit line = to[starts[row]..][..square_side * 8]
    for n in 0..square_side {
      spec shorter = line
      line.store_le64(n * 8, turned[row][n])
      proof column_grows(line, shorter, square, 8, row, n)
    }

    proof store_steps(to, before, old to, square, 8, starts, row)
  }
}

// Copies `height` rows of `width` items, so that they become `width` rows of `height`.
pub simd fn transpose(edit to: [u8], from: [u8], height: Line, width: Line, size: TileSize) {
  spec table = Table { height, width, size }
  proved require height > 0, width > 0, to.size == height * width * size
  claim table.is_turned(to, from)

  if height == 2 and with_small_size(size, small => interleave(edit to, from, width, small)) {
    return
  }

  if height % square_side == 0
      and width % square_side == 0
      and transpose_squares(edit to, from, height, width, size) {
    return
  }

  (to_line, from_line) = (height * size, width * size)
  if width >= height {
    for row in 0..height {
      spec before = to
      copy_runs(edit to[row * size..], to_line, from[row * from_line..], size, width, size)
      proof row_is_turned(table, to, before, from, row)
    }
  } else {
    for row in 0..width {
      spec before = to
      copy_runs(edit to[row * to_line..], size, from[row * size..], from_line, height, size)
      proof column_is_turned(table, to, before, from, row)
    }
  }
}

inline fn interleave(edit to: [u8], from: [u8], width: Line, size: Size) {
  spec table = Table { height: 2, width, size }
  proved require width > 0, size > 0, to.size == 2 * width * size
  claim table.is_turned(to, from)

  (upper, lower) = (from[..width * size], from[width * size..2 * width * size])
  edit both = to[..2 * width * size]
  for n in 0..width {
    invariant table.has_turned(both, from, 0, 2, n)

    both.chunk(2 * n, size).copy_from(upper.chunk(n, size))
    both.chunk(2 * n + 1, size).copy_from(lower.chunk(n, size))
  }
}

// Returns false, and does nothing, unless the items are small.
inline fn transpose_squares(
  edit to: [u8],
  from: [u8],
  height: Line,
  width: Line,
  size: TileSize,
) -> Bool {
  spec table = Table { height, width, size }
  proved require height > 0, width > 0, to.size == height * width * size
  proved require height % square_side == 0, width % square_side == 0
  claim if result { table.is_turned(to, from) } else { to == old to }

  with_small_size(size, small => {
    var square = blank_square()
    for top in 0..height by square_side {
      invariant table.has_turned(to, from, top, 0, 0)

      for left in 0..width by square_side {
        // The rows above are turned, and so are these rows' squares so far. The prover can find
        // this by itself, but slowly.
        invariant table.has_turned(to, from, top, top + square_side, left)

        spec before = to
        proof rows_are_apart(table, top, left)
        old_starts = row_starts(row => ((top + row) * width + left) * small)
        new_starts = row_starts(row => ((left + row) * height + top) * small)
        prove old_starts == table.old_starts(top, left)
          and new_starts == table.new_starts(top, left)
        load_square(edit square, from, small, old_starts)
        store_turned(edit to, square, small, new_starts)
        proof square_is_turned(table, to, before, from, square, top, left)
      }
    }
  })
}
