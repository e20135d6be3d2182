// What the claims about tables mean. Nothing here runs.
part of transpose

// A table's size: `height` rows of `width` items, with `size` bytes in each.
pub spec data Table { height: Int, width: Int, size: Int }
  where height > 0 and width > 0 and size > 0

pub spec fn Table.bytes(self) -> Int { @height * @width * @size }

// The row and column of the item that's at a byte once the table has been turned.
pub spec fn Table.row_at(self, at: Int) -> Int {
  opaque
  at / @size % @height
}

pub spec fn Table.column_at(self, at: Int) -> Int {
  opaque
  at / @size / @height
}

// Where that byte was before.
pub spec fn Table.source(self, at: Int) -> Int {
  opaque
  (@row_at(at) * @width + @column_at(at)) * @size + at % @size
}

pub spec fn Table.is_turned(self, to: [u8], from: [u8]) -> Bool {
  every at in 0..to.size { from.get(@source(at)) == to[at] }
}

pub spec fn are_apart(starts: [Int], size: Int) -> Bool {
  every a in 0..starts.size {
    every b in 0..starts.size {
      a == b
        or starts[a] + square_side * size <= starts[b]
        or starts[b] + square_side * size <= starts[a]
    }
  }
}

pub spec fn square_byte(square: [u8], size: Int, row: Int, along: Int) -> u8? {
  opaque
  square.get(row * square_side * size + along)
}

pub spec fn is_loaded(square: [u8], from: [u8], size: Int, starts: [Int]) -> Bool {
  every row in 0..starts.size {
    every along in 0..square_side * size {
      square_byte(square, size, row, along) == from.get(starts[row] + along)
    }
  }
}

// Whether the rows at `starts` have the square's columns, and the other bytes are as they were.
pub spec fn is_stored(to: [u8], before: [u8], square: [u8], size: Int, starts: [Int]) -> Bool {
  size > 0
    and to.size == before.size
    and (every row in 0..starts.size {
      has_column(to, square, size, row, starts[row], square_side)
    })
    and every at in 0..to.size {
      to[at] == before[at]
        or any row in 0..starts.size { starts[row] <= at < starts[row] + square_side * size }
    }
}

// Whether the first `count` items of a square's column are at `start`.
pub spec fn has_column(
  to: [u8],
  square: [u8],
  size: Int,
  column: Int,
  start: Int,
  count: Int,
) -> Bool {
  size > 0 and every at in 0..to.size {
    if start <= at < start + count * size {
      square_byte(square, size, (at - start) / size, column * size + (at - start) % size) == to[at]
    }
  }
}
