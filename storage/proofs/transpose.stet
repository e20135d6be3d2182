// Lemmas for each step of turning a table.
part of transpose

// A byte of a turned table is a byte of some item.
pub proof fn byte_has_an_item(table: Table, at: Int) {
  spec (row, column, byte) = (table.row_at(at), table.column_at(at), at % table.size)

  require 0 <= at < table.bytes()

  claim 0 <= row < table.height and 0 <= column < table.width
  claim at == (column * table.height + row) * table.size + byte
  claim table.source(at) == (row * table.width + column) * table.size + byte
  claim 0 <= table.source(at) < table.bytes()
}

pub proof fn item_is_turned(table: Table, row: Int, column: Int, byte: Int) {
  spec at = (column * table.height + row) * table.size + byte

  require 0 <= row < table.height, 0 <= column, 0 <= byte < table.size

  claim table.source(at) == (row * table.width + column) * table.size + byte

  index_splits(column, row, table.height)
}

// Which bytes some items of one column take, once they're turned.
proof fn run_has_its_items(table: Table, top: Int, bottom: Int, column: Int, at: Int) {
  spec start = (column * table.height + top) * table.size

  require 0 <= at < table.bytes(), 0 <= top <= bottom <= table.height

  claim (start <= at < start + (bottom - top) * table.size)
    == (table.column_at(at) == column and top <= table.row_at(at) < bottom)
  claim if table.column_at(at) == column and top <= table.row_at(at) {
    (at - start) / table.size == table.row_at(at) - top
      and (at - start) % table.size == at % table.size
  }

  byte_has_an_item(table, at)
}

// The rows above `top` are done, and so are the columns before `left` in the rows above `bottom`.
spec fn Table.has_turned(self, to: [u8], from: [u8], top: Int, bottom: Int, left: Int) -> Bool {
  to.size == @bytes() and every at in 0..to.size {
    if @row_at(at) < top or (@row_at(at) < bottom and @column_at(at) < left) {
      from.get(@source(at)) == to[at]
    }
  }
}

proof fn item_is_in_table(table: Table, at: Int) {
  about table.row_at(at)

  require 0 <= at < table.bytes()

  claim 0 <= table.row_at(at) < table.height and 0 <= table.column_at(at) < table.width
}

proof fn row_is_turned(table: Table, to: [u8], before: [u8], from: [u8], row: Int) {
  spec (size, line) = (table.size, table.height * table.size)
  spec (start, from_start) = (row * size, row * (table.width * size))

  require 0 <= row < table.height, table.has_turned(before, from, row, 0, 0)
  require 0 <= start <= to.size == before.size,
    0 <= from_start <= from.size,
    to[..start] == before[..start]
  require has_runs(to[start..], before[start..], line, from[from_start..], size, table.width, size)

  claim table.has_turned(to, from, row + 1, 0, 0)

  prove every at in 0..to.size {
    if table.row_at(at) <= row { from.get(table.source(at)) == to[at] }
  } by {
    spec (own, column, byte) = (table.row_at(at), table.column_at(at), at % size)
    if at < start {} else {
      if own == row {
        division_is_unique(at - start, line, column, byte)
      } else {
        division_is_unique(at - start, line, column - 1, (table.height + own - row) * size + byte)
      }
    }
  }
}

proof fn column_is_turned(table: Table, to: [u8], before: [u8], from: [u8], column: Int) {
  spec (size, line) = (table.size, table.width * table.size)
  spec (start, from_start) = (column * (table.height * size), column * size)

  require 0 <= column < table.width, table.has_turned(before, from, 0, table.height, column)
  require 0 <= start <= to.size == before.size,
    0 <= from_start <= from.size,
    to[..start] == before[..start]
  require has_runs(to[start..], before[start..], size, from[from_start..], line, table.height, size)

  claim table.has_turned(to, from, 0, table.height, column + 1)
}

proof fn column_grows(line: [u8], before: [u8], square: [u8], size: Int, column: Int, count: Int) {
  spec (start, from) = (count * size, (count * square_side + column) * size)

  require count >= 0, has_column(before, square, size, column, 0, count)
  require line.size == before.size, 0 <= start, start + size <= line.size
  require every at in 0..start + size {
    if at < start { line[at] == before[at] } else { square.get(from + at - start) == line[at] }
  }

  claim has_column(line, square, size, column, 0, count + 1)
}

proof fn store_steps(
  to: [u8],
  before: [u8],
  first: [u8],
  square: [u8],
  size: Int,
  starts: [Int],
  row: Int,
) {
  spec (start, end) = (starts[row], starts[row] + square_side * size)

  require 0 <= row < starts.size,
    are_apart(starts, size),
    is_stored(before, first, square, size, starts[..row])
  require 0 <= start <= end <= to.size == before.size
  require has_column(to[start..end], square, size, row, 0, square_side)
  require every at in 0..to.size { start <= at < end or to[at] == before[at] }

  claim is_stored(to, first, square, size, starts[..row + 1])
}

spec fn Table.old_starts(self, top: Int, left: Int) -> [Int] {
  range_list(0, square_side).map(row => ((top + row) * @width + left) * @size)
}

spec fn Table.new_starts(self, top: Int, left: Int) -> [Int] {
  range_list(0, square_side).map(row => ((left + row) * @height + top) * @size)
}

proof fn rows_are_apart(table: Table, top: Int, left: Int) {
  spec starts = table.new_starts(top, left)

  require table.height >= square_side

  claim are_apart(starts, table.size)
}

proof fn square_is_turned(
  table: Table,
  to: [u8],
  before: [u8],
  from: [u8],
  square: [u8],
  top: Int,
  left: Int,
) {
  spec (size, bottom) = (table.size, top + square_side)
  spec (old_starts, new_starts) = (table.old_starts(top, left), table.new_starts(top, left))

  require 0 <= top,
    bottom <= table.height,
    0 <= left,
    table.has_turned(before, from, top, bottom, left)
  require is_loaded(square, from, size, old_starts), is_stored(to, before, square, size, new_starts)

  claim table.has_turned(to, from, top, bottom, left + square_side)

  prove every at in 0..to.size {
    if table.row_at(at) < top
        or (table.row_at(at) < bottom and table.column_at(at) < left + square_side) {
      from.get(table.source(at)) == to[at]
    }
  } by {
    spec (row, column, byte) = (table.row_at(at) - top, table.column_at(at) - left, at % size)
    if row < 0 or column < 0 {
      prove every n in 0..square_side {
        not new_starts[n] <= at < new_starts[n] + square_side * size
      } by {
        run_has_its_items(table, top, bottom, left + n, at)
      }
    } else {
      run_has_its_items(table, top, bottom, left + column, at)
      prove has_column(to, square, size, column, new_starts[column], square_side)
      prove square_byte(square, size, row, column * size + byte) == to[at]
      prove from.get(old_starts[row] + column * size + byte) == to[at]
    }
  }
}
