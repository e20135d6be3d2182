// Reading and writing chosen rows and columns, as a user of the package does.
import gridfs { FileSystem, Rect, Reshaping, Run, Selection, Usage }
import ./helpers { rect, square, square_cell, square_cells, transfers, whole_square }

const most = 1 << 56

fn one(line: Size) -> Run { Run { first: line, count: 1 } }
fn from_to(first: Size, last: Size) -> Run { Run { first, count: last - first + 1 } }

// Runs of one line each.
fn lines(numbers: [Int]) -> List<Run> { numbers.map(line => one(line)) }

fn at(rows: [Run], columns: [Run]) -> Selection { Selection { rows, columns } }

// Reads a selection of "f", checks its bytes, and returns the block reads and writes.
fn read_cost(edit fs: FileSystem, chosen: Selection, expected: [u8]) -> (Int, Int) {
  transfers(edit fs, (edit own) => { expect own.read_selection("f", chosen) == expected })
}

fn write_cost(edit fs: FileSystem, chosen: Selection, cells: [u8]) -> (Int, Int) {
  transfers(edit fs, (edit own) => own.write_selection("f", chosen, cells))
}

// Reads whole rows of the square, in that way.
fn read_rows(edit fs: FileSystem, rows: [Int]) -> (Int, Int) {
  expected = rows.flat_map(row => square_cells(rect(row, 0, 1, 64)))
  read_cost(edit fs, at(lines(rows), [from_to(0, 63)]), expected)
}

test "a read returns cells in the order listed, with their repeats" {
  var fs = FileSystem.new()
  fs.create("f", height: 4, width: 5, cell_size: 1)
  cells = List.filled_by(20, n => u8(10 * (n / 5) + n % 5))
  fs.write("f", Rect { row: 0, column: 0, height: 4, width: 5 }, cells)

  chosen = at(lines([3, 0, 3]), [one(4), from_to(1, 2)])
  expect read_cost(edit fs, chosen, [34, 31, 32, 4, 1, 2, 34, 31, 32]) == (1, 0)

  var reused = [u8(9); 9]
  fs.read_selection_into("f", chosen, edit reused)
  expect reused == [34, 31, 32, 4, 1, 2, 34, 31, 32]
}

test "a caller's buffer gets zeros for cells that have no tile, or no region" {
  var fs = FileSystem.new(block_size: 4), reused = [u8(9); 6]
  fs.create("f", height: 12, width: 4, cell_size: 1)
  fs.write("f", Rect { row: 0, column: 0, height: 1, width: 1 }, [7])
  chosen = at(lines([11, 0, 3]), lines([3, 0]))
  cost = transfers(edit fs, (edit own) => own.read_selection_into("f", chosen, edit reused))
  expect reused == [0, 0, 0, 7, 0, 0] and cost == (1, 0)
}

test "a read takes each tile once, and none that lie between its cells" {
  var fs = square()
  expect read_rows(edit fs, [63, 0, 7, 0]) == (16, 0)
}

test "runs that share their tiles begin no reshape" {
  var fs = square()
  for _ in 0..100 {
    expect read_rows(edit fs, [0, 1, 2, 3, 4, 5, 6, 7]) == (8, 0)
  }

  expect fs.reshaping("f") == Reshaping {}
}

test "scattered rows bring flat tiles, once they would have paid for them" {
  var fs = square()
  for _ in 0..4 { expect read_rows(edit fs, [0, 8, 16, 24]) == (32, 0) }
  expect fs.reshaping("f") == Reshaping {}

  _ = read_rows(edit fs, [0, 8, 16, 24])
  expect fs.reshaping("f") == Reshaping { begun: 1, unfinished: 1, transfers: 16 }

  // Each call that comes midway moves one more of the eight patches.
  for call in 1..=each(0, 3, 7) {
    _ = read_rows(edit fs, [0, 8, 16, 24])
    expect fs.reshaping("f")?.transfers == 16 + 16 * call
  }

  fs.finish_reshaping("f")
  expect fs.reshaping("f") == Reshaping { begun: 1, unfinished: 0, transfers: 128 }
  expect fs.tile_at("f", 0, 0)?.rect == Rect { row: 0, column: 0, height: 1, width: 64 }
  expect read_rows(edit fs, [0, 8, 16, 24]) == (4, 0)
}

test "a selection with no cells does nothing, but its runs have to be inside the grid" {
  var fs = square()
  (before, all) = (fs.usage(), from_to(0, 63))
  expect fs.read_selection("f", at([], [all])) == []
  expect fs.read_selection("f", at([Run { first: 64, count: 0 }], [all])) == []
  expect fs.read_selection("f", at([Run { first: 65, count: 0 }], [all])) fails :out_of_bounds
  expect fs.read_selection("f", at([], [one(64)])) fails :out_of_bounds
  expect fs.usage() == before
}

test "a read is refused for the first thing that's wrong with it" {
  var fs = FileSystem.new(), short = [u8(9)]
  fs.create("f", most, most, cell_size: 8)
  all = List.filled(each(1, 200, 256), Run { first: 0, count: most })
  expect fs.read_selection("g", at(all, [one(most)])) fails :no_such_file
  expect fs.read_selection("f", at(all + [one(most)], [one(0)])) fails :out_of_bounds
  expect fs.read_selection("f", at(all, [one(most)])) fails :out_of_bounds
  expect fs.read_selection("f", at(all, [one(0)])) fails :too_large
  expect fs.read_selection("f", at([one(0)], all)) fails :too_large
  expect fs.read_selection_into("g", at(all, all), edit short) fails :no_such_file
  expect fs.read_selection_into("f", at(all, all), edit short) fails :too_large
  expect fs.read_selection_into("f", at([one(0)], [one(0)]), edit short) fails :wrong_buffer_size
  expect fs.read_selection_into("f", at([], []), edit short) fails :wrong_buffer_size
  expect short == [9]

  // However many rows it lists, it has no bytes if it has no column.
  expect fs.read_selection("f", at(all, [Run { first: 3, count: 0 }])) == []
  expect fs.read_selection("f", at([], all)) == []
}

test "500 scenarios take one read of each block, where separate calls take ten times as many" {
  var fs = FileSystem.new()
  fs.create("f", height: 10_000, width: 100, cell_size: 8)
  for row in 0..10_000 {
    var cells = List<u8>()
    for column in 0..100 { cells.put_le64(u64(row * 100 + column)) }
    fs.write("f", Rect { row, column: 0, height: 1, width: 100 }, cells)
  }

  for column in 0..100 {
    _ = fs.read("f", Rect { row: 0, column, height: 10_000, width: 1 })
  }

  var apart = copy fs, expected = List<u8>()
  (rows, reshaping) = (List.filled_by(500, n => 9980 - 20 * n), fs.reshaping("f"))
  (reads, writes) = transfers(edit apart, (edit own) => {
    for row in rows { expected.extend(own.read("f", rect(row, 0, 1, 100))) }
  })

  expect read_cost(edit fs, at(lines(rows), [from_to(0, 99)]), expected) == (2000, 0)
  expect fs.reshaping("f") == reshaping
  expect reads + writes == 21_466
}

test "in a write, the value that's latest in the buffer wins" {
  var fs = FileSystem.new()
  fs.create("f", height: 4, width: 5, cell_size: 1)
  fs.write_selection("f", at(lines([2, 0, 2]), lines([3, 1, 3])), [1, 2, 3, 4, 5, 6, 7, 8, 9])
  expect fs.usage() == Usage { reads: 0, writes: 1, blocks: 1 }
  expect fs.read("f", Rect { row: 0, column: 0, height: 4, width: 5 })
    == [0, 5, 0, 6, 0, 0, 0, 0, 0, 0, 0, 8, 0, 9, 0, 0, 0, 0, 0, 0]
}

test "a write reads a tile only if its runs together don't cover it" {
  var fs = square()
  cells = List.filled(64, u8(1))
  expect write_cost(edit fs, at([from_to(4, 7), from_to(0, 3)], [from_to(0, 7)]), cells) == (0, 1)
  expect write_cost(edit fs, at([from_to(0, 3), from_to(0, 3)], [from_to(0, 7)]), cells) == (1, 1)
}

test "the four corners of the largest file take four blocks" {
  var fs = FileSystem.new()
  fs.create("f", most, most, cell_size: 8)
  (corners, cells) =
    (at(lines([0, most - 1]), lines([0, most - 1])), List.filled_by(32, n => u8(n + 1)))
  fs.write_selection("f", corners, cells)
  expect fs.usage() == Usage { reads: 0, writes: 4, blocks: 4 }
  expect fs.read_selection("f", corners) == cells
  expect fs.usage() == Usage { reads: 4, writes: 4, blocks: 4 }
}

test "a write that's refused, or has no cells, changes no cell and no count" {
  var fs = square()
  (before, buffer) = (fs.usage(), List.filled(each(0, 2, 6), u8(0)))
  expect fs.write_selection("g", at([one(64)], [one(0)]), buffer) fails :no_such_file
  expect fs.write_selection(
    "f",
    at([one(0), from_to(60, 64)], [one(0)]),
    buffer,
  ) fails :out_of_bounds
  expect fs.write_selection("f", at(lines([5, 5, 6]), [one(0)]), buffer) fails :wrong_buffer_size
  expect fs.write_selection("f", at([], [one(0)]), [0]) fails :wrong_buffer_size
  fs.write_selection("f", at([one(0)], [Run { first: 64, count: 0 }]), [])
  fs.create("huge", most, most, cell_size: 1)
  expect fs.write_selection("huge", at([from_to(0, 1 << 48)], [one(0)]), buffer) fails :too_large

  expect fs.usage() == before
  expect fs.read("f", whole_square) == square_cells(whole_square)
}

test "midway through a reshape, a write moves just the patches that hold its cells, and one more" {
  var fs = square()
  for _ in 0..5 { _ = read_rows(edit fs, [0, 8, 16, 24]) }

  // A patch is 8 whole rows, and the first has been moved.
  cost = write_cost(edit fs, at(lines([63, 30, 31]), lines([0, 63])), [1, 2, 3, 4, 5, 6])
  expect List.filled_by(8, patch => fs.tile_at("f", 8 * patch, 0)?.rect.height else 0)
    == [1, 1, 8, 1, 8, 8, 8, 1]
  expect cost == (3 + 3 * 8, 3 + 3 * 8)
  expect fs.read_selection("f", at(lines([30, 63, 40]), lines([63, 1])))
    == [4, square_cell(30, 1), 2, square_cell(63, 1), square_cell(40, 63), square_cell(40, 1)]
}
