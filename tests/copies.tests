// Copying a rectangle to another place, as a user of the package does.
import gridfs { FileSystem, Problem, Rect, Reshaping, Usage }
import ./helpers {
  cell_at, cells_of, rect, square, square_cell, square_cells, transfers, whole_square,
}

const most = 1 << 56

fn whole_row(row: Size) -> Rect { rect(row, 0, 1, 64) }

fn square_row(row: Size) -> List<u8> { square_cells(whole_row(row)) }

fn copy_cost(
  edit fs: FileSystem,
  source: Str,
  from: Rect,
  destination: Str,
  to: (Size, Size),
) -> (Int, Int) {
  transfers(edit fs, (edit own) => own.copy(source, from, destination, row: to.0, column: to.1))
}

test "a copy in another file doesn't change when its source does" {
  var fs = FileSystem.new()
  fs.create("base", height: 2, width: 3, cell_size: 1)
  fs.create("stress", height: 4, width: 4, cell_size: 1)
  fs.write("base", rect(0, 0, 2, 3), [1, 2, 3, 4, 5, 6])
  expect copy_cost(edit fs, "base", rect(0, 0, 2, 3), "stress", (1, 1)) == (1, 1)

  expected: List<u8> = [0, 0, 0, 0, 0, 1, 2, 3, 0, 4, 5, 6, 0, 0, 0, 0]
  expect fs.read("stress", rect(0, 0, 4, 4)) == expected
  fs.write("base", rect(0, 0, 1, 1), [9])
  expect fs.read("stress", rect(0, 0, 4, 4)) == expected
}

test "a row that's copied to other tiles leaves their other rows as they were" {
  var fs = square()
  expect copy_cost(edit fs, "f", whole_row(0), "f", (40, 0)) == (16, 8)
  expect fs.read("f", whole_row(each(0, 40))) == square_row(0)
  expect fs.read("f", whole_row(41)) == square_row(41)
}

test "where the two places overlap, the destination gets what the source held before" {
  var fs = square()
  expect copy_cost(edit fs, "f", rect(0, 0, 16, 8), "f", (8, 0)) == (2, 2)
  expect fs.read("f", rect(0, 0, 64, 1))
    == List.filled_by(64, row => square_cell(if 8 <= row < 24 { row - 8 } else { row }, 0))
}

test "cells that were never written are copied as zeros, and count as written" {
  var fs = square()
  fs.create("empty", height: 64, width: 64, cell_size: 1)
  expect copy_cost(edit fs, "empty", rect(0, 0, 8, 8), "f", (8, 8)) == (0, 1)
  expect fs.read("f", rect(8, 8, 8, 8)) == List.filled(64, u8(0))
  expect fs.usage().blocks == 64

  expect copy_cost(edit fs, "empty", rect(0, 0, 8, 8), "empty", (each(0, 8), 0)) == (0, 1)
  expect fs.usage().blocks == 65
}

test "both files adapt to rows that are copied one by one" {
  var fs = square()
  fs.create("g", height: 64, width: 64, cell_size: 1)
  for row in 0..64 { fs.copy("f", whole_row(row), "g", row, column: 0) }
  for name in ["f", "g"] {
    fs.finish_reshaping(name)
    for row in 0..64 { expect fs.tile_at(name, row, 0)?.rect == whole_row(row) }
  }

  expect copy_cost(edit fs, "f", whole_row(9), "g", (9, 0)) == (1, 1)
  expect fs.read(each("f", "g"), whole_square) == square_cells(whole_square)
}

test "a cell is copied to the far corner of the largest file, but a whole column is too large" {
  var fs = FileSystem.new()
  fs.create("f", most, most, cell_size: 8)
  fs.write("f", rect(0, 0, 1, 1), [1, 2, 3, 4, 5, 6, 7, 8])
  expect copy_cost(edit fs, "f", rect(0, 0, 1, 1), "f", (most - 1, most - 1)) == (1, 1)
  expect fs.usage().blocks == 2
  expect fs.read("f", rect(most - 1, most - 1, 1, 1)) == [1, 2, 3, 4, 5, 6, 7, 8]
  expect fs.copy("f", rect(0, 0, most, 1), "f", 0, 1) fails :too_large

  // Either place being outside comes first.
  expect fs.copy("f", rect(0, 0, most, 1), "f", 1, 1) fails :out_of_bounds
  expect fs.copy("f", rect(1, 0, most, 1), "f", 0, 1) fails :out_of_bounds
  expect copy_cost(edit fs, "f", rect(0, 0, most, 0), "f", (0, most)) == (0, 0)
}

test "a copy is refused for the first thing that's wrong with it, and changes nothing" {
  var fs = square()
  fs.create("wide", height: 1, width: 1, cell_size: 2)
  before = fs.usage()

  // If their reads were recorded, this many would begin a reshape.
  for _ in 0..20 {
    expect fs.copy("f", whole_row(0), "g", 0, 0) fails :no_such_file
    expect fs.copy("f", whole_row(64), "g", 0, 0) fails :no_such_file
    expect fs.copy("g", whole_row(0), "f", 64, 0) fails :no_such_file
    expect fs.copy("f", whole_row(0), "wide", 0, 0) fails :bad_cell_size
    expect fs.copy("wide", rect(5, 5, 0, 0), "f", 0, 0) fails :bad_cell_size
    expect fs.copy("f", whole_row(0), "f", 0, 1) fails :out_of_bounds
    expect fs.copy("f", whole_row(64), "f", 0, 0) fails :out_of_bounds
  }

  expect fs.usage() == before and fs.reshaping("f") == Reshaping {}
  expect fs.read("f", whole_square) == square_cells(whole_square)
  expect "{Problem.bad_cell_size}"
    == "a cell has to have from one byte to a block, and the same size in both files of a copy"
}

test "a copy of no cells does nothing, but both places have to be inside their grids" {
  var fs = square()
  before = fs.usage()
  fs.copy("f", rect(0, 0, 0, 64), "f", 64, 0)
  expect fs.copy("f", rect(0, 0, 0, 64), "f", 65, 0) fails :out_of_bounds
  expect fs.copy("f", rect(65, 0, 0, 64), "f", 0, 0) fails :out_of_bounds
  expect fs.usage() == before
}

test "a tile that holds cells of both places is read once" {
  var fs = square()
  expect copy_cost(edit fs, "f", whole_row(0), "f", (each(0, 1, 7), 0)) == (8, 8)

  // Only one of the destination's four tiles has a source cell.
  expect copy_cost(edit fs, "f", rect(16, 16, 2, 2), "f", (23, 23)) == (1 + 3, 4)

  // The same rows and columns of another file are other blocks.
  fs.create("g", height: 64, width: 64, cell_size: 1)
  fs.write("g", whole_square, square_cells(whole_square))
  expect copy_cost(edit fs, "g", whole_row(0), "f", (1, 0)) == (16, 8)
}

test "rolling a projection forward by a year reads and writes each block once" {
  var fs = square()
  expect copy_cost(edit fs, "f", rect(0, 1, 64, 63), "f", (0, 0)) == (64, 64)
  for row in 0..64 {
    expect fs.read("f", whole_row(row)) == square_row(row)[1..] + [square_cell(row, 63)]
  }
}

test "a read that a copy never made isn't counted as a saving" {
  var fs = square()

  // Each takes 16 transfers, and would take 2 in flat tiles. A reshape takes 128.
  for _ in 0..9 {
    expect copy_cost(edit fs, "f", whole_row(0), "f", (1, 0)) == (8, 8)
  }

  expect fs.reshaping("f") == Reshaping {}

  fs.copy("f", whole_row(0), "f", 1, 0)
  fs.finish_reshaping("f")
  expect fs.reshaping("f") == Reshaping { begun: 1, unfinished: 0, transfers: 128 }
  expect copy_cost(edit fs, "f", whole_row(0), "f", (1, 0)) == (1, 1)
}

test "a region comes to put both places in one tile, if that would have paid" {
  var fs = square()

  // A cell that's copied 8 rows down takes 3 transfers, and would take 2 in tiles that are 16 high.
  for _ in 0..128 {
    expect copy_cost(edit fs, "f", rect(0, 0, 1, 1), "f", (8, 0)) == (2, 1)
  }

  fs.copy("f", rect(0, 0, 1, 1), "f", 8, 0)
  fs.finish_reshaping("f")
  expect fs.tile_at("f", 0, 0)?.rect == rect(0, 0, 16, 4)
  expect copy_cost(edit fs, "f", rect(0, 0, 1, 1), "f", (8, 0)) == (1, 1)
}

test "where both places reach four regions, each of their tiles is read once" {
  var fs = FileSystem.new(block_size: 64)
  fs.create("f", height: 128, width: 128, cell_size: 1)
  all = rect(0, 0, 128, 128)
  fs.write("f", all, cells_of(all).map(((row, column)) => u8((row + 2 * column) % 256)))
  fs.copy("f", rect(60, 60, 8, 8), "f", row: 62, column: 62)
  expect fs.usage() == Usage { reads: 4, writes: 260, blocks: 256 }
  expect [61, 62, 64, 69, 70].map(n => fs.read("f", cell_at(n, n))[0]) == [183, 180, 186, 201, 210]
}
