// How much memory a disk holds. slow/memory.sh measures the real thing, at full size.
import gridfs { FileSystem, Rect, Run, Selection }
import random
import sim
import ./helpers { cell_at }

// A copy asks for every byte that the original holds, even those that it has never touched.
fn bytes_in_copy(fs: FileSystem) -> Int {
  var copies = List<FileSystem>()
  size = sim.bytes_allocated(() => copies.push(copy fs))
  expect copies[0].usage() == fs.usage()
  size
}

fn two_full_files(height: Size) -> FileSystem {
  var fs = FileSystem.new()
  for name in ["a", "b"] {
    fs.create(name, height, width: 128, cell_size: 8)
    fs.write(
      name,
      Rect { row: 0, column: 0, height, width: 128 },
      List.filled(height * 1024, u8(1)),
    )
  }

  fs
}

test "a copy of files of 5 or 10 MB takes at most a quarter more than their blocks" {
  fs = two_full_files(each(5000, 10_000))
  expect bytes_in_copy(fs) <= fs.usage().blocks * 4096 * 5 / 4
}

test "a disk and its copy are independent" {
  var fs = two_full_files(5000), what_if = copy fs
  what_if.remove("a")
  what_if.write("b", cell_at(4999, 0), List.filled(8, u8(9)))
  fs.write("b", cell_at(4999, 1), List.filled(8, u8(7)))

  both = Rect { row: 4999, column: 0, height: 1, width: 2 }
  expect fs.read("b", both) == List.filled(8, u8(1)) + List.filled(8, u8(7))
  expect what_if.read("b", both) == List.filled(8, u8(9)) + List.filled(8, u8(1))
  expect (fs.usage().blocks, what_if.usage().blocks) == (2504, 1252)
}

// A disk with `count` by `count` cells of one byte, which are `step` apart.
fn spread(block_size: Size, count: Size, step: Size) -> FileSystem {
  var fs = FileSystem.new(block_size)
  fs.create("f", 1 << 30, 1 << 30, cell_size: 1)
  runs = List.filled_by(count, n => Run { first: n * step, count: 1 })
  fs.write_selection(
    "f",
    Selection { rows: runs, columns: runs },
    List.filled(count * count, u8(1)),
  )
  expect fs.usage().blocks == count * count
  fs
}

test "cells in regions of their own take at most twice the memory of cells in neighboring tiles" {
  (block_size, near) = each((4096, 64), (65_536, 256))
  expect bytes_in_copy(spread(block_size, 10, block_size))
    <= 2 * bytes_in_copy(spread(block_size, 10, near))
}

// The fewest bytes that its blocks could take. A tile has a power of two of cells.
fn bytes_in_tiles(fs: FileSystem, cell_size: Size) -> Int {
  tile = fs.tile_at("f", 0, 0) else panic("the first cell was written")
  fs.usage().blocks * tile.rect.height * tile.rect.width * cell_size
}

test "wherever cells are, a file holds at most twice the bytes of its tiles" (seed: u32) {
  var rng = random.new(seed)
  block_size = [4096, 4096, 4096 + rng.below(4096), 1 << 16, 1 << 20][rng.below(5)]
  cell_size = [1, 1, 2, 3, 5, 8, 9, 17, 33, 1 + rng.below(4096)][rng.below(10)]
  var fs = FileSystem.new(block_size)
  fs.create("f", 1 << 30, 1 << 30, cell_size)

  // Most steps give each region just a few cells, in one tile or several.
  side = block_size / cell_size
  steps = List.filled_by(2, _ => 1 + rng.below(max((2 * side) >> rng.below(4), 1)))
  rows = List.filled_by(4, n => Run { first: n * steps[0], count: 1 })
  columns = List.filled_by(4, n => Run { first: n * steps[1], count: 1 })
  cells = List.filled(16 * cell_size, u8(1))
  if rng.below(2) == 0 {
    fs.write_selection("f", Selection { rows, columns }, cells)
  } else {
    for n in 0..16 {
      fs.write("f", cell_at(rows[n / 4].first, columns[n % 4].first), cells[..cell_size])
    }
  }

  expect bytes_in_copy(fs) <= 2 * bytes_in_tiles(fs, cell_size) + 2000
}
