// How much memory a disk holds. slow/memory.sh measures the real thing, at full size.
import gridfs { FileSystem, Rect, Run, Selection }
import sim

// A copy asks for every byte that the original holds, even those that it has never touched.
fn bytes_in_copy(fs: FileSystem) -> Int {
  var copies = List<FileSystem>()
  size = sim.bytes_allocated(() => copies.push(copy fs))
  expect copies[0].usage() == fs.usage()
  size
}

fn cell_at(row: Size, column: Size) -> Rect { Rect { row, column, height: 1, width: 1 } }

fn two_full_files(height: Size) -> FileSystem {
  var fs = FileSystem.new()
  for name in ["a", "b"] {
    fs.create(name, height, width: 128, cell_size: 8)
    fs.write(
      name,
      Rect { row: 0, column: 0, height, width: 128 },
      List.filled(height * 1024, u8(1)),
    )
  }

  fs
}

test "a copy of files of 5 or 10 MB takes at most a quarter more than their blocks" {
  fs = two_full_files(each(5000, 10_000))
  expect bytes_in_copy(fs) <= fs.usage().blocks * 4096 * 5 / 4
}

test "a disk and its copy are independent" {
  var fs = two_full_files(5000), what_if = copy fs
  what_if.remove("a")
  what_if.write("b", cell_at(4999, 0), List.filled(8, u8(9)))
  fs.write("b", cell_at(4999, 1), List.filled(8, u8(7)))

  both = Rect { row: 4999, column: 0, height: 1, width: 2 }
  expect fs.read("b", both) == List.filled(8, u8(1)) + List.filled(8, u8(7))
  expect what_if.read("b", both) == List.filled(8, u8(9)) + List.filled(8, u8(1))
  expect (fs.usage().blocks, what_if.usage().blocks) == (2504, 1252)
}

// A disk with `count` by `count` cells of one byte, which are `step` apart.
fn spread(block_size: Size, count: Size, step: Size) -> FileSystem {
  var fs = FileSystem.new(block_size)
  fs.create("f", 1 << 30, 1 << 30, cell_size: 1)
  runs = List.filled_by(count, n => Run { first: n * step, count: 1 })
  fs.write_selection(
    "f",
    Selection { rows: runs, columns: runs },
    List.filled(count * count, u8(1)),
  )
  expect fs.usage().blocks == count * count
  fs
}

test "cells in regions of their own take at most twice the memory of cells in neighboring tiles" {
  (block_size, near) = each((4096, 64), (65_536, 256))
  expect bytes_in_copy(spread(block_size, 10, block_size))
    <= 2 * bytes_in_copy(spread(block_size, 10, near))
}
