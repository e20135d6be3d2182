// The calls, one at a time, as a user of the package makes them.
import gridfs { FileInfo, FileSystem, Problem, Usage }
import ./helpers { rect }

// A tile has 4 cells, so the file spans 3 by 3 regions.
fn with_sample() -> FileSystem {
  var fs = FileSystem.new(block_size: 8)
  fs.create("a", height: 10, width: 9, cell_size: 2)
  fs.write("a", rect(3, 3, 2, 2), [1, 2, 3, 4, 5, 6, 7, 8])
  fs
}

test "a rectangle returns what was written, with zeros around it" {
  var fs = with_sample()
  expect fs.read("a", rect(4, 2, 1, 4)) == [0, 0, 5, 6, 7, 8, 0, 0]
  expect fs.read("a", rect(2, 4, 4, 1)) == [0, 0, 3, 4, 7, 8, 0, 0]

  var reused = [u8(9); 6]
  fs.read_into("a", rect(4, 4, 1, 3), edit reused)
  expect reused == [7, 8, 0, 0, 0, 0]
}

test "a huge file takes only the blocks that were written, even at its far corner" {
  most = 1 << 56
  var fs = FileSystem.new()
  fs.create("huge", most, most, cell_size: 1)
  expect fs.read("huge", rect(5, 5, 2, 1)) == [0, 0]
  expect fs.usage() == Usage { reads: 0, writes: 0, blocks: 0 }

  fs.write("huge", rect(most - 1, most - 1, 1, 1), [7])
  expect fs.read("huge", rect(most - 2, most - 2, 2, 2)) == [0, 0, 0, 7]
  expect fs.usage() == Usage { reads: 1, writes: 1, blocks: 1 }
  expect fs.read("huge", rect(0, 0, most, 0)) == []
  expect fs.read("huge", rect(0, 0, most, each(1, most))) fails :too_large
}

test "a refused call says why, and changes nothing" {
  var fs = with_sample(), short = [u8(9)]
  usage = fs.usage()
  expect fs.create("a", 1, 1, 1) fails :already_exists
  expect fs.create("b", 1, 1, each(0, 9)) fails :bad_cell_size
  expect fs.grow("a", 9, 20) fails :would_shrink
  expect fs.grow("a", 20, 8) fails :would_shrink
  expect fs.tile_at("a", 10, 0) fails :out_of_bounds
  expect fs.remove("b") fails :no_such_file
  expect fs.read("b", rect(0, 0, 1, 1)) fails :no_such_file
  expect fs.read(
    "a",
    each(rect(9, 0, 2, 1), rect(0, 9, 1, 1), rect(11, 0, 0, 0)),
  ) fails :out_of_bounds
  expect fs.write("a", rect(9, 8, 1, 2), [1, 2, 3, 4]) fails :out_of_bounds
  expect fs.write("a", rect(3, 3, 1, 1), [1, 2, 3]) fails :wrong_buffer_size
  expect fs.read_into("a", rect(3, 3, 1, 1), edit short) fails :wrong_buffer_size

  expect short == [9] and fs.usage() == usage and fs.names() == ["a"]
  expect fs.info("a") == FileInfo { height: 10, width: 9, cell_size: 2 }
}

test "a file that takes over a removed file's blocks doesn't show its data" {
  var fs = with_sample()
  fs.remove("a")
  expect fs.usage().blocks == 0 and fs.info("a") is none

  fs.create("a", height: 2, width: 2, cell_size: 2)
  fs.write("a", rect(1, 0, 1, 1), [9, 9])
  expect fs.read("a", rect(0, 0, 2, 2)) == [0, 0, 0, 0, 9, 9, 0, 0]
}

test "growing adds zeros, and leaves a tile where it was" {
  var fs = with_sample()
  (tile, usage) = (fs.tile_at("a", 4, 4), fs.usage())
  expect tile?.rect == rect(4, 4, 2, 2) and fs.tile_at("a", 9, 8) is none

  fs.grow("a", 1000, 2000)
  expect fs.tile_at("a", 4, 4) == tile and fs.usage() == usage
  expect fs.read("a", rect(4, 4, 1, 1996)) == [7, 8] + List.filled(3990, u8(0))
}

test "names are listed in order" {
  var fs = FileSystem.new()
  for name in ["b", "c", "", "a"] { fs.create(name, 0, 0, cell_size: 1) }
  fs.remove("c")
  expect fs.names() == ["", "a", "b"]
}

test "every call on a missing file says so" {
  var fs = with_sample(), cell = [u8(0); 2]
  expect fs.write("b", rect(0, 0, 1, 1), cell) fails :no_such_file
  expect fs.read_into("b", rect(0, 0, 1, 1), edit cell) fails :no_such_file
  expect fs.grow("b", 20, 20) fails :no_such_file
  expect fs.finish_reshaping("b") fails :no_such_file
  expect fs.tile_at("b", 0, 0) fails :no_such_file
  expect fs.reshaping("b") is none
  expect "{Problem.no_such_file}" == "there's no file with that name"
}

test "a rectangle whose size in bytes overflows is refused" {
  var fs = FileSystem.new()
  fs.create("f", 1 << 31, 1 << 31, cell_size: 8)
  expect fs.write("f", rect(0, 0, 1 << 31, 1 << 31), []) fails :too_large
}

test "a refusal's text doesn't speak of a rectangle, since a selection or a cell may get it too" {
  expect "{Problem.out_of_bounds}" == "a place that was asked for isn't inside its grid"
  expect "{Problem.wrong_buffer_size}"
    == "the buffer's size isn't that of the cells that were asked for"
  expect "{Problem.too_large}"
    == "the cells that were asked for have more bytes than a list can hold"
}
