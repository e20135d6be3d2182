// Other calls that come while a file is midway through a reshape.
import gridfs { FileSystem, Reshaping, Usage }
import ./helpers { rect, whole_square }

const unfinished = Reshaping { begun: 1, unfinished: 1, transfers: 16 }

fn ones(count: Size) -> List<u8> { List.filled(count, u8(1)) }

// A file "f" of 64 by 64 ones. Its first 8 columns have moved to tiles of 64 by 1.
fn midway() -> FileSystem {
  var fs = FileSystem.new(block_size: 64)
  fs.create("f", height: 64, width: 64, cell_size: 1)
  fs.write("f", whole_square, ones(64 * 64))
  for column in 0..=18 { _ = fs.read("f", rect(0, column, 64, 1)) }

  expect fs.usage() == Usage { reads: 160, writes: 72, blocks: 64 }
  expect fs.reshaping("f") == unfinished
  expect fs.tile_at("f", 0, 7)?.rect == rect(0, 7, 64, 1)
  expect fs.tile_at("f", 0, 8)?.rect == rect(0, 8, 8, 8)
  fs
}

test "growing leaves the tiles of both shapes where they are" {
  var fs = midway()
  (usage, moved, waiting) = (fs.usage(), fs.tile_at("f", 0, 7), fs.tile_at("f", 0, 8))
  fs.grow("f", 100, 100)
  expect fs.usage() == usage and fs.reshaping("f") == unfinished
  expect fs.tile_at("f", 0, 7) == moved and fs.tile_at("f", 0, 8) == waiting

  fs.finish_reshaping("f")
  expect fs.usage() == Usage { reads: 216, writes: 128, blocks: 64 }
  expect fs.read("f", rect(0, 60, 1, 8)) == [1, 1, 1, 1, 0, 0, 0, 0]
}

test "a copy of the disk finishes the reshape without the original" {
  var fs = midway(), what_if = copy fs
  what_if.finish_reshaping("f")
  expect what_if.usage() == Usage { reads: 216, writes: 128, blocks: 64 }
  expect what_if.reshaping("f") == Reshaping { begun: 1, unfinished: 0, transfers: 128 }
  expect fs.usage() == Usage { reads: 160, writes: 72, blocks: 64 }
  expect fs.reshaping("f") == unfinished

  expect fs.read("f", whole_square) == ones(64 * 64)
  expect what_if.read("f", whole_square) == ones(64 * 64)
}

test "a new file with a removed one's name has neither its cells nor its reshape" {
  var fs = midway()
  fs.remove("f")
  fs.create("f", height: 64, width: 64, cell_size: 1)
  expect fs.reshaping("f") == Reshaping {}
  expect fs.read("f", whole_square) == List.filled(64 * 64, u8(0))
  expect fs.usage() == Usage { reads: 160, writes: 72, blocks: 0 }
}

test "a copy reads its source from tiles of both shapes, and moves one more patch" {
  var fs = midway()
  fs.create("g", height: 64, width: 64, cell_size: 1)
  fs.copy("f", rect(0, 6, 8, 4), "g", row: 0, column: 0)
  expect fs.usage() == Usage { reads: 171, writes: 81, blocks: 65 }
  expect fs.reshaping("f") == Reshaping { ..unfinished, transfers: 32 }
  expect fs.read("g", rect(0, 0, 8, 4)) == ones(8 * 4)
}
