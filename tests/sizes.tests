// Real block sizes, and the extremes, which the generated tests are too small to reach.
import gridfs { FileSystem, Rect }
import ./helpers { cell_at }

fn pattern(size: Size) -> List<u8> { List.filled_by(size, at => u8(at % 251 + 1)) }

test "a small island survives reshaping, and takes only the blocks that it needs" {
  (block_size, cell_size) = each((4096, 1), (4096, 8), (4096, 12), (1 << 20, 1), (1 << 20, 24))
  island = Rect { row: 126, column: 130, height: 4, width: 2 }
  cells = pattern(8 * cell_size)
  var fs = FileSystem.new(block_size)
  fs.create("f", 1 << 30, 1 << 30, cell_size)

  // A second island, so that a column crosses two of the squarest tiles at every size.
  fs.write("f", island, cells)
  fs.write("f", Rect { ..island, row: 1100 }, cells)
  column = Rect { row: 0, column: 130, height: 2048, width: 1 }
  first = fs.read("f", column)
  for _ in 0..20 { expect fs.read("f", column) == first }
  fs.finish_reshaping("f")

  expect fs.reshaping("f")?.begun != 0
  expect fs.read("f", island) == cells and fs.read("f", Rect { ..island, row: 1100 }) == cells
  var blocks = Set<Int?>()
  for row in [126, 127, 128, 129, 1100, 1101, 1102, 1103] {
    for across in [130, 131] { blocks.add(fs.tile_at("f", row, across)?.block) }
  }

  expect blocks.size == fs.usage().blocks
}

test "a cell can be as large as a block" {
  size = each(1, 4096, 1 << 20)
  rect = Rect { row: 1, column: 0, height: 1, width: 2 }
  var fs = FileSystem.new(block_size: size)
  fs.create("f", 3, 3, cell_size: size)
  fs.write("f", rect, pattern(2 * size))
  expect fs.read("f", rect) == pattern(2 * size) and fs.usage().blocks == 2
}

test "reading down settles on tiles of one column, however high that makes them" {
  height = each(1 << 8, 1 << 15, 1 << 16, 1 << 17)
  var fs = FileSystem.new(block_size: height)
  fs.create("f", height, 64, cell_size: 1)
  fs.write("f", Rect { row: 0, column: 0, height, width: 64 }, List.filled(height * 64, u8(1)))
  for column in 0..64 { _ = fs.read("f", Rect { row: 0, column, height, width: 1 }) }
  expect fs.tile_at("f", 0, 63)?.rect == Rect { row: 0, column: 63, height, width: 1 }
}

test "no two tiles share a block, on a disk of more than 2^16" {
  var fs = FileSystem.new(block_size: 4)
  whole = Rect { row: 0, column: 0, height: 400, width: 400 }
  for name in ["a", "b", "c"] {
    if name == "c" { fs.remove("a") }
    fs.create(name, 400, 400, cell_size: 1)
    fs.write(name, whole, pattern(400 * 400))
    for n in 0..4 * 400 {
      _ = fs.read(name, Rect { ..whole, column: n % 400, width: 1 })
    }
  }

  // Those reads have made every tile 4 by 1.
  var blocks = Set<Int?>()
  for name in ["b", "c"] {
    for row in 0..400 by 4 {
      for column in 0..400 { blocks.add(fs.tile_at(name, row, column)?.block) }
    }
  }

  expect blocks.size == 80_000 and fs.usage().blocks == 80_000
}

test "a cell of 12 bytes gets a tile of 16 by 16, and the cells around that get none" {
  var fs = FileSystem.new()
  fs.create("f", 1000, 1000, cell_size: 12)
  fs.write("f", cell_at(17, 300), pattern(12))
  expect fs.tile_at("f", 17, 300)?.rect == Rect { row: 16, column: 288, height: 16, width: 16 }
  expect fs.tile_at("f", 32, 303) is none and fs.tile_at("f", 31, 304) is none
}
