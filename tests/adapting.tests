// How tiles follow their readers, in full regions of 64 by 64 cells. A reshape costs 128 transfers.
import gridfs { FileSystem, Rect, Reshaping }
import ./helpers { transfers }

fn filled(height: Size, width: Size) -> FileSystem {
  var fs = FileSystem.new(block_size: 64)
  fs.create("f", height, width, cell_size: 1)
  fs.write("f", Rect { row: 0, column: 0, height, width }, List.filled(height * width, u8(1)))
  fs
}

fn across(row: Size, width: Size = 64) -> Rect { Rect { row, column: 0, height: 1, width } }
fn down(column: Size) -> Rect { Rect { row: 0, column, height: 64, width: 1 } }

// Returns the transfers that a read makes, with any reshaping that it sets off.
fn cost_of_reading(edit fs: FileSystem, rect: Rect) -> Int {
  (reads, writes) = transfers(edit fs, (edit own) => { _ = own.read("f", rect) })
  reads + writes
}

fn tile_size(fs: FileSystem, row: Size, column: Size) -> (Int, Int)? {
  tile = try fs.tile_at("f", row, column)
  (tile.rect.height, tile.rect.width)
}

test "reading down comes to take one block, and then so does reading across" {
  var fs = filled(64, 64)
  expect cost_of_reading(edit fs, down(0)) == 8 and cost_of_reading(edit fs, across(0)) == 8

  // That one row tips the choice to tiles of 32 by 2. From there, a read would save only 1.
  for column in 0..64 { _ = fs.read("f", down(column)) }
  expect cost_of_reading(edit fs, down(0)) == 2
  for n in 0..256 { _ = fs.read("f", down(n % 64)) }
  expect cost_of_reading(edit fs, down(0)) == 1

  for n in 0..256 { _ = fs.read("f", across(n % 64)) }
  expect cost_of_reading(edit fs, across(0)) == 1
}

test "each region follows its own readers" {
  var fs = filled(64, 192)
  for n in 0..64 {
    _ = fs.read("f", across(n))
    _ = fs.read("f", down(64 + n))
  }

  expect tile_size(fs, 0, 0) == (1, 64)
  expect tile_size(fs, 0, 64) == (64, 1)
  expect tile_size(fs, 0, 128) == (8, 8)
}

test "a reshape begins with the read that pays for it, and a caller can finish it" {
  var fs = filled(64, 64)
  for column in 0..18 { expect cost_of_reading(edit fs, down(column)) == 8 }

  // 19 reads would have saved 7 transfers each, and a patch has 8 tiles.
  expect cost_of_reading(edit fs, down(18)) == 8 + 16
  expect fs.reshaping("f") == Reshaping { begun: 1, unfinished: 1, transfers: 16 }
  expect tile_size(fs, 0, 7) == (64, 1) and tile_size(fs, 0, 8) == (8, 8)

  fs.finish_reshaping("f")
  expect fs.reshaping("f") == Reshaping { begun: 1, unfinished: 0, transfers: 128 }
}

test "a narrow grid isn't given tiles that would be mostly empty" {
  var fs = filled(64, 12)
  for row in 0..640 { fs.write("f", across(row % 64, 12), [u8(2); 12]) }
  expect tile_size(fs, 0, 0) == (4, 16) and fs.usage().blocks == 16
}

test "a narrow grid that grows a row at a time gets narrow tiles" {
  var fs = filled(0, 1)
  for row in 0..640 {
    fs.grow("f", row + 1, 1)
    fs.write("f", across(row, 1), [2])
  }

  // The first region began while the grid was one cell, so it has 8 square tiles.
  expect tile_size(fs, 639, 0) == (64, 1) and fs.usage().blocks == 8 + 9
}

// Square tiles cost 8 transfers a read. Flipping at every burst of 4 would cost 80.
test "readers who keep changing direction pay at most three times what square tiles would cost" {
  burst = each(1, 2, 4, 8, 16, 24, 32, 40, 48, 64, 256)
  var fs = filled(64, 64), total = 0
  for column in 0..64 { _ = fs.read("f", down(column)) }
  for n in 0..2000 {
    total += cost_of_reading(
      edit fs,
      if n / burst % 2 == 0 { across(n % 64) } else { down(n % 64) },
    )
  }

  expect total <= 3 * 8 * 2000
}

// Square tiles cost 16 transfers for a row, and 32 for a column.
test "in a region of 512 by 512 cells, those readers pay at most seven times" {
  burst = each(8, 32, 48, 64, 80, 96, 128, 256)
  whole = Rect { row: 0, column: 0, height: 512, width: 512 }
  var fs = FileSystem.new(block_size: 512), total = 0
  fs.create("f", 512, 512, cell_size: 1)
  fs.write("f", whole, List.filled(512 * 512, u8(1)))
  for column in 0..512 { _ = fs.read("f", Rect { ..whole, column, width: 1 }) }
  for n in 0..4000 {
    (row, column) = (across(n % 512, 512), Rect { ..whole, column: n % 512, width: 1 })
    total += cost_of_reading(edit fs, if n / burst % 2 == 0 { row } else { column })
  }

  expect total <= 7 * 24 * 4000
}

test "a thin strip at a grid's edge gets tiles that suit it" {
  fs = filled(64, 66)
  expect tile_size(fs, 0, 63) == (8, 8) and tile_size(fs, 0, 64) == (32, 2)
}

test "writes count too, with the reads that they need" {
  // A row costs 8 reads and 8 writes, where a flat tile would take 1 write.
  var fs = filled(64, 64)
  for row in 0..8 { fs.write("f", across(row), [u8(2); 64]) }
  expect tile_size(fs, 0, 0) == (8, 8)
  fs.write("f", across(8), [u8(2); 64])
  expect tile_size(fs, 0, 0) == (1, 64)
}
