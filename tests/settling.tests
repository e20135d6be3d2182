// Whatever a file has been through, readers who keep to one direction come to need few blocks.
import gridfs { FileSystem, Rect }
import random

// A file of up to 3 by 3 regions, which has grown, has gaps, and has had readers of several habits.
fn file_with_a_past(edit rng: random.Rng, side: Size) -> FileSystem {
  var fs = FileSystem.new(block_size: side), rows = 1, columns = 1
  fs.create("f", rows, columns, cell_size: 1)
  (down, across) = (1 + rng.below(side / 2), 1 + rng.below(side / 2))
  for _ in 0..6 {
    rows += rng.below(down)
    columns += rng.below(across)
    fs.grow("f", rows, columns)
    (tallest, widest) = [(1, columns), (rows, 1), (1, 1), (rows, columns)][rng.below(4)]
    for _ in 0..rng.below(60) {
      (height, width) = (1 + rng.below(tallest), 1 + rng.below(widest))
      (row, column) = (rng.below(rows - height + 1), rng.below(columns - width + 1))
      rect = Rect { row, column, height, width }
      if rng.below(3) == 0 {
        fs.write("f", rect, List.filled(height * width, u8(1)))
      } else {
        _ = fs.read("f", rect)
      }
    }
  }

  fs
}

// Unlike a read, this can't set off a reshape.
fn blocks_in(fs: FileSystem, rect: Rect) -> Int {
  var blocks = Set<Int>()
  for row in rect.row..rect.row + rect.height {
    for column in rect.column..rect.column + rect.width {
      if fs.tile_at("f", row, column) is some(tile) { blocks.add(tile.block) }
    }
  }

  blocks.size
}

// Some rows of one region, or some of its columns.
fn random_lines(edit rng: random.Rng, fs: FileSystem, side: Size) -> List<Rect> {
  info = fs.info("f") else panic("the file exists")
  (row, column) = (rng.below(info.height) / side * side, rng.below(info.width) / side * side)
  (height, width) = (min(side, info.height - row), min(side, info.width - column))
  count = 1 + rng.below(1 + rng.below(side))
  if rng.below(2) == 0 {
    List.filled_by(count, _ => Rect { row: row + rng.below(height), column, height: 1, width })
  } else {
    List.filled_by(count, _ => Rect { row, column: column + rng.below(width), height, width: 1 })
  }
}

test "after any past, a region's rows or its columns come to take about one block each" (
  seed: u32,
) {
  side = each(4, 8, 32)
  var rng = random.new(seed)
  var fs = file_with_a_past(edit rng, side)
  lines = random_lines(edit rng, fs, side)
  for n in 0..100 * side { _ = fs.read("f", lines[n % lines.size]) }
  fs.finish_reshaping("f")

  // A shape may have to save 4 transfers for each tile, within 16 requests for each. So a saving of
  // up to a quarter of a block for each read may never pay.
  expect lines.sum(line => blocks_in(fs, line)) <= lines.size + lines.size / 4
}
