// Loads unlike the actuary's, so that tuning for that one doesn't slow the rest. Name one to run
// it.
import gridfs { FileSystem, Rect }
import random
import ./helpers { put }

type Load =
  | tiny
  | many_files
  | sparse
  | growing
  | by_column
  | odd_cells
  | bytes
  | small_blocks
  | large_blocks
  | whole

// The value depends on the place, so that the sum which is printed depends on what was read.
fn stamp(edit fs: FileSystem, name: Str, rect: Rect, cell_size: Size) {
  put(edit fs, name, rect, cell_size, value: u8.wrap(rect.row + rect.column))
}

fn write_rows(edit fs: FileSystem, height: Size, width: Size, cell_size: Size) {
  for row in 0..height {
    stamp(edit fs, "f", Rect { row, column: 0, height: 1, width }, cell_size)
  }
}

fn read_columns(edit fs: FileSystem, height: Size, width: Size) -> Int {
  var sum = 0
  for column in 0..width {
    sum += fs.read("f", Rect { row: 0, column, height, width: 1 })[column % height]
  }

  sum
}

fn rows_then_columns(edit fs: FileSystem, height: Size, width: Size, cell_size: Size) -> Int {
  fs.create("f", height, width, cell_size)
  write_rows(edit fs, height, width, cell_size)
  read_columns(edit fs, height, width)
}

// Returns a sum of some bytes that were read.
fn run(edit fs: FileSystem, load: Load) -> Int {
  var rng = random.new(1), sum = 0
  match load {
    :tiny => sum = rows_then_columns(edit fs, 3, 3, 8)
    :many_files => for n in 0..100_000 {
      fs.create("{n}", 4, 5, 8)
      stamp(edit fs, "{n}", Rect { row: 0, column: 0, height: 4, width: 5 }, 8)
      sum += fs.read("{n}", Rect { row: 0, column: 2, height: 4, width: 1 })[0]
    }
    :sparse => {
      fs.create("f", 100_000, 100_000, 8)
      for _ in 0..100_000 {
        rect = Rect { row: rng.below(99_000), column: rng.below(99_000), height: 2, width: 2 }
        stamp(edit fs, "f", rect, 8)
        sum += fs.read("f", rect)[0]
      }
    }
    :growing => {
      fs.create("f", 0, 100, 12)
      for row in 0..200_000 {
        fs.grow("f", row + 1, 100)
        stamp(edit fs, "f", Rect { row, column: 0, height: 1, width: 100 }, 12)
      }

      sum = read_columns(edit fs, 200_000, 100)
    }
    :by_column => {
      fs.create("f", 30_000, 1200, 8)
      for column in 0..1200 {
        stamp(edit fs, "f", Rect { row: 0, column, height: 30_000, width: 1 }, 8)
      }

      for row in 0..30_000 {
        sum += fs.read("f", Rect { row, column: 0, height: 1, width: 1200 })[8]
      }
    }
    :odd_cells => sum = rows_then_columns(edit fs, 30_000, 1200, 6)
    :bytes => sum = rows_then_columns(edit fs, 20_000, 8000, 1)
    :small_blocks => sum = rows_then_columns(edit fs, 3000, 1000, 8)
    :large_blocks => sum = rows_then_columns(edit fs, 30_000, 1200, 8)
    :whole => {
      whole = Rect { row: 0, column: 0, height: 10_000, width: 1200 }
      fs.create("f", whole.height, whole.width, 8)
      for _ in 0..5 {
        stamp(edit fs, "f", whole, 8)
        sum += fs.read("f", whole)[0]
      }
    }
  }

  sum
}

fn main() -> u8 {
  [name] = Env.args() else return usage()
  load = Load.from_name(name.utf8_lossy()) else return usage()
  var fs = FileSystem.new(match load {
    :small_blocks => 64
    :large_blocks => 1 << 18
    else => 4096
  })

  sum = run(edit fs, load)
  Console.print("{sum} {fs.usage()}")
  0
}

fn usage() -> u8 {
  Log.line("usage: unusual {Load.all.map(load => load.name).join("|")}")
  2
}
