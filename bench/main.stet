// Times a projection of a given size, and checks every cell that it reads back.
import gridfs { FileSystem, Rect }

const cell_size = 8

fn value_at(row: Size, column: Size) -> u64 { (u64(row) << 32) + u64(column) + 1 }

fn fill(edit cells: [u8], rect: Rect) {
  for down in 0..rect.height {
    for across in 0..rect.width {
      at = (down * rect.width + across) * cell_size
      cells.store_le64(at, value_at(rect.row + down, rect.column + across))
    }
  }
}

// Makes some requests of one size, and prints their transfers and the time spent in the package.
fn measure(
  edit fs: FileSystem,
  title: Str,
  is_write: Bool,
  count: Size,
  rect_at: fn(Size) -> Rect,
) {
  size = rect_at(0).height * rect_at(0).width * cell_size
  var expected = List.filled(size, u8(0)), cells = List.filled(size, u8(0)), time = 0s
  before = fs.usage()
  for n in 0..count {
    rect = rect_at(n)
    fill(edit expected, rect)
    start = Clock.monotonic()
    if is_write { fs.write("f", rect, expected) } else { fs.read_into("f", rect, edit cells) }
    time += Clock.monotonic() - start
    if not is_write and cells != expected { panic("a read returned the wrong cells") }
  }

  transfers = fs.usage().reads + fs.usage().writes - before.reads - before.writes
  Console.print("{title}: {transfers} transfers, {fs.usage().blocks} blocks, {time.ms()} ms")
}

fn main() -> u8 {
  sizes = Env.args().filter_map(arg => arg.to_int())
  [height, width] = sizes else return usage()
  if height < 1 or width < 1 { return usage() }

  var fs = FileSystem.new()
  fs.create("f", height, width, cell_size)
  measure(edit fs, "write rows", true, height, row => Rect { row, column: 0, height: 1, width })
  for title in ["read columns", "read columns again"] {
    measure(edit fs, title, false, width, column => Rect { row: 0, column, height, width: 1 })
  }

  measure(edit fs, "read rows", false, height, row => Rect { row, column: 0, height: 1, width })
  measure(edit fs, "read a million cells", false, 1_000_000, n => {
    Rect { row: n * 7919 % height, column: n * 104_729 % width, height: 1, width: 1 }
  })

  measure(edit fs, "read everything", false, 1, _ => Rect { row: 0, column: 0, height, width })
  0
}

fn usage() -> u8 {
  Log.line("usage: bench HEIGHT WIDTH")
  2
}
