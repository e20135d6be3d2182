// Loads whose memory matters. Each prints its counts, and slow/memory.sh measures its peak.
import gridfs { FileSystem, Rect, Selection }
import ./helpers { cell_at, put, spaced }

// Full files of eight-byte cells, each filled by one write.
fn full_files(count: Size, height: Size, width: Size) -> FileSystem {
  var fs = FileSystem.new()
  cells = List.filled(height * width * 8, u8(1))
  for n in 0..count {
    fs.create("{n}", height, width, cell_size: 8)
    fs.write("{n}", Rect { row: 0, column: 0, height, width }, cells)
  }

  fs
}

fn checkpoint(edit fs: FileSystem) {
  var what_if = copy fs
  what_if.remove("0")
  what_if.write("1", cell_at(0, 0), List.filled(8, u8(9)))
  (kept, changed) = (fs.read("1", cell_at(0, 0)), what_if.read("1", cell_at(0, 0)))
  Console.print(
    "{fs.usage().blocks} and {what_if.usage().blocks} blocks, {kept[0]} and {changed[0]}"
  )
}

// Writes `count` by `count` cells that are `step` apart, and reads them back.
fn spread(block_size: Size, cell_size: Size, count: Size, step: Size, is_selection: Bool) {
  var fs = FileSystem.new(block_size)
  fs.create("f", 1 << 30, 1 << 30, cell_size)
  chosen = Selection { rows: spaced(count, step), columns: spaced(count, step) }
  cells = List.filled(count * count * cell_size, u8(1))
  if is_selection {
    fs.write_selection("f", chosen, cells)
  } else {
    for n in 0..count * count {
      fs.write("f", cell_at(n / count * step, n % count * step), cells[..cell_size])
    }
  }

  written = fs.usage()
  if fs.read_selection("f", chosen) != cells { panic("a read has the last values written") }
  (reads, beside) = (fs.usage().reads - written.reads, fs.read("f", cell_at(1, 1))[0])
  Console.print(
    "{written.reads} reads, {written.writes} writes, {written.blocks} blocks, {reads} reads back, {beside}"
  )
}

// Writes a grid's first row and its last, and reads every column three times.
fn read_between(height: Size, width: Size) {
  var fs = FileSystem.new()
  fs.create("f", height, width, cell_size: 1)
  for row in [0, height - 1] { put(edit fs, "f", Rect { row, column: 0, height: 1, width }) }

  written = fs.usage().blocks
  expected = List.filled_by(height, row => u8(Int(row == 0 or row == height - 1)))
  for n in 0..3 * width {
    if fs.read("f", Rect { row: 0, column: n % width, height, width: 1 }) != expected {
      panic("a read has the last values written")
    }
  }

  Console.print("{written} blocks, and then {fs.usage().blocks}")
}

// Writes a column of one-byte cells a row at a time. It may start with no rows, and grow for each.
fn write_column(block_size: Size, height: Size, is_grown: Bool) {
  var fs = FileSystem.new(block_size)
  fs.create("f", if is_grown { 0 } else { height }, width: 1, cell_size: 1)
  for row in 0..height {
    if is_grown { fs.grow("f", row + 1, 1) }
    put(edit fs, "f", cell_at(row, 0))
  }

  (counts, reshapes) = (fs.usage(), fs.reshaping("f")?.begun else panic("it was just made"))
  Console.print(
    "{counts.reads} reads, {counts.writes} writes, {counts.blocks} blocks, {reshapes} reshapes"
  )
}

fn main() -> u8 {
  args = Env.args()
  load = (args.first() else return usage()).utf8_lossy()
  match args[1..].filter_map(arg => arg.to_int()) {
    [count, height, width] if load == "files" =>
      Console.print("{full_files(count, height, width).usage().blocks} blocks")
    [count, height, width] if load == "checkpoint" => {
      var fs = full_files(count, height, width)
      checkpoint(edit fs)
    }
    [block_size, cell_size, count, step] if load == "selection" or load == "cells" =>
      spread(block_size, cell_size, count, step, is_selection: load == "selection")
    [height, width] if load == "reads" => read_between(height, width)
    [block_size, height] if load == "column" or load == "grown_column" =>
      write_column(block_size, height, is_grown: load == "grown_column")
    else => return usage()
  }

  0
}

fn usage() -> u8 {
  Log.line("usage: memory files|checkpoint COUNT HEIGHT WIDTH")
  Log.line("       memory selection|cells BLOCK_SIZE CELL_SIZE COUNT STEP")
  Log.line("       memory reads HEIGHT WIDTH")
  Log.line("       memory column|grown_column BLOCK_SIZE HEIGHT")
  2
}
