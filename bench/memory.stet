// Loads whose memory matters. Each prints its counts, and slow/memory.sh measures its peak.
import gridfs { FileSystem, Rect }

fn cell_at(row: Size, column: Size) -> Rect { Rect { row, column, height: 1, width: 1 } }

// Full files of eight-byte cells, each filled by one write.
fn full_files(count: Size, height: Size, width: Size) -> FileSystem {
  var fs = FileSystem.new()
  cells = List.filled(height * width * 8, u8(1))
  for n in 0..count {
    fs.create("{n}", height, width, cell_size: 8)
    fs.write("{n}", Rect { row: 0, column: 0, height, width }, cells)
  }

  fs
}

fn checkpoint(edit fs: FileSystem) {
  var what_if = copy fs
  what_if.remove("0")
  what_if.write("1", cell_at(0, 0), List.filled(8, u8(9)))
  (kept, changed) = (fs.read("1", cell_at(0, 0)), what_if.read("1", cell_at(0, 0)))
  Console.print(
    "{fs.usage().blocks} and {what_if.usage().blocks} blocks, {kept[0]} and {changed[0]}"
  )
}

fn main() -> u8 {
  args = Env.args()
  load = (args.first() else return usage()).utf8_lossy()
  [a, b, c] = args[1..].filter_map(arg => arg.to_int()) else return usage()
  match load {
    "files" => Console.print("{full_files(a, b, c).usage().blocks} blocks")
    "checkpoint" => {
      var fs = full_files(a, b, c)
      checkpoint(edit fs)
    }
    else => return usage()
  }

  0
}

fn usage() -> u8 {
  Log.line("usage: memory files|checkpoint COUNT HEIGHT WIDTH")
  2
}
