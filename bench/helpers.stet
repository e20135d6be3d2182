// What the benchmarks share.
import gridfs { FileSystem, Rect, Run }

pub fn cell_at(row: Size, column: Size) -> Rect { Rect { row, column, height: 1, width: 1 } }

// Single lines that are `step` apart.
pub fn spaced(count: Size, step: Size) -> List<Run> {
  List.filled_by(count, n => Run { first: n * step, count: 1 })
}

// Writes one value to every byte of a rectangle.
pub fn put(edit fs: FileSystem, name: Str, rect: Rect, cell_size: Size = 1, value: u8 = 1) {
  fs.write(name, rect, List.filled(rect.height * rect.width * cell_size, value))
}

// Makes a call. Its transfers go to standard output, and its time goes to the log.
pub fn timed<E>(edit fs: FileSystem, title: Str, call: fn(edit FileSystem) fails E) {
  (before, start) = (fs.usage(), Clock.monotonic())
  call(edit fs)
  Log.line("{(Clock.monotonic() - start).ms()} ms: {title}")
  after = fs.usage()
  Console.print(
    "{title}: {after.reads - before.reads} reads, {after.writes - before.writes} writes"
  )
}
