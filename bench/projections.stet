// An actuary's working day, on a monthly projection and a yearly one. What was read, and what it
// cost in transfers, goes to standard output. The times go to the log.
import gridfs { FileSystem, Rect }
import random

data Projection { name: Text, scenarios: Size, periods: Size, cell_size: Size }

// Each pass writes other values, and no two words of a file are the same.
fn write_scenarios(edit fs: FileSystem, file: Projection, pass: u32) -> u64 {
  words = file.periods * file.cell_size / 4
  var cells = List.filled(words * 4, u8(0))
  for row in 0..file.scenarios {
    count_from(edit cells, u32(row * words) + pass)
    fs.write(file.name, Rect { row, column: 0, height: 1, width: file.periods }, cells)
  }

  0
}

fn read_periods(edit fs: FileSystem, file: Projection) -> u64 {
  var digest: u64 = 0
  for column in 0..file.periods {
    period = Rect { row: 0, column, height: file.scenarios, width: 1 }
    digest = mix(digest, fs.read(file.name, period))
  }

  digest
}

fn read_scenarios(edit fs: FileSystem, file: Projection, edit rng: random.Rng, count: Size) -> u64 {
  var digest: u64 = 0
  for _ in 0..count {
    scenario = Rect { row: rng.below(file.scenarios), column: 0, height: 1, width: file.periods }
    digest = mix(digest, fs.read(file.name, scenario))
  }

  digest
}

fn read_rectangles(
  edit fs: FileSystem,
  file: Projection,
  edit rng: random.Rng,
  count: Size,
) -> u64 {
  var digest: u64 = 0
  for _ in 0..count {
    (height, width) = (1 + rng.below(10), 1 + rng.below(12))
    (row, column) = (rng.below(file.scenarios - height + 1), rng.below(file.periods - width + 1))
    digest = mix(digest, fs.read(file.name, Rect { row, column, height, width }))
  }

  digest
}

simd fn count_from(edit cells: [u8], first: u32) {
  for n in 0..cells.size / 4 { cells.store_le32(n * 4, first +% u32.wrap(n)) }
}

// Looks at every byte, and notices a word that's out of place.
simd fn mix(digest: u64, cells: [u8]) -> u64 {
  var sum: u32 = 0
  for n in 0..cells.size / 4 { sum = sum +% (cells.load_le32(n * 4) ^ u32.wrap(n)) }
  digest *% 1_000_003 +% u64(sum)
}

table Step           | title: Str {
  write              | "write"
  read_periods       | "read periods"
  read_periods_again | "read periods again"
  read_scenarios     | "read scenarios"
  read_rectangles    | "read rectangles"
  rewrite            | "rewrite"
  read_new_periods   | "read new periods"
}

fn work_on(edit fs: FileSystem, file: Projection, edit rng: random.Rng, scale: Size) {
  fs.create(file.name, file.scenarios, file.periods, file.cell_size)
  for step in Step.all {
    (before, start) = (fs.usage(), Clock.monotonic())
    digest = match step {
      :write => write_scenarios(edit fs, file, 1)
      :rewrite => write_scenarios(edit fs, file, 2)
      :read_periods | :read_periods_again | :read_new_periods => read_periods(edit fs, file)
      :read_scenarios => read_scenarios(edit fs, file, edit rng, 5000 / scale)
      :read_rectangles => read_rectangles(edit fs, file, edit rng, 200_000 / scale)
    }

    (title, after) = ("{file.name}, {step.title}", fs.usage())
    Log.line("{(Clock.monotonic() - start).ms()} ms: {title}")
    transfers = after.reads + after.writes - before.reads - before.writes
    Console.print("{title}: {transfers} transfers, {after.blocks} blocks, digest {digest.hex(16)}")
  }
}

// Dividing the scenarios and the scattered reads by `scale` gives a smaller load of the same kind.
fn main() -> u8 {
  [rounds, scale] = Env.args().filter_map(arg => arg.to_int()) else return usage()
  if not 1 <= scale <= 1000 { return usage() }

  files = [
    Projection { name: "months", scenarios: 100_000 / scale, periods: 1200, cell_size: 8 },
    Projection { name: "years", scenarios: 500_000 / scale, periods: 100, cell_size: 12 },
  ]

  var rng = random.new(1)
  for _ in 0..rounds {
    var fs = FileSystem.new(block_size: 4096)
    for file in files { work_on(edit fs, file, edit rng, scale) }
  }

  0
}

fn usage() -> u8 {
  Log.line("usage: projections ROUNDS SCALE")
  2
}
