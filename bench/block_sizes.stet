// Times loads with large blocks, and fails if one takes five times as long as with the default
// blocks. What each did goes to standard output, and the times go to the log.
import gridfs { FileSystem, Rect }
import random
import ./helpers { cell_at, put }

const default_block = 4096

type Load =
  | rows_one_short
  | rows_of_many_lengths
  | narrow_by_cells
  | flat_by_cells
  | around_table
  | drawn_lines(Int)
  | drawn_table(Int)

data TooSlow { load: Text, block_size: Size }

fn start_of(row: Size, width: Size) -> Rect { Rect { row, column: 0, height: 1, width } }

fn check_cell(edit fs: FileSystem, row: Size, column: Size, is_written: Bool) {
  if not fs.read("f", cell_at(row, column)).all(byte => byte == u8(Int(is_written))) {
    panic("a read has the last values written")
  }
}

// Fills a narrow grid by rows, or a flat one by columns. The lines come forward or backward, and
// may be a little out of order. They may stop short, or come in two parts.
fn write_lines(edit fs: FileSystem, seed: Int) {
  var rng = random.new(seed)
  (count, length, cell_size) = (1 << 17, 2 + rng.below(60), 1 + rng.below(4))
  (is_flat, is_backward) = (rng.below(2) == 0, rng.below(2) == 0)
  (disorder, has_parts) = (rng.below(8), rng.below(2) == 0)
  if is_flat {
    fs.create("f", length, count, cell_size)
  } else {
    fs.create("f", count, length, cell_size)
  }

  for n in 0..count {
    line = (if is_backward { count - 1 - n } else { n }) ^ disorder
    cut = 1 + rng.below(length)
    for (first, end) in [(0, cut), (cut, if has_parts { length } else { cut })] {
      across = Rect { row: line, column: first, height: 1, width: end - first }
      down = Rect { row: first, column: line, height: end - first, width: 1 }
      put(edit fs, "f", if is_flat { down } else { across }, cell_size)
    }
  }
}

// Reads the cells around a small table, by rows or at random. The table may be anywhere, and may
// lack half its cells. The file may have one more cell that's far from it.
fn read_around(edit fs: FileSystem, seed: Int) {
  var rng = random.new(seed)
  (size, cell_size, is_checkered) =
    (1 + rng.below(12), [1, 1, 3, 8][rng.below(4)], rng.below(3) == 0)
  (top, left) = (rng.below(2) * rng.below(1_000_000), rng.below(2) * rng.below(1_000_000))
  fs.create("f", 1 << 20, 1 << 20, cell_size)
  if rng.below(3) == 0 { put(edit fs, "f", cell_at(1_040_000, 1_040_000), cell_size) }
  cells = List.filled_by(size * size, n => not is_checkered or (n / size + n % size) % 2 == 0)
  for n, is_written in cells {
    if is_written {
      put(edit fs, "f", cell_at(top + n / size, left + n % size), cell_size)
    }
  }

  (side, is_random) = (2 * size, rng.below(4) == 0)
  for step in 0..500_000 {
    n = if is_random { rng.below(side * side) } else { step % (side * side) }
    (row, column) = (n / side, n % side)
    check_cell(
      edit fs,
      top + row,
      left + column,
      is_written: row < size and column < size and cells[row * size + column],
    )
  }
}

fn run(edit fs: FileSystem, load: Load) {
  match load {
    :rows_one_short => {
      fs.create("f", 1_000_000, 100, 1)
      for row in 0..1_000_000 {
        put(edit fs, "f", start_of(row, if row == 0 { 100 } else { 99 }))
      }
    }
    :rows_of_many_lengths => {
      fs.create("f", 1_000_000, 100, 8)
      for row in 0..1_000_000 { put(edit fs, "f", start_of(row, 100 - 7 * row % 51), 8) }
    }
    :narrow_by_cells => {
      fs.create("f", 1_000_000, 2, 1)
      for n in 0..2_000_000 { put(edit fs, "f", cell_at(n / 2, n % 2)) }
    }
    :flat_by_cells => {
      fs.create("f", 2, 100_000, 1)
      for n in 0..200_000 { put(edit fs, "f", cell_at(n % 2, n / 2)) }
    }
    :around_table => {
      fs.create("f", 1_000_000, 1_000_000, 1)
      put(edit fs, "f", Rect { row: 0, column: 0, height: 5, width: 5 })
      for n in 0..2_000_000 {
        (row, column) = (n / 10 % 10, n % 10)
        check_cell(edit fs, row, column, is_written: row < 5 and column < 5)
      }
    }
    :drawn_lines(seed) => write_lines(edit fs, seed)
    :drawn_table(seed) => read_around(edit fs, seed)
  }
}

// Whether a rectangle's first bytes are ones, and the rest are zeros.
fn starts_with_ones(edit fs: FileSystem, rect: Rect, ones: Size) -> Bool {
  cells = fs.read("f", rect)
  cells == List.filled(ones, u8(1)) + List.filled(cells.size - ones, u8(0))
}

fn has_right_cells(edit fs: FileSystem, load: Load) -> Bool {
  column = Rect { row: 0, column: 0, height: 1_000_000, width: 1 }
  match load {
    :rows_one_short => starts_with_ones(edit fs, Rect { ..column, column: 99 }, 1)
      and starts_with_ones(edit fs, Rect { ..column, column: 98 }, 1_000_000)
    :rows_of_many_lengths => starts_with_ones(edit fs, start_of(1, 100), 93 * 8)
    :narrow_by_cells => starts_with_ones(edit fs, Rect { ..column, width: 2 }, 2_000_000)
    :flat_by_cells => starts_with_ones(edit fs, Rect { ..start_of(0, 100_000), height: 2 }, 200_000)
    :around_table | :drawn_table(_) => true  // These check each of their own reads.
    :drawn_lines(_) => starts_with_ones(edit fs, cell_at(0, 0), fs.info("f")?.cell_size else 0)
  }
}

// Returns how long a load took, and its counts.
fn measure(load: Load, block_size: Size) -> (Duration, Text) {
  var fs = FileSystem.new(block_size)
  start = Clock.monotonic()
  run(edit fs, load)
  time = Clock.monotonic() - start
  (usage, reshapes) = (fs.usage(), fs.reshaping("f")?.begun else panic("the load made the file"))
  if not has_right_cells(edit fs, load) { panic("a read has the last values written") }
  (time, "{usage.reads} reads, {usage.writes} writes, {usage.blocks} blocks, {reshapes} reshapes")
}

// A busy machine can hold up any one run, so a load has three tries.
fn compare(load: Load, block_size: Size) {
  name: Text = "{load}"
  for _ in 0..3 {
    ((usual, _), (time, counts)) = (measure(load, default_block), measure(load, block_size))
    Log.line("{time.ms()} ms against {usual.ms()}: {name}, {block_size}")
    if time <= usual * 5 { return Console.print("{name}, {block_size}: {counts}") }
  }

  fail TooSlow { load: name, block_size }
}

fn main() {
  for seed in 0..24 { compare(:drawn_table(seed), 1 << 20) }
  for block_size in [default_block, 1 << 16, 1 << 20] { compare(:around_table, block_size) }
  for seed in 0..16 { compare(:drawn_lines(seed), 1 << 20) }
  for load in [Load.flat_by_cells, :narrow_by_cells, :rows_one_short, :rows_of_many_lengths] {
    compare(load, 1 << 20)
  }
}
