// Compares the package with its plain version, in all that a caller can see: the cells, the
// transfers, the reshapes, and each tile's shape and block.
import random
import ./tests/plain/files as plain
import ./tests/plain/selection as plain_selections

data Pair { fast: FileSystem, slow: plain.FileSystem, rng: random.Rng }

fn Pair.new(block_size: BlockSize, page_size: PageSize, seed: u32) -> Pair {
  Pair {
    fast: FileSystem { ..FileSystem.new(block_size), page_size },
    slow: plain.FileSystem.new(block_size),
    rng: random.new(seed),
  }
}

fn plain_rect(rect: Rect) -> plain.Rect {
  plain.Rect { row: rect.row, column: rect.column, height: rect.height, width: rect.width }
}

fn Pair.info(self, name: Str) -> FileInfo { @fast.info(name) else panic("the file exists") }

fn Pair.create(edit self, name: Str, height: Size, width: Size, cell_size: Size) {
  @fast.create(name, height, width, cell_size)
  @slow.create(name, height, width, cell_size)
}

fn Pair.grow(edit self, name: Str, down: Size, across: Size) {
  info = @info(name)
  @fast.grow(name, info.height + down, info.width + across)
  @slow.grow(name, info.height + down, info.width + across)
}

// A run of bytes whose length is prime, so that it doesn't line up with rows or tiles.
const noise = List.filled_by(1021, n => u8((n * n * 31 + n) % 251 + 1))

fn Pair.noise(edit self, size: Size) -> List<u8> {
  var cells = copy noise[@rng.below(noise.size)..]
  while cells.size < size { cells.extend(noise) }
  cells.truncate(size)
  cells
}

fn Pair.write(edit self, name: Str, rect: Rect) {
  cells = @noise(rect.height * rect.width * @info(name).cell_size)
  @fast.write(name, rect, cells)
  @slow.write(name, plain_rect(rect), cells)
  @check_counts()
}

fn Pair.read(edit self, name: Str, rect: Rect) {
  expected = @slow.read(name, plain_rect(rect))
  if @rng.below(2) == 0 {
    expect @fast.read(name, rect) == expected
  } else {
    var cells = List.filled(expected.size, u8(0xee))
    @fast.read_into(name, rect, edit cells)
    expect cells == expected
  }

  @check_counts()
}

fn Pair.check_counts(self) {
  (fast, slow) = (@fast.usage(), @slow.usage())
  expect (fast.reads, fast.writes, fast.blocks) == (slow.reads, slow.writes, slow.blocks)
}

fn Pair.check_tiles(edit self, name: Str, samples: Size) {
  expect "{@fast.reshaping(name) else panic("it exists")}"
    == "{@slow.reshaping(name) else panic("it exists")}"
  info = @info(name)
  for _ in 0..samples {
    @check_tile(name, @rng.below(info.height), @rng.below(info.width))
  }
}

fn Pair.check_tile(self, name: Str, row: Size, column: Size) {
  expect @fast.tile_at(name, row, column).map(tile => (plain_rect(tile.rect), tile.block))
    == @slow.tile_at(name, row, column).map(tile => (tile.rect, tile.block))
}

// Runs of requests with one habit are what make regions change shape.
type Habit = next_row | next_column | any_row | any_column | small | tall | wide | large

fn Pair.next_rect(edit self, name: Str, habit: Habit, step: Size) -> Rect {
  info = @info(name)
  (row, column) = (@rng.below(info.height), @rng.below(info.width))
  whole = Rect { row: 0, column: 0, height: info.height, width: info.width }
  (tallest, widest) = match habit {
    :next_row => return Rect { ..whole, row: step % info.height, height: 1 }
    :next_column => return Rect { ..whole, column: step % info.width, width: 1 }
    :any_row => return Rect { ..whole, row, height: 1 }
    :any_column => return Rect { ..whole, column, width: 1 }
    :small => (10, 12)
    :tall => (info.height, 3)
    :wide => (3, info.width)
    :large => (40, 40)
  }

  height = 1 + @rng.below(min(tallest, info.height - row))
  Rect { row, column, height, width: 1 + @rng.below(min(widest, info.width - column)) }
}

fn Pair.create_any(edit self, name: Str, block_size: Size) {
  cell_size = min([1, 2, 3, 4, 8, 12, 16, 20][@rng.below(8)], block_size)
  longest = min(3 * block_size / cell_size, 150)
  @create(name, 1 + @rng.below(longest), 1 + @rng.below(longest), cell_size)
}

fn Pair.follow_habit(edit self, name: Str) {
  habit = Habit.all[@rng.below(Habit.all.size)]
  writes_in_four = [0, 0, 1, 4][@rng.below(4)]
  for step in 0..@rng.below(50) {
    rect = @next_rect(name, habit, step)
    if @rng.below(4) < writes_in_four { @write(name, rect) } else { @read(name, rect) }
  }
}

type SmallBlock = Int where 1 <= it <= 600

// `follow` makes a run of requests to a file.
fn compare_calls(seed: u32, block_size: SmallBlock, follow: fn(edit Pair, Str)) {
  // With small pages, these small files are stored and read as large ones are.
  page_size =
    [1, 1 + block_size * block_size / 32, 1 + block_size * block_size / 8, huge_page][seed % 4]
  var pair = Pair.new(block_size, page_size, seed)
  for name in ["a", "b"] { pair.create_any(name, block_size) }
  for _ in 0..16 {
    name = ["a", "b"][pair.rng.below(2)]
    follow(edit pair, name)
    match pair.rng.below(16) {
      0 => {
        pair.fast.remove(name)
        pair.slow.remove(name)
        pair.create_any(name, block_size)
      }
      1 | 2 => pair.grow(name, pair.rng.below(9), pair.rng.below(9))
      3 => {
        pair.fast.finish_reshaping(name)
        pair.slow.finish_reshaping(name)
      }
      else => {}
    }

    pair.check_counts()
    pair.check_tiles(name, 20)
  }

  for name in ["a", "b"] {
    info = pair.info(name)
    pair.read(name, Rect { row: 0, column: 0, height: info.height, width: info.width })
  }
}

test "generated calls on two files get the plain version's answers" (
  seed: u32,
  block_size: SmallBlock,
) {
  compare_calls(seed, block_size, (edit pair, name) => pair.follow_habit(name))
}

fn plain_selection(chosen: Selection) -> plain_selections.Selection {
  plain_selections.Selection {
    rows: chosen.rows.map(run => plain_selections.Run { first: run.first, count: run.count }),
    columns: chosen.columns.map(run => plain_selections.Run { first: run.first, count: run.count }),
  }
}

fn Pair.write_selection(edit self, name: Str, chosen: Selection) {
  count = chosen.rows.sum(run => run.count) * chosen.columns.sum(run => run.count)
  cells = @noise(count * @info(name).cell_size)
  @fast.write_selection(name, chosen, cells)
  @slow.write_selection(name, plain_selection(chosen), cells)
  @check_counts()
}

fn Pair.read_selection(edit self, name: Str, chosen: Selection) {
  expected = @slow.read_selection(name, plain_selection(chosen))
  if @rng.below(2) == 0 {
    expect @fast.read_selection(name, chosen) == expected
  } else {
    var cells = List.filled(expected.size, u8(0xee))
    @fast.read_selection_into(name, chosen, edit cells)
    expect cells == expected
  }

  @check_counts()
}

// How rows or columns are chosen. A stretch that's shuffled fills tiles that none of its runs does.
type Choice = few_lines | short_runs | shuffled_stretch

fn Pair.next_runs(edit self, choice: Choice, size: Size) -> List<Run> {
  if choice is not :shuffled_stretch {
    return List.filled_by(1 + @rng.below(4), _ => {
      count = if choice is :few_lines { 1 } else { @rng.below(min(size, 6) + 1) }
      Run { first: @rng.below(size - count + 1), count }
    })
  }

  var runs = List<Run>(), first = @rng.below(size) / 16 * 16
  end = min(first + 32, size)
  while first < end {
    count = 1 + @rng.below(min(end - first, 12))
    runs.push(Run { first, count })
    first += count
  }

  if @rng.below(2) == 0 { runs.push(runs[0]) }
  @rng.shuffle(edit runs)
  runs
}

fn Pair.follow_choices(edit self, name: Str) {
  (down, across) = (Choice.all[@rng.below(3)], Choice.all[@rng.below(3)])
  (info, writes_in_four) = (@info(name), [0, 1, 1, 4][@rng.below(4)])
  for _ in 0..@rng.below(25) {
    chosen = Selection {
      rows: @next_runs(down, info.height),
      columns: @next_runs(across, info.width),
    }

    if @rng.below(4) < writes_in_four {
      @write_selection(name, chosen)
    } else {
      @read_selection(name, chosen)
    }
  }
}

test "selections among rectangles get the plain version's answers" (
  seed: u32,
  block_size: SmallBlock,
) {
  compare_calls(seed, block_size, (edit pair, name) => {
    if pair.rng.below(3) == 0 { pair.follow_habit(name) } else { pair.follow_choices(name) }
  })
}

test "one run by one run does just what the plain version does with that rectangle" (
  seed: u32,
  block_size: SmallBlock,
) {
  compare_calls(seed, block_size, (edit pair, name) => {
    habit = Habit.all[pair.rng.below(Habit.all.size)]
    for step in 0..pair.rng.below(50) {
      rect = pair.next_rect(name, habit, step)
      chosen = Selection {
        rows: [Run { first: rect.row, count: rect.height }],
        columns: [Run { first: rect.column, count: rect.width }],
      }

      if pair.rng.below(3) == 0 {
        cells = pair.noise(rect.height * rect.width * pair.info(name).cell_size)
        pair.fast.write_selection(name, chosen, cells)
        pair.slow.write(name, plain_rect(rect), cells)
      } else {
        expect pair.fast.read_selection(name, chosen) == pair.slow.read(name, plain_rect(rect))
      }

      pair.check_counts()
    }
  })
}

fn Pair.copy(edit self, source: Str, rect: Rect, destination: Str, row: Size, column: Size) {
  @fast.copy(source, rect, destination, row, column)
  @slow.copy(source, plain_rect(rect), destination, row, column)
  @check_counts()
}

// A line from 0 to `last`, which is within `reach` of another if it can be.
fn Pair.line_near(edit self, line: Size, reach: Size, last: Size) -> Size {
  (line - reach + @rng.below(2 * reach + 1)).clamp(0, last)
}

// Copies within a file, mostly to places near enough to share tiles. Some go by way of another.
fn Pair.follow_copies(edit self, name: Str) {
  (info, habit) = (@info(name), Habit.all[@rng.below(Habit.all.size)])
  (reach, has_detour) = ([1, 3, 10, 150][@rng.below(4)], @rng.below(4) == 0)
  @create("detour", info.height, info.width, info.cell_size)
  for step in 0..@rng.below(30) {
    rect = @next_rect(name, habit, step)
    row = @line_near(rect.row, reach, info.height - rect.height)
    column = @line_near(rect.column, reach, info.width - rect.width)
    if has_detour { @copy(name, rect, "detour", rect.row, rect.column) }
    @copy(if has_detour { "detour" } else { name }, rect, name, row, column)
  }

  @check_tiles("detour", 5)
  @fast.remove("detour")
  @slow.remove("detour")
}

test "copies among rectangles get the plain version's answers" (seed: u32, block_size: SmallBlock) {
  compare_calls(seed, block_size, (edit pair, name) => {
    if pair.rng.below(3) == 0 { pair.follow_habit(name) } else { pair.follow_copies(name) }
  })
}

// These regions are large enough to keep their indexes in pages, and to reshape by hops.
test "small tables in large regions get the plain version's answers" (seed: u32) {
  block_size = [1024, 4096, 8192][seed % 3]
  var pair = Pair.new(block_size, huge_page, seed)
  pair.create("f", 2 * block_size, 2 * block_size, cell_size: 1 + pair.rng.below(3))
  corners = List.filled_by(3, _ => (pair.rng.below(block_size), pair.rng.below(block_size)))
  for _ in 0..8 {
    (top, left) = corners[pair.rng.below(3)]
    (tallest, widest) = [(1, 1), (1, 300), (300, 1), (4, 4)][pair.rng.below(4)]
    for step in 0..pair.rng.below(30) {
      (row, column) = (top + pair.rng.below(6), left + pair.rng.below(6))
      rect = Rect {
        row,
        column,
        height: 1 + pair.rng.below(tallest),
        width: 1 + pair.rng.below(widest),
      }

      if step % 10 == 0 {
        pair.write("f", Rect { ..rect, height: min(rect.height, 4), width: min(rect.width, 4) })
      } else {
        pair.read("f", rect)
      }

      pair.check_tile("f", row, column)
    }
  }

  // The next file is given the blocks in the order that they're freed.
  pair.fast.remove("f")
  pair.slow.remove("f")
  pair.create("g", 8, 1, cell_size: block_size)
  pair.write("g", Rect { row: 0, column: 0, height: 8, width: 1 })
  for row in 0..8 { pair.check_tile("g", row, 0) }
}

test "an actuary's projections get the plain version's answers" {
  set_time_limit(120s)
  (height, width, cell_size) = each((700, 690, 8), (1100, 100, 12))
  var pair = Pair.new(4096, each(1 << 18, 1 << 20, huge_page), 1)
  pair.create("f", height, width, cell_size)
  for _ in 0..2 {
    for step in 0..height { pair.write("f", pair.next_rect("f", :next_row, step)) }
    pair.check_tiles("f", 100)
    for (habit, count) in [(Habit.next_column, width), (:any_row, 60), (:small, 1500)] {
      for step in 0..count { pair.read("f", pair.next_rect("f", habit, step)) }
      pair.check_tiles("f", 100)
    }
  }
}
