// Compares the package with its plain version, in all that a caller can see: the cells, the
// transfers, the reshapes, and each tile's shape and block.
import random
import ./tests/plain/files as plain

data Pair { fast: FileSystem, slow: plain.FileSystem, rng: random.Rng }

fn Pair.new(block_size: BlockSize, page_size: PageSize, seed: u32) -> Pair {
  Pair {
    fast: FileSystem { ..FileSystem.new(block_size), page_size },
    slow: plain.FileSystem.new(block_size),
    rng: random.new(seed),
  }
}

fn plain_rect(rect: Rect) -> plain.Rect {
  plain.Rect { row: rect.row, column: rect.column, height: rect.height, width: rect.width }
}

fn Pair.info(self, name: Str) -> FileInfo { @fast.info(name) else panic("the file exists") }

fn Pair.create(edit self, name: Str, height: Size, width: Size, cell_size: Size) {
  @fast.create(name, height, width, cell_size)
  @slow.create(name, height, width, cell_size)
}

fn Pair.grow(edit self, name: Str, down: Size, across: Size) {
  info = @info(name)
  @fast.grow(name, info.height + down, info.width + across)
  @slow.grow(name, info.height + down, info.width + across)
}

// A run of bytes whose length is prime, so that it doesn't line up with rows or tiles.
const noise = List.filled_by(1021, n => u8((n * n * 31 + n) % 251 + 1))

fn Pair.write(edit self, name: Str, rect: Rect) {
  size = rect.height * rect.width * @info(name).cell_size
  var cells = copy noise[@rng.below(noise.size)..]
  while cells.size < size { cells.extend(noise) }
  @fast.write(name, rect, cells[..size])
  @slow.write(name, plain_rect(rect), cells[..size])
  @check_counts()
}

fn Pair.read(edit self, name: Str, rect: Rect) {
  expected = @slow.read(name, plain_rect(rect))
  if @rng.below(2) == 0 {
    expect @fast.read(name, rect) == expected
  } else {
    var cells = List.filled(expected.size, u8(0xee))
    @fast.read_into(name, rect, edit cells)
    expect cells == expected
  }

  @check_counts()
}

fn Pair.check_counts(self) {
  (fast, slow) = (@fast.usage(), @slow.usage())
  expect (fast.reads, fast.writes, fast.blocks) == (slow.reads, slow.writes, slow.blocks)
}

fn Pair.check_tiles(edit self, name: Str, samples: Size) {
  expect "{@fast.reshaping(name) else panic("it exists")}"
    == "{@slow.reshaping(name) else panic("it exists")}"
  info = @info(name)
  for _ in 0..samples {
    (row, column) = (@rng.below(info.height), @rng.below(info.width))
    expect @fast.tile_at(name, row, column).map(tile => (plain_rect(tile.rect), tile.block))
      == @slow.tile_at(name, row, column).map(tile => (tile.rect, tile.block))
  }
}

// Runs of requests with one habit are what make regions change shape.
type Habit = next_row | next_column | any_row | any_column | small | tall | wide | large

fn Pair.next_rect(edit self, name: Str, habit: Habit, step: Size) -> Rect {
  info = @info(name)
  (row, column) = (@rng.below(info.height), @rng.below(info.width))
  whole = Rect { row: 0, column: 0, height: info.height, width: info.width }
  (tallest, widest) = match habit {
    :next_row => return Rect { ..whole, row: step % info.height, height: 1 }
    :next_column => return Rect { ..whole, column: step % info.width, width: 1 }
    :any_row => return Rect { ..whole, row, height: 1 }
    :any_column => return Rect { ..whole, column, width: 1 }
    :small => (10, 12)
    :tall => (info.height, 3)
    :wide => (3, info.width)
    :large => (40, 40)
  }

  height = 1 + @rng.below(min(tallest, info.height - row))
  Rect { row, column, height, width: 1 + @rng.below(min(widest, info.width - column)) }
}

fn Pair.create_any(edit self, name: Str, block_size: Size) {
  cell_size = min([1, 2, 3, 4, 8, 12, 16, 20][@rng.below(8)], block_size)
  longest = min(3 * block_size / cell_size, 150)
  @create(name, 1 + @rng.below(longest), 1 + @rng.below(longest), cell_size)
}

fn Pair.follow_habit(edit self, name: Str) {
  habit = Habit.all[@rng.below(Habit.all.size)]
  writes_in_four = [0, 0, 1, 4][@rng.below(4)]
  for step in 0..@rng.below(50) {
    rect = @next_rect(name, habit, step)
    if @rng.below(4) < writes_in_four { @write(name, rect) } else { @read(name, rect) }
  }
}

type SmallBlock = Int where 1 <= it <= 600

test "generated calls on two files get the plain version's answers" (
  seed: u32,
  block_size: SmallBlock,
) {
  // With small pages, these small files are stored and read as large ones are.
  page_size =
    [1, 1 + block_size * block_size / 32, 1 + block_size * block_size / 8, huge_page][seed % 4]
  var pair = Pair.new(block_size, page_size, seed)
  for name in ["a", "b"] { pair.create_any(name, block_size) }
  for _ in 0..16 {
    name = ["a", "b"][pair.rng.below(2)]
    pair.follow_habit(name)
    match pair.rng.below(16) {
      0 => {
        pair.fast.remove(name)
        pair.slow.remove(name)
        pair.create_any(name, block_size)
      }
      1 | 2 => pair.grow(name, pair.rng.below(9), pair.rng.below(9))
      3 => {
        pair.fast.finish_reshaping(name)
        pair.slow.finish_reshaping(name)
      }
      else => {}
    }

    pair.check_counts()
    pair.check_tiles(name, 20)
  }

  for name in ["a", "b"] {
    info = pair.info(name)
    pair.read(name, Rect { row: 0, column: 0, height: info.height, width: info.width })
  }
}

test "an actuary's projections get the plain version's answers" {
  set_time_limit(120s)
  (height, width, cell_size) = each((700, 690, 8), (1100, 100, 12))
  var pair = Pair.new(4096, each(1 << 18, 1 << 20, huge_page), 1)
  pair.create("f", height, width, cell_size)
  for _ in 0..2 {
    for step in 0..height { pair.write("f", pair.next_rect("f", :next_row, step)) }
    pair.check_tiles("f", 100)
    for (habit, count) in [(Habit.next_column, width), (:any_row, 60), (:small, 1500)] {
      for step in 0..count { pair.read("f", pair.next_rect("f", habit, step)) }
      pair.check_tiles("f", 100)
    }
  }
}
