// Compares the file system with a plain map of the cells that were written.
import gridfs { FileSystem, Rect, Tile }
import random
import ./helpers { cells_of }

data PlainFile {
  name: Text,
  height: Size,
  width: Size,
  cell_size: Size,
  cells: Map<(Int, Int), List<u8>> = Map(),
}

fn PlainFile.whole(self) -> Rect { Rect { row: 0, column: 0, height: @height, width: @width } }

fn PlainFile.read(self, rect: Rect) -> List<u8> {
  var bytes = List<u8>()
  for cell in cells_of(rect) {
    if @cells.get(cell) is some(value) { bytes.extend(value) } else { bytes.grow_by(@cell_size, 0) }
  }

  bytes
}

// Runs of requests in one direction are what make regions change shape.
type Habit = across | down | anywhere

fn PlainFile.random_rect(self, edit rng: random.Rng, habit: Habit) -> Rect {
  (row, column) = (rng.below(@height), rng.below(@width))
  match habit {
    :across => Rect { ..@whole(), row, height: 1 }
    :down => Rect { ..@whole(), column, width: 1 }
    :anywhere => Rect {
      row,
      column,
      height: rng.below(min(@height - row, 9) + 1),
      width: rng.below(min(@width - column, 9) + 1),
    }
  }
}

fn random_file(edit fs: FileSystem, edit rng: random.Rng, name: Str) -> PlainFile {
  file = PlainFile {
    name,
    height: 1 + rng.below(20),
    width: 1 + rng.below(20),
    cell_size: 1 + rng.below(4),
  }

  fs.create(name, file.height, file.width, file.cell_size)
  file
}

// Finding tiles from the written cells alone leaves out any that has no reason to exist.
fn written_tiles(fs: FileSystem, file: PlainFile) -> List<Tile> {
  file.cells.map((cell, _) => {
    fs.tile_at(file.name, cell.0, cell.1) else panic("a written cell has a block")
  })
}

fn take_random_step(edit fs: FileSystem, edit file: PlainFile, edit rng: random.Rng, habit: Habit) {
  rect = file.random_rect(edit rng, habit)
  match rng.below(40) {
    0 => {
      fs.remove(file.name)
      file = random_file(edit fs, edit rng, file.name)
    }
    1 | 2 => {
      (tiles, usage) = (written_tiles(fs, file), fs.usage())
      file.height += rng.below(4)
      file.width += rng.below(4)
      fs.grow(file.name, file.height, file.width)
      expect written_tiles(fs, file) == tiles and fs.usage() == usage
    }
    3 => fs.finish_reshaping(file.name)
    4..=15 => {
      bytes = List.filled_by(rect.height * rect.width * file.cell_size, _ => u8(rng.below(256)))
      fs.write(file.name, rect, bytes)
      for n, cell in cells_of(rect) { file.cells[cell] = copy bytes.chunk(n, file.cell_size) }
    }
    16..=25 => {
      var bytes = List.filled(rect.height * rect.width * file.cell_size, u8(0xee))
      fs.read_into(file.name, rect, edit bytes)
      expect bytes == file.read(rect)
    }
    else => expect fs.read(file.name, rect) == file.read(rect)
  }
}

// Copies as much of a rectangle as will fit, unless the two files' cells differ in size.
fn copy_at_random(
  edit fs: FileSystem,
  source: PlainFile,
  edit file: PlainFile,
  edit rng: random.Rng,
  habit: Habit,
) {
  chosen = source.random_rect(edit rng, habit)
  rect = Rect {
    ..chosen,
    height: min(chosen.height, file.height),
    width: min(chosen.width, file.width),
  }

  (row, column) = (rng.below(file.height - rect.height + 1), rng.below(file.width - rect.width + 1))
  if source.cell_size != file.cell_size {
    expect fs.copy(source.name, rect, file.name, row, column) fails :bad_cell_size
    return
  }

  fs.copy(source.name, rect, file.name, row, column)
  bytes = source.read(rect)
  for n, cell in cells_of(Rect { ..rect, row, column }) {
    file.cells[cell] = copy bytes.chunk(n, file.cell_size)
  }
}

type SmallBlock = Int where 4 <= it <= 64

// Returns how many steps left a region midway through a reshape.
fn compare_with_plain_maps(seed: u32, block_size: SmallBlock) -> Int {
  var rng = random.new(seed), fs = FileSystem.new(block_size), habit = Habit.anywhere, midway = 0
  var files: List<PlainFile> = [
    random_file(edit fs, edit rng, "a"),
    random_file(edit fs, edit rng, "b"),
  ]
  for _ in 0..250 {
    if rng.below(30) == 0 { habit = Habit.all[rng.below(3)] }
    take_random_step(edit fs, edit files[rng.below(2)], edit rng, habit)
    if rng.below(8) == 0 {
      source = copy files[rng.below(2)]
      copy_at_random(edit fs, source, edit files[rng.below(2)], edit rng, habit)
    }

    blocks = files.flat_map(file => written_tiles(fs, file).map(tile => tile.block))
    expect Set.of(blocks).size == fs.usage().blocks
    midway += Int(files.any(file => fs.reshaping(file.name)?.unfinished != 0))
  }

  for file in files {
    expect fs.read(file.name, file.whole()) == file.read(file.whole())
  }

  midway
}

test "two files agree with plain maps, and hold no block that they didn't write" (
  seed: u32,
  block_size: SmallBlock,
) {
  _ = compare_with_plain_maps(seed, block_size)
}

test "that comparison often catches a region midway through a reshape" {
  var midway = 0
  for seed in 0..10 { midway += compare_with_plain_maps(u32(seed), 32) }
  expect midway > 100
}
