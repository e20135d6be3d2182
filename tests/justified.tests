// Audits every transfer and every reshape from outside. The auditor works out costs cell by cell,
// from its own list of what was written, and compares them with what the disk counted. All that it
// asks the package is how high each written cell's tile is.
import gridfs { FileSystem, Rect, Reshaping, Run, Selection }
import random
import ./helpers { cells_of }

type Cell = (Int, Int)

data Transfers { reads: Int = 0, writes: Int = 0 }

fn Transfers.total(self) -> Int { @reads + @writes }

fn Transfers.add(edit self, more: Transfers) {
  @reads += more.reads
  @writes += more.writes
}

// The audit of one region, which has `side` rows and columns. A tile has `side` cells.
data RegionAudit {
  side: Int,
  tile_height: Int,
  // The height that it's moving to, if it's midway through a reshape.
  target: Int? = none,
  // Each written cell, and the height of its tile.
  written: Map<Cell, Int> = Map(),
  // What each request since the last reshape would have cost, for each height of tile.
  costs: List<Map<Int, Int>> = [],
  // What the latest reshape's requests would have saved, less what it has cost so far.
  unspent: Int = 0,
  reshapes: Int = 0,
}

fn RegionAudit.tile_of(self, cell: Cell, height: Int) -> (Int, Int, Int) {
  (height, cell.0 / height, cell.1 / (@side / height))
}

fn RegionAudit.tiles_of(self, cells: [Cell], height: Int) -> Set<(Int, Int, Int)> {
  Set.of(cells.map(cell => @tile_of(cell, height)))
}

// What a request costs in tiles of this height, if these cells are stored in them. A copy's write
// doesn't read the tiles of the cells that it has `fetched`.
fn RegionAudit.cost(
  self,
  stored: [Cell],
  cells: [Cell],
  is_write: Bool,
  height: Int,
  fetched: [Cell] = [],
) -> Transfers {
  on_disk = @tiles_of(stored, height).difference(@tiles_of(fetched, height))
  var cells_in_tile = Map<(Int, Int, Int), Int>(), cost = Transfers {}
  for cell in cells { cells_in_tile.increment(@tile_of(cell, height)) }
  for tile, count in cells_in_tile {
    cost.reads += Int(on_disk.has(tile) and not (is_write and count == @side))
    cost.writes += Int(is_write)
  }

  cost
}

fn RegionAudit.cells_in(self, height: Int) -> List<Cell> {
  @written.keys().filter(cell => @written[cell] == height)
}

// Returns what a request should cost, apart from reshaping.
fn RegionAudit.request(edit self, cells: [Cell], is_write: Bool, fetched: [Cell]) -> Transfers {
  (stored, height) = (@written.keys(), @target else @tile_height)
  if @target is none {
    heights = List.filled_by(u64(@side).bit_width(), n => 1 << n)
    @costs.push(
      Map.of(heights, other => (other, @cost(stored, cells, is_write, other, fetched).total()))
    )
  }

  if is_write {
    for cell in cells { _ = @written.get_or_insert(cell, height) }
    return @cost(stored, cells, true, height, fetched)
  }

  var cost = @cost(@cells_in(height), cells, false, height)
  if @target is not none {
    cost.add(@cost(@cells_in(@tile_height), cells, false, @tile_height))
  }

  cost
}

// The most that a run of the latest requests would have saved in tiles of another height.
fn RegionAudit.best_saving(self, height: Int) -> Int {
  var saving = 0, best = 0
  for cost in reverse @costs {
    saving += cost[@tile_height] - cost[height]
    best = max(best, saving)
  }

  best
}

fn height_at(fs: FileSystem, cell: Cell) -> Int {
  (fs.tile_at("f", cell.0, cell.1) else panic("it was written")).rect.height
}

// Finds the cells that have moved to other tiles, and returns what moving them should have cost.
fn RegionAudit.follow_moves(edit self, fs: FileSystem) -> Transfers {
  moved = @written.keys().filter(cell => height_at(fs, cell) != @written[cell])
  height = height_at(fs, moved.first() else return Transfers {})
  if @target is none {
    (@target, @unspent, @reshapes) = (height, @best_saving(height), @reshapes + 1)
  }

  for cell in moved {
    expect @written[cell] == @tile_height and @target == height_at(fs, cell)
    @written[cell] = height
  }

  cost = Transfers {
    reads: @tiles_of(moved, @tile_height).size,
    writes: @tiles_of(moved, height).size,
  }

  @unspent -= cost.total()
  expect @unspent > 0
  if @cells_in(@tile_height).is_empty() { (@tile_height, @target, @costs) = (height, none, []) }
  cost
}

data Auditor {
  side: Int,
  cell_size: Int,
  regions: Map<Cell, RegionAudit> = Map(),
  expected: Transfers = Transfers {},
  reshape_transfers: Int = 0,
}

fn Auditor.request(edit self, edit fs: FileSystem, rect: Rect, is_write: Bool) {
  cells = cells_of(rect)
  if is_write {
    fs.write("f", rect, List.filled(cells.size * @cell_size, u8(1)))
  } else {
    _ = fs.read("f", rect)
  }

  @account_for(fs, cells, is_write)
}

// A twin makes a read and then a write, and shows the tiles as they are between the two.
fn Auditor.copy(edit self, edit fs: FileSystem, rect: Rect, row: Size, column: Size) {
  place = Rect { ..rect, row, column }
  var twin = copy fs
  bytes = twin.read("f", rect)
  @account_for(twin, cells_of(rect), false)
  twin.write("f", place, bytes)

  fs.copy("f", rect, "f", row, column)
  @account_for(fs, cells_of(place), true, fetched: cells_of(rect))
  expect request_transfers(fs) <= request_transfers(twin)
}

fn request_transfers(fs: FileSystem) -> Int {
  fs.usage().reads + fs.usage().writes - (fs.reshaping("f") else panic("it exists")).transfers
}

fn lines_of(runs: [Run]) -> List<Int> {
  runs.flat_map(run => List.filled_by(run.count, n => run.first + n))
}

fn Auditor.select(edit self, edit fs: FileSystem, chosen: Selection, is_write: Bool) {
  columns = lines_of(chosen.columns)
  cells = lines_of(chosen.rows).flat_map(row => columns.map(column => (row, column)))
  if is_write {
    fs.write_selection("f", chosen, List.filled(cells.size * @cell_size, u8(1)))
  } else {
    _ = fs.read_selection("f", chosen)
  }

  @account_for(fs, Set.of(cells).keys(), is_write)
}

// Checks a call that has just been made, given each of its cells once.
fn Auditor.account_for(
  edit self,
  fs: FileSystem,
  cells: [Cell],
  is_write: Bool,
  fetched: [Cell] = [],
) {
  for key, part in cells.group_by(cell => (cell.0 / @side, cell.1 / @side)) {
    if is_write and not @regions.has(key) {
      @regions[key] = RegionAudit { side: @side, tile_height: height_at(fs, part[0]) }
    }

    edit region = @regions.get(key) else continue
    @expected.add(region.request(part, is_write, fetched))
  }

  @check_counts(fs)
}

fn Auditor.check_counts(edit self, fs: FileSystem) {
  var moves = Transfers {}
  for _, edit region in @regions { moves.add(region.follow_moves(fs)) }
  @expected.add(moves)
  @reshape_transfers += moves.total()

  usage = fs.usage()
  expect Transfers { reads: usage.reads, writes: usage.writes } == @expected
  expect fs.reshaping("f") == Reshaping {
    begun: @regions.values().sum(region => region.reshapes),
    unfinished: @regions.count((_, region) => region.target is not none),
    transfers: @reshape_transfers,
  }
}

fn random_span(edit rng: random.Rng, longest: Int, within: Int) -> (Int, Int) {
  length = 1 + rng.below(min(longest, within))
  (rng.below(within - length + 1), length)
}

fn random_runs(edit rng: random.Rng, longest: Int, within: Int) -> List<Run> {
  List.filled_by(1 + rng.below(3), _ => {
    (first, count) = random_span(edit rng, longest, within)
    Run { first, count }
  })
}

// Each has a block size, a cell size, the cells in a tile, a height and width, and whether it
// grows.
table Sample    | block_size: Int | cell_size: Int | side: Int | size: (Int, Int) | grows: Bool {
  one_region    | 16              | 1              | 16        | (16, 16)         | false
  ragged_edges  | 100             | 12             | 8         | (19, 13)         | false
  growing       | 64              | 8              | 8         | (3, 5)           | true
  growing_strip | 64              | 2              | 32        | (36, 1)          | true
}

// Most of an audit's calls. The rest read and write rectangles.
type Calls = rectangles | selections | copies

// Returns how many reshapes there were.
fn audit(sample: Sample, seed: u32, calls: Calls) -> Int {
  var rng = random.new(seed), fs = FileSystem.new(sample.block_size), size = sample.size
  var auditor = Auditor { side: sample.side, cell_size: sample.cell_size }
  fs.create("f", size.0, size.1, sample.cell_size)
  for _ in 0..8 {
    (tallest, widest) = [(1, size.1), (size.0, 1), (2, size.1), (size.0, 2), size][rng.below(5)]
    for _ in 0..rng.below(60) {
      if calls is :selections and rng.below(4) > 0 {
        rows = random_runs(edit rng, tallest, size.0)
        chosen = Selection { rows, columns: random_runs(edit rng, widest, size.1) }
        auditor.select(edit fs, chosen, is_write: rng.below(4) == 0)
        continue
      }

      (row, height) = random_span(edit rng, tallest, size.0)
      (column, width) = random_span(edit rng, widest, size.1)
      rect = Rect { row, column, height, width }
      if calls is :copies and rng.below(4) > 0 {
        (down, across) = (rng.below(size.0 - height + 1), rng.below(size.1 - width + 1))
        auditor.copy(edit fs, rect, down, across)
        continue
      }

      auditor.request(edit fs, rect, is_write: rng.below(4) == 0)
    }

    if sample.grows {
      size = (size.0 + rng.below(4), size.1 + rng.below(4))
      fs.grow("f", size.0, size.1)
    }
  }

  fs.finish_reshaping("f")
  auditor.check_counts(fs)

  // Whatever the ledger believed, reshaping can't be most of the disk's work.
  expect 2 * auditor.reshape_transfers <= auditor.expected.total()
  auditor.regions.values().sum(region => region.reshapes)
}

test "every transfer is counted, and every reshape costs less than its requests would have saved" (
  seed: u32,
) {
  _ = audit(each(Sample.all), seed, each(Calls.rectangles, Calls.selections))
}

test "that goes for copies too, and none takes more transfers than a read and a write" (seed: u32) {
  _ = audit(each(Sample.all), seed, :copies)
}

test "the audit sees plenty of reshapes" {
  (sample, calls) = (each(Sample.all), each(Calls.all))
  expect [1, 2, 3, 4].sum(seed => audit(sample, u32(seed), calls)) >= 10
}
