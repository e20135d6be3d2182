// Audits every reshape from outside. The auditor works out costs cell by cell, from its own list of
// what was written, and compares them with the transfers that the disk counted.
import gridfs { FileSystem, Rect, Reshaping }
import random

// The file is one region, and a tile has `side` cells.
const side = 16
const tile_heights = [1, 2, 4, 8, 16]

data Auditor {
  written: Set<(Int, Int)> = Set(),
  tile_height: Int = 4,
  // What each request since the last reshape would have cost, for each of `tile_heights`.
  costs: List<Map<Int, Int>> = [],
  transfers_audited: Int = 0,
}

fn tile_of(cell: (Int, Int), height: Int) -> (Int, Int) {
  (cell.0 / height, cell.1 / (side / height))
}

fn progress(fs: FileSystem) -> Reshaping { fs.reshaping("f") else panic("the file exists") }

fn Auditor.cost(self, cells: [(Int, Int)], is_write: Bool, height: Int) -> Int {
  stored = Set.of(@written.map(cell => tile_of(cell, height)))
  var cells_in_tile = Map<(Int, Int), Int>(), cost = 0
  for cell in cells { cells_in_tile.increment(tile_of(cell, height)) }
  for tile, count in cells_in_tile {
    needs_read = stored.has(tile) and not (is_write and count == side)
    cost += Int(needs_read) + Int(is_write)
  }

  cost
}

// The most that a run of the latest requests would have saved in tiles of another height.
fn Auditor.best_saving(self, height: Int) -> Int {
  var saving = 0, best = 0
  for cost in reverse @costs {
    saving += cost[@tile_height] - cost[height]
    best = max(best, saving)
  }

  best
}

fn Auditor.request(edit self, edit fs: FileSystem, rect: Rect, is_write: Bool) {
  cells = List.filled_by(
    rect.height * rect.width,
    n => (rect.row + n / rect.width, rect.column + n % rect.width),
  )
  costs = Map.of(tile_heights, height => (height, @cost(cells, is_write, height)))
  (usage, before) = (fs.usage(), progress(fs))

  if is_write {
    fs.write("f", rect, List.filled(cells.size, u8(1)))
    @written.extend(cells)
  } else {
    _ = fs.read("f", rect)
  }

  after = progress(fs)
  if before.unfinished == 0 {
    counted = fs.usage().reads + fs.usage().writes - usage.reads - usage.writes
    expect counted == costs[@tile_height] + after.transfers - before.transfers
    @costs.push(costs)
  }

  // A reshape is judged once it's over, by all that it really cost.
  if after.unfinished == 0 and after.transfers > @transfers_audited {
    (row, column) = @written.keys()[0]
    new_height = (fs.tile_at("f", row, column) else panic("it was written")).rect.height
    expect @best_saving(new_height) > after.transfers - @transfers_audited
    self = Auditor {
      written: @written,
      tile_height: new_height,
      transfers_audited: after.transfers,
    }
  }
}

fn random_span(edit rng: random.Rng, longest: Int) -> (Int, Int) {
  length = 1 + rng.below(longest)
  (rng.below(side - length + 1), length)
}

// Returns how many reshapes there were.
fn audit(seed: u32) -> Int {
  var rng = random.new(seed), fs = FileSystem.new(block_size: side), auditor = Auditor {}
  fs.create("f", side, side, cell_size: 1)
  for _ in 0..8 {
    (tallest, widest) = [(1, side), (side, 1), (2, side), (side, 2), (side, side)][rng.below(5)]
    for _ in 0..rng.below(60) {
      (row, height) = random_span(edit rng, tallest)
      (column, width) = random_span(edit rng, widest)
      auditor.request(edit fs, Rect { row, column, height, width }, is_write: rng.below(4) == 0)
    }
  }

  // Whatever the ledger believed, reshaping can't be most of the disk's work.
  fs.finish_reshaping("f")
  reshaping = progress(fs)
  expect 2 * reshaping.transfers <= fs.usage().reads + fs.usage().writes
  reshaping.begun
}

test "every reshape costs less than its requests would have saved" (seed: u32) { _ = audit(seed) }

test "the audit sees plenty of reshapes" { expect audit(1) + audit(2) + audit(3) + audit(4) >= 10 }
