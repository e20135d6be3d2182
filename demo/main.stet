// An actuary writes a projection one scenario at a time, and reads it back one year at a time.
// They then fetch the worst scenarios, all in one call.
import gridfs { FileSystem, Rect, Run, Selection }

const scenarios = 2048
const years = 100
const block_size = 4096
const cell_size = 8

// A fund of 1,000 that earns from 0 to 6 percent a year, depending on the scenario.
fn project(scenario: Int) -> List<u8> {
  growth = 1.0 + 0.06 * F64(scenario) / F64(scenarios)
  var cells = List<u8>()
  for year in 0..years { cells.put_le64((1000.0 * growth.powi(year)).bits()) }
  cells
}

fn funds(cells: [u8]) -> List<F64> { cells.load_le64s(bits => F64.from_bits(bits)) }

fn mean(cells: [u8]) -> F64 {
  values = funds(cells)
  values.sum() / F64(values.size)
}

// Ranks the scenarios by their last year, and fetches every year of the lowest 5%, worst first.
fn fetch_worst(edit fs: FileSystem) {
  last = funds(fs.read("fund", Rect { row: 0, column: years - 1, height: scenarios, width: 1 }))
  ranked = List.filled_by(scenarios, row => row).sorted_by(row => last[row])
  rows = ranked[..scenarios / 20].map(row => Run { first: row, count: 1 })

  before = transfers(fs)
  cells = fs.read_selection("fund", Selection { rows, columns: [Run { first: 0, count: years }] })
  ends = funds(cells).chunks(years).map(scenario => scenario[years - 1].to_fixed(0))
  Console.print("The worst {rows.size} scenarios end with {ends[0]} to {ends[ends.size - 1]}.")
  Console.print("Fetching them in one call took {transfers(fs) - before} transfers.")
}

fn transfers(fs: FileSystem) -> Int { fs.usage().reads + fs.usage().writes }

fn main() {
  var fs = FileSystem.new(block_size)
  fs.create("fund", height: scenarios, width: years, cell_size: cell_size)
  for row in 0..scenarios {
    fs.write("fund", Rect { row, column: 0, height: 1, width: years }, project(row))
  }

  written = fs.usage()
  Console.print("Wrote {scenarios} scenarios of {years} years, in {written.blocks} blocks.")
  Console.print("year  mean fund  block reads  tiles afterward")
  for year in 0..years {
    before = fs.usage()
    cells = fs.read("fund", Rect { row: 0, column: year, height: scenarios, width: 1 })
    if year > 5 and year < years - 1 { continue }

    tile = fs.tile_at("fund", 0, year) else panic("every cell was written")
    reads = fs.usage().reads - before.reads
    figures =
      "{year}".pad_start(4) + mean(cells).to_fixed(0).pad_start(11) + "{reads}".pad_start(13)
    Console.print("{figures}  {tile.rect.height} x {tile.rect.width}")
  }

  // In a flat file, each block has some of every year, so each year reads the whole file.
  flat = years * (scenarios * years * cell_size).ceil_div(block_size)
  total = transfers(fs) - written.reads - written.writes
  Console.print("Reading every year took {total} transfers, with the reshaping.")
  Console.print("A flat file would take {flat}.")
  fetch_worst(edit fs)
}
