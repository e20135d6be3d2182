// Large copies, with every cell checked. What each cost in transfers goes to standard output, and
// the times go to the log.
import gridfs { FileSystem, Rect }
import ./helpers { timed }

const scenarios = 100_000
const months = 1200

// A scenario's months from `first` on. No two cells of the base projection are the same.
fn base_cells(scenario: Size, first: Size) -> List<u8> {
  var cells = List<u8>()
  for month in first..months { cells.put_le64(u64(scenario * months + month)) }
  cells
}

fn scenario_at(row: Size) -> Rect { Rect { row, column: 0, height: 1, width: months } }

fn main() {
  whole = Rect { row: 0, column: 0, height: scenarios, width: months }
  var fs = FileSystem.new()
  for name in ["base", "stress"] { fs.create(name, scenarios, months, cell_size: 8) }
  for row in 0..scenarios { fs.write("base", scenario_at(row), base_cells(row, 0)) }

  timed(edit fs, "copy the projection", (edit own) => own.copy("base", whole, "stress", 0, 0))
  later = Rect { ..whole, column: 12, width: months - 12 }
  timed(edit fs, "roll it forward a year", (edit own) => own.copy("stress", later, "stress", 0, 0))
  timed(edit fs, "start each odd scenario from the one before", (edit own) => {
    for row in 0..scenarios by 2 { own.copy("stress", scenario_at(row), "stress", row + 1, 0) }
  })

  for row in 0..scenarios {
    even = row - row % 2
    if fs.read("stress", scenario_at(row)) != base_cells(even, 12) + base_cells(even, months - 12) {
      panic("a copy has what its source had")
    }

    if fs.read("base", scenario_at(row)) != base_cells(row, 0) { panic("a source doesn't change") }
  }
}
