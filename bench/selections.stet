// Large selections, with every cell checked. What each cost in transfers goes to standard output,
// and the times go to the log.
import gridfs { FileSystem, Rect, Run, Selection }
import random
import ./helpers { spaced, timed }

// Each pass writes other values, and no two cells of a file are the same.
fn cells_of(chosen: Selection, pass: u32) -> List<u8> {
  var cells = List<u8>()
  for rows in chosen.rows {
    for row in rows.first..rows.first + rows.count {
      for columns in chosen.columns {
        for column in columns.first..columns.first + columns.count {
          cells.put_le64(u64(row) *% 1_000_000_007 +% u64(column) *% 16 +% u64(pass))
        }
      }
    }
  }

  cells
}

fn write(edit fs: FileSystem, title: Str, chosen: Selection, pass: u32) {
  cells = cells_of(chosen, pass)
  timed(edit fs, "write {title}", (edit own) => own.write_selection("f", chosen, cells))
}

fn read(edit fs: FileSystem, title: Str, chosen: Selection, pass: u32) {
  var cells = List<u8>()
  timed(edit fs, "read {title}", (edit own) => { cells = own.read_selection("f", chosen) })
  if cells != cells_of(chosen, pass) { panic("a selection has the last values written") }
}

fn projection() {
  (scenarios, months) = (100_000, 1200)
  (all_rows, all_columns) = (Run { first: 0, count: scenarios }, Run { first: 0, count: months })
  var fs = FileSystem.new(), rng = random.new(1), ranked = spaced(scenarios, 1)
  rng.shuffle(edit ranked)
  fs.create("f", scenarios, months, cell_size: 8)
  write(edit fs, "every scenario, shuffled", Selection { rows: ranked, columns: [all_columns] }, 1)
  read(edit fs, "every twelfth month", Selection { rows: [all_rows], columns: spaced(100, 12) }, 1)

  worst = Selection { rows: ranked[..5000], columns: [all_columns] }
  read(edit fs, "5,000 scenarios", worst, 1)
  read(edit fs, "5,000 scenarios by 600 months", Selection { ..worst, columns: spaced(600, 2) }, 1)
  write(edit fs, "5,000 scenarios", worst, 2)
  read(edit fs, "them back", worst, 2)
}

fn scattered(title: Str, block_size: Size, count: Size, step: Size) {
  var fs = FileSystem.new(block_size)
  fs.create("f", 1 << 56, 1 << 56, cell_size: 8)
  chosen = Selection { rows: spaced(count, step), columns: spaced(count, step) }
  write(edit fs, title, chosen, 1)
  read(edit fs, title, chosen, 1)
}

fn main() {
  projection()
  scattered("3,000 by 3,000 alternate lines", 4096, 3000, 2)
  scattered("the same in blocks of 1 MiB", 1 << 20, 3000, 2)
  scattered("200 by 200 distant lines", 4096, 200, 1 << 48)
}
