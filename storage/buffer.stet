// Copies rectangles of cells between buffers that store them row by row.
import ./geometry { Area }

// How a buffer stores an area: the size of a cell, and the bytes from one row's start to the next.
pub data Pitch { cell_size: Size, row_size: Size }

// Where `part` starts in a buffer that starts with the first cell of `whole`.
pub fn Pitch.offset(self, whole: Area, part: Area) -> Size {
  (part.top - whole.top) * @row_size + (part.left - whole.left) * @cell_size
}

// Copies as many rows and columns as `part` has. Both buffers start with its first cell.
pub inline fn copy_cells(
  edit to: [u8],
  to_pitch: Pitch,
  source: [u8],
  source_pitch: Pitch,
  part: Area,
) {
  run = part.width() * to_pitch.cell_size
  rows = part.height()
  to_step = to_pitch.row_size
  source_step = source_pitch.row_size
  if run == to_step and run == source_step {
    to[..rows * run].copy_from(source[..rows * run])
    return
  }

  // Reading across the grain of a tile moves a cell at a time. With a constant size, each of those
  // is a load and a store, in place of a call.
  match run {
    1 => copy_runs(edit to, to_step, source, source_step, rows, 1)
    2 => copy_runs(edit to, to_step, source, source_step, rows, 2)
    4 => copy_runs(edit to, to_step, source, source_step, rows, 4)
    8 => copy_runs(edit to, to_step, source, source_step, rows, 8)
    16 => copy_runs(edit to, to_step, source, source_step, rows, 16)
    else => copy_runs(edit to, to_step, source, source_step, rows, run)
  }
}

inline fn copy_runs(
  edit to: [u8],
  to_step: Size,
  source: [u8],
  source_step: Size,
  rows: Size,
  run: Size,
) {
  var to_at = 0, source_at = 0
  for _ in 0..rows {
    to[to_at..to_at + run].copy_from(source[source_at..source_at + run])
    to_at += to_step
    source_at += source_step
  }
}
