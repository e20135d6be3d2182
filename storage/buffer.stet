// Copies rectangles of cells between buffers that store them row by row.
import ./geometry { Area }

// How a buffer stores an area: the size of a cell, and the bytes from one row's start to the next.
pub data Pitch { cell_size: Size, row_size: Size }

// Where `part` starts in a buffer that starts with the first cell of `whole`.
pub fn Pitch.offset(self, whole: Area, part: Area) -> Size {
  (part.top - whole.top) * @row_size + (part.left - whole.left) * @cell_size
}

// The bytes from the start of an area's first cell to the end of its last.
pub fn Pitch.span(self, area: Area) -> Size {
  (area.height() - 1) * @row_size + area.width() * @cell_size
}

// What a buffer holds before it's read into.
pub type Contents = zeros | anything

// Sets as many rows and columns as `part` has to zeros. The buffer starts with its first cell.
pub fn clear_cells(edit to: [u8], pitch: Pitch, part: Area) {
  run = part.width() * pitch.cell_size
  if run == pitch.row_size {
    to[..part.height() * run].fill(0)
  } else {
    for row in 0..part.height() { to[row * pitch.row_size..][..run].fill(0) }
  }
}

// Copies as many rows and columns as `part` has. Both buffers start with its first cell.
pub inline fn copy_cells(
  edit to: [u8],
  to_pitch: Pitch,
  source: [u8],
  source_pitch: Pitch,
  part: Area,
) {
  run = part.width() * to_pitch.cell_size
  rows = part.height()
  to_step = to_pitch.row_size
  source_step = source_pitch.row_size
  if run == to_step and run == source_step {
    to[..rows * run].copy_from(source[..rows * run])
    return
  }

  copy_runs(edit to, to_step, source, source_step, rows, run)
}

// Copies `count` runs of bytes, which start the given steps apart.
//
// Going across the grain of a tile moves a few bytes at a time. A short run is copied as two pieces
// of a constant size, which may overlap, so it takes two loads and two stores in place of a call.
pub inline fn copy_runs(
  edit to: [u8],
  to_step: Size,
  source: [u8],
  source_step: Size,
  count: Size,
  run: Size,
) {
  with_piece_size(run, piece => {
    var to_at = 0, source_at = 0
    for _ in 0..count {
      edit target = to[to_at..to_at + run]
      from = source[source_at..source_at + run]
      if piece == 0 {
        target.copy_from(from)
      } else {
        target[..piece].copy_from(from[..piece])
        target[run - piece..].copy_from(from[run - piece..])
      }

      to_at += to_step
      source_at += source_step
    }
  })
}

inline fn with_piece_size(run: Size, work: fn(Size)) {
  match run {
    1..=2 => work(1)
    3..=4 => work(2)
    5..=8 => work(4)
    9..=16 => work(8)
    17..=32 => work(16)
    33..=64 => work(32)
    65..=128 => work(64)
    else => work(0)
  }
}
