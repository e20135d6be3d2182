// Copies rectangles of cells between buffers that store them row by row.
import ./geometry { Area, Shape }

// How a buffer stores an area: the size of a cell, and the bytes from one row's start to the next.
pub data Pitch { cell_size: Size, row_size: Size }

// Where `part` starts in a buffer that starts with the first cell of `whole`.
pub fn Pitch.offset(self, whole: Area, part: Area) -> Size {
  (part.top - whole.top) * @row_size + (part.left - whole.left) * @cell_size
}

// The bytes from the start of an area's first cell to the end of its last.
pub fn Pitch.span(self, area: Area) -> Size {
  (area.height() - 1) * @row_size + area.width() * @cell_size
}

// Copies as many rows and columns as `part` has. Both buffers start with its first cell.
pub inline fn copy_cells(
  edit to: [u8],
  to_pitch: Pitch,
  source: [u8],
  source_pitch: Pitch,
  part: Area,
) {
  run = part.width() * to_pitch.cell_size
  rows = part.height()
  to_step = to_pitch.row_size
  source_step = source_pitch.row_size
  if run == to_step and run == source_step {
    to[..rows * run].copy_from(source[..rows * run])
    return
  }

  specialize(run, size => copy_runs(edit to, to_step, source, source_step, rows, size))
}

// Copies pieces of one shape, which start `spacing` apart in the source, to the offsets in
// `places`.
pub fn scatter_pieces(
  edit to: [u8],
  to_pitch: Pitch,
  places: [Size],
  source: [u8],
  source_pitch: Pitch,
  spacing: Size,
  piece: Shape,
) {
  rows = piece.height()
  specialize(piece.width() * to_pitch.cell_size, size => {
    var at = 0
    if rows == 1 {
      for place in places {
        to[place..place + size].copy_from(source[at..at + size])
        at += spacing
      }
    } else {
      for place in places {
        copy_runs(
          edit to[place..],
          to_pitch.row_size,
          source[at..],
          source_pitch.row_size,
          rows,
          size,
        )
        at += spacing
      }
    }
  })
}

// Going across the grain of a tile moves a cell at a time. With a constant size, each of those is a
// load and a store, in place of a call.
inline fn specialize(size: Size, work: fn(Size)) {
  match size {
    1 => work(1)
    2 => work(2)
    4 => work(4)
    8 => work(8)
    16 => work(16)
    else => work(size)
  }
}

inline fn copy_runs(
  edit to: [u8],
  to_step: Size,
  source: [u8],
  source_step: Size,
  rows: Size,
  run: Size,
) {
  var to_at = 0, source_at = 0
  for _ in 0..rows {
    to[to_at..to_at + run].copy_from(source[source_at..source_at + run])
    to_at += to_step
    source_at += source_step
  }
}
