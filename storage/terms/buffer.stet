// What the claims about buffers mean. Nothing here runs.
part of buffer

// Where a buffer has one byte of the cell at a row and column.
pub spec fn Pitch.offset(self, row: Int, column: Int, byte: Int) -> Int {
  opaque
  row * @row_size + column * @cell_size + byte
}

// The other way around: the row and column of the cell that a byte is in, and which byte of it that
// is.
pub spec fn Pitch.row_at(self, at: Int) -> Int {
  opaque
  at / max(@row_size, 1)
}

pub spec fn Pitch.column_at(self, at: Int) -> Int {
  opaque
  at % max(@row_size, 1) / @cell_size
}

pub spec fn Pitch.byte_at(self, at: Int) -> Int {
  opaque
  at % max(@row_size, 1) % @cell_size
}

// Whether a byte is in the first `height` rows and `width` columns.
pub spec fn Pitch.holds(self, height: Int, width: Int, at: Int) -> Bool {
  at >= 0 and @row_at(at) < height and @column_at(at) < width
}

pub spec fn Pitch.has_zeros(self, bytes: [u8], area: Area) -> Bool {
  every at in 0..bytes.size {
    bytes[at] == 0 or not @holds(area.height(), area.width(), at)
  }
}

// Whether a row has room for this many cells.
pub spec fn Pitch.fits(self, width: Int) -> Bool {
  opaque
  0 < width and width * @cell_size <= @row_size
}

// How a tile stores its cells.
pub spec fn tile_pitch(shape: Shape, cell_size: CellSize) -> Pitch {
  Pitch { cell_size, row_size: shape.width() * cell_size }
}

// Where one byte of a region's cell is within its tile.
pub spec fn place_in_tile(
  shape: Shape,
  cell_size: CellSize,
  row: Int,
  column: Int,
  byte: Int,
) -> Int {
  tile = shape.tile_of(row, column)
  tile_pitch(shape, cell_size).offset(row - shape.top_of(tile), column - shape.left_of(tile), byte)
}

// Whether a byte is in one of `count` runs, which start `step` apart.
pub spec fn is_in_runs(at: Int, step: Int, count: Int, run: Int) -> Bool {
  at >= 0 and step > 0 and at / step < count and at % step < run
}

// Whether `to` has the source's runs, and is as it was before everywhere else.
pub spec fn has_runs(
  to: [u8],
  before: [u8],
  to_step: Int,
  source: [u8],
  source_step: Int,
  count: Int,
  run: Int,
) -> Bool {
  to.size == before.size and every at in 0..to.size {
    if is_in_runs(at, to_step, count, run) {
      source.get(at / to_step * source_step + at % to_step) == to[at]
    } else {
      to[at] == before[at]
    }
  }
}
