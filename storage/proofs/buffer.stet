// Lemmas about where a buffer has each cell.
part of buffer

pub proof fn byte_has_a_cell(pitch: Pitch, at: Int) {
  about pitch.row_at(at)

  require 0 <= at, pitch.row_size > 0

  claim pitch.row_at(at) >= 0
    and pitch.column_at(at) >= 0
    and 0 <= pitch.byte_at(at) < pitch.cell_size
  claim pitch.offset(pitch.row_at(at), pitch.column_at(at), pitch.byte_at(at)) == at
}

pub proof fn cell_has_its_bytes(pitch: Pitch, width: Int, row: Int, column: Int, byte: Int) {
  spec at = pitch.offset(row, column, byte)

  require pitch.fits(width), 0 <= row, 0 <= column < width, 0 <= byte < pitch.cell_size

  claim at >= 0
    and pitch.row_at(at) == row
    and pitch.column_at(at) == column
    and pitch.byte_at(at) == byte
}

pub proof fn offsets_add(pitch: Pitch, top: Int, left: Int, row: Int, column: Int, byte: Int) {
  claim pitch.offset(top, left, 0) + pitch.offset(row - top, column - left, byte)
    == pitch.offset(row, column, byte)
}

pub proof fn narrower_fits(pitch: Pitch, width: Int, less: Int) {
  require pitch.fits(width), 0 < less <= width
  claim pitch.fits(less) and 0 < less * pitch.cell_size <= pitch.row_size
}

// A buffer that starts at a cell of a larger one has the same cells, counted from there.
pub proof fn part_has_same_cells(
  pitch: Pitch,
  top: Int,
  left: Int,
  height: Int,
  width: Int,
  at: Int,
) {
  spec within = at - pitch.offset(top, left, 0)
  spec (row, column, byte) = (pitch.row_at(at), pitch.column_at(at), pitch.byte_at(at))

  require pitch.fits(left + width), 0 <= top, 0 <= left, 0 < width, 0 <= at

  claim pitch.holds(height, width, within)
    == (top <= row < top + height and left <= column < left + width)
  claim if pitch.holds(height, width, within) {
    pitch.row_at(within) == row - top
      and pitch.column_at(within) == column - left
      and pitch.byte_at(within) == byte
  }

  narrower_fits(pitch, left + width, width)
  if pitch.holds(height, width, within) {
    cell_has_its_bytes(
      pitch,
      left + width,
      top + pitch.row_at(within),
      left + pitch.column_at(within),
      pitch.byte_at(within),
    )
  } else {
    if top <= row < top + height and left <= column < left + width {
      offsets_add(pitch, top, left, row, column, byte)
    }
  }
}

// Runs of whole cells are a rectangle of cells.
pub proof fn runs_are_cells(pitch: Pitch, source: Pitch, height: Int, width: Int, at: Int) {
  require pitch.fits(width), source.cell_size == pitch.cell_size, 0 <= at
  claim pitch.row_size > 0
  claim is_in_runs(at, pitch.row_size, height, width * pitch.cell_size)
    == pitch.holds(height, width, at)
  claim at / pitch.row_size * source.row_size + at % pitch.row_size
    == source.offset(pitch.row_at(at), pitch.column_at(at), pitch.byte_at(at))
}

pub proof fn tile_has_its_cells(shape: Shape, cell_size: CellSize, at: Int) {
  spec pitch = tile_pitch(shape, cell_size)
  claim pitch.fits(shape.width())
  claim pitch.holds(shape.height(), shape.width(), at) == (0 <= at < cell_size * shape.side())

  geometry.side_is_area(shape)
}

// Each byte of each cell has a place of its own in its tile.
pub proof fn place_is_in_tile(shape: Shape, cell_size: CellSize, row: Int, column: Int, byte: Int) {
  spec (pitch, tile) = (tile_pitch(shape, cell_size), shape.tile_of(row, column))
  spec at = place_in_tile(shape, cell_size, row, column, byte)

  require shape.has_cell(row, column), 0 <= byte < cell_size

  claim 0 <= at < cell_size * shape.side()
  claim pitch.row_at(at) == row - shape.top_of(tile)
    and pitch.column_at(at) == column - shape.left_of(tile)
    and pitch.byte_at(at) == byte

  tile_has_its_cells(shape, cell_size, at)
  cell_has_its_bytes(
    pitch,
    shape.width(),
    row - shape.top_of(tile),
    column - shape.left_of(tile),
    byte,
  )
}

// And each place in a tile is that of a cell.
pub proof fn place_has_a_cell(shape: Shape, cell_size: CellSize, tile: Int, at: Int) {
  spec pitch = tile_pitch(shape, cell_size)
  spec (row, column, byte) = (
    shape.top_of(tile) + pitch.row_at(at),
    shape.left_of(tile) + pitch.column_at(at),
    pitch.byte_at(at),
  )

  require 0 <= tile < shape.side(), 0 <= at < cell_size * shape.side()

  claim shape.has_cell(row, column)
    and shape.tile_has(tile, row, column)
    and shape.tile_of(row, column) == tile
    and 0 <= byte < cell_size
  claim place_in_tile(shape, cell_size, row, column, byte) == at

  tile_has_its_cells(shape, cell_size, at)
}

// A buffer with nothing between its rows.
pub proof fn packed_buffer_has_its_cells(pitch: Pitch, height: Int, width: Int, at: Int) {
  require width > 0, pitch.row_size == width * pitch.cell_size
  claim pitch.fits(width) and pitch.holds(height, width, at) == (0 <= at < height * pitch.row_size)
}
