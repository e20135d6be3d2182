// What the tests of a single region share. Their regions are 8 by 8, and a cell is one byte.
import ./buffer { Pitch }
import ./geometry { Area, Shape, tile_shape }
import ./mesh { Span, joined }

pub const side = 8
pub const whole_region = Area { top: 0, left: 0, bottom: side, right: side }

pub type RowBits = Int where 0 <= it <= 3
pub type Line = Int where 0 <= it < side

pub fn shape_of(row_bits: RowBits) -> Shape { tile_shape(3, row_bits) }

// Two opposite corners, in either order.
pub data Corners { rows: (Line, Line), columns: (Line, Line) }

pub fn Corners.area(self) -> Area {
  Area {
    top: min(@rows.0, @rows.1),
    left: min(@columns.0, @columns.1),
    bottom: max(@rows.0, @rows.1) + 1,
    right: max(@columns.0, @columns.1) + 1,
  }
}

// A span's first and last lines, in either order.
pub type Ends = (Line, Line)

pub fn spans_of(ends: [Ends]) -> List<Span> {
  spans = ends.map(((a, b)) => Span { start: min(a, b), end: max(a, b) + 1 })
  joined(spans.sorted_by(span => span.start))
}

pub fn whole_row(row: Line) -> Area { Area { top: row, left: 0, bottom: row + 1, right: side } }

pub fn whole_column(column: Line) -> Area {
  Area { top: 0, left: column, bottom: side, right: column + 1 }
}

pub fn pitch_of(area: Area) -> Pitch { Pitch { cell_size: 1, row_size: area.width() } }

pub fn zeros(area: Area) -> List<u8> { List.filled(area.height() * area.width(), u8(0)) }

// The plain version of a region.
pub data FlatRegion { cells: List<u8> = List.filled(side * side, u8(0)), stamp: u8 = 0 }

// Writes values that differ from their neighbors and from recent ones, and returns them.
pub fn FlatRegion.write_fresh(edit self, area: Area) -> List<u8> {
  for row in area.top..area.bottom {
    for column in area.left..area.right {
      @stamp = @stamp % 251 + 1
      @cells[row * side + column] = @stamp
    }
  }

  @read(area)
}

pub fn FlatRegion.read(self, area: Area) -> List<u8> {
  var cells = List<u8>()
  for row in area.top..area.bottom {
    for column in area.left..area.right { cells.push(@cells[row * side + column]) }
  }

  cells
}
