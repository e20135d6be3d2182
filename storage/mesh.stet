// The cells that a selection has in one region, without their order or their repeats, and the tiles
// that hold them.
import ./geometry { Area, Bits, Line, Shape }

part terms/mesh

// A region's rows `start..end`, or its columns. They may also be rows or columns of tiles.
pub data Span { start: Line, end: Line } where start < end

// The cells where some rows cross some columns. Each list is in order, and its spans don't touch.
pub data Mesh { rows: [Span], columns: [Span] }

pub fn crossing(rows: Span, columns: Span) -> Area {
  Area { top: rows.start, left: columns.start, bottom: rows.end, right: columns.end }
}

// Joins the spans that touch or overlap. They have to be in order of their starts.
pub fn joined(spans: [Span]) -> List<Span> {
  var apart = List<Span>()
  for span in spans {
    if apart.last() is some(last) and span.start <= last.end {
      apart[apart.size - 1] = Span { start: last.start, end: max(last.end, span.end) }
    } else {
      apart.push(span)
    }
  }

  apart
}

// The rows and columns of tiles that hold any of these cells, as areas that don't overlap.
pub fn Mesh.reached_tiles(self, shape: Shape) -> List<Area> {
  crossings(touching(@rows, shape.row_bits), touching(@columns, shape.column_bits))
}

// Likewise for the tiles that these cells fill completely.
pub fn Mesh.filled_tiles(self, shape: Shape) -> List<Area> {
  crossings(covered_by(@rows, shape.row_bits), covered_by(@columns, shape.column_bits))
}

// With the lines cut into bands of 2^bits, these are the bands that hold any of the spans' lines.
fn touching(spans: [Span], bits: Bits) -> List<Span> {
  joined(spans.map(span => Span { start: span.start >> bits, end: ((span.end - 1) >> bits) + 1 }))
}

// The same bands, one by one.
pub fn bands_of(spans: [Span], bits: Bits) -> List<Line> {
  var bands = List<Line>()
  for span in touching(spans, bits) {
    for band in span.start..span.end { bands.push(band) }
  }

  bands
}

// The bands that they fill. Spans don't touch, so it never takes two to fill one.
fn covered_by(spans: [Span], bits: Bits) -> List<Span> {
  var bands = List<Span>()
  for span in spans {
    (start, end) = ((span.start + (1 << bits) - 1) >> bits, span.end >> bits)
    if start < end { bands.push(Span { start, end }) }
  }

  bands
}

fn crossings(rows: [Span], columns: [Span]) -> List<Area> {
  var areas = List<Area>()
  for down in rows {
    for across in columns { areas.push(crossing(down, across)) }
  }

  areas
}
