// The cells that a selection has in one region, without their order or their repeats, and the tiles
// that hold them.
import ./geometry { Area, Bits, Line, Shape }
import ./terms/prices { is_filled, is_reached }

part terms/mesh
part proofs/mesh

// A region's rows `start..end`, or its columns. They may also be rows or columns of tiles.
pub data Span { start: Line, end: Line } where start < end

// The cells where some rows cross some columns. Each list is in order, and its spans don't touch.
pub data Mesh { rows: [Span], columns: [Span] }

pub fn crossing(rows: Span, columns: Span) -> Area {
  Area { top: rows.start, left: columns.start, bottom: rows.end, right: columns.end }
}

// Joins the spans that touch or overlap. They have to be in order of their starts.
pub fn joined(spans: [Span]) -> List<Span> {
  proved require every j in 0..spans.size {
    every i in 0..j { spans[i].start <= spans[j].start }
  }

  claim are_apart(result) and every line: Int { has_line(result, line) == has_line(spans, line) }

  var apart = List<Span>()
  for _n, span in spans {
    invariant if apart.last() is some(last) { _n > 0 and last.start <= spans[_n - 1].start }

    if apart.last() is some(last) and span.start <= last.end {
      apart[apart.size - 1] = Span { start: last.start, end: max(last.end, span.end) }
    } else {
      apart.push(span)
    }
  }

  apart
}

// The rows and columns of tiles that hold any of these cells, as areas that don't overlap.
pub fn Mesh.reached_tiles(self, shape: Shape) -> List<Area> {
  proved require @fits(shape.side())
  claim every tiles in result { shape.has_tiles(tiles) }
  claim every tile in 0..shape.side() {
    times_listed(result, shape, tile) == Int(is_reached(@areas(), shape, tile))
  }

  (rows, columns) = (touching(@rows, shape.row_bits), touching(@columns, shape.column_bits))
  proof tiles_are_within(self, shape, rows, columns)
  prove every tile in 0..shape.side() {
    times_listed(areas_of(rows, columns), shape, tile) == Int(is_reached(@areas(), shape, tile))
  } by {
    tile_is_listed_once(rows, columns, shape, tile)
    mesh_reaches_a_tile(self, shape, tile)
  }

  crossings(rows, columns)
}

// Likewise for the tiles that these cells fill completely.
pub fn Mesh.filled_tiles(self, shape: Shape) -> List<Area> {
  proved require @fits(shape.side())
  claim every tiles in result { shape.has_tiles(tiles) }
  claim every tile in 0..shape.side() {
    times_listed(result, shape, tile) == Int(is_filled(@areas(), shape, tile))
  }

  (rows, columns) = (covered_by(@rows, shape.row_bits), covered_by(@columns, shape.column_bits))
  proof tiles_are_within(self, shape, rows, columns)
  prove every tile in 0..shape.side() {
    times_listed(areas_of(rows, columns), shape, tile) == Int(is_filled(@areas(), shape, tile))
  } by {
    tile_is_listed_once(rows, columns, shape, tile)
    mesh_fills_a_tile(self, shape, tile)
  }

  crossings(rows, columns)
}

// With the lines cut into bands of 2^bits, these are the bands that hold any of the spans' lines.
fn touching(spans: [Span], bits: Bits) -> List<Span> {
  spec size = 1 << bits
  proved require are_apart(spans)
  claim are_apart(result)
  claim every band: Int { has_line(result, band) == meet(spans, band * size, size) }

  bands = spans.map(span => Span { start: span.start >> bits, end: ((span.end - 1) >> bits) + 1 })
  joined(bands)
}

// The same bands, one by one.
pub fn bands_of(spans: [Span], bits: Bits) -> List<Line> {
  spec size = 1 << bits
  proved require are_apart(spans)
  claim every band: Line { result.has(band) == meet(spans, band * size, size) }

  var bands = List<Line>()
  touched = touching(spans, bits)
  for _n, span in touched {
    for next in span.start..span.end {
      invariant every band: Line {
        bands.has(band) == (has_line(touched[.._n], band) or span.start <= band < next)
      }

      bands.push(next)
    }
  }

  bands
}

// The bands that they fill. Spans don't touch, so it never takes two to fill one.
fn covered_by(spans: [Span], bits: Bits) -> List<Span> {
  spec size = 1 << bits
  proved require are_apart(spans)
  claim are_apart(result)
  claim every band: Int { has_line(result, band) == hold(spans, band * size, size) }

  var bands = List<Span>()
  for _n, span in spans {
    invariant every band in bands { _n > 0 and band.end * size <= spans[_n - 1].end }

    (start, end) = ((span.start + (1 << bits) - 1) >> bits, span.end >> bits)
    if start < end { bands.push(Span { start, end }) }
  }

  bands
}

fn crossings(rows: [Span], columns: [Span]) -> List<Area> {
  claim result == areas_of(rows, columns)

  var areas = List<Area>()
  for _i, down in rows {
    invariant areas == areas_of(rows[.._i], columns)

    for across in columns { areas.push(crossing(down, across)) }
  }

  areas
}
