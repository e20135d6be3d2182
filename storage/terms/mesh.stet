// What the claims about meshes mean. Nothing here runs.
part of mesh

pub spec fn Span.has(self, line: Int) -> Bool { @start <= line < @end }

pub spec fn has_line(spans: [Span], line: Int) -> Bool {
  any span in spans { span.has(line) }
}

// Whether they're in order, with a gap after each.
pub spec fn are_apart(spans: [Span]) -> Bool {
  every j in 0..spans.size {
    every i in 0..j { spans[i].end < spans[j].start }
  }
}

pub spec fn are_within(spans: [Span], end: Int) -> Bool {
  every span in spans { span.end <= end }
}

// Whether they have any of the `size` lines from `start` on.
pub spec fn meet(spans: [Span], start: Int, size: Int) -> Bool {
  any span in spans { span.start < start + size and start < span.end }
}

// Whether one of them has all of those lines.
spec fn hold(spans: [Span], start: Int, size: Int) -> Bool {
  any span in spans { span.start <= start and start + size <= span.end }
}

// Where each of some rows crosses each of some columns, row by row.
pub spec fn areas_of(rows: [Span], columns: [Span]) -> [Area] {
  last = rows.last() else return []
  areas_of(rows[..rows.size - 1], columns) + columns.map(across => crossing(last, across))
}

pub spec fn Mesh.areas(self) -> [Area] { areas_of(@rows, @columns) }

pub spec fn Mesh.has(self, row: Int, column: Int) -> Bool {
  has_line(@rows, row) and has_line(@columns, column)
}

// Whether it's a sound mesh for a region with this many rows and columns.
pub spec fn Mesh.fits(self, side: Int) -> Bool {
  are_apart(@rows)
    and are_apart(@columns)
    and are_within(@rows, side)
    and are_within(@columns, side)
}

// How many of some areas of tiles have this tile.
pub spec fn times_listed(areas: [Area], shape: Shape, tile: Int) -> Int {
  areas.count(tiles => shape.is_in(tiles, tile))
}
