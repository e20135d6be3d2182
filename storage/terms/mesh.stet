// What the claims about meshes mean. Nothing here runs.
part of mesh

// Where each of some rows crosses each of some columns, row by row.
pub spec fn areas_of(rows: [Span], columns: [Span]) -> [Area] {
  last = rows.last() else return []
  areas_of(rows[..rows.size - 1], columns) + columns.map(across => crossing(last, across))
}

pub spec fn Mesh.areas(self) -> [Area] { areas_of(@rows, @columns) }
