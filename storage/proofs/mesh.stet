// Why a mesh's tiles can be found from its rows and its columns separately.
part of mesh

// Spans with gaps between them have all of some lines only if one of them does.
proof fn one_span_holds_all(spans: [Span], start: Int, size: Int) {
  require are_apart(spans), size > 0
  claim hold(spans, start, size) == every line in start..start + size { has_line(spans, line) }

  if spans.find_where(span => span.has(start)) is some(n) {
    prove not has_line(spans, spans[n].end)
  }
}

pub proof fn areas_have_the_cells(rows: [Span], columns: [Span], row: Int, column: Int) {
  claim (any area in areas_of(rows, columns) { area.has(row, column) })
    == (has_line(rows, row) and has_line(columns, column))
}

proof fn areas_meet_the_cells(
  rows: [Span],
  columns: [Span],
  top: Int,
  left: Int,
  height: Int,
  width: Int,
) {
  decreases rows.size
  claim (any area in areas_of(rows, columns) {
    area.top < top + height and top < area.bottom and area.left < left + width and left < area.right
  }) == (meet(rows, top, height) and meet(columns, left, width))

  if rows.size > 0 {
    areas_meet_the_cells(rows[..rows.size - 1], columns, top, left, height, width)
  }
}

proof fn areas_have_a_cell_once(rows: [Span], columns: [Span], row: Int, column: Int) {
  require are_apart(rows), are_apart(columns)
  decreases rows.size
  claim areas_of(rows, columns).count(area => area.has(row, column))
    == Int(has_line(rows, row) and has_line(columns, column))

  if rows.last() is some(last) {
    areas_have_a_cell_once(rows[..rows.size - 1], columns, row, column)
  }
}

proof fn tile_is_listed_once(rows: [Span], columns: [Span], shape: Shape, tile: Int) {
  spec (row, column) = (tile / shape.height(), tile % shape.height())

  require are_apart(rows), are_apart(columns)

  claim times_listed(areas_of(rows, columns), shape, tile)
    == Int(has_line(rows, row) and has_line(columns, column))
  claim shape.top_of(tile) == row * shape.height() and shape.left_of(tile) == column * shape.width()

  areas_have_a_cell_once(rows, columns, row, column)
  count_same(
    areas_of(rows, columns),
    area => area.has(row, column),
    tiles => shape.is_in(tiles, tile),
  )
}

pub proof fn mesh_reaches_a_tile(mesh: Mesh, shape: Shape, tile: Int) {
  spec (top, left) = (shape.top_of(tile), shape.left_of(tile))
  claim is_reached(mesh.areas(), shape, tile)
    == (meet(mesh.rows, top, shape.height()) and meet(mesh.columns, left, shape.width()))

  areas_meet_the_cells(mesh.rows, mesh.columns, top, left, shape.height(), shape.width())
}

proof fn mesh_fills_a_tile(mesh: Mesh, shape: Shape, tile: Int) {
  spec (top, left) = (shape.top_of(tile), shape.left_of(tile))

  require are_apart(mesh.rows), are_apart(mesh.columns)

  claim is_filled(mesh.areas(), shape, tile)
    == (hold(mesh.rows, top, shape.height()) and hold(mesh.columns, left, shape.width()))

  one_span_holds_all(mesh.rows, top, shape.height())
  prove every row in top..top + shape.height() {
    every column in left..left + shape.width() {
      (any area in mesh.areas() { area.has(row, column) }) == mesh.has(row, column)
    }
  } by {
    areas_have_the_cells(mesh.rows, mesh.columns, row, column)
  }
}

proof fn bands_are_within(bands: [Span], spans: [Span], size: Int, count: Int) {
  require size > 0, are_within(spans, size * count)
  require every band: Int { meet(spans, band * size, size) or not has_line(bands, band) }
  claim are_within(bands, count)

  prove every span in bands { span.end <= count } by { prove has_line(bands, span.end - 1) }
}

proof fn tiles_are_within(mesh: Mesh, shape: Shape, rows: [Span], columns: [Span]) {
  spec (height, width) = (shape.height(), shape.width())

  require mesh.fits(shape.side())
  require every band: Int {
    meet(mesh.rows, band * height, height) or not has_line(rows, band)
  }

  require every band: Int {
    meet(mesh.columns, band * width, width) or not has_line(columns, band)
  }

  claim every tiles in areas_of(rows, columns) { shape.has_tiles(tiles) }

  bands_are_within(rows, mesh.rows, height, width)
  bands_are_within(columns, mesh.columns, width, height)
}

// Where no tile is in two areas, their counts add up.
pub proof fn listed_tiles_add_up(areas: [Area], shape: Shape, test: fn(Int) -> Bool) {
  require every tile in 0..shape.side() { times_listed(areas, shape, tile) <= 1 }
  decreases areas.size
  claim areas.sum(tiles => shape.tiles().count(tile => shape.is_in(tiles, tile) and test(tile)))
    == shape.tiles().count(tile => times_listed(areas, shape, tile) == 1 and test(tile))

  if areas.last() is some(last) {
    spec rest = areas[..areas.size - 1]

    listed_tiles_add_up(rest, shape, test)
    prices.counts_add(
      shape.tiles(),
      tile => times_listed(rest, shape, tile) == 1 and test(tile),
      tile => shape.is_in(last, tile) and test(tile),
      tile => times_listed(areas, shape, tile) == 1 and test(tile),
    )
  }
}
