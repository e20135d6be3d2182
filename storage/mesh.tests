import ./helpers { Ends, RowBits, shape_of, side, spans_of }

fn lines_in(spans: [Span]) -> List<Int> {
  spans.flat_map(span => List.filled_by(span.end - span.start, n => span.start + n))
}

// Each tile's row and column, as often as the areas have it.
fn tiles_in(areas: [Area]) -> List<(Int, Int)> {
  var tiles = List<(Int, Int)>()
  for area in areas {
    for row in area.top..area.bottom {
      for column in area.left..area.right { tiles.push((row, column)) }
    }
  }

  tiles.sorted()
}

test "spans are joined if they touch, overlap or lie inside one another" {
  spans = [(0, 2), (2, 3), (4, 9), (5, 6), (8, 10), (11, 12)]
  expect joined(spans.map(((start, end)) => Span { start, end }))
      .map(span => (span.start, span.end))
    == [(0, 3), (4, 10), (11, 12)]
}

test "a mesh finds each tile that it reaches once, and each that it fills" (
  row_bits: RowBits,
  rows: List<Ends>,
  columns: List<Ends>,
) {
  (down, across) = (spans_of(rows.first_items(3)), spans_of(columns.first_items(3)))
  (shape, mesh) = (shape_of(row_bits), Mesh { rows: down, columns: across })
  var cells_in = Map<(Int, Int), Int>()
  for row in lines_in(down) {
    for column in lines_in(across) {
      cells_in.increment((row / shape.height(), column / shape.width()))
    }
  }

  expect tiles_in(mesh.reached_tiles(shape)) == cells_in.keys().sorted()
  expect tiles_in(mesh.filled_tiles(shape))
    == cells_in.keys().filter(tile => cells_in[tile] == side).sorted()
}
