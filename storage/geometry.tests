const two_by_four = Shape { row_bits: 1, column_bits: 2 }

test "an area touches the tiles at its edges, and none beyond them" {
  aligned = Area { top: 2, left: 4, bottom: 4, right: 8 }
  expect two_by_four.touching(aligned) == Area { top: 1, left: 1, bottom: 2, right: 2 }
  expect two_by_four.cells_at(1, 1) == aligned

  larger = Area { top: 1, left: 3, bottom: 5, right: 9 }
  expect two_by_four.touching(larger) == Area { top: 0, left: 0, bottom: 3, right: 3 }
  expect larger.overlap(aligned) == aligned
}

test "in every shape, a region's cells fill its tiles exactly" {
  side_bits = each(0..=4)
  shape = tile_shape(side_bits, each(0..=side_bits))
  side = 1 << side_bits
  var places = List<(Int, Int)>()
  for row in 0..side {
    for column in 0..side {
      tile = shape.tile_number(row / shape.height(), column / shape.width())
      places.push((tile, shape.cell_number(row, column)))
    }
  }

  expect places.sorted() == List.filled_by(side * side, n => (n / side, n % side))
}
