const two_by_four = Shape { row_bits: 1, column_bits: 2 }

test "an area touches the tiles at its edges, and none beyond them" {
  aligned = Area { top: 2, left: 4, bottom: 4, right: 8 }
  expect two_by_four.touching(aligned) == Area { top: 1, left: 1, bottom: 2, right: 2 }
  expect two_by_four.cells_at(1, 1) == aligned

  larger = Area { top: 1, left: 3, bottom: 5, right: 9 }
  expect two_by_four.touching(larger) == Area { top: 0, left: 0, bottom: 3, right: 3 }
  expect two_by_four.covered_by(larger) == two_by_four.touching(aligned)
  expect two_by_four.covered_by(Area { ..aligned, left: 5, right: 9 }) is none
  expect larger.meets(aligned) and not aligned.meets(Area { ..aligned, left: 8, right: 9 })
  expect aligned.around(larger) == larger
}

test "in every shape, a region's cells fill its tiles exactly" {
  side_bits = each(0..=4)
  shape = tile_shape(side_bits, each(0..=side_bits))
  side = 1 << side_bits
  var places = List<(Int, Int)>()
  for row in 0..side {
    for column in 0..side {
      tile = shape.tile_number(row / shape.height(), column / shape.width())
      places.push((tile, shape.cell_number(row, column)))
    }
  }

  expect places.sorted() == List.filled_by(side * side, n => (n / side, n % side))
}

// The height and width of the tiles that a grid starts with, if a tile has 512 cells.
fn first_tile(height: Size, width: Size) -> (Int, Int) {
  shape = shapes_for(9, height, width).squarest(9)
  (shape.height(), shape.width())
}

test first_tile {
  10_000, 10_000 => (16, 32)
  10_000, 1      => (512, 1)
  10_000, 4      => (128, 4)
  10_000, 5      => (64, 8)
  1, 10_000      => (1, 512)
  2, 100         => (4, 128)
  3, 3           => (16, 32)
  0, 0           => (16, 32)
}
