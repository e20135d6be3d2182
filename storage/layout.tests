import ./helpers {
  Corners, FlatRegion, RowBits, pitch_of, shape_of, side, whole_column, whole_region, whole_row,
  zeros,
}

fn Layout.cells(self, edit disk: Disk, area: Area) -> List<u8> {
  var out = zeros(area)
  @read(edit disk, area, edit out, pitch_of(area))
  out
}

test "a layout reads as a flat region does" (row_bits: RowBits, steps: List<(Corners, Corners)>) {
  var disk = Disk.new(side), layout = Layout.new(shape_of(row_bits)), flat = FlatRegion {}
  for (written, wanted) in steps {
    area = written.area()
    layout.write(edit disk, area, flat.write_fresh(area), pitch_of(area))
    expect layout.cells(edit disk, wanted.area()) == flat.read(wanted.area())
  }

  expect layout.cells(edit disk, whole_region) == flat.cells
  layout.release(edit disk)
  expect disk.blocks_in_use() == 0
}

test "only tiles that were written have blocks, and only those are read" {
  var disk = Disk.new(side), layout = Layout.new(shape_of(1))
  layout.write(edit disk, whole_row(0), zeros(whole_row(0)), pitch_of(whole_row(0)))
  expect (disk.blocks_in_use(), disk.reads, disk.writes) == (2, 0, 2)

  _ = layout.cells(edit disk, whole_column(0))
  expect (disk.blocks_in_use(), disk.reads, disk.writes) == (2, 1, 2)
}

test "a write reads a tile first only if it leaves some of that tile's cells" {
  var disk = Disk.new(side), layout = Layout.new(shape_of(0))
  for _ in 0..2 {
    layout.write(edit disk, whole_region, zeros(whole_region), pitch_of(whole_region))
  }

  expect (disk.reads, disk.writes) == (0, 16)

  layout.write(edit disk, whole_column(3), zeros(whole_column(3)), pitch_of(whole_column(3)))
  expect (disk.reads, disk.writes) == (8, 24)
}
