import ./helpers {
  Corners, FlatRegion, RowBits, pitch_of, shape_of, side, whole_column, whole_region, whole_row,
  zeros,
}

data Trial { disk: Disk, store: Store, room: Room, layout: Layout }

fn Trial.new(row_bits: RowBits) -> Trial {
  var store = Store.new(1, side)
  room = store.new_room(1)
  Trial { disk: Disk.new(side), store, room, layout: Layout.new(shape_of(row_bits)) }
}

fn Trial.write(edit self, area: Area, cells: [u8]) {
  (reads, writes) = @layout.write(edit @disk, edit @store, edit @room, area, cells, pitch_of(area))
  @disk.count(reads, writes)
}

fn Trial.read(edit self, area: Area) -> List<u8> {
  var out = zeros(area)
  @disk.count(@layout.read(@store.bytes(@room), area, edit out, pitch_of(area)))
  out
}

test "a layout reads as a flat region does" (row_bits: RowBits, steps: List<(Corners, Corners)>) {
  var trial = Trial.new(row_bits), flat = FlatRegion {}
  for (written, wanted) in steps {
    trial.write(written.area(), flat.write_fresh(written.area()))
    expect trial.read(wanted.area()) == flat.read(wanted.area())
  }

  expect trial.read(whole_region) == flat.cells
  trial.layout.release(edit trial.disk, trial.room)
  expect trial.disk.blocks_in_use() == 0
}

test "only tiles that were written have blocks, and only those are read" {
  var trial = Trial.new(1)
  trial.write(whole_row(0), zeros(whole_row(0)))
  expect (trial.disk.blocks_in_use(), trial.disk.reads, trial.disk.writes) == (2, 0, 2)

  _ = trial.read(whole_column(0))
  expect (trial.disk.blocks_in_use(), trial.disk.reads, trial.disk.writes) == (2, 1, 2)
}

test "a write reads a tile first only if it leaves some of that tile's cells" {
  var trial = Trial.new(0)
  for _ in 0..2 { trial.write(whole_region, zeros(whole_region)) }
  expect (trial.disk.reads, trial.disk.writes) == (0, 16)

  trial.write(whole_column(3), zeros(whole_column(3)))
  expect (trial.disk.reads, trial.disk.writes) == (8, 24)
}
