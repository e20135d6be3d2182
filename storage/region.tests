import ./helpers {
  Corners, FlatRegion, RowBits, pitch_of, shape_of, side, whole_region, whole_row, zeros,
}

// A region beside its plain version.
data Trial { disk: Disk, store: Store, region: Region, flat: FlatRegion = FlatRegion {} }

fn Trial.new(row_bits: RowBits) -> Trial {
  var store = Store.new(1, side)
  region = Region.new(shape_of(row_bits), store.new_room(1))
  Trial { disk: Disk.new(side), store, region }
}

fn Trial.write(edit self, area: Area) {
  @region.write(edit @disk, edit @store, area, @flat.write_fresh(area), pitch_of(area))
}

fn Trial.check_read(edit self, area: Area) {
  var out = zeros(area).map(_ => u8(0xff))
  @region.prepare_read(edit @store, area, pitch_of(area))
  _ = @region.read(@store, area, edit out, pitch_of(area), :anything)
  expect out == @flat.read(area)
}

type Step = write(Corners) | read(Corners) | advance

test "a reshape keeps every cell at every step, and costs what was predicted" (
  first: Corners,
  second: Corners,
  midway: List<Step>,
) {
  (start, target) = (each(0..=3), shape_of(each(0..=3)))
  var trial = Trial.new(start)
  trial.write(first.area())
  trial.write(second.area())

  predicted = trial.region.footprint.reshape_cost(shape_of(start), target)
  trial.region.begin_reshape(target)
  for step in midway {
    match step {
      :write(corners) => trial.write(corners.area())
      :read(corners) => trial.check_read(corners.area())
      :advance => trial.region.advance(edit trial.disk, edit trial.store)
    }

    trial.check_read(whole_region)
  }

  trial.region.finish_reshaping(edit trial.disk, edit trial.store)
  trial.check_read(whole_region)
  expect trial.region.reshape_transfers == predicted

  // The plain version never writes a 0, so its other cells are the ones that were written.
  var written_tiles = Set<(Int, Int)>()
  for at, cell in trial.flat.cells {
    if cell != 0 {
      written_tiles.add((at / side / target.height(), at % side / target.width()))
    }
  }

  expect trial.disk.blocks_in_use() == written_tiles.size
}

test "a copy's write doesn't read its source's tiles, even as it moves their patch" {
  var trial = Trial.new(0)
  trial.write(whole_region)
  trial.region.begin_reshape(shape_of(1))

  // The new tiles are 2 by 4, so row 1 has two of them, and the source is in one.
  (area, fetched) = (whole_row(1), Area { top: 0, left: 0, bottom: 1, right: 4 })
  cells = trial.flat.write_fresh(area)
  trial.region.write(edit trial.disk, edit trial.store, area, cells, pitch_of(area), fetched)
  expect trial.region.reshape_transfers == 2 + 2
  expect (trial.disk.reads, trial.disk.writes) == (2 + 1, 8 + 2 + 2)
  trial.check_read(whole_region)
}

test "each step moves one patch, and skips those that are empty" {
  var trial = Trial.new(0)
  for row in [0, 6, 7] { trial.write(whole_row(row)) }
  trial.region.begin_reshape(shape_of(1))

  trial.region.advance(edit trial.disk, edit trial.store)
  expect trial.region.reshape_transfers == 1 + 2
  expect trial.region.tile_at(0, 0)?.0 == Area { top: 0, left: 0, bottom: 2, right: 4 }
  expect trial.region.tile_at(7, 0)?.0 == whole_row(7)

  trial.region.advance(edit trial.disk, edit trial.store)
  expect trial.region.reshape_transfers == 3 + 2 + 2 and not trial.region.is_reshaping()
}

test "releasing a region midway frees the blocks of both shapes" {
  var trial = Trial.new(0)
  trial.write(whole_region)
  trial.region.begin_reshape(shape_of(1))
  trial.region.advance(edit trial.disk, edit trial.store)
  trial.region.release(edit trial.disk)
  expect trial.disk.blocks_in_use() == 0
}
