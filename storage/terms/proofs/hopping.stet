// Why moving just a patch's written cells has the effect of an exchange.
part of tiling

pub spec fn PatchMove.hopping(self, cell_size: CellSize) -> Hopping {
  Hopping { patch: @patch(), pairs: @pairs, cell_size }
}

// Whether an exchange would make each of these hops, and they take in every written cell.
pub spec fn PatchMove.is_served_by(self, hops: [Hop], cell_size: CellSize) -> Bool {
  @hopping(cell_size).allows_all(hops) and every row in 0..@before.side() {
    every column in 0..@before.side() {
      @hopping(cell_size).has_cell(hops, row, column) or not @before.was_written(row, column)
    }
  }
}

// A written cell's row is a written tile of the flattest shape, and its column one of the tallest.
pub proof fn written_cells_are_listed(tiling: Tiling, rows: [Size], columns: [Size]) {
  spec bits = tiling.layout.shape.row_bits + tiling.layout.shape.column_bits

  require bits <= 20
  require every n in 0..tiling.side() {
    (rows.has(n) or not is_written(tiling.written, Shape { row_bits: 0, column_bits: bits }, n))
      and (columns.has(n)
        or not is_written(tiling.written, Shape { row_bits: bits, column_bits: 0 }, n))
  }

  claim every row in 0..tiling.side() {
    every column in 0..tiling.side() {
      (rows.has(row) and columns.has(column)) or not tiling.was_written(row, column)
    }
  }
}

// In either shape, a byte that no hop leaves or lands at is in a cell that was never written.
proof fn written_byte_hops(
  step: PatchMove,
  cell_size: CellSize,
  hops: [Hop],
  row: Int,
  column: Int,
  byte: Int,
) {
  spec (patch, current, target) = (step.patch(), step.leaving.shape, step.before.layout.shape)
  spec size = cell_size * current.side()

  require step.is_made(), step.is_served_by(hops, cell_size), step.before.was_written(row, column)
  require target.has_cell(row, column), step.area.has(row, column), 0 <= byte < cell_size

  claim slot_for(step.pairs, patch.number_at(current, row, column)) is some(slot)
    and leaves(hops, slot * size + place_in_tile(current, cell_size, row, column, byte))
  claim slot_for(step.pairs, patch.number_at(target, row, column)) is some(slot)
    and lands_at(hops, slot * size + place_in_tile(target, cell_size, row, column, byte))

  step_has_its_pairs(step)
  cell_is_moved(step, row, column)
  cell_is_in_one_layout(step.before, row, column)
  cell_is_in_patch_with_its_tile(patch, current, row, column)
  nth_tile_is_moved(step, patch.number_at(current, row, column))
  new_tile_is_made(step, target.tile_of(row, column))
  byte_follows_start(step.hopping(cell_size), current, row, column, byte)
  byte_follows_start(step.hopping(cell_size), target, row, column, byte)
  unfold step.hopping(cell_size).has_cell(hops, row, column)
}

// The row, the column and the byte of the cell that's at a place in a pair's tile.
spec fn PatchMove.cell_at(
  self,
  shape: Shape,
  cell_size: CellSize,
  pair: Pair,
  at: Int,
) -> (Int, Int, Int) {
  (tile, pitch) = (@patch().tile(shape, pair.number), tile_pitch(shape, cell_size))
  (
    shape.top_of(tile) + pitch.row_at(at),
    shape.left_of(tile) + pitch.column_at(at),
    pitch.byte_at(at),
  )
}

proof fn pair_has_a_cell(step: PatchMove, shape: Shape, cell_size: CellSize, pair: Pair, at: Int) {
  spec cell = step.cell_at(shape, cell_size, pair, at)
  spec (row, column, byte) = (cell.0, cell.1, cell.2)

  require step.is_made(), step.patch().has_shape(shape), step.pairs.has(pair)
  require 0 <= at < cell_size * shape.side()

  claim shape.has_cell(row, column) and step.area.has(row, column) and 0 <= byte < cell_size
  claim place_in_tile(shape, cell_size, row, column, byte) == at
  claim slot_for(step.pairs, step.patch().number_at(shape, row, column)) == pair.slot

  step_has_its_pairs(step)
  nth_tile_is_in_patch(step.patch(), shape, pair.number)
  buffer.place_has_a_cell(shape, cell_size, step.patch().tile(shape, pair.number), at)
}

proof fn other_bytes_are_zeros(
  step: PatchMove,
  before: View,
  cell_size: CellSize,
  hops: [Hop],
  pair: Pair,
  at: Int,
) {
  spec (current, target) = (step.leaving.shape, step.before.layout.shape)
  spec size = cell_size * current.side()
  spec place = pair.slot * size + at

  require step.is_made(),
    step.before.is_sound(before, cell_size),
    step.is_served_by(hops, cell_size)
  require step.pairs.has(pair), 0 <= at < size

  claim leaves(hops, place) or before.byte(pair.slot, at) == 0 by {
    spec (row, column, byte) = step.cell_at(current, cell_size, pair, at)
    pair_has_a_cell(step, current, cell_size, pair, at)
    pair_has_old_cells(step, before, cell_size, row, column, byte)
    if step.before.was_written(row, column) {
      written_byte_hops(step, cell_size, hops, row, column, byte)
    }
  }

  claim lands_at(hops, place)
      or before.byte_at(source_of(step.pairs, current, target, cell_size, place), size) == 0 by {
    spec (row, column, byte) = step.cell_at(target, cell_size, pair, at)
    pair_has_a_cell(step, target, cell_size, pair, at)
    source_has_the_cell(step, before, cell_size, pair.slot, row, column, byte)
    if step.before.was_written(row, column) {
      written_byte_hops(step, cell_size, hops, row, column, byte)
    }
  }

  step_has_its_pairs(step)
}

proof fn byte_has_hopped(
  step: PatchMove,
  view: View,
  before: View,
  cell_size: CellSize,
  hops: [Hop],
  slot: Int,
  at: Int,
) {
  spec (current, target) = (step.leaving.shape, step.before.layout.shape)
  spec size = cell_size * current.side()
  spec (place, from) =
    (slot * size + at, source_of(step.pairs, current, target, cell_size, slot * size + at))

  require step.is_made(),
    step.before.is_sound(before, cell_size),
    step.is_served_by(hops, cell_size)
  require 0 <= slot < step.after.room.size(),
    0 <= at < size,
    view.has_hopped_at(before, hops, size, place)

  claim from >= 0 and from / size < step.after.room.size()
  claim view.byte(slot, at) == before.byte(from / size, from % size)

  step_has_its_pairs(step)
  index_splits(slot, at, size)
  exchange_stays_in_its_slots(step.pairs, current, target, cell_size, place)
  prove every hop in hops {
    source_of(step.pairs, current, target, cell_size, hop.to) == hop.from
      and has_slot(step.pairs, hop.from / size)
  } by {
    unfold step.hopping(cell_size).allows(hop)
    exchange_stays_in_its_slots(step.pairs, current, target, cell_size, hop.to)
  }

  if step.pairs.first_where(pair => pair.slot == slot) is some(pair) {
    other_bytes_are_zeros(step, before, cell_size, hops, pair, at)
  }
}

pub proof fn hops_make_the_exchange(
  step: PatchMove,
  view: View,
  before: View,
  cell_size: CellSize,
  hops: [Hop],
) {
  spec (current, target) = (step.leaving.shape, step.before.layout.shape)
  spec size = cell_size * current.side()

  require step.is_made(),
    step.before.is_sound(before, cell_size),
    step.is_served_by(hops, cell_size)
  require view.has_hopped(before, hops, size), view.tiles.size == step.after.room.size()
  require view.waiting.size == before.waiting.size
  require every tile in view.tiles { tile.size == size },
    every tile in before.tiles { tile.size == size }

  claim view.is_exchanged(before, step.area, step.pairs, current, target, cell_size)

  prove every slot in 0..view.tiles.size {
    every at in 0..size {
      from = source_of(step.pairs, current, target, cell_size, slot * size + at)
      before.tiles.get(from / size) is some(tile) and tile.get(from % size) == view.tiles[slot][at]
    }
  } by {
    byte_has_hopped(step, view, before, cell_size, hops, slot, at)
  }
}
