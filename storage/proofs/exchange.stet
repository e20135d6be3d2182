// Why an exchange puts each cell where the new shape looks for it.
part of exchange

proof fn tile_is_turned(
  slots: [u8],
  before: [u8],
  original: [u8],
  pairs: [Pair],
  n: Int,
  table: Table,
) {
  spec (size, start) = (table.bytes(), pairs[n].slot * table.bytes())

  require 0 <= n < pairs.size, are_in_order(pairs, 1 << 20), size > 0
  require start + size <= slots.size == before.size
  require every at in 0..before.size { original.get(unturned(pairs[..n], table, at)) == before[at] }
  require table.is_turned(slots[start..start + size], before[start..start + size])
  require every at in 0..slots.size { start <= at < start + size or slots[at] == before[at] }

  claim every at in 0..slots.size {
    original.get(unturned(pairs[..n + 1], table, at)) == slots[at]
  } by {
    if start <= at < start + size { division_is_unique(at, size, pairs[n].slot, at - start) }
  }
}

// Two groups of pairs, and the bytes as they were before any were swapped.
spec data Groups { pieces: Pieces, original: List<u8>, first: Int, later: Int }

inline fn groups_at(
  pieces: ProofOnly<Pieces>,
  original: ProofOnly<List<u8>>,
  first: Int,
  later: Int,
) -> ProofOnly<Groups> {
  proof_only(Groups { pieces, original, first, later })
}

spec fn Groups.are(self, these: [Pair], those: [Pair], tile_size: Int, size: Int) -> Bool {
  pairs = @pieces.pairs
  @pieces.are(pairs, tile_size, size)
    and 0 <= @first <= @later < pairs.size
    and these == pairs[@first..min(@first + square_side, pairs.size)]
    and those == pairs[@later..min(@later + square_side, pairs.size)]
}

spec fn Groups.has_swapped(self, slots: [u8], j: Int, i: Int) -> Bool {
  @pieces.has_swapped(slots, @original, @first, @later + j, @first + i)
}

// Which bytes a piece has, whether or not any pair has its number.
proof fn numbered_piece_has_its_bytes(pieces: Pieces, i: Int, number: Int, at: Int) {
  spec (size, start) =
    (pieces.size, pieces.pairs[i].slot * pieces.tile_size() + number * pieces.size)

  require pieces.is_valid(), 0 <= i < pieces.pairs.size, 0 <= number < pieces.count, at >= 0

  claim (start <= at < start + size)
    == (pieces.owner(at) == i and at % pieces.tile_size() / size == number)
}

proof fn piece_has_its_bytes(pieces: Pieces, i: Int, j: Int, at: Int) {
  require pieces.is_valid(), 0 <= i < pieces.pairs.size, 0 <= j < pieces.pairs.size, at >= 0
  claim (pieces.start(i, j) <= at < pieces.start(i, j) + pieces.size)
    == (pieces.owner(at) == i and pieces.partner(at) == j)
}

proof fn pieces_are_apart(pieces: Pieces, i: Int, j: Int) {
  spec (a, b) = (pieces.start(i, j), pieces.start(j, i))

  require pieces.is_valid(), 0 <= i < j < pieces.pairs.size

  claim a + pieces.size <= b or b + pieces.size <= a
}

proof fn mirror_is_in_other_piece(pieces: Pieces, at: Int) {
  spec (i, j, other) = (pieces.owner(at), pieces.partner(at), pieces.mirror(at))

  require pieces.is_valid(), at >= 0, i >= 0, j >= 0

  claim other >= 0 and pieces.owner(other) == j and pieces.partner(other) == i

  piece_has_its_bytes(pieces, j, i, other)
}

proof fn pair_is_swapped(
  pieces: Pieces,
  slots: [u8],
  before: [u8],
  original: [u8],
  first: Int,
  i: Int,
  j: Int,
) {
  require pieces.is_valid(), 0 <= first <= i < j < pieces.pairs.size, i < first + square_side
  require pieces.has_swapped(before, original, first, j, i)
  require is_swapped(slots, before, pieces.start(i, j), pieces.start(j, i), pieces.size)
  claim pieces.has_swapped(slots, original, first, j, i + 1)

  prove every at in 0..slots.size {
    original.get(if pieces.is_done(at, first, j, i + 1) { pieces.mirror(at) } else { at })
      == slots[at]
  } by {
    piece_has_its_bytes(pieces, i, j, at)
    piece_has_its_bytes(pieces, j, i, at)
    if min(pieces.owner(at), pieces.partner(at)) == i
        and max(pieces.owner(at), pieces.partner(at)) == j {
      mirror_is_in_other_piece(pieces, at)
    }
  }
}

spec fn Pieces.starts(self, rows: Int, columns: Int) -> [Int] {
  range_list(0, square_side).map(n => @start(rows + n, columns))
}

spec fn Pieces.is_unbroken(self, first: Int) -> Bool {
  0 <= first
    and first + square_side <= @pairs.size
    and @pairs[first + square_side - 1].number == @pairs[first].number + square_side - 1
}

proof fn unbroken_pieces_touch(pieces: Pieces, i: Int, first: Int, n: Int) {
  require pieces.is_valid(),
    pieces.is_unbroken(first),
    0 <= i < pieces.pairs.size,
    0 <= n < square_side
  claim pieces.start(i, first + n) == pieces.start(i, first) + n * pieces.size

  spec (pairs, base) = (pieces.pairs, pieces.pairs[first].number)
  prove every k in 0..square_side { pairs[first + k].number >= base + k }
}

proof fn row_has_its_pieces(pieces: Pieces, i: Int, first: Int, at: Int) {
  spec (start, size, j) = (pieces.start(i, first), pieces.size, pieces.partner(at))

  require pieces.is_valid(), pieces.is_unbroken(first), 0 <= i < pieces.pairs.size, at >= 0

  claim (start <= at < start + square_side * size)
    == (pieces.owner(at) == i and first <= j < first + square_side)
  claim if start <= at < start + square_side * size {
    (at - start) / size == j - first and (at - start) % size == at - pieces.start(i, j)
  }

  if start <= at < start + square_side * size {
    unbroken_pieces_touch(pieces, i, first, (at - start) / size)
    piece_has_its_bytes(pieces, i, first + (at - start) / size, at)
  }
}

proof fn rows_are_apart(pieces: Pieces, rows: Int, columns: Int) {
  spec starts = pieces.starts(rows, columns)

  require pieces.is_valid(), pieces.is_unbroken(rows), pieces.is_unbroken(columns)

  claim are_apart(starts, pieces.size)

  prove every a in 0..square_side {
    every b in 0..square_side {
      a == b
        or starts[a] + square_side * pieces.size <= starts[b]
        or starts[b] + square_side * pieces.size <= starts[a]
    }
  } by {
    row_has_its_pieces(pieces, rows + a, columns, max(starts[a], starts[b]))
    row_has_its_pieces(pieces, rows + b, columns, max(starts[a], starts[b]))
  }
}

// What storing one square does to a byte, if the square was loaded from the pieces that mirror it.
proof fn square_is_mirrored(
  pieces: Pieces,
  slots: [u8],
  before: [u8],
  from: [u8],
  square: [u8],
  rows: Int,
  columns: Int,
  at: Int,
) {
  spec (size, i, j) = (pieces.size, pieces.owner(at), pieces.partner(at))
  spec (starts, from_starts) = (pieces.starts(rows, columns), pieces.starts(columns, rows))

  require pieces.is_valid(),
    pieces.is_unbroken(rows),
    pieces.is_unbroken(columns),
    0 <= at < slots.size
  require is_loaded(square, from, size, from_starts), is_stored(slots, before, square, size, starts)

  claim if rows <= i < rows + square_side and columns <= j < columns + square_side {
    from.get(pieces.mirror(at)) == slots[at]
  } else {
    slots[at] == before[at]
  }

  if rows <= i < rows + square_side and columns <= j < columns + square_side {
    spec along = (i - rows) * size + at - pieces.start(i, j)
    row_has_its_pieces(pieces, i, columns, at)
    unbroken_pieces_touch(pieces, j, rows, i - rows)
    scaling_keeps_order(i - rows, square_side, size)
    prove has_column(slots, square, size, i - rows, starts[i - rows], square_side)
    prove square_byte(square, size, j - columns, along) == slots[at]
  } else {
    prove every n in 0..square_side { not starts[n] <= at < starts[n] + square_side * size } by {
      row_has_its_pieces(pieces, rows + n, columns, at)
    }
  }
}

proof fn squares_are_swapped(
  pieces: Pieces,
  slots: [u8],
  midway: [u8],
  before: [u8],
  original: [u8],
  upper: [u8],
  lower: [u8],
  first: Int,
  later: Int,
) {
  spec (size, these, those) =
    (pieces.size, pieces.starts(first, later), pieces.starts(later, first))

  require pieces.is_valid(), pieces.is_unbroken(first), pieces.is_unbroken(later)
  require first == later or first + square_side <= later
  require pieces.has_swapped(before, original, first, later, 0)
  require is_loaded(upper, before, size, these), is_loaded(lower, before, size, those)
  require is_stored(midway, before, lower, size, these),
    is_stored(slots, midway, upper, size, those)

  claim pieces.has_swapped(slots, original, first, later + square_side, 0)

  prove every at in 0..slots.size {
    original.get(
      if pieces.is_done(at, first, later + square_side, 0) { pieces.mirror(at) } else { at }
    ) == slots[at]
  } by {
    spec (low, high) =
      (min(pieces.owner(at), pieces.partner(at)), max(pieces.owner(at), pieces.partner(at)))
    square_is_mirrored(pieces, midway, before, before, lower, first, later, at)
    square_is_mirrored(pieces, slots, midway, before, upper, later, first, at)
    if first <= low < first + square_side and later <= high < later + square_side {
      mirror_is_in_other_piece(pieces, at)
    }
  }
}

// An exchange leaves other slots alone, and takes no bytes from them.
pub proof fn exchange_stays_in_its_slots(
  pairs: [Pair],
  current: Shape,
  target: Shape,
  cell_size: CellSize,
  at: Int,
) {
  spec (size, from) = (cell_size * current.side(), source_of(pairs, current, target, cell_size, at))

  require can_exchange(pairs, current, target), at >= 0

  claim if has_slot(pairs, at / size) {
    from >= 0 and has_slot(pairs, from / size)
  } else {
    from == at
  }

  spec (rows, run) =
    (flatter(current, target).height(), taller(current, target).width() * cell_size)
  spec count = tiles_in_patch(current, target)
  shapes_differ_by_count(current, target)
  spec pieces = Pieces { pairs, count, size: rows * run }
  spec (flat, tall) = (
    Table { height: rows, width: count, size: run },
    Table { height: count, width: rows, size: run },
  )
  mirror_stays_in_its_slots(pieces, at)
  turning_stays_in_its_slot(pairs, flat, pieces.mirror(at))
}

proof fn mirror_stays_in_its_slots(pieces: Pieces, at: Int) {
  spec (size, from) = (pieces.tile_size(), pieces.mirror(at))

  require pieces.is_valid(), at >= 0

  claim if has_slot(pieces.pairs, at / size) {
    from >= 0 and has_slot(pieces.pairs, from / size)
  } else {
    from == at
  }
}

proof fn turning_stays_in_its_slot(pairs: [Pair], table: Table, at: Int) {
  require at >= 0, table.bytes() > 0
  claim unturned(pairs, table, at) >= 0
    and unturned(pairs, table, at) / table.bytes() == at / table.bytes()
}

proof fn run_is_turned(pairs: [Pair], table: Table, n: Int, row: Int, column: Int, along: Int) {
  spec (start, at) =
    (pairs[n].slot * table.bytes(), (column * table.height + row) * table.size + along)

  require 0 <= n < pairs.size,
    0 <= row < table.height,
    0 <= column < table.width,
    0 <= along < table.size

  claim unturned(pairs, table, start + at)
    == start + (row * table.width + column) * table.size + along

  transpose.item_is_turned(table, row, column, along)
}

proof fn piece_is_mirrored(pieces: Pieces, n: Int, number: Int, along: Int) {
  spec (pairs, size) = (pieces.pairs, pieces.size)
  spec at = pairs[n].slot * pieces.tile_size() + number * size + along

  require pieces.is_valid(), 0 <= n < pairs.size, 0 <= number < pieces.count, 0 <= along < size

  claim pieces.mirror(at)
    == if find_number(pairs, number) is some(k) {
      pairs[k].slot * pieces.tile_size() + pairs[n].number * size + along
    } else {
      at
    }

  numbered_piece_has_its_bytes(pieces, n, number, at)
}

// Where a tile has one byte of the piece that it shares with the other shape's nth tile.
spec fn in_piece(
  is_flat: Bool,
  rows: Int,
  count: Int,
  run: Int,
  n: Int,
  row: Int,
  along: Int,
) -> Int {
  (if is_flat { row * count + n } else { n * rows + row }) * run + along
}

proof fn piece_is_exchanged(
  pairs: [Pair],
  current: Shape,
  target: Shape,
  cell_size: CellSize,
  n: Int,
  number: Int,
  row: Int,
  along: Int,
) {
  spec (rows, run) =
    (flatter(current, target).height(), taller(current, target).width() * cell_size)
  spec (count, size) = (tiles_in_patch(current, target), cell_size * current.side())
  spec is_to_tall = target.row_bits > current.row_bits
  spec at = pairs[n].slot * size + in_piece(not is_to_tall, rows, count, run, number, row, along)

  require can_exchange(pairs, current, target),
    0 <= n < pairs.size,
    0 <= number < count,
    0 <= row < rows,
    0 <= along < run

  claim source_of(pairs, current, target, cell_size, at)
    == if find_number(pairs, number) is some(k) {
      pairs[k].slot * size + in_piece(is_to_tall, rows, count, run, pairs[n].number, row, along)
    } else {
      pairs[n].slot * size + in_piece(is_to_tall, rows, count, run, number, row, along)
    }

  shapes_differ_by_count(current, target)
  spec pieces = Pieces { pairs, count, size: rows * run }
  spec (flat, tall) = (
    Table { height: rows, width: count, size: run },
    Table { height: count, width: rows, size: run },
  )
  prove size == pieces.tile_size() == flat.bytes() == tall.bytes()
  spec (k, other) = if find_number(pairs, number) is some(found) {
    (found, Int(pairs[n].number))
  } else {
    (n, number)
  }

  spec (start, from) = (pairs[n].slot * size, pairs[k].slot * size)
  spec (grouped, regrouped) =
    (start + (number * rows + row) * run + along, from + (other * rows + row) * run + along)
  piece_is_mirrored(pieces, n, number, row * run + along)
  prove pieces.mirror(grouped) == regrouped
  if rows == 1 {
    prove at == grouped
      and regrouped == from + in_piece(is_to_tall, rows, count, run, other, row, along)
  } else {
    if is_to_tall {
      run_is_turned(pairs, flat, k, row, other, along)
      prove at == grouped
        and unturned(pairs, flat, regrouped) == from + (row * count + other) * run + along
    } else {
      run_is_turned(pairs, tall, n, number, row, along)
      prove unturned(pairs, tall, at) == grouped
    }
  }

  prove source_of(pairs, current, target, cell_size, at)
    == from + in_piece(is_to_tall, rows, count, run, other, row, along)
}

proof fn cell_is_in_a_piece(patch: Patch, cell_size: CellSize, row: Int, column: Int, byte: Int) {
  spec (flat, tall) = (patch.flat(), patch.tall())
  spec (i, j) = (patch.number_at(flat, row, column), patch.number_at(tall, row, column))
  spec (rows, run) = (flat.height(), tall.width() * cell_size)
  spec (down, along) = (
    row - patch.area.top - i * rows,
    (column - patch.area.left - j * tall.width()) * cell_size + byte,
  )

  require patch.is_valid(), patch.area.has(row, column), 0 <= byte < cell_size

  claim 0 <= down < rows and 0 <= along < run and 0 <= i < patch.count() and 0 <= j < patch.count()
  claim place_in_tile(flat, cell_size, row, column, byte)
    == in_piece(true, rows, patch.count(), run, j, down, along)
  claim place_in_tile(tall, cell_size, row, column, byte)
    == in_piece(false, rows, patch.count(), run, i, down, along)

  shapes_differ_by_count(patch.current, patch.target)
  cell_is_in_two_tiles(patch, row, column)
  scaling_keeps_order(column - patch.area.left - j * tall.width(), tall.width(), cell_size)
  multiply_both_sides(flat.width(), patch.count() * tall.width(), cell_size * down)
}

// A cell's new tile gets its bytes from where its old tile had them. If the old tile has no pair,
// it gets those of the cell's mirror, whose new tile has no pair.
pub proof fn cell_is_exchanged(
  pairs: [Pair],
  patch: Patch,
  cell_size: CellSize,
  n: Int,
  row: Int,
  column: Int,
  byte: Int,
) {
  spec (current, target, size) = (patch.current, patch.target, cell_size * patch.current.side())
  spec (y, x) = (patch.mirror(row, column).0, patch.mirror(row, column).1)
  spec at = pairs[n].slot * size + place_in_tile(target, cell_size, row, column, byte)

  require patch.is_valid(),
    can_exchange(pairs, current, target),
    patch.area.has(row, column),
    0 <= byte < cell_size
  require 0 <= n < pairs.size, pairs[n].number == patch.number_at(target, row, column)

  claim source_of(pairs, current, target, cell_size, at)
    == if find_number(pairs, patch.number_at(current, row, column)) is some(k) {
      pairs[k].slot * size + place_in_tile(current, cell_size, row, column, byte)
    } else {
      pairs[n].slot * size + place_in_tile(current, cell_size, y, x, byte)
    }

  spec (flat, tall) = (patch.flat(), patch.tall())
  spec (i, j) = (patch.number_at(flat, row, column), patch.number_at(tall, row, column))
  spec (down, along) = (
    row - patch.area.top - i * flat.height(),
    (column - patch.area.left - j * tall.width()) * cell_size + byte,
  )
  mirror_swaps_numbers(patch, row, column)
  cell_is_in_a_piece(patch, cell_size, row, column, byte)
  cell_is_in_a_piece(patch, cell_size, y, x, byte)
  prove down == y - patch.area.top - j * flat.height()
    and along == (x - patch.area.left - i * tall.width()) * cell_size + byte
  if target.row_bits > current.row_bits {
    piece_is_exchanged(pairs, current, target, cell_size, n, i, down, along)
  } else {
    piece_is_exchanged(pairs, current, target, cell_size, n, j, down, along)
  }
}

pub proof fn pair_has_its_slot(pairs: [Pair], count: Int) {
  require are_in_order(pairs, count)
  claim every pair in pairs { slot_for(pairs, pair.number) == pair.slot }

  claim every number in 0..count {
    if slot_for(pairs, number) is some(slot) {
      any pair in pairs { pair.number == number and pair.slot == slot }
    }
  }
}

pub proof fn one_more_pair(pairs: [Pair], longer: [Pair], count: Int) {
  require are_in_order(pairs, count),
    longer.size == pairs.size + 1,
    longer[..pairs.size] == pairs,
    longer[pairs.size].number == count
  claim slot_for(longer, count) == longer[pairs.size].slot
  claim every number in 0..count { slot_for(longer, number) == slot_for(pairs, number) }
}
