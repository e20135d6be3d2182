// What the claims about an exchange mean. Nothing here runs.
part of exchange

// The pairs of a patch with `count` tiles are in order of their numbers, and no two share a slot.
pub spec fn are_in_order(pairs: [Pair], count: Int) -> Bool {
  (every pair in pairs { pair.number < count }) and every j in 0..pairs.size {
    every i in 0..j {
      pairs[i].number < pairs[j].number and pairs[i].slot != pairs[j].slot
    }
  }
}

pub spec fn can_exchange(pairs: [Pair], current: Shape, target: Shape) -> Bool {
  current.has_side_of(target) and are_in_order(pairs, tiles_in_patch(current, target))
}

pub spec fn has_slot(pairs: [Pair], slot: Int) -> Bool {
  any pair in pairs { pair.slot == slot }
}

// The slot of the pair with this number.
pub spec fn slot_for(pairs: [Pair], number: Int) -> Slot? {
  opaque
  if find_number(pairs, number) is some(at) { pairs[at].slot } else { none }
}

// Where the byte that an exchange leaves at `at` was before. `cell_is_exchanged` says what that
// means for a cell.
pub spec fn source_of(
  pairs: [Pair],
  current: Shape,
  target: Shape,
  cell_size: CellSize,
  at: Int,
) -> Int {
  opaque
  (rows, run) = (flatter(current, target).height(), taller(current, target).width() * cell_size)
  count = max(tiles_in_patch(current, target), 1)
  pieces = Pieces { pairs, count, size: rows * run }
  if rows == 1 { return pieces.mirror(at) }
  if target.row_bits > current.row_bits {
    unturned(pairs, Table { height: rows, width: count, size: run }, pieces.mirror(at))
  } else {
    pieces.mirror(unturned(pairs, Table { height: count, width: rows, size: run }, at))
  }
}

// Where a byte was, before each pair's tile was turned.
spec fn unturned(pairs: [Pair], table: Table, at: Int) -> Int {
  if table.bytes() > 0 and has_slot(pairs, at / table.bytes()) {
    at / table.bytes() * table.bytes() + table.source(at % table.bytes())
  } else {
    at
  }
}

// Some pairs' tiles, each of which is `count` pieces of `size` bytes.
spec data Pieces { pairs: List<Pair>, count: Int, size: Int } where count > 0 and size > 0

spec fn Pieces.tile_size(self) -> Int { max(@count * @size, 1) }

spec fn Pieces.is_valid(self) -> Bool { are_in_order(@pairs, @count) }

spec fn Pieces.are(self, pairs: [Pair], tile_size: Int, size: Int) -> Bool {
  @is_valid() and @pairs == pairs and @tile_size() == tile_size and @size == size
}

// The position of the pair whose slot has this byte, or -1.
spec fn Pieces.owner(self, at: Int) -> Int {
  opaque

  claim -1 <= result < @pairs.size

  @pairs.find_where(pair => pair.slot == at / @tile_size()) else -1
}

// The position of the pair whose number is that of this byte's piece, or -1.
spec fn Pieces.partner(self, at: Int) -> Int {
  opaque

  claim -1 <= result < @pairs.size

  @pairs.find_where(pair => pair.number == at % @tile_size() / @size) else -1
}

// Where the ith pair's tile has its piece for the jth.
spec fn Pieces.start(self, i: Int, j: Int) -> Int {
  if @pairs.get(i) is some(a) and @pairs.get(j) is some(b) {
    a.slot * @tile_size() + b.number * @size
  } else {
    0
  }
}

// The byte that this one changes places with.
spec fn Pieces.mirror(self, at: Int) -> Int {
  (i, j) = (@owner(at), @partner(at))
  if i < 0 or j < 0 or i == j { at } else { @start(j, i) + at - @start(i, j) }
}

// Pieces are swapped for one group of earlier pairs at a time, which starts at `first`. Within
// that, they go by the later pair and then by the earlier one, and `j` and `i` are next.
spec fn Pieces.is_done(self, at: Int, first: Int, j: Int, i: Int) -> Bool {
  (low, high) = (min(@owner(at), @partner(at)), max(@owner(at), @partner(at)))
  0 <= low < high
    and (low < first or (low < first + square_side and (high < j or (high == j and low < i))))
}

spec fn Pieces.has_swapped(self, slots: [u8], original: [u8], first: Int, j: Int, i: Int) -> Bool {
  slots.size == original.size and every at in 0..slots.size {
    original.get(if @is_done(at, first, j, i) { @mirror(at) } else { at }) == slots[at]
  }
}

spec fn is_swapped(bytes: [u8], before: [u8], a: Int, b: Int, size: Int) -> Bool {
  bytes.size == before.size and every at in 0..bytes.size {
    before.get(
      if a <= at < a + size { at - a + b } else if b <= at < b + size { at - b + a } else { at }
    ) == bytes[at]
  }
}

// The pair with this number, by its position.
pub spec fn find_number(pairs: [Pair], number: Int) -> Int? {
  pairs.find_where(pair => pair.number == number)
}
