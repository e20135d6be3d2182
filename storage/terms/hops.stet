// What the claims about hops mean. Nothing here runs.
part of hops

pub spec fn lands_at(hops: [Hop], at: Int) -> Bool {
  any hop in hops { hop.to == at }
}

pub spec fn leaves(hops: [Hop], at: Int) -> Bool {
  any hop in hops { hop.from == at }
}

// A patch whose cells are to hop, and its pairs.
pub spec data Hopping { patch: Patch, pairs: List<Pair>, cell_size: CellSize }

pub spec fn Hopping.is_valid(self) -> Bool {
  @patch.is_valid() and can_exchange(@pairs, @patch.current, @patch.target)
}

pub spec fn Hopping.tile_size(self) -> Int { @cell_size * @patch.current.side() }

// Where one of the patch's cells starts in one of its shapes, if its tile has a pair.
pub spec fn Hopping.start(self, shape: Shape, row: Int, column: Int) -> Int? {
  opaque
  slot = try slot_for(@pairs, @patch.number_at(shape, row, column))
  slot * @tile_size() + place_in_tile(shape, @cell_size, row, column, 0)
}

// Whether an exchange would take that byte to the same place.
pub spec fn Hopping.allows(self, hop: Hop) -> Bool {
  opaque
  has_slot(@pairs, hop.to / @tile_size())
    and source_of(@pairs, @patch.current, @patch.target, @cell_size, hop.to) == hop.from
}

pub spec fn Hopping.allows_all(self, hops: [Hop]) -> Bool {
  every hop in hops { @allows(hop) }
}

// Whether each of a cell's bytes has a hop, if it's in the patch and has a place in both shapes.
pub spec fn Hopping.has_cell(self, hops: [Hop], row: Int, column: Int) -> Bool {
  opaque
  if not @patch.area.has(row, column) { return true }
  from = @start(@patch.current, row, column) else return true
  to = @start(@patch.target, row, column) else return true
  every byte in 0..@cell_size { leaves(hops, from + byte) and lands_at(hops, to + byte) }
}

spec fn Hopping.has_cells(self, hops: [Hop], rows: [Size], columns: [Size]) -> Bool {
  every row in rows {
    every column in columns { @has_cell(hops, row, column) }
  }
}
