// What the claims about a file's selections mean. Nothing here runs.
part of grid

// Whether a selection is inside the grid and has cells, and a buffer of this size fits it.
pub spec fn Grid.can_select(self, selection: Selection, size: Int) -> Bool {
  @is_valid()
    and selection.fits(@height, @width)
    and size == selection.count_cells() * @cell_size
    and size > 0
}

// Whether a buffer has a selection's cells, with zeros for those that were never written.
pub spec fn Grid.has_selected(self, selection: Selection, out: [u8]) -> Bool {
  every i, row in lines_of(selection.rows) {
    every j, column in lines_of(selection.columns) {
      every byte in 0..@cell_size {
        out.get(selection.offset(@cell_size, i, j, byte)) == (@byte(row, column, byte) else 0)
      }
    }
  }
}

// Whether each chosen cell has the value that's latest in the buffer, and all the others are as
// they were.
pub spec fn Grid.has_written_selection(
  self,
  before: Grid,
  selection: Selection,
  cells: [u8],
) -> Bool {
  every row: Size {
    every column: Size {
      every byte in 0..@cell_size {
        @byte(row, column, byte)
          == if selection.last_places(row, column) is some((i, j)) {
            cells.get(selection.offset(@cell_size, i, j, byte))
          } else {
            before.byte(row, column, byte)
          }
      }
    }
  }
}

// Whether each region that holds a chosen cell has served them all as one request, the rest are as
// they were, and the disk has counted every transfer. The axes only say which cells each region
// has.
pub spec fn Grid.follows_selection(
  self,
  disk: Disk,
  before: Grid,
  earlier: Disk,
  access: Access,
  selection: Selection,
) -> Bool {
  any rows: Axis {
    any columns: Axis {
      rows.shows(lines_of(selection.rows), before.side())
        and columns.shows(lines_of(selection.columns), before.side())
        and @follows_axes(disk, before, earlier, access, rows, columns)
    }
  }
}

spec fn Grid.follows_axes(
  self,
  disk: Disk,
  before: Grid,
  earlier: Disk,
  access: Access,
  rows: Axis,
  columns: Axis,
) -> Bool {
  cost = rows.strips.sum(down => before.cost_across(access, down, columns.strips))
  @is_valid()
    and @has_sizes_of(before)
    and @is_counted(disk, before, earlier, cost)
    and every key: (Int, Int) {
      if areas_at(rows, columns, key) is some(areas) {
        @has_served_region(before, key, Request { access, areas })
      } else {
        @regions.get(key) == before.regions.get(key)
      }
    }
}

// The chosen cells in a region, if it has any.
spec fn areas_at(rows: Axis, columns: Axis, key: (Int, Int)) -> List<Area>? {
  mesh_of(rows.strips[try rows.number_of(key.0)], columns.strips[try columns.number_of(key.1)])
    .areas()
}

// The transfers that the cells where two strips cross have to make, apart from reshaping.
spec fn Grid.cost_of_strips(self, access: Access, down: Strip, across: Strip) -> Int {
  opaque
  (key, areas) = ((down.key, across.key), mesh_of(down, across).areas())
  if access is :write {
    return joint_cost(@standing(key).written, @standing(key).shape, :write, areas)
  }

  region = @regions.get(key) else return 0
  region.joint_cost(:read, areas)
}

spec fn Grid.cost_across(self, access: Access, down: Strip, columns: [Strip]) -> Int {
  columns.sum(across => @cost_of_strips(access, down, across))
}

spec fn Grid.visit_to_strips(
  self,
  disk: Disk,
  access: Access,
  down: Strip,
  across: Strip,
) -> Visit {
  Visit {
    grid: self,
    disk,
    key: (down.key, across.key),
    request: Request { access, areas: mesh_of(down, across).areas() },
    cost: @cost_of_strips(access, down, across),
  }
}

// Whether the cells where two strips cross have their latest values, and all others are as they
// were.
spec fn Grid.has_written_strips(self, before: Grid, chosen: Crossing) -> Bool {
  every row: Size {
    every column: Size {
      every byte in 0..@cell_size {
        @byte(row, column, byte) == before.byte_after_strips(chosen, row, column, byte)
      }
    }
  }
}

spec fn Grid.byte_after_strips(self, chosen: Crossing, row: Int, column: Int, byte: Int) -> u8? {
  if @key_of(row, column) == (chosen.down.key, chosen.across.key)
      and chosen.source(row % @side(), column % @side()) is some((i, j)) {
    chosen.cells.get(chosen.pitch.offset(i, j, byte))
  } else {
    @byte(row, column, byte)
  }
}

// The rows and columns that a selection lists, and how its buffer stores them.
spec data Listing { rows: List<Int>, columns: List<Int>, pitch: Pitch }

spec fn Listing.is_cut_as(self, rows: Axis, columns: Axis, side: Int) -> Bool {
  rows.shows(@rows, side) and columns.shows(@columns, side)
}

spec fn Listing.is_held_by(self, size: Int) -> Bool { size == @rows.size * @pitch.row_size }

spec fn Grid.suits(self, listing: Listing) -> Bool {
  listing.pitch.cell_size == @cell_size and listing.pitch.fits(listing.columns.size)
}

spec fn Grid.can_gather(self, listing: Listing, pitch: Pitch) -> Bool {
  @is_valid() and @store.is_caught_up() and @suits(listing) and pitch == listing.pitch
}

// The region of the cell that a buffer has at row i and column j.
spec fn Grid.key_at(self, listing: Listing, i: Int, j: Int) -> (Int, Int) {
  @key_of(listing.rows.get(i) else 0, listing.columns.get(j) else 0)
}

// Whether the buffer has that cell's bytes.
spec fn Grid.has_cell(self, listing: Listing, out: [u8], i: Int, j: Int) -> Bool {
  opaque
  (row, column) = (listing.rows.get(i) else 0, listing.columns.get(j) else 0)
  every byte in 0..@cell_size {
    out.get(listing.pitch.offset(i, j, byte)) == (@byte(row, column, byte) else 0)
  }
}

spec fn Grid.has_listed(self, listing: Listing, out: [u8], is_done: fn(Int, Int) -> Bool) -> Bool {
  every i in 0..listing.rows.size {
    every j in 0..listing.columns.size {
      if is_done(i, j) { @has_cell(listing, out, i, j) }
    }
  }
}
