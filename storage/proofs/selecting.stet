// Why the regions' parts of a selection add up to the selection.
part of grid

// The rectangle where two stretches cross. Only its key and its area matter.
spec fn piece_of(rows: Stretch, columns: Stretch) -> Piece {
  Piece {
    key: (rows.key, columns.key),
    area: crossing(rows.lines, columns.lines),
    offset: 0,
    next: (0, 0),
  }
}

proof fn stretches_make_a_piece(grid: Grid, listing: Listing, rows: Stretch, columns: Stretch) {
  spec (piece, pitch) = (piece_of(rows, columns), listing.pitch)

  require grid.can_gather(listing, pitch),
    rows.shows(listing.rows, grid.side()),
    columns.shows(listing.columns, grid.side())

  claim grid.can_serve(piece, pitch) and pitch.fits(columns.end_place())
  claim if grid.regions.get(piece.key) is some(region) {
    region.can_read(grid.store, piece.area, pitch)
  }
}

spec fn Grid.has_read_stretches(
  self,
  listing: Listing,
  rows: Stretch,
  columns: Stretch,
  out: [u8],
  before: [u8],
) -> Bool {
  start = rows.place * listing.pitch.row_size + columns.place * listing.pitch.cell_size
  @can_gather(listing, listing.pitch)
    and rows.shows(listing.rows, @side())
    and columns.shows(listing.columns, @side())
    and start <= out.size == before.size
    and out[..start] == before[..start]
    and @has_read_piece(piece_of(rows, columns), out[start..], before[start..], listing.pitch)
}

proof fn listed_byte_is_read(
  grid: Grid,
  listing: Listing,
  rows: Stretch,
  columns: Stretch,
  out: [u8],
  before: [u8],
  i: Int,
  j: Int,
  byte: Int,
) {
  spec (pitch, at) = (listing.pitch, listing.pitch.offset(i, j, byte))

  require grid.has_read_stretches(listing, rows, columns, out, before)
  require 0 <= i < listing.rows.size,
    0 <= j < listing.columns.size,
    0 <= byte < grid.cell_size,
    at < out.size

  claim at >= 0
    and out[at]
      == if rows.has_place(i) and columns.has_place(j) {
        grid.byte(listing.rows[i], listing.columns[j], byte) else 0
      } else {
        before[at]
      }

  spec area = crossing(rows.lines, columns.lines)
  buffer.cell_has_its_bytes(pitch, listing.columns.size, i, j, byte)
  buffer.part_has_same_cells(pitch, rows.place, columns.place, area.height(), area.width(), at)
}

proof fn stretches_are_read(
  grid: Grid,
  listing: Listing,
  rows: Stretch,
  columns: Stretch,
  out: [u8],
  before: [u8],
) {
  require grid.has_read_stretches(listing, rows, columns, out, before), listing.is_held_by(out.size)
  claim every i in 0..listing.rows.size {
    every j in 0..listing.columns.size {
      if grid.has_cell(listing, before, i, j) or (rows.has_place(i) and columns.has_place(j)) {
        grid.has_cell(listing, out, i, j)
      }
    }
  } by {
    prove every byte in 0..grid.cell_size {
      out.get(listing.pitch.offset(i, j, byte))
        == (grid.byte(listing.rows[i], listing.columns[j], byte) else 0)
    } by {
      listed_byte_is_read(grid, listing, rows, columns, out, before, i, j, byte)
    }
  }
}

spec fn Listing.is_of(self, selection: Selection, cell_size: Int) -> Bool {
  @rows == lines_of(selection.rows)
    and @columns == lines_of(selection.columns)
    and @pitch.cell_size == cell_size
    and @pitch.row_size == @columns.size * cell_size
}

proof fn offsets_agree(
  listing: Listing,
  selection: Selection,
  cell_size: Int,
  i: Int,
  j: Int,
  byte: Int,
) {
  require listing.is_of(selection, cell_size)
  claim listing.pitch.offset(i, j, byte) == selection.offset(cell_size, i, j, byte)
}

proof fn selection_is_read(
  grid: Grid,
  before: Grid,
  selection: Selection,
  listing: Listing,
  out: [u8],
) {
  require grid.has_sizes_of(before),
    grid.has_cells_of(before),
    selection.fits(before.height, before.width)
  require listing.is_of(selection, grid.cell_size), grid.has_listed(listing, out, (_, _) => true)
  claim before.has_selected(selection, out)

  lines_are_inside(selection.rows, before.height)
  lines_are_inside(selection.columns, before.width)
  prove every i, row in listing.rows {
    every j, column in listing.columns {
      every byte in 0..grid.cell_size {
        out.get(selection.offset(grid.cell_size, i, j, byte))
          == (before.byte(row, column, byte) else 0)
      }
    }
  } by {
    offsets_agree(listing, selection, grid.cell_size, i, j, byte)
  }
}

// A selection's visit to each of its regions, and the grid and the disk as it found them.
spec data Tour { grid: Grid, disk: Disk, access: Access, rows: Axis, columns: Axis }

// Whether a region comes before the one where the ith strip of rows crosses the jth of columns.
spec fn is_passed(rows: Axis, columns: Axis, key: (Int, Int), i: Int, j: Int) -> Bool {
  rows.number_of(key.0) is some(down)
    and columns.number_of(key.1) is some(across)
    and (down < i or (down == i and across < j))
}

spec fn Tour.cost_until(self, i: Int, j: Int) -> Int {
  above = @rows.strips.first_items(max(i, 0))
    .sum(down => @grid.cost_across(@access, down, @columns.strips))
  down = @rows.strips.get(i) else return above
  above + @grid.cost_across(@access, down, @columns.strips.first_items(max(j, 0)))
}

spec fn Tour.has_reached(self, grid: Grid, disk: Disk, i: Int, j: Int) -> Bool {
  opaque
  grid.is_valid()
    and grid.has_sizes_of(@grid)
    and grid.is_counted(disk, @grid, @disk, @cost_until(i, j))
    and every key: (Int, Int) {
      if is_passed(@rows, @columns, key, i, j) and areas_at(@rows, @columns, key) is some(areas) {
        grid.has_served_region(@grid, key, Request { access: @access, areas })
      } else {
        grid.regions.get(key) == @grid.regions.get(key)
      }
    }
}

spec fn Tour.is_at(self, listing: Listing, i: Int, j: Int) -> Bool {
  listing.is_cut_as(@rows, @columns, @grid.side())
    and @grid.suits(listing)
    and 0 <= i < @rows.strips.size
    and 0 <= j < @columns.strips.size
}

proof fn tour_can_go_on(tour: Tour, grid: Grid, disk: Disk, listing: Listing, i: Int, j: Int) {
  spec (down, across, side) = (tour.rows.strips[i], tour.columns.strips[j], tour.grid.side())

  require tour.is_at(listing, i, j), tour.has_reached(grid, disk, i, j)

  claim grid.is_valid()
    and grid.has_sizes_of(tour.grid)
    and down.is_valid(side)
    and across.is_valid(side)
  claim every stretch in across.stretches { listing.pitch.fits(stretch.end_place()) }
}

proof fn tour_passes_one_region(tour: Tour, listing: Listing, i: Int, j: Int, key: (Int, Int)) {
  spec (down, across) = (tour.rows.strips[i], tour.columns.strips[j])
  spec (before, after) = (
    is_passed(tour.rows, tour.columns, key, i, j),
    is_passed(tour.rows, tour.columns, key, i, j + 1),
  )

  require tour.is_at(listing, i, j)

  claim if key == (down.key, across.key) {
    after and not before and areas_at(tour.rows, tour.columns, key) == mesh_of(down, across).areas()
  } else {
    after == before
  }
}

proof fn tour_steps(
  tour: Tour,
  grid: Grid,
  disk: Disk,
  before: Grid,
  earlier: Disk,
  listing: Listing,
  i: Int,
  j: Int,
) {
  spec (first, access, down, across) =
    (tour.grid, tour.access, tour.rows.strips[i], tour.columns.strips[j])

  require tour.is_at(listing, i, j), tour.has_reached(before, earlier, i, j)
  require before.visit_to_strips(earlier, access, down, across).is_served(grid, disk)

  claim tour.has_reached(grid, disk, i, j + 1) and grid.has_sizes_of(first)

  spec own = (down.key, across.key)
  unfold tour.has_reached(before, earlier, i, j)
  tour_passes_one_region(tour, listing, i, j, own)
  prove tour.cost_until(i, j + 1)
    == tour.cost_until(i, j) + first.cost_of_strips(access, down, across)
}

proof fn tour_goes_down(tour: Tour, grid: Grid, disk: Disk, i: Int) {
  spec count = tour.columns.strips.size

  require 0 <= i < tour.rows.strips.size, tour.has_reached(grid, disk, i, count)

  claim tour.has_reached(grid, disk, i + 1, 0)
  claim every key: (Int, Int) {
    is_passed(tour.rows, tour.columns, key, i + 1, 0)
      == is_passed(tour.rows, tour.columns, key, i, count)
  }
}

proof fn tour_ends(tour: Tour, grid: Grid, disk: Disk) {
  require tour.has_reached(grid, disk, tour.rows.strips.size, 0)
  claim grid.follows_axes(disk, tour.grid, tour.disk, tour.access, tour.rows, tour.columns)
}

proof fn strips_are_written(grid: Grid, before: Grid, chosen: Crossing) {
  spec (key, side) = ((chosen.down.key, chosen.across.key), before.side())

  require before.is_valid(),
    chosen.fits(side, before.cell_size),
    grid.is_valid(),
    grid.has_sizes_of(before),
    grid.has_other_cells_of(before, key)
  require grid.regions.get(key) is some(region)
    and before.regions.get(key) is some(was)
    and region.tiling().written == was.tiling().written + chosen.mesh().areas()
    and chosen.is_written(
      region.tiling(),
      grid.store.view(region.home()),
      was.tiling(),
      before.store.view(was.home()),
    )

  claim grid.has_written_strips(before, chosen)

  region_is_sound(grid, key)
  if grid.regions.get(key) is some(region) and before.regions.get(key) is some(was) {
    prove every row: Size {
      every column: Size {
        every byte in 0..grid.cell_size {
          grid.byte(row, column, byte) == before.byte_after_strips(chosen, row, column, byte)
        }
      }
    } by {
      if before.key_of(row, column) == key {
        chosen_cell_is_written(
          chosen,
          side,
          was.tiling(),
          region.tiling(),
          row % side,
          column % side,
        )
      }
    }
  }
}

spec fn Tour.byte_after(
  self,
  listing: Listing,
  cells: [u8],
  i: Int,
  j: Int,
  row: Int,
  column: Int,
  byte: Int,
) -> u8? {
  if is_passed(@rows, @columns, @grid.key_of(row, column), i, j)
      and last_place(listing.rows, row) is some(down)
      and last_place(listing.columns, column) is some(across) {
    cells.get(listing.pitch.offset(down, across, byte))
  } else {
    @grid.byte(row, column, byte)
  }
}

spec fn Tour.has_written(self, grid: Grid, listing: Listing, cells: [u8], i: Int, j: Int) -> Bool {
  every row: Size {
    every column: Size {
      every byte in 0..@grid.cell_size {
        grid.byte(row, column, byte) == @byte_after(listing, cells, i, j, row, column, byte)
      }
    }
  }
}

proof fn tour_writes(
  tour: Tour,
  grid: Grid,
  before: Grid,
  listing: Listing,
  cells: [u8],
  i: Int,
  j: Int,
) {
  spec (down, across, side) = (tour.rows.strips[i], tour.columns.strips[j], tour.grid.side())
  spec chosen = Crossing { down, across, cells, pitch: listing.pitch }

  require tour.is_at(listing, i, j), grid.has_sizes_of(tour.grid), before.has_sizes_of(tour.grid)
  require tour.has_written(before, listing, cells, i, j), grid.has_written_strips(before, chosen)

  claim tour.has_written(grid, listing, cells, i, j + 1)

  strip_is_numbered(tour.columns, listing.columns, side, j)
  prove every row: Size {
    every column: Size {
      every byte in 0..grid.cell_size {
        grid.byte(row, column, byte) == tour.byte_after(listing, cells, i, j + 1, row, column, byte)
      }
    }
  } by {
    if tour.grid.key_of(row, column) == (down.key, across.key) {
      strip_has_the_last_place(down, listing.rows, side, row)
    }
  }
}

proof fn selection_is_written(
  tour: Tour,
  grid: Grid,
  selection: Selection,
  listing: Listing,
  cells: [u8],
) {
  require grid.has_sizes_of(tour.grid),
    listing.is_of(selection, grid.cell_size),
    listing.is_cut_as(tour.rows, tour.columns, grid.side())
  require tour.has_written(grid, listing, cells, tour.rows.strips.size, 0)
  claim grid.has_written_selection(tour.grid, selection, cells)

  prove every row: Size {
    every column: Size {
      every byte in 0..grid.cell_size {
        grid.byte(row, column, byte)
          == if selection.last_places(row, column) is some((i, j)) {
            cells.get(selection.offset(grid.cell_size, i, j, byte))
          } else {
            tour.grid.byte(row, column, byte)
          }
      }
    }
  } by {
    if selection.last_places(row, column) is some((i, j)) {
      offsets_agree(listing, selection, grid.cell_size, i, j, byte)
    }
  }
}
