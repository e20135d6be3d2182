// How a file serves a selection. Each region that holds a chosen cell is where a strip of the rows
// crosses a strip of the columns, and it takes all its cells as one request.
//
// The bytes are read or written a rectangle at a time, where one stretch crosses another. Many of
// those may be in one tile, so the transfers are counted separately, once for each tile.
part of grid

// As in a large read, all the cells are gathered before any region adapts.
pub fn Grid.read_selection(edit self, edit disk: Disk, selection: Selection, edit out: [u8]) {
  proved require @can_select(selection, out.size)
  claim (old self).has_selected(selection, out) and @has_cells_of(old self)
  claim @follows_selection(disk, old self, old disk, :read, selection)

  rows = Axis.new(selection.rows, @side_bits)
  columns = Axis.new(selection.columns, @side_bits)
  pitch = Pitch { cell_size: @cell_size, row_size: columns.size * @cell_size }
  spec listing = Listing {
    rows: lines_of(selection.rows),
    columns: lines_of(selection.columns),
    pitch,
  }

  spec tour = Tour { grid: self, disk, access: :read, rows, columns }
  @store.catch_up()
  proof catching_up_keeps_cells(self, old self)
  @gather_selection(rows, columns, edit out, pitch, proof_only(listing))
  proof selection_is_read(self, old self, selection, listing, out)
  for _i, down in rows.strips {
    for _j, across in columns.strips {
      // The regions before this one have each served one request, and the rest are as they were.
      invariant tour.has_reached(self, disk, _i, _j) and @has_cells_of(old self)

      spec (earlier, earlier_disk) = (self, disk)
      proof tour_can_go_on(tour, self, disk, listing, _i, _j)
      @record_strips(edit disk, down, across)
      proof tour_steps(tour, self, disk, earlier, earlier_disk, listing, _i, _j)
    }

    proof tour_goes_down(tour, self, disk, _i)
  }

  proof tour_ends(tour, self, disk)
}

fn Grid.gather_selection(
  self,
  rows: Axis,
  columns: Axis,
  edit out: [u8],
  pitch: Pitch,
  _listing: ProofOnly<Listing>,
) {
  proved require @can_gather(_listing, pitch),
    _listing.is_held_by(out.size),
    _listing.is_cut_as(rows, columns, @side())
  claim @has_listed(_listing, out, (_, _) => true)

  for _i, down in rows.strips {
    for _j, across in columns.strips {
      invariant @has_listed(
        _listing,
        out,
        (i, j) => is_passed(rows, columns, @key_at(_listing, i, j), _i, _j),
      )

      @gather_strips(down, across, edit out, pitch, proof_only(_listing))
    }
  }
}

simd fn Grid.gather_strips(
  self,
  down: Strip,
  across: Strip,
  edit out: [u8],
  pitch: Pitch,
  _listing: ProofOnly<Listing>,
) {
  spec key = (down.key, across.key)
  proved require @can_gather(_listing, pitch),
    _listing.is_held_by(out.size),
    down.shows(_listing.rows, @side()),
    across.shows(_listing.columns, @side())
  claim @has_listed(
    _listing,
    out,
    (i, j) => @has_cell(_listing, old out, i, j) or @key_at(_listing, i, j) == key,
  )

  proof strip_has_its_places(down, _listing.rows, @side())
  proof strip_has_its_places(across, _listing.columns, @side())
  found = @regions.get((down.key, across.key))
  for _i, rows in down.stretches {
    invariant @has_listed(
      _listing,
      out,
      (i, j) => @has_cell(_listing, old out, i, j)
        or (has_place(down.stretches[.._i], i) and has_place(across.stretches, j)),
    )

    spec above = out
    for _j, columns in across.stretches {
      invariant @has_listed(
        _listing,
        out,
        (i, j) => @has_cell(_listing, above, i, j)
          or (rows.has_place(i) and has_place(across.stretches[.._j], j)),
      )

      area = crossing(rows.lines, columns.lines)
      start = rows.place * pitch.row_size + columns.place * pitch.cell_size
      spec (before, piece) = (out, piece_of(rows, columns))
      proof stretches_make_a_piece(self, _listing, rows, columns)
      if found is some(region) {
        _ = region.read(@store, area, edit out[start..], pitch, :anything)
        proof piece_is_read(self, region, @store, piece, out[start..], before[start..], pitch)
      } else {
        clear_cells(edit out[start..], pitch, area)
        proof missing_piece_is_zeros(self, piece, out[start..], before[start..], pitch)
      }

      proof stretches_are_read(self, _listing, rows, columns, out, before)
    }
  }
}

// Records and counts a region's part of a read, whose cells have already been gathered.
fn Grid.record_strips(edit self, edit disk: Disk, down: Strip, across: Strip) {
  spec visit = (old self).visit_to_strips(old disk, :read, down, across)
  proved require @is_valid(), down.is_valid(@side()), across.is_valid(@side())
  claim visit.is_served(self, disk) and @has_cells_of(old self)

  at = @regions.position((down.key, across.key)) else return
  proof region_is_sound(self, visit.key)
  proof strips_make_a_mesh(down, across, @side())
  proof doing_nothing_keeps_all(@store)
  edit region = @regions.value_at(at)
  mesh = mesh_of(down, across)
  region.record_mesh(:read, mesh)
  reads = region.count_blocks(mesh)
  @end_read(edit disk, at, reads, proof_only(visit))
}

pub fn Grid.write_selection(edit self, edit disk: Disk, selection: Selection, cells: [u8]) {
  proved require @can_select(selection, cells.size)
  claim @has_written_selection(old self, selection, cells)
  claim @follows_selection(disk, old self, old disk, :write, selection)

  rows = Axis.new(selection.rows, @side_bits)
  columns = Axis.new(selection.columns, @side_bits)
  pitch = Pitch { cell_size: @cell_size, row_size: columns.size * @cell_size }
  spec listing = Listing {
    rows: lines_of(selection.rows),
    columns: lines_of(selection.columns),
    pitch,
  }

  spec tour = Tour { grid: self, disk, access: :write, rows, columns }
  for _i, down in rows.strips {
    invariant tour.has_reached(self, disk, _i, 0) and tour.has_written(self, listing, cells, _i, 0)

    for _j, across in columns.strips {
      // The regions before this one have been served and written, and no other cell has changed.
      invariant tour.has_reached(self, disk, _i, _j)
        and tour.has_written(self, listing, cells, _i, _j)

      spec (earlier, earlier_disk) = (self, disk)
      proof tour_can_go_on(tour, self, disk, listing, _i, _j)
      @write_strips(edit disk, down, across, cells, pitch)
      proof tour_steps(tour, self, disk, earlier, earlier_disk, listing, _i, _j)
      proof tour_writes(tour, self, earlier, listing, cells, _i, _j)
    }

    proof tour_goes_down(tour, self, disk, _i)
  }

  proof tour_ends(tour, self, disk)
  proof selection_is_written(tour, self, selection, listing, cells)
}

fn Grid.write_strips(
  edit self,
  edit disk: Disk,
  down: Strip,
  across: Strip,
  cells: [u8],
  pitch: Pitch,
) {
  spec chosen = Crossing { down, across, cells, pitch }
  proved require @is_valid(), chosen.fits(@side(), @cell_size)
  claim (old self).visit_to_strips(old disk, :write, down, across).is_served(self, disk)
  claim @has_written_strips(old self, chosen)

  key = (down.key, across.key)
  at = @regions.position(key) else @add_region(key)
  spec visit = @visit_to_strips(disk, :write, down, across)
  proof region_is_sound(self, key)
  @regions.value_at(at).write_strips(edit disk, edit @store, down, across, cells, pitch)
  proof visit_keeps_other_cells(visit, self, disk)
  proof strips_are_written(self, visit.grid, chosen)
  @end_visit(edit disk, at, proof_only(visit))
}
