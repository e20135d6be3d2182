// Why a request's pieces add up to the request, and a change in one region leaves the rest alone.
part of grid

proof fn piece_ends_well(side: Int, first: Int, end: Int, line: Int) {
  spec next = piece_end(side, end, line)

  require starts_piece(side, first, end, line), first >= 0

  claim next == end or (starts_piece(side, first, end, next) and next / side == line / side + 1)
}

// The lines of one region's piece are those with its key.
proof fn piece_has_its_lines(side: Int, first: Int, end: Int, start: Int, line: Int) {
  require starts_piece(side, first, end, start), first >= 0, first <= line < end
  claim (line / side == start / side) == (start <= line < piece_end(side, end, start))
  claim if line / side == start / side { line % side == start % side + line - start }
  claim (line / side < start / side) == (line < start)
}

// Whether the walk has visited a region by then.
spec fn Extent.has_passed(self, side: Int, next: (Int, Int), key: (Int, Int)) -> Bool {
  opaque
  (row, column) = (next.0 / max(side, 1), next.1 / max(side, 1))
  @area_in(side, key) is not none
    and (next.0 >= @bottom or key.0 < row or (key.0 == row and key.1 < column))
}

spec fn Grid.cost_after(self, access: Access, extent: Extent, next: (Int, Int)) -> Int {
  @cost_from(access, extent, next.0, next.1)
}

spec fn Grid.cost_below(self, extent: Extent, row: Int) -> Int {
  @cost_from(:read, extent, row, extent.left)
}

proof fn piece_fits(side: Int, extent: Extent, pitch: Pitch, piece: Piece, row: Int, column: Int) {
  require piece.is_at(side, extent, pitch, row, column)
  claim extent.area_in(side, piece.key) == piece.area
    and piece.area.bottom <= side
    and piece.area.right <= side
  claim pitch.fits(piece.area.width())
    and pitch.fits(column - extent.left + piece.area.width())
    and pitch.row_size > 0
}

proof fn one_more_is_passed(
  side: Int,
  extent: Extent,
  pitch: Pitch,
  piece: Piece,
  row: Int,
  column: Int,
  key: (Int, Int),
) {
  spec (before, after) = (
    extent.has_passed(side, (row, column), key),
    extent.has_passed(side, extent.after(side, row, column), key),
  )

  require piece.is_at(side, extent, pitch, row, column)

  claim if key == piece.key { after and not before } else { after == before }
}

proof fn store_is_valid(grid: Grid) {
  require grid.is_valid()
  claim grid.store.is_valid() and every shape: Shape {
    if shape.row_bits + shape.column_bits == grid.side_bits { grid.store.suits(shape) }
  }
}

proof fn region_is_sound(grid: Grid, key: (Int, Int)) {
  require grid.is_valid()
  claim if grid.regions.get(key) is some(region) {
    grid.parts().has(region) and region.shape().side() == grid.side()
  }
}

proof fn region_is_ready(grid: Grid, key: (Int, Int), area: Area) {
  require grid.is_valid(), grid.store.is_caught_up()
  claim if grid.regions.get(key) is some(region) {
    grid.parts().has(region) and grid.store.view(region.home()).is_ready_for(area)
  }
}

// A region whose room is kept has the same cells.
proof fn kept_region_has_same_byte(grid: Grid, before: Grid, row: Size, column: Size, byte: Int) {
  spec key = before.key_of(row, column)

  require before.is_valid(),
    grid.has_sizes_of(before),
    grid.store.has_sizes_of(before.store),
    0 <= byte < before.cell_size
  require grid.regions.get(key) == before.regions.get(key)
  require if before.regions.get(key) is some(region) {
    grid.store.keeps(before.store, region.home())
  }

  claim grid.byte(row, column, byte) == before.byte(row, column, byte)
}

proof fn catching_up_keeps_cells(grid: Grid, before: Grid) {
  require before.is_valid(),
    grid.has_sizes_of(before),
    identical(grid.regions, before.regions),
    grid.store.keeps_all(before.store)
  claim grid.is_valid() and grid.has_cells_of(before)

  prove every _, region in grid.regions { grid.parts().has(region) } by {
    kept_tiling_has_same_cells(region.tiling(), grid.store, before.store)
  }

  prove every row: Size {
    every column: Size {
      every byte in 0..grid.cell_size {
        grid.byte(row, column, byte) == before.byte(row, column, byte)
      }
    }
  }
}

spec fn Grid.has_other_cells_of(self, before: Grid, key: (Int, Int)) -> Bool {
  every row: Size {
    every column: Size {
      every byte in 0..@cell_size {
        @key_of(row, column) == key or @byte(row, column, byte) == before.byte(row, column, byte)
      }
    }
  }
}

proof fn region_is_replaced(
  grid: Grid,
  before: Grid,
  key: (Int, Int),
  region: Region,
  was: Region,
) {
  require before.is_valid(),
    grid.keeps_other_regions(before, key),
    grid.regions.get(key) == region,
    before.regions.get(key) == was
  require region.is_in(grid.store),
    region.shape().has_side_of(was.shape()),
    grid.store.keeps_others(before.store, was.home(), region.home())
  claim grid.is_valid() and grid.has_other_cells_of(before, key)

  spec size = grid.store.tile_size
  unfold before.parts().is_valid()
  unfold grid.store.keeps_others(before.store, was.home(), region.home())
  prove every other, kept in before.regions {
    other == key
      or (grid.store.keeps(before.store, kept.home()) and kept.home().is_apart(region.home(), size))
  }

  prove every other, kept in grid.regions { other == key or before.regions.get(other) == kept }
  prove every other, kept in grid.regions { grid.parts().has(kept) } by {
    if other != key {
      kept_tiling_has_same_cells(kept.tiling(), grid.store, before.store)
    }
  }

  prove grid.is_valid() by { unfold grid.parts().is_valid() }
  prove every row: Size {
    every column: Size {
      every byte in 0..grid.cell_size {
        grid.key_of(row, column) == key
          or grid.byte(row, column, byte) == before.byte(row, column, byte)
      }
    }
  } by {
    kept_region_has_same_byte(grid, before, row, column, byte)
  }
}

proof fn region_is_added(grid: Grid, before: Grid, key: (Size, Size)) {
  require before.is_valid(),
    grid.keeps_other_regions(before, key),
    not before.regions.has(key),
    grid.store.keeps_all(before.store)
  require grid.regions.get(key) is some(region)
    and grid.parts().has(region)
    and region.tiling().written == []
    and not region.is_reshaping()
    and every other: store.Home {
      if before.store.has(other) { other.is_apart(region.home(), grid.store.tile_size) }
    }

  claim grid.is_valid() and grid.has_cells_of(before)
  claim grid.regions.get(key) is some(region) and region.tiling().unmoved() == 0

  unfold before.parts().is_valid()
  if grid.regions.get(key) is some(region) {
    tiling.settled_tiling_has_written_tiles(region.tiling())
  }

  prove every other, kept in grid.regions { other == key or before.regions.get(other) == kept }
  prove every other, kept in grid.regions { grid.parts().has(kept) } by {
    if other != key {
      kept_tiling_has_same_cells(kept.tiling(), grid.store, before.store)
    }
  }

  prove grid.is_valid() by { unfold grid.parts().is_valid() }
  prove every row: Size {
    every column: Size {
      every byte in 0..grid.cell_size {
        grid.byte(row, column, byte) == before.byte(row, column, byte)
      }
    }
  } by {
    if grid.key_of(row, column) == key {
      unfold grid.parts().byte(row, column, byte)
      unfold before.parts().byte(row, column, byte)
    } else {
      region_is_sound(before, before.key_of(row, column))
      kept_region_has_same_byte(grid, before, row, column, byte)
    }
  }
}

// Whether a region has the same cells in a store as it had in a grid.
spec fn Grid.is_shown_by(self, key: (Int, Int), region: Region, kept_in: Store) -> Bool {
  now = region.tiling()
  @regions.get(key) is some(was)
    and now.written == was.tiling().written
    and now.side() == @side()
    and kept_in.cell_size == @cell_size
    and now.has_cells_of(
      kept_in.view(region.home()),
      was.tiling(),
      @store.view(was.home()),
      @cell_size,
    )
}

proof fn shown_region_keeps_cells(grid: Grid, before: Grid, key: (Int, Int)) {
  require before.is_valid(), grid.has_sizes_of(before), grid.has_other_cells_of(before, key)
  require grid.regions.get(key) is some(region) and before.is_shown_by(key, region, grid.store)
  claim grid.has_cells_of(before)

  prove every row: Size {
    every column: Size {
      every byte in 0..grid.cell_size {
        grid.key_of(row, column) != key
          or grid.byte(row, column, byte) == before.byte(row, column, byte)
      }
    }
  }
}

proof fn reshaping_keeps_cells(
  grid: Grid,
  disk: Disk,
  before: Grid,
  earlier: Disk,
  key: (Int, Int),
) {
  require before.is_valid(), grid.has_replaced(before, key)
  require grid.regions.get(key) is some(region)
    and before.regions.get(key) is some(was)
    and Setting { region, disk, store: grid.store }.follows(Setting {
      region: was,
      disk: earlier,
      store: before.store,
    })

  claim grid.is_valid() and grid.has_cells_of(before) and grid.is_counted(disk, before, earlier, 0)

  region_is_sound(before, key)
  if grid.regions.get(key) is some(region) and before.regions.get(key) is some(was) {
    region_is_replaced(grid, before, key, region, was)
    shown_region_keeps_cells(grid, before, key)
  }
}

proof fn read_is_taken(visit: Visit, grid: Grid, disk: Disk) {
  spec (before, key) = (visit.grid, visit.key)

  require grid.has_recorded(before, key, visit.request), visit.request.access is :read
  require disk.transfers_made() == visit.disk.transfers_made() + visit.cost,
    disk.blocks_in_use() == visit.disk.blocks_in_use()

  claim visit.is_taken(grid, disk) and grid.has_cells_of(before)

  region_is_sound(before, key)
  if before.regions.get(key) is some(was) {
    kept_tiling_has_same_cells(was.tiling(), grid.store, before.store)
  }

  visit_keeps_other_cells(visit, grid, disk)
  shown_region_keeps_cells(grid, before, key)
}

proof fn visit_keeps_other_cells(visit: Visit, grid: Grid, disk: Disk) {
  require visit.is_taken(grid, disk)
  claim grid.is_valid() and grid.has_other_cells_of(visit.grid, visit.key)

  if grid.regions.get(visit.key) is some(region)
      and visit.grid.regions.get(visit.key) is some(was) {
    region_is_replaced(grid, visit.grid, visit.key, region, was)
  }
}

// `midway` and `counted` are the grid and the disk just before the region adapted.
proof fn visit_ends(visit: Visit, grid: Grid, disk: Disk, midway: Grid, counted: Disk) {
  spec key = visit.key

  require visit.is_taken(midway, counted), midway.is_valid(), grid.has_replaced(midway, key)
  require grid.setting(disk, key) is some(now)
    and midway.setting(counted, key) is some(taken)
    and now.has_adapted(taken)

  claim visit.is_served(grid, disk) and grid.has_cells_of(midway)

  reshaping_keeps_cells(grid, disk, midway, counted, key)
  if grid.setting(disk, key) is some(now)
      and midway.setting(counted, key) is some(taken)
      and visit.grid.setting(visit.disk, key) is some(before) {
    request_is_served(now, taken, before, visit.request, visit.cost)
  }
}

spec fn Grid.has_served_until(self, before: Grid, request: GridRequest, next: (Int, Int)) -> Bool {
  @is_valid() and @has_sizes_of(before) and every key: (Int, Int) {
    if request.extent.has_passed(@side(), next, key)
        and request.part_in(@side(), key) is some(part) {
      @has_served_region(before, key, part)
    } else {
      @regions.get(key) == before.regions.get(key)
    }
  }
}

// A request, and the grid and the disk as it found them. A large read pays first, as it gathers.
spec data Walk { grid: Grid, disk: Disk, request: GridRequest, is_paid: Bool = false }

spec fn Walk.has_reached(self, grid: Grid, disk: Disk, next: (Int, Int)) -> Bool {
  (access, extent) = (@request.access, @request.extent)
  spared = @grid.spared(@request) - @grid.spared_from(@request, next.0, next.1)
  cost = if @is_paid {
    0
  } else {
    @grid.cost(access, extent) - @grid.cost_after(access, extent, next) - spared
  }

  grid.has_served_until(@grid, @request, next) and grid.is_counted(disk, @grid, @disk, cost)
}

proof fn paid_walk_starts(walk: Walk, grid: Grid) {
  spec first = (walk.request.extent.top, walk.request.extent.left)

  require grid.is_valid(), grid.has_sizes_of(walk.grid), identical(grid.regions, walk.grid.regions)

  claim walk.has_reached(grid, walk.disk, first)
}

proof fn walk_starts(walk: Walk) {
  spec (grid, extent) = (walk.grid, walk.request.extent)

  require grid.is_valid()

  claim walk.has_reached(grid, walk.disk, (extent.top, extent.left))
  claim every key: (Int, Int) {
    not extent.has_passed(grid.side(), (extent.top, extent.left), key)
  }
}

proof fn walk_ends(extent: Extent, side: Int, key: (Int, Int)) {
  about extent.has_passed(side, (extent.bottom, extent.left), key)
  claim extent.has_passed(side, (extent.bottom, extent.left), key)
    == (extent.area_in(side, key) is not none)
}

proof fn walk_steps(
  walk: Walk,
  grid: Grid,
  disk: Disk,
  before: Grid,
  earlier: Disk,
  piece: Piece,
  row: Int,
  column: Int,
) {
  spec (first, extent, access, side) =
    (walk.grid, walk.request.extent, walk.request.access, walk.grid.side())
  spec (next, fetched) = (extent.after(side, row, column), walk.request.fetched_in(side, piece.key))
  spec cost =
    before.cost_in(access, piece.key, piece.area) - before.spared_in(piece.key, piece.area, fetched)
  spec visit = Visit {
    grid: before,
    disk: earlier,
    key: piece.key,
    request: Request { access, areas: [piece.area], fetched },
    cost: if walk.is_paid { 0 } else { cost },
  }

  require first.is_at(piece, extent, row, column), walk.has_reached(before, earlier, (row, column))
  require visit.is_served(grid, disk)

  claim walk.has_reached(grid, disk, next)

  spec pitch = extent.pitch(first.cell_size)
  one_more_is_passed(side, extent, pitch, piece, row, column, piece.key)
  prove before.regions.get(piece.key) == first.regions.get(piece.key)
    and before.standing(piece.key) == first.standing(piece.key)
  prove every key: (Int, Int) {
    if extent.has_passed(side, next, key) and walk.request.part_in(side, key) is some(part) {
      grid.has_served_region(first, key, part)
    } else {
      grid.regions.get(key) == first.regions.get(key)
    }
  } by {
    one_more_is_passed(side, extent, pitch, piece, row, column, key)
  }
}

proof fn cell_is_in_region(grid: Grid, key: (Size, Size), row: Int, column: Int, byte: Int) {
  spec side = grid.side()

  require 0 <= row < side, 0 <= column < side

  claim grid.byte(key.0 * side + row, key.1 * side + column, byte)
    == if grid.regions.get(key) is some(region) {
      region.byte(grid.store, row, column, byte)
    } else {
      none
    }

  index_splits(key.0, row, side)
}

proof fn missing_piece_is_zeros(grid: Grid, piece: Piece, out: [u8], before: [u8], pitch: Pitch) {
  spec (area, side) = (piece.area, grid.side())

  require grid.can_serve(piece, pitch), not grid.regions.has(piece.key), out.size == before.size
  require every at in 0..out.size {
    out[at] == if pitch.holds(area.height(), area.width(), at) { 0 } else { before[at] }
  }

  claim grid.has_read_piece(piece, out, before, pitch)

  prove every at in 0..out.size {
    if pitch.holds(area.height(), area.width(), at) {
      grid.byte(
        piece.key.0 * side + area.top + pitch.row_at(at),
        piece.key.1 * side + area.left + pitch.column_at(at),
        pitch.byte_at(at),
      ) is none
    }
  } by {
    cell_is_in_region(
      grid,
      piece.key,
      area.top + pitch.row_at(at),
      area.left + pitch.column_at(at),
      pitch.byte_at(at),
    )
  }
}

proof fn piece_is_read(
  grid: Grid,
  region: Region,
  kept_in: Store,
  piece: Piece,
  out: [u8],
  before: [u8],
  pitch: Pitch,
) {
  spec (area, side, tiling, view) =
    (piece.area, grid.side(), region.tiling(), kept_in.view(region.home()))

  require grid.can_serve(piece, pitch),
    grid.is_shown_by(piece.key, region, kept_in),
    region.is_in(kept_in),
    tiling.is_read(view, area, out, before, pitch)

  claim grid.has_read_piece(piece, out, before, pitch)

  prove every at in 0..out.size {
    if pitch.holds(area.height(), area.width(), at) {
      out[at]
        == (grid.byte(
          piece.key.0 * side + area.top + pitch.row_at(at),
          piece.key.1 * side + area.left + pitch.column_at(at),
          pitch.byte_at(at),
        ) else 0)
    }
  } by {
    spec (row, column, byte) =
      (area.top + pitch.row_at(at), area.left + pitch.column_at(at), pitch.byte_at(at))
    cell_is_in_region(grid, piece.key, row, column, byte)
    unwritten_cell_is_zeros(tiling, view, grid.cell_size, row, column, byte)
  }
}

spec fn Grid.key_for(self, extent: Extent, at: Int) -> (Int, Int) {
  pitch = extent.pitch(@cell_size)
  @key_of(extent.top + pitch.row_at(at), extent.left + pitch.column_at(at))
}

spec fn Grid.has_read(self, extent: Extent, out: [u8], first: [u8], next: (Int, Int)) -> Bool {
  extent.has_size(@cell_size, out.size) and out.size == first.size and every at in 0..out.size {
    out[at]
      == if extent.has_passed(@side(), next, @key_for(extent, at)) {
        @byte_for(extent, at)
      } else {
        first[at]
      }
  }
}

proof fn byte_is_in_extent(extent: Extent, cell_size: CellSize, size: Int, at: Int) {
  spec pitch = extent.pitch(cell_size)

  require extent.has_size(cell_size, size), 0 <= at < size

  claim pitch.row_size == extent.width() * cell_size
  claim extent.has(extent.top + pitch.row_at(at), extent.left + pitch.column_at(at))
    and 0 <= pitch.byte_at(at) < cell_size
}

// A byte of an extent's buffer is in a piece just if its cell is in that piece's region.
proof fn piece_has_its_bytes(
  grid: Grid,
  extent: Extent,
  size: Int,
  piece: Piece,
  row: Int,
  column: Int,
  at: Int,
) {
  spec (pitch, within, side) = (extent.pitch(grid.cell_size), at - piece.offset, grid.side())

  require grid.is_at(piece, extent, row, column),
    extent.has_size(grid.cell_size, size),
    0 <= at < size

  claim pitch.holds(piece.area.height(), piece.area.width(), within)
    == (grid.key_for(extent, at) == piece.key)
  claim if grid.key_for(extent, at) == piece.key {
    piece.key.0 * side + piece.area.top + pitch.row_at(within) == extent.top + pitch.row_at(at)
      and piece.key.1 * side + piece.area.left + pitch.column_at(within)
        == extent.left + pitch.column_at(at)
      and pitch.byte_at(within) == pitch.byte_at(at)
  }

  piece_fits(side, extent, pitch, piece, row, column)
  byte_is_in_extent(extent, grid.cell_size, size, at)
  piece_has_its_lines(side, extent.left, extent.right, column, extent.left + pitch.column_at(at))
  buffer.part_has_same_cells(
    pitch,
    row - extent.top,
    column - extent.left,
    piece.area.height(),
    piece.area.width(),
    at,
  )
}

proof fn read_starts(grid: Grid, extent: Extent, out: [u8]) {
  require extent.has_size(grid.cell_size, out.size)
  claim grid.has_read(extent, out, out, (extent.top, extent.left))
}

// If a buffer began as zeros, a piece's part of it still is.
proof fn buffer_is_ready(
  grid: Grid,
  extent: Extent,
  out: [u8],
  first: [u8],
  piece: Piece,
  row: Int,
  column: Int,
) {
  spec pitch = extent.pitch(grid.cell_size)

  require grid.is_at(piece, extent, row, column), grid.has_read(extent, out, first, (row, column))

  claim grid.has_piece(piece) and pitch.fits(piece.area.width())
  claim if piece.offset <= out.size and every byte in first { byte == 0 } {
    pitch.has_zeros(out[piece.offset..], piece.area)
  }

  prove every at in piece.offset..out.size {
    out[at] == first[at]
      or not pitch.holds(piece.area.height(), piece.area.width(), at - piece.offset)
  } by {
    piece_has_its_bytes(grid, extent, out.size, piece, row, column, at)
  }
}

proof fn read_steps(
  grid: Grid,
  now: Grid,
  extent: Extent,
  out: [u8],
  before: [u8],
  first: [u8],
  piece: Piece,
  row: Int,
  column: Int,
) {
  spec (pitch, start, next) =
    (extent.pitch(grid.cell_size), piece.offset, extent.after(grid.side(), row, column))

  require grid.is_at(piece, extent, row, column),
    grid.has_read(extent, before, first, (row, column)),
    now.has_sizes_of(grid),
    now.has_cells_of(grid)
  require start <= out.size == before.size,
    out[..start] == before[..start],
    now.has_read_piece(piece, out[start..], before[start..], pitch)

  claim grid.has_read(extent, out, first, next)

  prove every at in 0..out.size {
    out[at]
      == if extent.has_passed(grid.side(), next, grid.key_for(extent, at)) {
        grid.byte_for(extent, at)
      } else {
        first[at]
      }
  } by {
    piece_has_its_bytes(grid, extent, out.size, piece, row, column, at)
    one_more_is_passed(grid.side(), extent, pitch, piece, row, column, grid.key_for(extent, at))
  }
}

proof fn read_ends(grid: Grid, extent: Extent, out: [u8], first: [u8]) {
  require grid.has_read(extent, out, first, (extent.bottom, extent.left))
  claim grid.is_read(extent, out)

  prove every at in 0..out.size { out[at] == grid.byte_for(extent, at) } by {
    byte_is_in_extent(extent, grid.cell_size, out.size, at)
  }
}

proof fn same_cells_read_the_same(grid: Grid, before: Grid, extent: Extent, out: [u8]) {
  require grid.has_sizes_of(before), grid.has_cells_of(before), grid.is_read(extent, out)
  claim before.is_read(extent, out)

  prove every at in 0..out.size { before.byte_for(extent, at) == grid.byte_for(extent, at) } by {
    byte_is_in_extent(extent, grid.cell_size, out.size, at)
  }
}

// Whether a list has a column's cells above a row.
spec fn Grid.has_read_rows(self, extent: Extent, cells: [u8], row: Int) -> Bool {
  cells.size == (row - extent.top) * @cell_size
    and every at in 0..cells.size { cells[at] == @byte_for(extent, at) }
}

proof fn column_steps(
  grid: Grid,
  now: Grid,
  extent: Extent,
  cells: [u8],
  before: [u8],
  piece: Piece,
  row: Int,
  column: Int,
) {
  spec (pitch, start, height) = (extent.pitch(grid.cell_size), before.size, piece.area.height())

  require grid.is_at(piece, extent, row, column),
    extent.width() == 1,
    grid.has_read_rows(extent, before, row),
    now.has_sizes_of(grid),
    now.has_cells_of(grid)
  require cells.size == start + height * grid.cell_size,
    cells[..start] == before,
    now.has_read_piece(piece, cells[start..], cells[start..], pitch)

  claim grid.has_read_rows(extent, cells, extent.after(grid.side(), row, column).0)

  prove every at in start..cells.size { cells[at] == grid.byte_for(extent, at) } by {
    buffer.packed_buffer_has_its_cells(pitch, height, 1, at - start)
    buffer.part_has_same_cells(pitch, row - extent.top, 0, height, 1, at)
    buffer.byte_has_a_cell(pitch, at)
    prove now.byte_for(extent, at) == grid.byte_for(extent, at)
  }
}

spec fn Extent.has_band(self, side: Int, band: Extent) -> Bool {
  band.left == @left
    and band.right == @right
    and starts_piece(side, @top, @bottom, band.top)
    and (band.bottom == @bottom or starts_piece(side, @top, @bottom, band.bottom))
}

proof fn band_is_read(grid: Grid, extent: Extent, band: Extent, out: [u8]) {
  spec pitch = extent.pitch(grid.cell_size)
  spec start = (band.top - extent.top) * pitch.row_size

  require extent.has_band(grid.side(), band), grid.is_read(band, out)

  claim every at in start..start + out.size { out[at - start] == grid.byte_for(extent, at) } by {
    byte_is_in_extent(band, grid.cell_size, out.size, at - start)
    buffer.part_has_same_cells(pitch, band.top - extent.top, 0, band.height(), band.width(), at)
  }
}

proof fn band_costs_its_share(grid: Grid, extent: Extent, band: Extent, row: Int, column: Int) {
  spec side = grid.side()

  require extent.has_band(side, band),
    starts_piece(side, band.top, band.bottom, row),
    band.left <= column < band.right
  decreases (band.bottom - row, band.right - column)

  claim grid.cost_from(:read, band, row, column)
    == grid.cost_from(:read, extent, row, column) - grid.cost_below(extent, band.bottom)

  spec (key, next) = (grid.key_of(row, column), band.after(side, row, column))
  piece_ends_well(side, band.top, band.bottom, row)
  prove piece_end(side, band.bottom, row) == piece_end(side, extent.bottom, row)
  prove band.area_in(side, key) == extent.area_in(side, key)

  if next.0 < band.bottom { band_costs_its_share(grid, extent, band, next.0, next.1) }
}

proof fn bands_add_up(grid: Grid, extent: Extent, tops: [Size], counts: [Size]) {
  require tops.size == counts.size + 1, tops[0] == extent.top, tops[counts.size] == extent.bottom
  require every n in 0..counts.size {
    counts[n] == grid.cost_below(extent, tops[n]) - grid.cost_below(extent, tops[n + 1])
  }

  claim counts.sum() == grid.cost(:read, extent)

  prove every n in 0..counts.size + 1 {
    counts[..n].sum() == grid.cost_below(extent, tops[0]) - grid.cost_below(extent, tops[n])
  }
}

proof fn piece_is_written(grid: Grid, before: Grid, piece: Piece, cells: [u8], pitch: Pitch) {
  spec key = piece.key

  require before.can_serve(piece, pitch),
    grid.is_valid(),
    grid.has_sizes_of(before),
    grid.has_other_cells_of(before, key)
  require grid.regions.get(key) is some(region)
    and before.regions.get(key) is some(was)
    and region.tiling().written == was.tiling().written + [piece.area]
    and region.tiling().has_written(
      grid.store.view(region.home()),
      was.tiling(),
      before.store.view(was.home()),
      piece.area,
      cells,
      pitch,
    )

  claim grid.has_written_piece(before, piece, cells, pitch)

  region_is_sound(grid, key)
  prove every row: Size {
    every column: Size {
      every byte in 0..grid.cell_size {
        grid.has_written_byte(before, piece, cells, pitch, row, column, byte)
      }
    }
  }
}

spec fn Grid.has_written_until(
  self,
  before: Grid,
  extent: Extent,
  cells: [u8],
  next: (Int, Int),
) -> Bool {
  every row: Size {
    every column: Size {
      every byte in 0..@cell_size {
        @byte(row, column, byte) == before.byte_after(extent, cells, next, row, column, byte)
      }
    }
  }
}

spec fn Grid.byte_after(
  self,
  extent: Extent,
  cells: [u8],
  next: (Int, Int),
  row: Int,
  column: Int,
  byte: Int,
) -> u8? {
  if extent.has(row, column) and extent.has_passed(@side(), next, @key_of(row, column)) {
    cells.get(extent.pitch(@cell_size).offset(row - extent.top, column - extent.left, byte))
  } else {
    @byte(row, column, byte)
  }
}

proof fn write_steps(
  grid: Grid,
  added: Grid,
  before: Grid,
  first: Grid,
  extent: Extent,
  cells: [u8],
  piece: Piece,
  top: Int,
  left: Int,
) {
  spec (pitch, side, next) =
    (extent.pitch(first.cell_size), first.side(), extent.after(first.side(), top, left))

  require first.is_at(piece, extent, top, left),
    grid.has_sizes_of(first),
    added.has_sizes_of(first),
    before.has_sizes_of(first)
  require before.has_written_until(first, extent, cells, (top, left)), added.has_cells_of(before)
  require piece.offset <= cells.size,
    grid.has_written_piece(added, piece, cells[piece.offset..], pitch)

  claim grid.has_written_until(first, extent, cells, next)

  piece_fits(side, extent, pitch, piece, top, left)
  prove every row: Size {
    every column: Size {
      every byte in 0..grid.cell_size {
        grid.byte(row, column, byte) == first.byte_after(extent, cells, next, row, column, byte)
      }
    }
  } by {
    one_more_is_passed(side, extent, pitch, piece, top, left, first.key_of(row, column))
    if first.key_of(row, column) == piece.key {
      if extent.has(row, column) {
        buffer.cell_has_its_bytes(pitch, piece.area.width(), row - top, column - left, byte)
      }
    }
  }
}

proof fn write_ends(grid: Grid, first: Grid, extent: Extent, cells: [u8]) {
  require grid.has_sizes_of(first),
    grid.has_written_until(first, extent, cells, (extent.bottom, extent.left))
  claim grid.has_written(first, extent, cells)
}

// Where an extent's buffer has one byte of a cell.
pub proof fn buffer_has_cell(
  grid: Grid,
  extent: Extent,
  out: [u8],
  row: Int,
  column: Int,
  byte: Int,
) {
  spec at = ((row - extent.top) * extent.width() + column - extent.left) * grid.cell_size + byte

  require extent.has_size(grid.cell_size, out.size),
    extent.has(row, column),
    0 <= byte < grid.cell_size

  claim at == extent.pitch(grid.cell_size).offset(row - extent.top, column - extent.left, byte)
    and 0 <= at < out.size
  claim grid.byte_for(extent, at) == (grid.byte(row, column, byte) else 0)

  spec pitch = extent.pitch(grid.cell_size)
  buffer.cell_has_its_bytes(pitch, extent.width(), row - extent.top, column - extent.left, byte)
}

proof fn tile_has_a_written_cell(grid: Grid, key: (Size, Size), tile: Area, cells: Extent) {
  spec (top, left) = (key.0 * grid.side(), key.1 * grid.side())

  require grid.regions.get(key) is some(region)
    and region.shape().side() == grid.side()
    and region.tiling().has_written_in(tile)
  require cells.top == top + tile.top,
    cells.bottom == top + tile.bottom,
    cells.left == left + tile.left,
    cells.right == left + tile.right

  claim grid.has_written_in(cells)

  if grid.regions.get(key) is some(region)
      and region.tiling().written.first_where(area => area.meets(tile)) is some(area) {
    spec (row, column) = (max(area.top, tile.top), max(area.left, tile.left))
    cell_is_in_region(grid, key, row, column, 0)
  }
}
