// One file: a sparse set of regions. It splits each request among them.
//
// A call visits each region that it reaches. The region records its part of the request, the cells
// are read or written, and the transfers are counted. Then `end_visit` lets the region adapt.
import parallel
import ./buffer { Contents, Pitch, clear_cells }
import ./disk { Block, Disk }
import ./footprint { Access }
import ./geometry { Area, Bits, CellSize, Shape, ShapeRange, shapes_for }
import ./ledger { Request }
import ./mesh { crossing }
import ./terms/prices { cost_for, joint_cost, spared_reads }
import ./region {
  Crossing, Region, Setting, Standing, chosen_cell_is_written, doing_nothing_follows,
  request_is_served,
}
import ./selection {
  Axis, Selection, Stretch, Strip, has_place, last_place, lines_are_inside, lines_of, mesh_of,
  strip_has_its_places, strip_has_the_last_place, strip_is_numbered, strips_make_a_mesh,
}
import ./store { PageSize, Store, doing_nothing_keeps_all }
import ./terms/tiling { kept_tiling_has_same_cells, unwritten_cell_is_zeros }

part selecting
part terms/grid, terms/selecting
part proofs/grid, proofs/selecting

// These three were tuned by bench/, and changing one changes no answer or count.

// A read of less than this part of a page isn't worth sharing among the cores.
const parallel_read_divisor = 32

// A list of up to this part of a page is taken to fit in one core's cache.
const cache_divisor = 2

// A large read is cut into about this many jobs, which is enough to keep the cores evenly busy.
const most_bands = 64

pub type Grid {
  pub readonly height: Size,
  pub readonly width: Size,
  pub readonly cell_size: CellSize,
  side_bits: Bits,
  store: Store,
  // The key is a row and column of regions. A region is added when it's first written to.
  regions: Map<(Int, Int), Region> = Map(),
}

// How many reshapes have begun, how many of those are still under way, and the transfers that
// they've all made.
pub data Reshaping { begun: Int = 0, unfinished: Int = 0, transfers: Int = 0 }

// The rows `top..bottom` of a grid's columns `left..right`. It's never empty.
pub data Extent { top: Size, left: Size, bottom: Size, right: Size }
  where top < bottom and left < right

pub fn Extent.height(self) -> Size { @bottom - @top }
pub fn Extent.width(self) -> Size { @right - @left }

// The part of a request that falls in one region, where it starts in the request's buffer, and the
// first cell of the part after it.
data Piece { key: (Size, Size), area: Area, offset: Size, next: (Size, Size) }

pub fn Grid.new(
  height: Size,
  width: Size,
  cell_size: Size,
  block_size: Size,
  page_size: PageSize,
) -> Grid {
  require 1 <= cell_size <= block_size
  claim result.height == height and result.width == width and result.cell_size == cell_size

  // A tile has as many cells as fit in a block, rounded down to a power of two.
  claim result.tile_size() <= block_size < 2 * result.tile_size()
  claim result.is_valid() and result.blocks() == 0
  claim every row: Int {
    every column: Int {
      every byte: Int { result.byte(row, column, byte) is none }
    }
  }

  side_bits = u64(block_size / cell_size).bit_width() - 1
  Grid {
    height,
    width,
    cell_size,
    side_bits,
    store: Store.new(cell_size, 1 << side_bits, page_size),
  }
}

pub fn Grid.read(edit self, edit disk: Disk, extent: Extent, edit out: [u8], contents: Contents) {
  proved require @can_read(extent, out, contents)
  claim (old self).is_read(extent, out) and @follows_read(disk, old self, old disk, extent)

  has_bands = extent.top >> @side_bits < (extent.bottom - 1) >> @side_bits
  if has_bands and out.size >= @store.page_size / parallel_read_divisor {
    @read_large(edit disk, extent, edit out, contents)
  } else {
    @read_small(edit disk, extent, edit out, contents)
  }
}

// Like `read`, for a caller that wants a new list of this size.
pub fn Grid.read_new(edit self, edit disk: Disk, extent: Extent, size: Size) -> List<u8> {
  proved require @is_valid(), extent.has_size(@cell_size, size)
  claim (old self).is_read(extent, result) and @follows_read(disk, old self, old disk, extent)

  // A list has to be filled with zeros before other cores can write to it. If it fits in this
  // core's cache, that and handing it to and fro take longer than appending a column's tiles here.
  fits_in_cache = size <= @store.page_size / cache_divisor
  if extent.width() == 1 and fits_in_cache and @starts_in_column_tile(extent) {
    return @read_column(edit disk, extent)
  }

  var cells = List.filled(size, u8(0))
  @read(edit disk, extent, edit cells, :zeros)
  cells
}

simd fn Grid.read_small(
  edit self,
  edit disk: Disk,
  extent: Extent,
  edit out: [u8],
  contents: Contents,
) {
  spec walk = Walk {
    grid: old self,
    disk: old disk,
    request: GridRequest { access: :read, extent },
  }

  proved require @can_read(extent, out, contents)
  claim (old self).is_read(extent, out) and @follows_read(disk, old self, old disk, extent)

  pitch = @pitch(extent)
  proof walk_starts(walk)
  var row = extent.top, column = extent.left
  while row < extent.bottom {
    invariant extent.is_corner(@side(), row, column)
    invariant walk.has_reached(self, disk, (row, column)) and @has_cells_of(old self)
    invariant (old self).has_read(extent, out, old out, (row, column))

    piece = @piece_at(extent, pitch, row, column)
    spec (earlier, earlier_disk, before) = (self, disk, out)
    proof buffer_is_ready(old self, extent, out, old out, piece, row, column)
    @read_piece(edit disk, piece, edit out[piece.offset..], pitch, contents)
    proof walk_steps(walk, self, disk, earlier, earlier_disk, piece, row, column)
    proof read_steps(old self, earlier, extent, out, before, old out, piece, row, column)
    (row, column) = piece.next
  }

  proof read_ends(old self, extent, out, old out)
}

inline fn Grid.read_piece(
  edit self,
  edit disk: Disk,
  piece: Piece,
  edit out: [u8],
  pitch: Pitch,
  contents: Contents,
) {
  spec visit = (old self).visit_to_read(old disk, piece)
  proved require @can_serve(piece, pitch), contents is :anything or pitch.has_zeros(out, piece.area)
  claim (old self).has_read_piece(piece, out, old out, pitch)
  claim visit.is_served(self, disk) and @has_cells_of(old self)

  at = @regions.position(piece.key) else {
    if contents is :anything { clear_cells(edit out, pitch, piece.area) }
    return
  }

  @begin_read(at, piece, pitch)
  region = @regions.value_at(at)
  reads = region.read(@store, piece.area, edit out, pitch, contents)
  proof piece_is_read(old self, region, @store, piece, out, old out, pitch)
  @end_read(edit disk, at, reads, proof_only(visit))
}

// The cells are gathered on several cores, which changes nothing in the grid. Regions then record
// the read and adapt in order, since they share the disk's free blocks.
simd fn Grid.read_large(
  edit self,
  edit disk: Disk,
  extent: Extent,
  edit out: [u8],
  contents: Contents,
) {
  proved require @can_read(extent, out, contents)
  claim (old self).is_read(extent, out) and @follows_read(disk, old self, old disk, extent)

  @store.catch_up()
  proof catching_up_keeps_cells(self, old self)
  disk.count(@gather_bands(extent, edit out, contents))
  proof same_cells_read_the_same(self, old self, extent, out)
  spec walk = Walk {
    grid: old self,
    disk,
    request: GridRequest { access: :read, extent },
    is_paid: true,
  }

  proof paid_walk_starts(walk, self)
  pitch = @pitch(extent)
  var row = extent.top, column = extent.left
  while row < extent.bottom {
    invariant walk.has_reached(self, disk, (row, column)) and @has_cells_of(old self)

    piece = @piece_at(extent, pitch, row, column)
    spec (earlier, earlier_disk) = (self, disk)
    @record_read(edit disk, piece)
    proof walk_steps(walk, self, disk, earlier, earlier_disk, piece, row, column)
    (row, column) = piece.next
  }
}

// A large read has already gathered its cells, and counted their blocks.
inline fn Grid.record_read(edit self, edit disk: Disk, piece: Piece) {
  spec visit = Visit { ..(old self).visit_to_read(old disk, piece), cost: 0 }
  proved require @is_valid(), @has_piece(piece)
  claim visit.is_served(self, disk) and @has_cells_of(old self)

  at = @regions.position(piece.key) else return
  proof region_is_sound(self, piece.key)
  proof doing_nothing_keeps_all(@store)
  @regions.value_at(at).record(:read, piece.area)
  @end_read(edit disk, at, 0, proof_only(visit))
}

fn Grid.starts_in_column_tile(self, extent: Extent) -> Bool {
  proved require @is_valid()

  @tile_at(extent.top, extent.left) is some((tile, _)) and tile.width() == 1
}

simd fn Grid.read_column(edit self, edit disk: Disk, extent: Extent) -> List<u8> {
  spec walk = Walk {
    grid: old self,
    disk: old disk,
    request: GridRequest { access: :read, extent },
  }

  proved require @is_valid(), extent.width() == 1
  claim (old self).is_read(extent, result) and @follows_read(disk, old self, old disk, extent)

  pitch = @pitch(extent)
  var cells = List<u8>()
  cells.reserve_exact(extent.height() * @cell_size)
  proof walk_starts(walk)
  var row = extent.top, column = extent.left
  while row < extent.bottom {
    invariant walk.has_reached(self, disk, (row, column)) and @has_cells_of(old self)
    invariant (old self).has_read_rows(extent, cells, row)

    piece = @piece_at(extent, pitch, row, column)
    spec (earlier, earlier_disk, before) = (self, disk, cells)
    proof piece_fits(@side(), extent, pitch, piece, row, column)
    @append_piece(edit disk, piece, edit cells, pitch)
    proof walk_steps(walk, self, disk, earlier, earlier_disk, piece, row, column)
    proof column_steps(old self, earlier, extent, cells, before, piece, row, column)
    (row, column) = piece.next
  }

  cells
}

// Like `read_piece`, but it adds a piece that's one cell wide to the end of a list.
inline fn Grid.append_piece(
  edit self,
  edit disk: Disk,
  piece: Piece,
  edit cells: List<u8>,
  pitch: Pitch,
) {
  spec visit = (old self).visit_to_read(old disk, piece)
  spec end = old cells.size
  proved require @can_serve(piece, pitch), pitch.row_size == pitch.cell_size
  claim cells.size == end + piece.area.height() * pitch.cell_size and cells[..end] == old cells
  claim (old self).has_read_piece(piece, cells[end..], cells[end..], pitch)
  claim visit.is_served(self, disk) and @has_cells_of(old self)

  at = @regions.position(piece.key) else {
    cells.grow_by(piece.area.height() * pitch.cell_size, 0)
    return
  }

  @begin_read(at, piece, pitch)
  region = @regions.value_at(at)
  reads = region.append_column(@store, piece.area, edit cells, pitch)
  proof piece_is_read(old self, region, @store, piece, cells[end..], cells[end..], pitch)
  @end_read(edit disk, at, reads, proof_only(visit))
}

// Cuts an extent into bands between rows of regions, and returns how many blocks they read in all.
fn Grid.gather_bands(self, extent: Extent, edit out: [u8], contents: Contents) -> Size {
  proved require @can_read(extent, out, contents), @store.is_caught_up()
  claim @is_read(extent, out) and result == @cost(:read, extent)

  pitch = @pitch(extent)
  tops = band_tops(@side_bits, extent)
  bounds = tops.map(top => (top - extent.top) * pitch.row_size)
  counts = parallel.map_parts(edit out, bounds, (n, edit band) => {
    invariant every at in 0..out.size {
      out[at] == if at < bounds[n] { @byte_for(extent, at) } else { (old out)[at] }
    }

    part = Extent { ..extent, top: tops[n], bottom: tops[n + 1] }
    reads = @gather_band(part, edit band, contents)
    proof band_is_read(self, extent, part, band)
    proof band_costs_its_share(self, extent, part, part.top, part.left)
    reads
  })

  proof bands_add_up(self, extent, tops, counts)
  counts.sum()
}

// The first row of each band, and then the extent's bottom.
fn band_tops(side_bits: Bits, extent: Extent) -> List<Size> {
  claim result.size >= 2 and result[0] == extent.top and result[result.size - 1] == extent.bottom
  claim every n in 1..result.size - 1 {
    extent.top < result[n] < extent.bottom and result[n] % (1 << side_bits) == 0
  }

  (first, last) = (extent.top >> side_bits, (extent.bottom - 1) >> side_bits)
  var tops: List<Size> = [extent.top]
  for row in first + 1..=last by (last - first).ceil_div(most_bands) { tops.push(row << side_bits) }

  tops.push(extent.bottom)
  tops
}

inline fn Grid.gather_band(self, extent: Extent, edit out: [u8], contents: Contents) -> Size {
  spec is_fit = @can_read(extent, old out, contents)
  proved require @is_valid(), @store.is_caught_up()
  claim result == @cost(:read, extent)
  claim if is_fit { @is_read(extent, out) }

  pitch = @pitch(extent)
  var reads = 0
  proof if is_fit { read_starts(self, extent, out) }
  var row = extent.top, column = extent.left
  while row < extent.bottom {
    invariant extent.is_corner(@side(), row, column)
    invariant if is_fit { @has_read(extent, out, old out, (row, column)) }
    invariant reads == @cost(:read, extent) - @cost_after(:read, extent, (row, column))

    piece = @piece_at(extent, pitch, row, column)
    spec before = out
    proof piece_fits(@side(), extent, pitch, piece, row, column)
    proof if is_fit {
      buffer_is_ready(self, extent, out, old out, piece, row, column)
    }

    reads += @gather_piece(piece, edit out[piece.offset..], pitch, contents)
    proof if is_fit {
      read_steps(self, self, extent, out, before, old out, piece, row, column)
    }

    (row, column) = piece.next
  }

  proof if is_fit { read_ends(self, extent, out, old out) }
  reads
}

inline fn Grid.gather_piece(
  self,
  piece: Piece,
  edit out: [u8],
  pitch: Pitch,
  contents: Contents,
) -> Size {
  spec is_fit = contents is :anything or pitch.has_zeros(old out, piece.area)
  proved require @can_serve(piece, pitch), @store.is_caught_up()
  claim result == @cost_in(:read, piece.key, piece.area)
  claim if is_fit { @has_read_piece(piece, out, old out, pitch) }

  region = @regions.get(piece.key) else {
    if contents is :anything { clear_cells(edit out, pitch, piece.area) }
    proof if is_fit { missing_piece_is_zeros(self, piece, out, old out, pitch) }
    return 0
  }

  proof region_is_ready(self, piece.key, piece.area)
  reads = region.read(@store, piece.area, edit out, pitch, contents)
  proof if is_fit {
    piece_is_read(self, region, @store, piece, out, old out, pitch)
  }

  reads
}

// A copy passes the cells that it has just `fetched` from this grid, whose tiles aren't read again.
pub simd fn Grid.write(
  edit self,
  edit disk: Disk,
  extent: Extent,
  cells: [u8],
  fetched: Extent? = none,
) {
  spec request = GridRequest { access: :write, extent, fetched }
  spec walk = Walk { grid: old self, disk: old disk, request }
  proved require @is_valid()
  claim @has_written(old self, extent, cells) and @has_served(old self, request)
  claim @is_counted(
    disk,
    old self,
    old disk,
    (old self).cost(:write, extent) - (old self).spared(request),
  )

  pitch = @pitch(extent)
  proof walk_starts(walk)
  var row = extent.top, column = extent.left
  while row < extent.bottom {
    // The pieces before this one have been served.
    invariant walk.has_reached(self, disk, (row, column))

    // They've been written too, and no other cell has changed.
    invariant @has_written_until(old self, extent, cells, (row, column))

    piece = @piece_at(extent, pitch, row, column)
    spec (earlier, earlier_disk) = (self, disk)
    proof piece_fits(@side(), extent, pitch, piece, row, column)
    at = @regions.position(piece.key) else @add_region(piece.key)
    spec added = self
    fetched_here = if fetched is some(in_memory) { @area_of(in_memory, piece.key) } else { none }
    @write_piece(edit disk, at, piece, cells[piece.offset..], pitch, fetched_here)
    proof walk_steps(walk, self, disk, earlier, earlier_disk, piece, row, column)
    proof write_steps(self, added, earlier, old self, extent, cells, piece, row, column)
    (row, column) = piece.next
  }

  proof write_ends(self, old self, extent, cells)
}

inline fn Grid.write_piece(
  edit self,
  edit disk: Disk,
  at: Size,
  piece: Piece,
  cells: [u8],
  pitch: Pitch,
  fetched: Area?,
) {
  spec visit = (old self).visit_to_write(old disk, piece, fetched)
  proved require @can_serve(piece, pitch), @regions.position(piece.key) == at
  claim visit.is_served(self, disk) and @has_written_piece(old self, piece, cells, pitch)

  proof region_is_sound(self, piece.key)
  @regions.value_at(at).write(edit disk, edit @store, piece.area, cells, pitch, fetched)
  proof visit_keeps_other_cells(visit, self, disk)
  proof piece_is_written(self, old self, piece, cells, pitch)
  @end_visit(edit disk, at, proof_only(visit))
}

// Gets a piece's bytes ready, and has its region record the read while they arrive.
inline fn Grid.begin_read(edit self, at: Size, piece: Piece, pitch: Pitch) {
  proved require @can_serve(piece, pitch), @regions.position(piece.key) == at
  claim @has_recorded(old self, piece.key, Request { access: :read, areas: [piece.area] })
  claim @regions.position(piece.key) == at
  claim @regions.get(piece.key) is some(region)
    and region.can_read(@store, piece.area, pitch)
    and (old self).is_shown_by(piece.key, region, @store)

  proof region_is_sound(self, piece.key)
  edit region = @regions.value_at(at)
  region.prepare_read(edit @store, piece.area, pitch)
  proof kept_tiling_has_same_cells(region.tiling(), @store, old @store)
  region.record(:read, piece.area)
}

// Counts the blocks of a read that a region has recorded, and ends the visit.
inline fn Grid.end_read(
  edit self,
  edit disk: Disk,
  at: Size,
  reads: Size,
  _visit: ProofOnly<Visit>,
) {
  proved require @has_recorded(_visit.grid, _visit.key, _visit.request),
    _visit.request.access is :read
  proved require @regions.position(_visit.key) == at, disk == _visit.disk, reads == _visit.cost
  claim _visit.is_served(self, disk) and @has_cells_of(_visit.grid)

  disk.count(reads)
  proof read_is_taken(_visit, self, disk)
  @end_visit(edit disk, at, proof_only(_visit))
}

// Every visit to a region ends here, once its request has been recorded and counted.
inline fn Grid.end_visit(edit self, edit disk: Disk, at: Size, _visit: ProofOnly<Visit>) {
  proved require _visit.is_taken(self, disk), @regions.position(_visit.key) == at
  claim _visit.is_served(self, disk) and @has_cells_of(old self)

  proof visit_keeps_other_cells(_visit, self, disk)
  proof doing_nothing_follows(Setting { region: @regions.values()[at], disk, store: @store })
  if @regions.value_at(at).may_adapt() { @adapt(edit disk, at) }
  proof visit_ends(_visit, self, disk, old self, old disk)
}

fn Grid.adapt(edit self, edit disk: Disk, at: Size) {
  spec key = (old @regions).key_at(at)
  proved require at < @regions.size, @parts().has(@regions.values()[at])
  claim @has_replaced(old self, key)
  claim @regions.get(key) is some(region)
    and Setting { region, disk, store: @store }.has_adapted(Setting {
      region: (old @regions).values()[at],
      disk: old disk,
      store: old @store,
    })

  claim @standing(key).shape == (old self).standing(key).shape
    or @is_suited_by(@standing(key).shape, key)

  allowed = @shapes_at(@regions.key_at(at))
  @regions.value_at(at).adapt(edit disk, edit @store, allowed)
}

pub fn Grid.finish_reshaping(edit self, edit disk: Disk) {
  proved require @is_valid()
  claim @is_valid()
    and @has_sizes_of(old self)
    and @has_cells_of(old self)
    and @is_counted(disk, old self, old disk, 0)
  claim @has_finished(old self, @regions.size)

  for at in 0..@regions.size {
    invariant @is_valid()
      and @has_sizes_of(old self)
      and @has_cells_of(old self)
      and @is_counted(disk, old self, old disk, 0)
    invariant @has_finished(old self, at)

    spec (earlier, earlier_disk, key) = (self, disk, @regions.key_at(at))
    proof region_is_sound(self, key)
    @regions.value_at(at).finish_reshaping(edit disk, edit @store)
    proof reshaping_keeps_cells(self, disk, earlier, earlier_disk, key)
  }

  spec finished = self
  proof store_is_valid(self)
  @store.catch_up()
  proof catching_up_keeps_cells(self, finished)
}

pub fn Grid.reshaping(self) -> Reshaping {
  claim result.transfers == @reshape_transfers()

  var total = Reshaping {}
  for _, region in @regions {
    total.begun += region.reshapes
    total.unfinished += Int(region.is_reshaping())
    total.transfers += region.reshape_transfers
  }

  total
}

// A tile's place depends only on its region, and not on the grid's size, so nothing has to move.
pub fn Grid.grow(edit self, height: Size, width: Size) {
  require height >= @height, width >= @width

  claim identical(self, Grid { ..old self, height, width })

  @height = height
  @width = width
}

// The cells and the block of the tile that holds a cell, if that tile has a block.
pub fn Grid.tile_at(self, row: Size, column: Size) -> (Extent, Block)? {
  proved require @is_valid()
  claim if result is some((cells, _)) {
    cells.has(row, column) and @has_written_in(cells) and cells.height() * cells.width() == @side()
  } else {
    @byte(row, column, 0) is none
  }

  proof geometry.shifts_divide(row, @side_bits)
  proof geometry.shifts_divide(column, @side_bits)
  proof geometry.shifts_divide(row >> @side_bits, @side_bits)
  proof geometry.shifts_divide(column >> @side_bits, @side_bits)
  proof region_is_sound(self, @key_of(row, column))
  proof unfold @parts().byte(row, column, 0)
  key = (row >> @side_bits, column >> @side_bits)
  (top, left) = (key.0 << @side_bits, key.1 << @side_bits)
  (tile, block) = try (try @regions.get(key)).tile_at(row - top, column - left)
  cells = Extent {
    top: top + tile.top,
    left: left + tile.left,
    bottom: top + tile.bottom,
    right: left + tile.right,
  }

  proof tile_has_a_written_cell(self, key, tile, cells)
  (cells, block)
}

// Gives every block back to the disk.
pub fn Grid.release(self, edit disk: Disk) {
  proved require @is_valid()
  claim disk.blocks_in_use() == (old disk).blocks_in_use() - @blocks()
    and disk.transfers_made() == (old disk).transfers_made()

  for _, region in @regions { region.release(edit disk) }
}

// Returns the new region's position.
fn Grid.add_region(edit self, key: (Size, Size)) -> Size {
  proved require @is_valid(), not @regions.has(key)
  claim @has_added(old self, key) and @regions.position(key) == result
  claim @is_suited_by(@standing(key).shape, key)

  proof store_is_valid(self)
  (allowed, (height, width)) = (@shapes_at(key), @size_at(key))
  room = @store.new_room(allowed.most_tiles(@side_bits, height, width))
  @regions[key] = Region.new(allowed.squarest(@side_bits), room)
  proof region_is_added(self, old self, key)
  @regions.size - 1
}

// A region at the grid's edge may hold only a thin strip, and its tiles should suit that. They have
// to suit the whole grid too, since one tile of any shape holds a narrow grid's newest row. Some
// shape always suits both.
fn Grid.shapes_at(self, key: (Size, Size)) -> ShapeRange {
  (height, width) = @size_at(key)
  shapes_for(@side_bits, height, width).overlap(shapes_for(@side_bits, @height, @width))
}

// The height and width of a region's part of the grid.
fn Grid.size_at(self, key: (Size, Size)) -> (Size, Size) {
  side = 1 << @side_bits
  (min(@height - key.0 * side, side), min(@width - key.1 * side, side))
}

// The part of an extent that's in a region, if any is.
fn Grid.area_of(self, extent: Extent, key: (Size, Size)) -> Area? {
  claim result == extent.area_in(@side(), key)

  side = 1 << @side_bits
  (row, column) = (key.0 * side, key.1 * side)
  (top, left) = (max(extent.top - row, 0), max(extent.left - column, 0))
  (bottom, right) = (min(extent.bottom - row, side), min(extent.right - column, side))
  if top < bottom and left < right { Area { top, left, bottom, right } } else { none }
}

fn Grid.pitch(self, extent: Extent) -> Pitch {
  claim result == extent.pitch(@cell_size) and result.row_size == extent.width() * @cell_size

  Pitch { cell_size: @cell_size, row_size: extent.width() * @cell_size }
}

// The piece of an extent that starts at a cell. Going from each piece to its `next` visits every
// region that the extent reaches, row by row, and ends at the extent's bottom.
inline fn Grid.piece_at(self, extent: Extent, pitch: Pitch, row: Size, column: Size) -> Piece {
  proved require extent.is_corner(@side(), row, column), row < extent.bottom
  proved require pitch == extent.pitch(@cell_size), pitch.row_size == extent.width() * @cell_size
  claim @is_at(result, extent, row, column) by {
    unfold pitch.offset(row - extent.top, column - extent.left, 0)
  }

  claim result.next == extent.after(@side(), row, column)
    and extent.is_corner(@side(), result.next.0, result.next.1)

  proof geometry.shifts_divide(row, @side_bits)
  proof geometry.shifts_divide(column, @side_bits)
  side = 1 << @side_bits
  (top, left) = (row & (side - 1), column & (side - 1))
  (height, width) = (min(extent.bottom - row, side - top), min(extent.right - column, side - left))
  Piece {
    key: (row >> @side_bits, column >> @side_bits),
    area: Area { top, left, bottom: top + height, right: left + width },
    offset: (row - extent.top) * pitch.row_size + (column - extent.left) * pitch.cell_size,
    next: if column + width < extent.right {
      (row, column + width)
    } else {
      (row + height, extent.left)
    },
  }
}
