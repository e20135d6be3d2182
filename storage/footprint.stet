// Tracks which of a region's tiles would have blocks, in every shape at once. That says exactly
// what a request or a reshape would cost in a shape that the region doesn't have.
//
// Usually those tiles are just the ones that touch a single rectangle. The costs are then plain
// arithmetic, which is done for eight shapes at a time. Only a region with gaps needs bitmaps.
import ./bitmaps { Bitmaps, other_shape_is_kept }
import ./geometry { Area, Bits, Shape, divide_up, tile_shape }
import ./mesh { Mesh, crossing, listed_tiles_add_up, times_listed }
import ./terms/prices {
  blocks_for, cost_for, is_written, joint_cost, joint_reads, joint_writes,
  part_with_same_count_is_all, joint_write_skips_filled_tiles, rectangle_has_its_tiles, shape_at,
  spared_reads, write_skips_filled_tiles,
}

part terms/footprint
part proofs/footprint

pub type Access = read | write

pub const lanes = 8
pub const most_shapes = 3 * lanes

// A count for each shape, from the flattest to the tallest. Any that follow in the same group of
// lanes repeat the tallest's, as `repeat_tallest` explains.
pub type PerShape = [Count; most_shapes]

// A count is at most 2^21, but this is the range that's plain from the arithmetic.
pub type Count = Int where 0 <= it <= 1 << 42

// A line between a region's rows, or between its columns.
type Edge = i32 where 0 <= it <= 1 << 20

// Like an Area, but it may be empty, and it's narrow enough for vectors.
data Bounds { top: Edge = 0, left: Edge = 0, bottom: Edge = 0, right: Edge = 0 }

// A gap is a tile, of any shape, that touches a footprint's bounds and has no written cell.
//
// Bitmaps are made at the first gap, and are kept up even while there's none. Gaps may open and
// close with every write, and making them again would take as long as all the writes so far.
type Gaps = never_had | open(Box<Bitmaps>) | closed(Box<Bitmaps>)

pub type Footprint {
  pub readonly side_bits: Bits,
  // The smallest rectangle around the written cells.
  bounds: Bounds = Bounds {},
  gaps: Gaps = :never_had,
  pub readonly counts: PerShape = [0; most_shapes],
  // Every area that has been written. Only the proofs use it.
  pub readonly written: ProofOnly<List<Area>> = proof_only([]),
}

pub fn Footprint.new(side_bits: Bits) -> Footprint {
  claim result.written == [] and result.is_valid() and result.side_bits == side_bits

  Footprint { side_bits }
}

// The blocks that the region would take in this shape.
pub fn Footprint.blocks(self, shape: Shape) -> Size {
  claim if @is_valid_for(shape) { result == blocks_for(@written, shape) } by {
    shape_is_tracked(self, shape)
  }

  @counts[shape.row_bits]
}

// The transfers that a reshape would make: a read for each old tile, and a write for each new one.
pub fn Footprint.reshape_cost(self, current: Shape, target: Shape) -> Size {
  @blocks(current) + @blocks(target)
}

// True only if every tile that the area touches has a block, in any shape.
pub inline fn Footprint.surely_covers(self, area: Area) -> Bool {
  claim every shape: Shape {
    if result and @is_valid_for(shape) {
      every tile in 0..shape.side() {
        is_written(@written, shape, tile) or not shape.reaches(area, tile)
      }
    }
  } by {
    shape_is_tracked(self, shape)
  }

  @gaps is not :open(_) and @bounds.holds(Bounds.of(area))
}

// Whether any cell has been written in the tile at this row and column of tiles.
pub inline fn Footprint.has(self, shape: Shape, row: Size, column: Size) -> Bool {
  proved require @is_valid_for(shape), row < shape.width(), column < shape.height()
  claim result == is_written(@written, shape, shape.tile_at(row, column))

  proof shape_is_tracked(self, shape)
  proof geometry.tile_has_its_number(shape, row, column)
  if @gaps is :open(bitmaps) { return bitmaps.has(shape, row, column) }
  tile = shape.cells_at(row, column)
  tile.top < @bounds.bottom
    and tile.bottom > @bounds.top
    and tile.left < @bounds.right
    and tile.right > @bounds.left
}

// The numbers of the tiles that would have blocks in this shape.
pub fn Footprint.written_tiles(self, shape: Shape) -> List<Size> {
  proved require @is_valid_for(shape)
  claim every tile in 0..shape.side() { result.has(tile) or not is_written(@written, shape, tile) }

  proof shape_is_tracked(self, shape)
  if @gaps is :open(bitmaps) { return bitmaps.tiles(shape) }
  proof cut_finds_tiles(shape, @bounds)
  stored = Cut.of(shape).touching(@bounds)
  var tiles = List<Size>()
  for row in Int(stored.top)..stored.bottom {
    for column in Int(stored.left)..stored.right {
      invariant every tile in 0..shape.side() {
        tiles.has(tile)
          or not (shape.is_among(tile, stored.top, stored.left, row, stored.right)
            or shape.is_among(tile, row, stored.left, row + 1, column))
      }

      tiles.push(shape.tile_number(row, column))
    }
  }

  tiles
}

// A tile of the flattest shape is a row of the region, and one of the tallest is a column.
inline fn Footprint.row_shape(self) -> Shape { tile_shape(@side_bits, 0) }
inline fn Footprint.column_shape(self) -> Shape { tile_shape(@side_bits, @side_bits) }

// Every written cell is where one of these rows crosses one of these columns.
pub inline fn Footprint.written_rows(self) -> List<Size> {
  proved require @is_valid()

  @written_tiles(@row_shape())
}

pub inline fn Footprint.written_columns(self) -> List<Size> {
  proved require @is_valid()

  @written_tiles(@column_shape())
}

// How many such crossings there are.
pub inline fn Footprint.most_written_cells(self) -> Size {
  @blocks(@row_shape()) * @blocks(@column_shape())
}

// The transfers that a request would make in each shape. A read takes one for each tile that has a
// block. A write takes one for each tile, and reads those with blocks that it doesn't replace.
pub inline fn Footprint.costs(self, access: Access, area: Area) -> PerShape {
  proved require @is_valid(), @has_area(area)
  claim every n in 0..=@side_bits {
    result[n] == cost_for(@written, shape_at(@side_bits, n), access, area)
  } by {
    costs_are_right(self, shape_at(@side_bits, n), access, area)
  }

  if @gaps is :open(bitmaps) { return costs_with_gaps(bitmaps, @side_bits, access, area) }

  (asked, written) = (Bounds.of(area), @bounds)
  if written.holds(asked) {
    if access is :read {
      return for_shapes(@side_bits, cut => cut.touching(asked).count())
    }

    return for_shapes(
      @side_bits,
      cut => 2 * cut.touching(asked).count() - cut.covered_by(asked).count(),
    )
  }

  if access is :read {
    return for_shapes(@side_bits, cut => cut.touching(asked).shared_with(cut.touching(written)))
  }

  for_shapes(@side_bits, cut => {
    (touched, stored) = (cut.touching(asked), cut.touching(written))
    touched.count() + touched.shared_with(stored) - cut.covered_by(asked).shared_with(stored)
  })
}

// The same, for the write of a copy that has just `fetched` some cells from this region.
pub fn Footprint.copy_costs(self, area: Area, fetched: Area) -> PerShape {
  proved require @is_valid(), @has_area(area)
  claim every n in 0..=@side_bits {
    shape = shape_at(@side_bits, n)
    result[n]
      == cost_for(@written, shape, :write, area) - spared_reads(@written, shape, [area], fetched)
  }

  var costs = @costs(:write, area)
  for row_bits in 0..@side_bits + 1 {
    costs[row_bits] -= @count_spared(tile_shape(@side_bits, row_bits), area, fetched)
  }

  repeat_tallest(edit costs, @side_bits)
  costs
}

// The block reads that such a write is spared in one shape.
pub fn Footprint.count_spared(self, shape: Shape, area: Area, fetched: Area) -> Size {
  proved require @is_valid_for(shape), shape.has_area(area)
  claim result == spared_reads(@written, shape, [area], fetched)

  proof prices.one_area_has_its_spared_reads(@written, shape, area, fetched)
  fetched_tiles = shape.touching(fetched)
  reached = @blocks_in_both(shape, shape.touching(area), fetched_tiles)
  filled = shape.covered_by(area) else return reached
  reached - @blocks_in_both(shape, filled, fetched_tiles)
}

// How many tiles would have blocks, where two areas of tiles overlap.
fn Footprint.blocks_in_both(self, shape: Shape, a: Area, b: Area) -> Size {
  proved require @is_valid_for(shape), shape.has_tiles(a)
  claim result == shape.tiles().count(
    tile => shape.is_in(a, tile) and shape.is_in(b, tile) and is_written(@written, shape, tile)
  )

  if a.meets(b) { @blocks_among(shape, [a.overlap(b)]) } else { 0 }
}

// The same as `costs`, for one request that takes all of a mesh's cells.
pub fn Footprint.mesh_costs(self, access: Access, mesh: Mesh) -> PerShape {
  proved require @is_valid(), mesh.fits(1 << @side_bits)
  claim every n in 0..=@side_bits {
    result[n] == joint_cost(@written, shape_at(@side_bits, n), access, mesh.areas())
  }

  var costs: PerShape = [0; most_shapes]
  for row_bits in 0..@side_bits + 1 {
    (reads, writes) = @mesh_transfers(tile_shape(@side_bits, row_bits), access, mesh)
    costs[row_bits] = reads + writes
  }

  repeat_tallest(edit costs, @side_bits)
  costs
}

// That request's block reads and writes in one shape.
pub fn Footprint.mesh_transfers(self, shape: Shape, access: Access, mesh: Mesh) -> (Size, Size) {
  proved require @is_valid_for(shape), mesh.fits(shape.side())
  claim result.0 == joint_reads(@written, shape, access, mesh.areas())
  claim result.1 == joint_writes(shape, access, mesh.areas())

  reached = mesh.reached_tiles(shape)
  stored = @blocks_among(shape, reached)
  if access is :read { return (stored, 0) }
  replaced = @blocks_among(shape, mesh.filled_tiles(shape))
  proof listed_tiles_are_counted(reached, shape)
  proof joint_write_skips_filled_tiles(@written, shape, mesh.areas())
  (stored - replaced, reached.sum(tiles => tiles.height() * tiles.width()))
}

// How many tiles would have blocks, in these areas of tiles.
fn Footprint.blocks_among(self, shape: Shape, areas: [Area]) -> Size {
  proved require @is_valid_for(shape), are_tiles_of(areas, shape)
  claim result == shape.tiles()
    .count(tile => times_listed(areas, shape, tile) == 1 and is_written(@written, shape, tile))

  stored = Cut.of(shape).touching(@bounds)
  var count = 0
  for _n, tiles in areas {
    invariant count == areas[.._n].sum(
      area => shape.tiles()
        .count(tile => shape.is_in(area, tile) and is_written(@written, shape, tile))
    )

    proof blocks_are_counted(self, shape, tiles)
    count += if @gaps is :open(bitmaps) {
      bitmaps.count_among(shape, tiles)
    } else {
      Bounds.of(tiles).shared_with(stored)
    }
  }

  proof listed_tiles_add_up(areas, shape, tile => is_written(@written, shape, tile))
  count
}

// Notes that these cells have been written.
pub inline fn Footprint.mark(edit self, area: Area) {
  proved require @is_valid(), @has_area(area)
  claim @is_valid() and @side_bits == old @side_bits and @written == old @written + [area]

  spec was = self
  (is_covered, earlier) = (@surely_covers(area), @written)
  @written = proof_only(@written + [area])
  if is_covered {
    proof rectangle_grows(self, was, area)
    return
  }

  (before, added) = (@bounds, Bounds.of(area))
  bounds = if before == Bounds {} { added } else { before.around(added) }
  without_gaps = for_shapes(@side_bits, cut => cut.touching(bounds).count())
  @bounds = bounds
  if @gaps is :never_had and bounds.count() == before.count_with(added) {
    @counts = without_gaps
    proof rectangle_grows(self, was, area)
    return
  }

  var bitmaps = match replace(edit @gaps, :never_had) {
    :never_had => Box.of(before.bitmaps(@side_bits))
    :open(kept) | :closed(kept) => kept
  }

  mark_in_bitmaps(edit bitmaps, edit @counts, @side_bits, area, earlier)
  spec with_gaps = Footprint { ..self, gaps: :open(bitmaps) }
  if @counts[..=@side_bits] == without_gaps[..=@side_bits] {
    @gaps = :closed(bitmaps)
    proof gaps_are_filled(self, with_gaps)
  } else {
    @gaps = :open(bitmaps)
  }
}

pub fn Footprint.mark_mesh(edit self, mesh: Mesh) {
  proved require @is_valid(), mesh.fits(1 << @side_bits)
  claim @is_valid() and @side_bits == old @side_bits and @written == old @written + mesh.areas()

  for rows in mesh.rows {
    spec above = @written
    for _j, columns in mesh.columns {
      invariant @written == above + mesh.columns[.._j].map(span => crossing(rows, span))

      @mark(crossing(rows, columns))
    }
  }
}

// Sets an area's bits in every shape, and counts the tiles that are new.
simd fn mark_in_bitmaps(
  edit bitmaps: Bitmaps,
  edit counts: PerShape,
  side_bits: Bits,
  area: Area,
  _earlier: ProofOnly<List<Area>>,
) {
  proved require area.bottom <= 1 << side_bits, area.right <= 1 << side_bits
  proved require tracks_all(bitmaps, counts, _earlier, side_bits)
  claim tracks_all(bitmaps, counts, _earlier + [area], side_bits)

  for row_bits in 0..side_bits + 1 {
    invariant every n in 0..=side_bits {
      tracks(
        bitmaps,
        counts[n],
        if n < row_bits { _earlier + [area] } else { _earlier },
        shape_at(side_bits, n),
      )
    }

    spec (was, before) = (bitmaps, counts)
    if counts[row_bits] < 1 << side_bits {
      shape = tile_shape(side_bits, row_bits)
      counts[row_bits] += bitmaps.add(shape, shape.touching(area))
      proof area_is_added(bitmaps, was, counts[row_bits], before[row_bits], _earlier, shape, area)
      proof other_shapes_are_tracked(bitmaps, was, before, _earlier, area, shape)
    }
  }

  repeat_tallest(edit counts, side_bits)
}

simd fn costs_with_gaps(bitmaps: Bitmaps, side_bits: Bits, access: Access, area: Area) -> PerShape {
  proved require area.bottom <= 1 << side_bits, area.right <= 1 << side_bits
  claim every n in 0..=side_bits {
    result[n] == cost_by_bits(bitmaps, shape_at(side_bits, n), access, area)
  }

  var costs: PerShape = [0; most_shapes]
  for row_bits in 0..side_bits + 1 {
    shape = tile_shape(side_bits, row_bits)
    touched = shape.touching(area)
    var cost = bitmaps.count_among(shape, touched)
    if access is :write {
      cost += touched.height() * touched.width()
      if shape.covered_by(area) is some(tiles) { cost -= bitmaps.count_among(shape, tiles) }
    }

    costs[row_bits] = cost
  }

  repeat_tallest(edit costs, side_bits)
  costs
}

// The ledger scores a whole group of lanes at once, even those past the tallest shape. A zero there
// would look like a shape that costs nothing, and have it look for a reshape after every request.
inline fn repeat_tallest(edit counts: PerShape, side_bits: Bits) {
  counts[side_bits..].fill(counts[side_bits])
}

inline fn Bounds.of(area: Area) -> Bounds {
  Bounds {
    top: i32(area.top),
    left: i32(area.left),
    bottom: i32(area.bottom),
    right: i32(area.right),
  }
}

inline fn Bounds.holds(self, other: Bounds) -> Bool {
  @top <= other.top and @left <= other.left and other.bottom <= @bottom and other.right <= @right
}

inline fn Bounds.around(self, other: Bounds) -> Bounds {
  Bounds {
    top: min(@top, other.top),
    left: min(@left, other.left),
    bottom: max(@bottom, other.bottom),
    right: max(@right, other.right),
  }
}

inline fn Bounds.count(self) -> Int { Int(max(@bottom - @top, 0)) * Int(max(@right - @left, 0)) }

inline fn Bounds.shared_with(self, other: Bounds) -> Int {
  rows = max(min(@bottom, other.bottom) - max(@top, other.top), 0)
  columns = max(min(@right, other.right) - max(@left, other.left), 0)
  Int(rows) * Int(columns)
}

// How many are in either of the two.
inline fn Bounds.count_with(self, other: Bounds) -> Int {
  @count() + other.count() - @shared_with(other)
}

simd fn Bounds.bitmaps(self, side_bits: Bits) -> Bitmaps {
  proved require @bottom <= 1 << side_bits, @right <= 1 << side_bits
  claim every n in 0..=side_bits { shows(result, self, shape_at(side_bits, n)) }

  var bitmaps = Bitmaps.new(side_bits)
  area = Area { top: @top, left: @left, bottom: @bottom, right: @right }
  for row_bits in 0..side_bits + 1 {
    invariant every n in 0..=side_bits {
      shows(bitmaps, if n < row_bits { self } else { Bounds {} }, shape_at(side_bits, n))
    }

    spec before = bitmaps
    shape = tile_shape(side_bits, row_bits)
    _ = bitmaps.add(shape, shape.touching(area))
    prove every n in 0..=side_bits {
      every tile in 0..1 << side_bits {
        n == row_bits
          or bitmaps.bit(shape_at(side_bits, n), tile) == before.bit(shape_at(side_bits, n), tile)
      }
    } by {
      other_shape_is_kept(bitmaps, before, shape, shape_at(side_bits, n), tile)
    }
  }

  bitmaps
}

// A tile's shape in one lane of a vector.
type Shift = i32 where 0 <= it < most_shapes
data Cut { row_bits: Shift, column_bits: Shift }

inline fn Cut.of(shape: Shape) -> Cut {
  Cut { row_bits: i32(shape.row_bits), column_bits: i32(shape.column_bits) }
}

inline fn Cut.touching(self, cells: Bounds) -> Bounds {
  Bounds {
    top: cells.top >> @row_bits,
    left: cells.left >> @column_bits,
    bottom: shift_up(cells.bottom, @row_bits),
    right: shift_up(cells.right, @column_bits),
  }
}

// If no tile is covered, the result ends where it starts, or before.
inline fn Cut.covered_by(self, cells: Bounds) -> Bounds {
  Bounds {
    top: shift_up(cells.top, @row_bits),
    left: shift_up(cells.left, @column_bits),
    bottom: cells.bottom >> @row_bits,
    right: cells.right >> @column_bits,
  }
}

// Divides by 2^bits, and rounds up.
inline fn shift_up(edge: Edge, bits: Shift) -> Edge { -(-edge >> bits) }

type Lane = i32 where 0 <= it < lanes
const lane_numbers: [Lane; lanes] = [0, 1, 2, 3, 4, 5, 6, 7]

inline fn for_shapes(side_bits: Bits, count: fn(Cut) -> Int) -> PerShape {
  claim every n in 0..=side_bits { result[n] == count(cut_at(side_bits, n)) }

  var counts: PerShape = [0; most_shapes]
  for group in 0..side_bits / lanes + 1 {
    invariant every n in 0..min(group * lanes, side_bits + 1) {
      counts[n] == count(cut_at(side_bits, n))
    }

    var rows: [Shift; lanes] = [0; lanes], columns: [Shift; lanes] = [0; lanes], found = [0; lanes]
    for lane in 0..lanes { rows[lane] = lane_numbers[lane] + i32(group * lanes) }
    for lane in 0..lanes { columns[lane] = max(i32(side_bits) - rows[lane], 0) }
    for lane in 0..lanes {
      found[lane] = count(Cut { row_bits: rows[lane], column_bits: columns[lane] })
    }

    for lane in 0..lanes { counts[group * lanes + lane] = found[lane] }
  }

  counts
}
