// A region's tiles in one shape, and the slots that hold them. Areas here count from the region's
// corner, and a buffer starts with its area's first cell.
import ./buffer {
  Pitch, copy_and_prefetch, copy_runs, has_runs, is_in_runs, place_in_tile, tile_pitch,
}
import ./disk { Disk }
import ./exchange { Pair, are_in_order, has_slot, one_more_pair, slot_for }
import ./footprint { Footprint }
import ./geometry { Area, CellSize, Line, Shape, TileSize }
import ./mesh { Mesh, listed_tiles_add_up }
import ./terms/patch { Patch, nth_tile_is_in_patch, patch_is_whole_tiles, reached_tile_is_in_patch }
import ./terms/prices { is_reached, is_written, writes_for }
import ./sparse { Sparse }
import ./store {
  Home, Room, Slot, Store, View, changes_add_up, doing_nothing_keeps_others, only_that_slot_changes,
  ready_byte_is_there,
}

part terms/layout
part proofs/layout, proofs/writing, proofs/moving

pub type Layout {
  pub readonly shape: Shape,
  // One more than each tile's slot, or 0 if it has none.
  slots: Sparse<u32, 64>,
  pub readonly tile_count: Size = 0,
  // Every slot that it uses is below this.
  slot_limit: Line = 0,
  // The row after the last write.
  next_row: Line = 0,
}

pub fn Layout.new(shape: Shape) -> Layout {
  claim result.shape == shape
    and result.has_each_tile()
    and result.tile_count == result.count_tiles() == 0
  claim every tile: Int { not result.has(tile) }

  Layout { shape, slots: Sparse<u32, 64>.new(1 << shape.side_bits()) }
}

pub fn Layout.is_empty(self) -> Bool { @tile_count == 0 }

// The numbers of the tiles that have blocks, in order.
pub fn Layout.tiles(self) -> List<Size> {
  claim result == range_list(0, @slots.size).filter(tile => @slots.is_nonzero(tile))
  claim every tile: Size { result.has(tile) or not @has(tile) }

  @slots.find_nonzero(0, @slots.size)
}

pub fn Layout.has_tiles_in(self, area: Area) -> Bool {
  proved require @shape.has_area(area)
  claim result == any tile in 0..@shape.side() { @has(tile) and @shape.reaches(area, tile) }

  // A patch can have a million tiles, and a sparse region's index only keeps the few pages that it
  // uses. So this searches whichever is smaller, the index or the area.
  tiles = @shape.touching(area)
  if @slots.stored_size() < tiles.height() * tiles.width() {
    return @tiles().any(
      tile => tile < 1 << @shape.side_bits()
        and @find(tile) is not none
        and @shape.cells_of(tile).meets(area)
    )
  }

  for row in tiles.top..tiles.bottom {
    invariant every tile in 0..@shape.side() {
      not (@has(tile) and @shape.is_among(tile, tiles.top, tiles.left, row, tiles.right))
    }

    for column in tiles.left..tiles.right {
      invariant every tile in 0..@shape.side() {
        not (@has(tile) and @shape.is_among(tile, row, tiles.left, row + 1, column))
      }

      proof geometry.tile_has_its_number(@shape, row, column)
      if @slot_at(row, column) is not none { return true }
    }
  }

  false
}

// How many of the tiles that hold a mesh's cells have blocks.
pub fn Layout.count_blocks(self, mesh: Mesh) -> Size {
  proved require mesh.fits(@shape.side())
  claim result == @blocks_reached(mesh.areas())

  reached = mesh.reached_tiles(@shape)
  var count = 0
  for _n, tiles in reached {
    invariant count == reached[.._n].sum(
      area => @shape.tiles().count(tile => @shape.is_in(area, tile) and @has(tile))
    )

    count += @count_among(tiles)
  }

  proof listed_tiles_add_up(reached, @shape, tile => @has(tile))
  count
}

fn Layout.count_among(self, tiles: Area) -> Size {
  proved require @shape.has_tiles(tiles)
  claim result == @shape.tiles().count(tile => @shape.is_in(tiles, tile) and @has(tile))

  var count = 0
  for row in tiles.top..tiles.bottom {
    invariant count == @count_before(tiles, row, tiles.left)

    for column in tiles.left..tiles.right {
      invariant count == @count_before(tiles, row, column)

      proof one_more_is_counted(self, tiles, row, column)
      count += Int(@slot_at(row, column) is not none)
    }
  }

  count
}

// The cells and the slot of the tile that holds a cell, if that tile has a block.
pub fn Layout.tile_at(self, cell_row: Size, cell_column: Size) -> (Area, Slot)? {
  claim if @shape.has_side_of(@shape) and @shape.has_cell(cell_row, cell_column) {
    tile = @shape.tile_of(cell_row, cell_column)
    if result is some((cells, slot)) {
      @slot(tile) == slot and @shape.is_tile(cells, tile)
    } else {
      not @has(tile)
    }
  } by {
    geometry.numbering_finds_cell(@shape, cell_row, cell_column)
  }

  (row, column) = (cell_row >> @shape.row_bits, cell_column >> @shape.column_bits)
  (@shape.cells_at(row, column), try @slot_at(row, column))
}

// The part of an area that's in one tile: its rows, the bytes in each, where it starts in the tile
// and in the area's buffer, and the first cell of the share after it.
data Share { tile: Size, rows: Line, run: Size, in_tile: Size, in_buffer: Size, next: (Line, Line) }

// The share that starts at a cell. Going from each share to its `next` visits every tile that the
// area touches, row by row, and ends at the area's bottom.
inline fn share_at(shape: Shape, area: Area, pitch: Pitch, top: Line, left: Line) -> Share {
  spec tile = shape.tile_of(top, left)
  proved require is_corner(shape, area, top, left)
  claim result.is_at(shape, area, pitch, top, left) by {
    unfold tile_pitch(shape, pitch.cell_size)
      .offset(top - shape.top_of(tile), left - shape.left_of(tile), 0)
  }

  claim result.next.0 == area.bottom or is_corner(shape, area, result.next.0, result.next.1)
  claim next_tile(shape, area, result.next.0, result.next.1)
    == next_tile(shape, area, top, right_from(shape, area, top, left))

  proof geometry.numbering_finds_cell(shape, top, left)
  proof walk_goes_on(shape, area, top, left)
  rows = min(shape.height() - (top & (shape.height() - 1)), area.bottom - top)
  columns = min(shape.width() - (left & (shape.width() - 1)), area.right - left)
  Share {
    tile: shape.tile_number(top >> shape.row_bits, left >> shape.column_bits),
    rows,
    run: columns * pitch.cell_size,
    in_tile: shape.cell_number(top, left) * pitch.cell_size,
    in_buffer: (top - area.top) * pitch.row_size + (left - area.left) * pitch.cell_size,
    next: if left + columns < area.right { (top, left + columns) } else { (top + rows, area.left) },
  }
}

// Starts to bring an area's cells into the cache, all at once.
pub inline fn Layout.prefetch(self, bytes: [u8], area: Area, pitch: Pitch) {
  proved require @shape.has_area(area)

  proof walk_starts_at_first_tile(@shape, area)
  (row_size, tile_size) = @tile_sizes(pitch.cell_size)
  var top = area.top, left = area.left
  while top < area.bottom {
    invariant top == area.bottom or is_corner(@shape, area, top, left)

    share = share_at(@shape, area, pitch, top, left)
    (top, left) = share.next
    slot = @find(share.tile) else continue
    start = slot * tile_size + share.in_tile
    for row in 0..share.rows {
      bytes.prefetch(start + row * row_size)
      bytes.prefetch(start + row * row_size + share.run - 1)
    }
  }
}

const tiles_ahead = 16

// Reads the cells whose tiles have blocks, and leaves the rest of `out` as it was. Returns how
// many blocks it read.
pub simd fn Layout.read(self, bytes: [u8], area: Area, edit out: [u8], pitch: Pitch) -> Size {
  require out.size >= pitch.span(area)
  require bytes.size >= @slot_limit * (pitch.cell_size << @shape.side_bits())
  proved require @shape.has_area(area), pitch.fits(area.width())
  claim @has_read(bytes, area, out, old out, pitch, @shape.side())
  claim result == @shape.tiles().count(tile => @has(tile) and @shape.reaches(area, tile))

  (row_size, tile_size) = @tile_sizes(pitch.cell_size)

  // Going across the grain takes a few bytes from each of many tiles, and each is a cache miss. So
  // they're sent for some tiles ahead.
  tiles = @shape.touching(area)
  ahead = if tiles.width() > tiles_ahead {
    tiles_ahead
  } else if tiles.height() > tiles_ahead {
    tiles_ahead * @shape.height()
  } else {
    0
  }

  proof walk_starts_at_first_tile(@shape, area)
  proof buffer.narrower_fits(pitch, area.width(), area.width())
  var reads = 0
  var top = area.top, left = area.left
  while top < area.bottom {
    invariant reads == @count_reached(area, next_tile(@shape, area, top, left))
    invariant @has_read(bytes, area, out, old out, pitch, next_tile(@shape, area, top, left))

    share = share_at(@shape, area, pitch, top, left)
    spec before = out
    proof share_has_its_bytes(share, @shape, area, pitch, top, left, 0)
    proof count_steps(self, area, top, left)
    if ahead > 0 and @find(share.tile + ahead) is some(later) {
      bytes.prefetch(later * tile_size + share.in_tile)
    }

    if @find(share.tile) is some(slot) {
      source = bytes[slot * tile_size + share.in_tile..]
      copy_runs(
        edit out[share.in_buffer..],
        pitch.row_size,
        source,
        row_size,
        share.rows,
        share.run,
      )
      reads += 1
    }

    proof read_steps(self, bytes, area, out, before, old out, pitch, share, top, left)
    (top, left) = share.next
  }

  reads
}

// Writes each tile once, and returns the block reads and writes for the caller to count. A tile is
// read first only if it has old cells that have to be kept.
pub inline fn Layout.write(
  edit self,
  edit disk: Disk,
  edit store: Store,
  edit room: Room,
  area: Area,
  cells: [u8],
  pitch: Pitch,
) -> (Size, Size) {
  spec writing = Writing {
    area,
    cells,
    pitch,
    layout: old self,
    room: old room,
    view: (old store).view((old room).home()),
  }

  require cells.size >= pitch.span(area)
  proved require store.has(room.home()), store.suits(@shape), store.cell_size == pitch.cell_size
  proved require writing.can_start()
  claim store.keeps_others(old store, (old room).home(), room.home())
  claim writing.is_done(self, room, store.view(room.home()), (old @shape).side())
  claim result.0 == (old self).count_kept(area, @shape.side())
  claim result.1 == writes_for(@shape, :write, area)
  claim disk.reads == old disk.reads and disk.writes == old disk.writes
  claim disk.blocks_in_use() - (old disk).blocks_in_use() == @tile_count - old @tile_count

  (shape, (row_size, _)) = (@shape, @tile_sizes(pitch.cell_size))
  is_in_order = area.height() == 1 and area.top == @next_row
  @next_row = area.bottom
  proof walk_starts_at_first_tile(shape, area)
  var reads = 0, writes = 0
  var top = area.top, left = area.left
  while top < area.bottom {
    invariant top == area.bottom or is_corner(shape, area, top, left)
    invariant writing.is_done(
      self,
      room,
      store.view(room.home()),
      next_tile(shape, area, top, left),
    )
    invariant reads == (old self).count_kept(area, next_tile(shape, area, top, left))
    invariant writes == count_touched(shape, area, next_tile(shape, area, top, left))

    share = share_at(shape, area, pitch, top, left)
    spec (earlier, earlier_room, earlier_store) = (self, room, store)
    proof write_is_counted(old self, share, area, pitch, top, left)
    proof tile_is_as_it_was(writing, self, room, store.view(room.home()), share.tile)
    existing = @find(share.tile)
    slot = existing else @add_new_tile(edit disk, edit store, edit room, share.tile)
    keeps_cells = existing is not none and (share.rows < shape.height() or share.run < row_size)
    reads += Int(keeps_cells)
    writes += 1

    spec ready = store
    proof changes_add_up(
      ready,
      earlier_store,
      old store,
      room.home(),
      earlier_room.home(),
      (old room).home(),
    )
    @write_share(edit store, room, share, slot, cells, pitch, is_in_order)
    proof share_is_written(writing, store, ready, room.home(), share, slot, top, left)
    proof changes_add_up(store, ready, old store, room.home(), room.home(), (old room).home())
    proof writing_steps(
      writing,
      self,
      room,
      store.view(room.home()),
      ready.view(room.home()),
      earlier,
      earlier_room,
      earlier_store.view(earlier_room.home()),
      slot,
      top,
      left,
    )
    (top, left) = share.next
  }

  (reads, writes)
}

inline fn Layout.write_share(
  self,
  edit store: Store,
  room: Room,
  share: Share,
  slot: Slot,
  cells: [u8],
  pitch: Pitch,
  is_in_order: Bool,
) {
  spec home = room.home()
  proved require store.has(home), store.tile_size == pitch.cell_size * @shape.side()
  proved require 0 < share.run <= @shape.width() * pitch.cell_size,
    share.rows == 1 or not is_in_order
  claim store.differs_only_in(old store, home) and store.has_slab_size_of(old store, home)
  claim share.is_written(
    store.bytes_now(home),
    (old store).bytes_now(home),
    @shape,
    slot,
    cells,
    pitch,
  )

  (row_size, tile_size) = @tile_sizes(pitch.cell_size)
  edit bytes = store.bytes(room)
  spec before = bytes
  (start, source) = (slot * tile_size + share.in_tile, cells[share.in_buffer..])
  if is_in_order and share.run >= 128 {
    next = if share.in_tile + row_size < tile_size {
      start + row_size
    } else {
      @likely_slot_below(share.tile, slot) * tile_size + (share.in_tile + row_size - tile_size)
    }

    copy_and_prefetch(edit bytes, start, source[..share.run], next)
    proof one_run_is_written(bytes, before, start, source, row_size, pitch.row_size, share.run)
  } else {
    copy_runs(edit bytes[start..], row_size, source, pitch.row_size, share.rows, share.run)
  }
}

inline fn Layout.add_new_tile(
  edit self,
  edit disk: Disk,
  edit store: Store,
  edit room: Room,
  tile: Size,
) -> Slot {
  proved require store.has(room.home()), room.is_valid(), @is_in(room), not @has(tile)
  claim has_kept_bytes(store, room, old store, old room)
  claim @has_one_more(old self, room, old room, tile, result) and @is_in(room) and room.is_valid()
  claim has_allocated(disk, old disk, 1) and @tile_count == old @tile_count + 1

  slot = store.take_slot(edit room)
  @add_tile(edit disk, edit room, tile, slot)
  slot
}

// A tile that has no block yet will probably be given the next slot.
inline fn Layout.likely_slot_below(self, tile: Size, slot: Slot) -> Size {
  if @find(tile + @shape.height()) is some(below) { below } else { Int(slot) + 1 }
}

// Moves a patch's tiles to another layout, and returns the slots whose cells have yet to be moved.
// That reads each old tile once, and writes once each new tile that the footprint has. The old
// blocks are freed first, so that the new tiles can use them.
pub fn Layout.move_tiles(
  edit self,
  edit target: Layout,
  edit disk: Disk,
  edit store: Store,
  edit room: Room,
  patch: Area,
  footprint: Footprint,
) -> List<Pair> {
  spec moving = Moving {
    area: patch,
    written: footprint.written,
    source: old self,
    target: old target,
    room: old room,
  }

  proved require store.has(room.home()), footprint.is_valid_for(target.shape), moving.can_start()
  claim has_kept_bytes(store, room, old store, old room)
  claim moving.has_moved(self, target, result, moving.patch().count())
    and moving.has_slots(room, result)
  claim @tile_count == @count_tiles() and target.tile_count == target.count_tiles()
  claim disk.reads - old disk.reads == old @tile_count - @tile_count
  claim disk.writes - old disk.writes == target.tile_count - old target.tile_count
  claim disk.blocks_in_use() - (old disk).blocks_in_use()
    == @tile_count + target.tile_count - old @tile_count - old target.tile_count

  numbers = @numbers_to_move(target.shape, patch, footprint)
  reads = @free_blocks(edit disk, room, patch, numbers, proof_only(moving))
  var handover = Handover {}
  handover.pairs.reserve(reads)
  writes = @hand_over_slots(
    edit target,
    edit disk,
    edit store,
    edit room,
    edit handover,
    patch,
    footprint,
    numbers,
    proof_only(moving),
  )

  spec full = room
  room.give_back_all(handover.emptied)
  proof moving_ends(moving, room, full, handover.pairs, handover.emptied)
  @tile_count -= reads
  disk.count(reads, writes)
  handover.pairs
}

// Frees the blocks of a patch's tiles with these numbers, and returns how many there were.
inline fn Layout.free_blocks(
  self,
  edit disk: Disk,
  room: Room,
  patch: Area,
  numbers: [Size],
  _moving: ProofOnly<Moving>,
) -> Size {
  proved require _moving.is_listed(numbers), _moving.area == patch, _moving.source == self
  claim result == _moving.count_old(_moving.patch().count())
  claim has_allocated(disk, old disk, -result)

  proof patch_is_numbered(_moving.patch(), @shape)
  (first, step) = numbering(@shape, @shape.touching(patch))
  var freed = 0
  for _n, number in numbers {
    invariant freed == _moving.count_old(passed(numbers, _n))

    proof unlisted_tiles_dont_count(_moving, numbers, _n)
    proof tile_is_numbered(_moving.patch(), @shape, number)
    slot = @find(first + number * step) else continue
    disk.release(room.block(slot))
    freed += 1
  }

  proof unlisted_tiles_dont_count(_moving, numbers, numbers.size)
  freed
}

// The slots of a patch's old tiles and its new ones, and those among them that have no new tile.
// Those still have cells, so they're only given back at the end, or one could be taken for zeros.
data Handover { pairs: List<Pair> = [], emptied: List<Slot> = [] }

// Takes a patch's tiles with these numbers out of this layout. Each new tile that has a written
// cell gets a block, and the slot of the old tile with its number, or else a fresh one. Returns how
// many new tiles there are.
inline fn Layout.hand_over_slots(
  edit self,
  edit target: Layout,
  edit disk: Disk,
  edit store: Store,
  edit room: Room,
  edit handover: Handover,
  patch: Area,
  footprint: Footprint,
  numbers: [Size],
  _moving: ProofOnly<Moving>,
) -> Size {
  proved require _moving
    == Moving { area: patch, written: footprint.written, source: self, target, room }
  proved require _moving.is_listed(numbers), handover == Handover {}
  proved require store.has(room.home()), footprint.is_valid_for(target.shape)
  claim has_kept_bytes(store, room, old store, old room)
  claim _moving.has_handed_over(self, target, room, handover, _moving.patch().count())
  claim target.tile_count == old target.tile_count + result
    and has_allocated(disk, old disk, result)

  proof patch_is_numbered(_moving.patch(), @shape)
  proof patch_is_numbered(_moving.patch(), target.shape)
  new_tiles = target.shape.touching(patch)
  (old_first, old_step) = numbering(@shape, @shape.touching(patch))
  (new_first, new_step) = numbering(target.shape, new_tiles)
  (down, across) = (Int(new_tiles.width() == 1), Int(new_tiles.width() > 1))
  proof doing_nothing_keeps_others(store, room.home())
  proof moving_starts(_moving)
  var added = 0
  for _n, number in numbers {
    invariant has_kept_bytes(store, room, old store, old room)
    invariant _moving.has_handed_over(self, target, room, handover, passed(numbers, _n))
    invariant target.tile_count == old target.tile_count + added
      and has_allocated(disk, old disk, added)

    spec (was, earlier) = (Midway { source: self, target, room, handover }, store)
    proof unlisted_tiles_dont_count(_moving, numbers, _n)
    proof unlisted_tiles_dont_move(_moving, self, target, handover.pairs, numbers, _n)
    proof tile_is_numbered(_moving.patch(), @shape, number)
    proof tile_is_numbered(_moving.patch(), target.shape, number)
    proof tiles_are_as_they_were(_moving, self, target, handover.pairs, number)
    proof doing_nothing_keeps_others(store, room.home())
    held = slot_in(@slots.replace(old_first + number * old_step, 0))
    (row, column) = (new_tiles.top + number * down, new_tiles.left + number * across)
    if footprint.has(target.shape, row, column) {
      slot = held else store.take_slot(edit room)
      target.add_tile(edit disk, edit room, new_first + number * new_step, slot)
      handover.pairs.push(Pair { number: u32(number), slot })
      added += 1
    } else if held is some(slot) {
      handover.emptied.push(slot)
      handover.pairs.push(Pair { number: u32(number), slot })
    }

    proof changes_add_up(store, earlier, old store, room.home(), was.room.home(), (old room).home())
    proof moving_steps(_moving, Midway { source: self, target, room, handover }, was, number)
  }

  proof unlisted_tiles_dont_count(_moving, numbers, numbers.size)
  proof unlisted_tiles_dont_move(_moving, self, target, handover.pairs, numbers, numbers.size)
  added
}

// The numbers in a patch that may have an old tile or a new one, in order. A patch can have a
// million, so if the region has few tiles, it goes by those.
fn Layout.numbers_to_move(self, target: Shape, area: Area, footprint: Footprint) -> List<Size> {
  spec patch = Patch { area, current: @shape, target }
  proved require patch.is_valid(), @has_each_tile(), footprint.is_valid_for(target)
  claim lists_all(result, self, patch, footprint.written)

  proof patch_is_numbered(patch, @shape)
  tiles = @shape.touching(area)
  count = tiles.height() * tiles.width()
  if count <= @slots.stored_size() + footprint.blocks(target) {
    return List.filled_by(count, n => n)
  }

  (held, written) = (@tiles(), footprint.written_tiles(target))
  (from, to) = (
    numbers_in(area, @shape, held, proof_only(patch)),
    numbers_in(area, target, written, proof_only(patch)),
  )
  prove every n in 0..patch.count() {
    (from.has(n) or not @has(patch.tile(@shape, n)))
      and (to.has(n) or not is_written(footprint.written, target, patch.tile(target, n)))
  } by {
    nth_tile_is_in_patch(patch, target, n)
  }

  sorted_without_repeats(from + to)
}

// The number in a patch of each of these tiles that's in it, and perhaps some others.
fn numbers_in(area: Area, shape: Shape, tiles: [Size], _patch: ProofOnly<Patch>) -> List<Size> {
  proved require _patch.area == area, _patch.has_shape(shape)
  claim every n in result { n < _patch.count() }
  claim every n in 0.._patch.count() { result.has(n) or not tiles.has(_patch.tile(shape, n)) } by {
    tile_is_numbered(_patch, shape, n)
  }

  proof patch_is_numbered(_patch, shape)
  own = shape.touching(area)
  ((first, step), count) = (numbering(shape, own), own.height() * own.width())
  tiles.filter(tile => first <= tile < first + count * step).map(tile => (tile - first) / step)
}

// Sorts some numbers, and leaves out their repeats.
pub fn sorted_without_repeats(take numbers: List<Size>) -> List<Size> {
  claim every n: Size { result.has(n) == (old numbers).has(n) }
  claim every j in 0..result.size {
    every i in 0..j { result[i] < result[j] }
  }

  numbers.sort()
  numbers.dedup()
  numbers
}

// In either shape, a patch's tiles are in one row or one column. This returns the number of the
// first, and the step to each of the others.
inline fn numbering(shape: Shape, tiles: Area) -> (Size, Line) {
  (shape.tile_number(tiles.top, tiles.left), if tiles.width() == 1 { shape.height() } else { 1 })
}

// Gives every block back to the disk.
pub fn Layout.release(self, edit disk: Disk, room: Room) {
  claim disk.blocks_in_use() == (old disk).blocks_in_use() - @count_tiles()
  claim disk.reads == old disk.reads and disk.writes == old disk.writes

  tiles = @tiles()
  for _n, tile in tiles {
    invariant disk.blocks_in_use()
      == (old disk).blocks_in_use() - tiles[.._n].count(each => @has(each))

    if @find(tile) is some(slot) { disk.release(room.block(slot)) }
  }
}

inline fn slot_in(entry: u32) -> Slot? {
  if 1 <= entry <= 1 << 20 { entry - 1 } else { none }
}

// The slot of the tile with this number, if it has one.
inline fn Layout.find(self, tile: Size) -> Slot? {
  claim result == @slot(tile)

  slot_in(@slots.get(tile))
}

// The slot of the tile at this row and column of tiles, if it has one.
inline fn Layout.slot_at(self, row: Size, column: Size) -> Slot? {
  @find(@shape.tile_number(row, column))
}

// Gives the tile with this number a block, whose bytes are in this slot.
inline fn Layout.add_tile(edit self, edit disk: Disk, edit room: Room, tile: Size, slot: Slot) {
  room.assign(slot, disk.allocate())
  _ = @slots.replace(tile, u32(slot) + 1)
  @tile_count += 1
  @slot_limit = max(@slot_limit, Int(slot) + 1)
}

// The bytes in one row of a tile, and in all of it.
inline fn Layout.tile_sizes(self, cell_size: CellSize) -> (TileSize, TileSize) {
  claim result == (@shape.width() * cell_size, cell_size * @shape.side())

  (cell_size << @shape.column_bits, cell_size << @shape.side_bits())
}
