// A square of a grid whose tiles share one shape, which it can change a patch at a time.
//
// Midway, a region has two layouts, and each patch has blocks in at most one of them. So a read
// takes what it finds in both. A write first moves the patches that it reaches, and goes to the new
// layout. The old one therefore never gains a tile, and a reshape costs exactly what was predicted
// for it.
import ./buffer { Contents, Pitch, clear_cells }
import ./disk { Block, Disk }
import ./exchange { Pair }
import ./footprint { Access, Footprint }
import ./geometry { Area, Line, Shape, ShapeRange, patch_shape }
import ./hops { hops_for, is_quicker_to_hop }
import ./layout { Layout, sorted_without_repeats }
import ./ledger { Entry, Ledger, Request, earlier_requests_dont_matter, justify }
import ./mesh { Mesh, Span, areas_have_the_cells, bands_of, crossing, has_line, meet }
import ./terms/patch { Patch, patch_is_valid }
import ./terms/prices { blocks_for, cost_for, joint_cost, spared_reads }
import ./selection { Strip, chosen_line_has_a_place, latest_place, mesh_of }
import ./store { Home, Room, Store, View, changes_add_up }
import ./terms/tiling {
  PatchMove, Tiling, area_is_read, areas_dont_matter, blocks_in, cell_has_its_tile, cell_is_moved,
  column_is_in_one_tile, hops_make_the_exchange, kept_tiling_has_same_cells,
  like_view_has_same_cells, new_tiling_is_zeros, part_of_mesh_is_clear, patch_can_move,
  reshape_begins, reshape_ends, settled_tiling_has_written_tiles, step_has_its_pairs,
  step_keeps_cells, step_keeps_it_valid, valid_tiling_has_its_layouts, write_can_start,
  write_changes_its_cells, write_keeps_it_valid, written_cells_are_listed,
}

part terms/region
part proofs/region, proofs/crossing

pub type Region {
  room: Room,
  layout: Layout,
  leaving: Box<Leaving>? = none,
  footprint: Footprint,
  ledger: Ledger,
  // How many reshapes have begun, and the transfers that they've made.
  pub readonly reshapes: Int = 0,
  pub readonly reshape_transfers: Int = 0,
}
  // Nothing but `adapt` changes a region's shape, and it has to have the ledger's leave.
  claim every pub method except [adapt] {
    @reshapes == old @reshapes and @shape() == (old self).shape()
  }

// The layout that's being emptied, which always has a tile left. Patches are numbered row by row.
// `patches` lists those that may have had tiles, and the first `passed` of them have been moved.
data Leaving { layout: Layout, patches: List<Size>, passed: Size = 0 }

pub fn Region.new(shape: Shape, take room: Room) -> Region {
  proved require room.is_valid(), room.size() == 0
  claim result.shape() == shape
    and result.home() == room.home()
    and result.reshapes == result.reshape_transfers == 0
  claim result.history() == [] and not result.is_reshaping()
  claim result.tiling().written == [] and result.tiling().blocks() == 0 and shape.has_side_of(shape)
  claim every store: Store {
    if store.has(room.home()) and store.suits(shape) { result.is_in(store) }
  } by {
    new_tiling_is_zeros(result.tiling(), store.view(room.home()), store.cell_size)
  }

  Region {
    room,
    layout: Layout.new(shape),
    footprint: Footprint.new(shape.side_bits()),
    ledger: Ledger.new(),
  }
}

pub fn Region.is_reshaping(self) -> Bool { @leaving is not none }

// The cells and the block of the tile that holds a cell, if that tile has a block.
pub fn Region.tile_at(self, row: Size, column: Size) -> (Area, Block)? {
  proved require @tiling().is_valid(), @shape().has_cell(row, column)
  claim if result is some((cells, _)) {
    cells.has(row, column)
      and @tiling().has_written_in(cells)
      and cells.height() * cells.width() == @shape().side()
  } else {
    not @tiling().was_written(row, column)
  } by {
    cell_has_its_tile(@tiling(), row, column, if result is some((cells, _)) { cells } else { none })
  }

  proof valid_tiling_has_its_layouts(@tiling())
  (tile, slot) = try (@layout.tile_at(row, column) else (try @leaving).layout.tile_at(row, column))
  (tile, @room.block(slot))
}

// Makes sure that the store has this area's bytes where the layouts say. A small area's are also
// sent for, so that they arrive while the request is being recorded.
pub inline fn Region.prepare_read(self, edit store: Store, area: Area, pitch: Pitch) {
  proved require @is_in(store), @shape().has_area(area)
  claim store.keeps_all(old store) and store.view(@home()).is_ready_for(area)

  store.catch_up_for(@room, area)
  if area.height() <= 16 and area.width() <= 16 {
    @layout.prefetch(store.bytes(@room), area, pitch)
  }
}

// Reads an area that has been prepared, and returns how many blocks it read. It changes
// nothing, so regions can be read on several cores. The request still has to be recorded.
pub inline fn Region.read(
  self,
  store: Store,
  area: Area,
  edit out: [u8],
  pitch: Pitch,
  contents: Contents,
) -> Size {
  require out.size >= pitch.span(area)
  proved require @can_read(store, area, pitch)
  claim if contents is :anything or pitch.has_zeros(old out, area) {
    @tiling().is_read(store.view(@home()), area, out, old out, pitch)
  }

  claim result == @cost(:read, area)

  proof valid_tiling_has_its_layouts(@tiling())
  if contents is :anything and not @footprint.surely_covers(area) {
    clear_cells(edit out, pitch, area)
  }

  spec cleared = out
  bytes = store.bytes(@room)
  var reads = @layout.read(bytes, area, edit out, pitch)
  spec midway = out
  if @leaving is some(leaving) { reads += leaving.layout.read(bytes, area, edit out, pitch) }
  proof if contents is :anything or pitch.has_zeros(old out, area) {
    area_is_read(@tiling(), store, area, out, midway, cleared, old out, pitch)
  }

  reads
}

// Like `read`, but it adds an area that's one cell wide to the end of a list.
pub inline fn Region.append_column(
  self,
  store: Store,
  area: Area,
  edit cells: List<u8>,
  pitch: Pitch,
) -> Size {
  spec end = old cells.size
  require area.width() == 1
  proved require @can_read(store, area, pitch), pitch.row_size == pitch.cell_size
  claim cells.size == end + area.height() * pitch.cell_size and cells[..end] == old cells
  claim @tiling().is_read(store.view(@home()), area, cells[end..], cells[end..], pitch)
  claim result == @cost(:read, area)

  (start, size) = (cells.size, area.height() * pitch.cell_size)
  if @layout.shape.width() == 1 and @layout.tile_at(area.top, area.left) is some((_, slot)) {
    proof column_is_in_one_tile(@tiling(), store, area, slot, pitch)
    cells.extend(store.bytes(@room)[slot * store.tile_size + area.top * pitch.cell_size..][..size])
    return 1
  }

  cells.grow_by(size, 0)
  @read(store, area, edit cells[start..], pitch, :zeros)
}

// How many blocks hold any of a mesh's cells.
pub fn Region.count_blocks(self, mesh: Mesh) -> Size {
  proved require @tiling().is_valid(), mesh.fits(@shape().side())
  claim result == @joint_cost(:read, mesh.areas())

  var blocks = @layout.count_blocks(mesh)
  if @leaving is some(leaving) { blocks += leaving.layout.count_blocks(mesh) }
  blocks
}

// A copy passes the cells that it has just `fetched` from this region, whose tiles aren't read
// again.
pub inline fn Region.write(
  edit self,
  edit disk: Disk,
  edit store: Store,
  area: Area,
  cells: [u8],
  pitch: Pitch,
  fetched: Area? = none,
) {
  spec before = Setting { region: old self, disk: old disk, store: old store }
  require cells.size >= pitch.span(area)
  proved require @is_in(store),
    @shape().has_area(area),
    pitch.cell_size == store.cell_size,
    pitch.fits(area.width())
  claim Setting { region: self, disk, store }.accounts_for(
    before,
    (old self).cost(:write, area) - (old self).spared(area, fetched),
  )
  claim @tiling().has_written(
    store.view(@home()),
    (old self).tiling(),
    (old store).view((old self).home()),
    area,
    cells,
    pitch,
  )
  claim @tiling().written == (old self).tiling().written + [area]
  claim @has_recorded(old self, Request { access: :write, areas: [area], fetched })
    and @committed() == (old self).committed()

  @record(:write, area, fetched)
  spec recorded = Setting { region: self, disk, store }
  if @is_reshaping() { @move_patches_in(edit disk, edit store, area) }
  proof if not recorded.region.is_reshaping() { doing_nothing_follows(recorded) }
  spec moved = Setting { region: self, disk, store }
  proof unfold moved.follows(recorded)

  // No cell that's about to be written is still in the old shape.
  prove @tiling().is_clear_for(area)

  // A new tile may be given a slot that a move elsewhere in the room has yet to empty.
  store.catch_up_for(@room, if @footprint.surely_covers(area) { area } else { none })
  spec (tiling, view) = (@tiling(), store.view(@home()))
  proof kept_tiling_has_same_cells(tiling, store, moved.store)
  proof write_can_start(tiling, view, area, cells, pitch)
  (reads, writes) = @layout.write(edit disk, edit store, edit @room, area, cells, pitch)
  spared = if fetched is some(in_memory) {
    @footprint.count_spared(@layout.shape, area, in_memory)
  } else {
    0
  }

  disk.count(reads - spared, writes)
  @footprint.mark(area)
  proof {
    write_keeps_it_valid(
      @tiling(),
      store.view(@home()),
      tiling,
      tiling.writing(view, area, cells, pitch),
    )
    write_changes_its_cells(
      @tiling(),
      store.view(@home()),
      tiling,
      tiling.writing(view, area, cells, pitch),
    )
    changes_add_up(
      store,
      moved.store,
      old store,
      @home(),
      moved.region.home(),
      before.region.home(),
    )
  }
}

fn Region.move_patches_in(edit self, edit disk: Disk, edit store: Store, area: Area) {
  spec before = Setting { region: old self, disk: old disk, store: old store }
  proved require @is_in(store), @shape().has_area(area)
  claim Setting { region: self, disk, store }.continues(before) and @tiling().is_clear_for(area)

  shape = @patch_shape() else return
  spec current = @leaving?.layout.shape else @shape()
  patches = shape.touching(area)
  for row in patches.top..patches.bottom {
    invariant Setting { region: self, disk, store }.continues(before) and @is_leaving(current)
    invariant has_left(@tiling(), shape, patches, row, patches.left)

    for column in patches.left..patches.right {
      invariant Setting { region: self, disk, store }.continues(before) and @is_leaving(current)
      invariant has_left(@tiling(), shape, patches, row, column)

      spec earlier = Setting { region: self, disk, store }
      patch = shape.cells_at(row, column)
      proof touched_patch_is_valid(
        Patch { area: patch, current, target: @shape() },
        area,
        row,
        column,
      )
      @move_patch(edit disk, edit store, patch)
      proof steps_add_up(Setting { region: self, disk, store }, earlier, before)
    }
  }

  proof touched_patches_have_left(@tiling(), current, area)
}

// Writes the cells where two strips cross, as one request. `cells` is the whole selection's buffer.
pub fn Region.write_strips(
  edit self,
  edit disk: Disk,
  edit store: Store,
  down: Strip,
  across: Strip,
  cells: [u8],
  pitch: Pitch,
) {
  spec before = Setting { region: old self, disk: old disk, store: old store }
  spec chosen = Crossing { down, across, cells, pitch }
  spec areas = mesh_of(down, across).areas()
  proved require @is_in(store), chosen.fits(@shape().side(), store.cell_size)
  claim Setting { region: self, disk, store }.has_taken(
    before,
    Request { access: :write, areas },
    (old self).joint_cost(:write, areas),
  )
  claim chosen.is_written(
    @tiling(),
    store.view(@home()),
    (old self).tiling(),
    (old store).view((old self).home()),
  )

  mesh = mesh_of(down, across)
  @record_mesh(:write, mesh)
  spec recorded = Setting { region: self, disk, store }
  @move_patches_of(edit disk, edit store, mesh)
  spec moved = Setting { region: self, disk, store }
  proof unfold moved.follows(recorded)
  (reads, writes) = @footprint.mesh_transfers(@layout.shape, :write, mesh)
  disk.count(reads, writes)
  prove reads + writes == (old self).joint_cost(:write, areas)

  store.catch_up_for(@room, none)
  spec ready = store
  proof kept_tiling_has_same_cells(@tiling(), store, moved.store)
  @write_stretches(edit disk, edit store, down, across, cells, pitch)
  @footprint.mark_mesh(mesh)
  proof changes_add_up(
    ready,
    moved.store,
    old store,
    moved.region.home(),
    moved.region.home(),
    before.region.home(),
  )
  proof changes_add_up(store, ready, old store, @home(), moved.region.home(), before.region.home())
}

// Stretches are written in the order listed, so a cell is left with the value that's latest.
fn Region.write_stretches(
  edit self,
  edit disk: Disk,
  edit store: Store,
  down: Strip,
  across: Strip,
  cells: [u8],
  pitch: Pitch,
) {
  spec before = Setting { region: old self, disk: old disk, store: old store }
  spec chosen = Crossing { down, across, cells, pitch }
  spec all = (old @footprint).written + chosen.mesh().areas()
  proved require chosen.can_start(before)
  claim Setting { region: self, disk, store }.has_written_stretches(before, all)
  claim chosen.is_written(
    @tiling_with(all),
    store.view(@home()),
    (old self).tiling(),
    (old store).view((old self).home()),
  )

  spec var written = @footprint.written
  proof stretches_start(chosen, before)
  for _i, rows in down.stretches {
    for _j, columns in across.stretches {
      // Each cell has the latest of its values so far, and no other cell has changed.
      invariant chosen.has_reached(Setting { region: self, disk, store }, before, written, _i, _j)

      area = crossing(rows.lines, columns.lines)
      start = rows.place * pitch.row_size + columns.place * pitch.cell_size
      spec earlier = Setting { region: self, disk, store }
      proof stretches_can_go_on(chosen, earlier, before, written, _i, _j)
      _ = @layout.write(edit disk, edit store, edit @room, area, cells[start..], pitch)
      proof stretches_step(
        chosen,
        Setting { region: self, disk, store },
        earlier,
        before,
        written,
        _i,
        _j,
      )
      spec written = written + [area]
    }

    proof stretches_go_down(chosen, Setting { region: self, disk, store }, before, written, _i)
  }

  proof stretches_end(chosen, Setting { region: self, disk, store }, before, written)
}

// Moves the patches that hold any of a mesh's cells, and looks at each only once.
fn Region.move_patches_of(edit self, edit disk: Disk, edit store: Store, mesh: Mesh) {
  spec before = Setting { region: old self, disk: old disk, store: old store }
  proved require @is_in(store), mesh.fits(@shape().side())
  claim Setting { region: self, disk, store }.continues(before) and @tiling().is_clear_at(mesh)

  proof valid_tiling_has_its_layouts(@tiling())
  shape = @patch_shape() else return
  spec current = @leaving?.layout.shape else @shape()
  (rows, columns) = (bands_of(mesh.rows, shape.row_bits), bands_of(mesh.columns, shape.column_bits))
  for _i, row in rows {
    invariant Setting { region: self, disk, store }.continues(before) and @is_leaving(current)
    invariant have_left(@tiling(), shape, rows[.._i], columns)

    for _j, column in columns {
      invariant Setting { region: self, disk, store }.continues(before) and @is_leaving(current)
      invariant have_left(@tiling(), shape, rows[.._i], columns)
      invariant have_left(@tiling(), shape, [row], columns[.._j])

      spec earlier = Setting { region: self, disk, store }
      patch = shape.cells_at(row, column)
      proof chosen_patch_is_valid(
        Patch { area: patch, current, target: @shape() },
        mesh,
        row,
        column,
      )
      @move_patch(edit disk, edit store, patch)
      proof steps_add_up(Setting { region: self, disk, store }, earlier, before)
    }
  }

  proof chosen_patches_have_left(@tiling(), current, mesh, rows, columns)
}

// If this is false, `adapt` would do nothing.
pub fn Region.may_adapt(self) -> Bool { @ledger.may_pay or @is_reshaping() }

// Begins a reshape if the ledger justifies one, and takes the next step of one that's under way.
pub fn Region.adapt(edit self, edit disk: Disk, edit store: Store, allowed: ShapeRange) {
  spec before = Setting { region: old self, disk: old disk, store: old store }
  proved require @is_in(store)
  claim Setting { region: self, disk, store }.has_adapted(before)
  claim @shape() == (old self).shape() or allowed.flattest <= @shape().row_bits <= allowed.tallest

  if not @is_reshaping() {
    @begin_reshape(@ledger.choose(@footprint, @layout.shape, allowed) else return)
    proof beginning_follows(Setting { region: self, disk, store }, before)
  }

  spec begun = Setting { region: self, disk, store }
  @advance(edit disk, edit store)
  proof steps_add_up(Setting { region: self, disk, store }, begun, before)
}

pub fn Region.finish_reshaping(edit self, edit disk: Disk, edit store: Store) {
  spec before = Setting { region: old self, disk: old disk, store: old store }
  proved require @is_in(store)
  claim Setting { region: self, disk, store }.continues(before) and not @is_reshaping()

  // So every reshape has cost just what was predicted.
  claim @reshape_transfers == (old self).committed() by {
    settled_tiling_has_written_tiles(@tiling())
  }

  while @is_reshaping() {
    // Every step keeps the cells, and the cost that was predicted.
    invariant Setting { region: self, disk, store }.continues(before)

    spec earlier = Setting { region: self, disk, store }
    @advance(edit disk, edit store)
    proof steps_add_up(Setting { region: self, disk, store }, earlier, before)
  }
}

// Gives every block back to the disk.
pub fn Region.release(self, edit disk: Disk) {
  proved require @tiling().is_valid()
  claim disk.blocks_in_use() == (old disk).blocks_in_use() - @tiling().blocks()
  claim disk.transfers_made() == (old disk).transfers_made()

  @layout.release(edit disk, @room)
  if @leaving is some(leaving) { leaving.layout.release(edit disk, @room) }
}

// A request that comes midway isn't recorded, since its cost is that of neither shape.
pub inline fn Region.record(edit self, access: Access, area: Area, fetched: Area? = none) {
  spec request = Request { access, areas: [area], fetched }
  proved require @footprint.is_valid_for(@shape()),
    @ledger.is_true_for(@shape()),
    @shape().has_area(area)
  proved require access is :write or fetched is none
  claim @has_recorded(old self, request) and @is_recording_of(old self)

  if @is_reshaping() { return }
  spec entry = Entry { request, written: @footprint.written }
  costs = if fetched is some(in_memory) {
    @footprint.copy_costs(area, in_memory)
  } else {
    @footprint.costs(access, area)
  }

  @ledger.record(@footprint, @layout.shape, costs, proof_only(entry))
}

// All of a mesh's cells are one request.
pub fn Region.record_mesh(edit self, access: Access, mesh: Mesh) {
  spec request = Request { access, areas: mesh.areas() }
  proved require @footprint.is_valid_for(@shape()),
    @ledger.is_true_for(@shape()),
    mesh.fits(@shape().side())
  claim @has_recorded(old self, request) and @is_recording_of(old self)

  if @is_reshaping() { return }
  spec entry = Entry { request, written: @footprint.written }
  @ledger.record(@footprint, @layout.shape, @footprint.mesh_costs(access, mesh), proof_only(entry))
}

fn Region.begin_reshape(edit self, shape: Shape) {
  require not @is_reshaping(), not @layout.is_empty()
  proved require @ledger.justifies(@footprint.written, @shape(), shape)
  claim @has_begun(old self) and @shape() == shape

  @ledger.adopt(shape)
  patches = patches_of(@layout, patch_shape(@layout.shape, shape))
  @leaving = Box.of(Leaving { layout: replace(edit @layout, Layout.new(shape)), patches })
  @reshapes += 1
}

// A region with at most this many patches for each tile counts as dense. It only affects speed.
const patches_per_tile = 4

// The numbers of the patches that may hold a layout's tiles, in order. `advance` skips the empty
// ones, so a dense region just lists them all. But a sparse one may have few tiles among a million
// patches, and lists only those of its tiles.
fn patches_of(layout: Layout, patch: Shape) -> List<Size> {
  side = 1 << layout.shape.side_bits()
  (down, across) = (side / patch.height(), side / patch.width())
  is_dense = down * across <= patches_per_tile * layout.tile_count
  if is_dense { return List.filled_by(down * across, n => n) }
  sorted_without_repeats(layout.tiles().map(tile => {
    cells = layout.shape.cells_of(tile)
    (cells.top >> patch.row_bits) * across + (cells.left >> patch.column_bits)
  }))
}

// Moves the next patch that has any tiles, if the region is being reshaped.
fn Region.advance(edit self, edit disk: Disk, edit store: Store) {
  spec before = Setting { region: old self, disk: old disk, store: old store }
  proved require @is_in(store)
  claim Setting { region: self, disk, store }.continues(before)

  proof valid_tiling_has_its_layouts(@tiling())
  spec target = @shape()
  shape = @patch_shape() else return
  side = 1 << @layout.shape.side_bits()
  across = side / shape.width()
  edit leaving = @leaving else return
  for at in leaving.passed..leaving.patches.size {
    number = leaving.patches[at]
    if number >= across * (side / shape.height()) { panic("a tile's patch is in its region") }
    patch = shape.cells_at(number / across, number % across)
    proof numbered_patch_is_valid(
      Patch { area: patch, current: leaving.layout.shape, target },
      number,
    )
    if leaving.layout.has_tiles_in(patch) {
      leaving.passed = at + 1
      spec chosen = Setting { region: self, disk, store }
      proof same_tiling_follows(chosen, before)
      @move_patch(edit disk, edit store, patch)
      proof steps_add_up(Setting { region: self, disk, store }, chosen, before)
      return
    }
  }

  panic("a layout that's being emptied has a tile left")
}

fn Region.patch_shape(self) -> Shape? { patch_shape((try @leaving).layout.shape, @layout.shape) }

// Moves a patch unless it has nothing to move, and ends the reshape if that was the last.
fn Region.move_patch(edit self, edit disk: Disk, edit store: Store, patch: Area) {
  spec was = Setting { region: old self, disk: old disk, store: old store }
  proved require @is_in(store),
    if @leaving is some(leaving) {
      Patch { area: patch, current: leaving.layout.shape, target: @shape() }.is_valid()
    }

  claim Setting { region: self, disk, store }.continues(was)
  claim @leaving is none or @leaving?.layout.shape == (old @leaving)?.layout.shape
  claim has_left_patch(@tiling(), (old self).tiling(), patch)

  spec tiling = @tiling()
  edit leaving = @leaving else return
  spec source = leaving.layout
  if not leaving.layout.has_tiles_in(patch) { return }

  proof patch_can_move(tiling, source, patch)
  before = disk.transfers()
  pairs =
    leaving.layout.move_tiles(edit @layout, edit disk, edit store, edit @room, patch, @footprint)
  @reshape_transfers += disk.transfers() - before

  spec taken = store
  spec step = PatchMove {
    before: tiling,
    leaving: source,
    after: Tiling { ..tiling, room: @room, layout: @layout, leaving: leaving.layout },
    left: leaving.layout,
    area: patch,
    pairs,
  }

  proof step_has_its_pairs(step)
  proof like_view_has_same_cells(
    tiling,
    store.view(@home()),
    was.store.view(was.region.home()),
    store.cell_size,
  )
  (current, target) = (leaving.layout.shape, @layout.shape)
  move_cells(edit store, edit @room, @footprint, patch, pairs, current, target, proof_only(step))
  spec done = PatchMove { ..step, after: Tiling { ..step.after, room: @room } }
  proof patch_is_moved(done, store, taken, old store, step.after.room.home())

  if leaving.layout.is_empty() {
    @leaving = none
    proof reshape_ends(@tiling(), done.after, store.view(@home()), store.cell_size)
  }
}

// A patch's new tiles have been given slots, but its cells are still laid out in the old shape.
// This rearranges them, by hops or by an exchange of whole tiles. Both leave the same bytes.
inline fn move_cells(
  edit store: Store,
  edit room: Room,
  footprint: Footprint,
  patch: Area,
  take pairs: List<Pair>,
  current: Shape,
  target: Shape,
  _step: ProofOnly<PatchMove>,
) {
  spec was = (old room).home()
  proved require awaits_cells(_step, store, room, footprint)
  proved require _step.patch() == Patch { area: patch, current, target }, _step.pairs == pairs
  claim store.keeps_others(old store, was, room.home())
  claim store.view(room.home())
    .is_exchanged((old store).view(was), patch, old pairs, current, target, store.cell_size)
  claim room.size() == (old room).size() and room.is_valid() == (old room).is_valid()
  claim every slot: Int { room.holds(slot) == (old room).holds(slot) }

  proof step_has_its_pairs(_step)
  if is_quicker_to_hop(footprint.most_written_cells(), pairs, current, target) {
    (rows, columns) = (footprint.written_rows(), footprint.written_columns())
    hops = hops_for(patch, pairs, current, target, store.cell_size, rows, columns)
    store.move_bytes(room, hops)
    proof written_cells_are_listed(_step.before, rows, columns)
    proof hops_make_the_exchange(
      _step,
      store.view(was),
      (old store).view(was),
      store.cell_size,
      hops,
    )
  } else {
    store.reshape(edit room, patch, pairs, current, target)
  }
}
