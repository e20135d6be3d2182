// What the claims about a region mean. Nothing here runs.
part of region

pub spec fn Region.shape(self) -> Shape { @layout.shape }
pub spec fn Region.home(self) -> Home { @room.home() }
pub spec fn Region.history(self) -> [Entry] { @ledger.history }

pub spec fn Region.tiling(self) -> Tiling {
  Tiling { room: @room, layout: @layout, leaving: @leaving?.layout, written: @footprint.written }
}

pub spec fn Region.is_in(self, store: Store) -> Bool {
  @tiling().is_in(store) and @footprint.is_valid_for(@shape()) and @ledger.is_true_for(@shape())
}

// What all its reshapes will have cost, once the one that's under way has ended.
pub spec fn Region.committed(self) -> Int { @reshape_transfers + @tiling().unmoved() }

// The transfers that a request has to make, apart from reshaping.
pub spec fn Region.cost(self, access: Access, area: Area) -> Int {
  if access is :read {
    @tiling().blocks_in(area)
  } else {
    cost_for(@footprint.written, @shape(), :write, area)
  }
}

// The same for one request that takes several areas.
pub spec fn Region.joint_cost(self, access: Access, areas: [Area]) -> Int {
  if access is :read {
    @tiling().blocks_reached(areas)
  } else {
    joint_cost(@footprint.written, @shape(), :write, areas)
  }
}

// The reads that a copy's write is spared.
pub spec fn Region.spared(self, area: Area, fetched: Area?) -> Int {
  spared_reads(@footprint.written, @shape(), [area], fetched)
}

// Whether the ledger has gained just this request, or none if it came midway through a reshape.
pub spec fn Region.has_recorded(self, before: Region, request: Request) -> Bool {
  entry = Entry { request, written: before.footprint.written }
  if before.is_reshaping() {
    @history() == before.history()
  } else {
    @history() == before.history() + [entry] or @history() == [entry]
  }
}

// Whether only the ledger is different.
pub spec fn Region.is_recording_of(self, before: Region) -> Bool {
  self == Region { ..before, ledger: @ledger } and @ledger.is_true_for(@shape())
}

// A region, and the disk and the store that it uses.
pub spec data Setting { region: Region, disk: Disk, store: Store }

// Whether the region is sound and the others in its store are as they were, and the disk has
// counted its blocks, its reshaping and `cost` other transfers.
pub spec fn Setting.accounts_for(self, before: Setting, cost: Int) -> Bool {
  (region, was) = (@region, before.region)
  region.is_in(@store)
    and region.shape().has_side_of(was.shape())
    and @store.keeps_others(before.store, was.home(), region.home())
    and @disk.transfers_made() - before.disk.transfers_made()
      == cost + region.reshape_transfers - was.reshape_transfers
    and @disk.blocks_in_use() - before.disk.blocks_in_use()
      == region.tiling().blocks() - was.tiling().blocks()
}

// Whether it has done nothing but reshape, so that every cell is as it was.
pub spec fn Setting.follows(self, before: Setting) -> Bool {
  opaque
  (now, was) = (@region.tiling(), before.region.tiling())
  @accounts_for(before, 0)
    and now.written == was.written
    and now.has_cells_of(
      @store.view(@region.home()),
      was,
      before.store.view(before.region.home()),
      @store.cell_size,
    )
}

// The same, with no new reshape begun.
pub spec fn Setting.continues(self, before: Setting) -> Bool {
  (region, was) = (@region, before.region)
  @follows(before)
    and region.shape() == was.shape()
    and region.reshapes == was.reshapes
    and region.ledger == was.ledger
    and region.committed() == was.committed()
}

// A new reshape is paid for by requests that are then forgotten, and will cost what was predicted.
pub spec fn Setting.has_adapted(self, before: Setting) -> Bool {
  (region, was, written) = (@region, before.region, before.region.tiling().written)
  @continues(before)
    or (@follows(before)
      and region.standing().has_begun(was.standing())
      and was.ledger.justifies(written, was.shape(), region.shape()))
}

// All that decides whether a region may be reshaped. A new region has only a shape.
pub spec data Standing {
  shape: Shape,
  written: List<Area> = [],
  history: List<Entry> = [],
  is_reshaping: Bool = false,
  reshapes: Int = 0,
  committed: Int = 0,
}

pub spec fn Region.standing(self) -> Standing {
  Standing {
    shape: @shape(),
    written: @footprint.written,
    history: @history(),
    is_reshaping: @is_reshaping(),
    reshapes: @reshapes,
    committed: @committed(),
  }
}

pub spec fn Standing.has_begun(self, before: Standing) -> Bool {
  @reshapes == before.reshapes + 1
    and @history == []
    and @committed
      == before.committed + blocks_for(@written, before.shape) + blocks_for(@written, @shape)
}

// What one request may do to a region. It's recorded once, unless it comes midway through a
// reshape, and earlier requests may expire. Or else it begins a reshape that the recorded requests
// justify.
pub spec fn Standing.has_served(self, before: Standing, request: Request) -> Bool {
  opaque
  entry = Entry { request, written: before.written }
  entries = if before.is_reshaping { before.history } else { before.history + [entry] }
  @written
      == (if request.access is :write { before.written + request.areas } else { before.written })
    and if @reshapes == before.reshapes {
      @shape == before.shape
        and @committed == before.committed
        and (@history == entries or (@history == [entry] and not before.is_reshaping))
    } else {
      @has_begun(before) and justify(entries, @written, before.shape, @shape)
    }
}

// Whether a request has been recorded and counted, and the region has yet to adapt.
pub spec fn Setting.has_taken(self, before: Setting, request: Request, cost: Int) -> Bool {
  (region, was) = (@region, before.region)
  @accounts_for(before, cost)
    and region.has_recorded(was, request)
    and region.shape() == was.shape()
    and region.reshapes == was.reshapes
    and region.committed() == was.committed()
    and region.tiling().written
      == if request.access is :write {
        was.tiling().written + request.areas
      } else {
        was.tiling().written
      }
}

// What a byte of a cell holds, or none if the cell was never written.
pub spec fn Region.byte(self, store: Store, row: Int, column: Int, byte: Int) -> u8? {
  tiling = @tiling()
  if tiling.was_written(row, column) {
    tiling.byte(store.view(@home()), store.cell_size, row, column, byte)
  } else {
    none
  }
}

pub spec fn Region.can_read(self, store: Store, area: Area, pitch: Pitch) -> Bool {
  @is_in(store)
    and store.view(@home()).is_ready_for(area)
    and @shape().has_area(area)
    and pitch.cell_size == store.cell_size
    and pitch.fits(area.width())
}

// A write of the cells where two strips cross, and its selection's buffer.
pub spec data Crossing { down: Strip, across: Strip, cells: List<u8>, pitch: Pitch }

pub spec fn Crossing.mesh(self) -> Mesh { mesh_of(@down, @across) }

pub spec fn Crossing.fits(self, side: Int, cell_size: Int) -> Bool {
  @down.is_valid(side)
    and @across.is_valid(side)
    and @pitch.cell_size == cell_size
    and every stretch in @across.stretches { @pitch.fits(stretch.end_place()) }
}

// The row and column of the buffer that have a cell's latest value, if it's chosen.
pub spec fn Crossing.source(self, row: Int, column: Int) -> (Int, Int)? {
  (try latest_place(@down.stretches, row), try latest_place(@across.stretches, column))
}

// Whether each chosen cell has that value, and all the others are as they were.
pub spec fn Crossing.is_written(
  self,
  now: Tiling,
  view: View,
  before: Tiling,
  earlier: View,
) -> Bool {
  every row in 0..now.side() {
    every column in 0..now.side() {
      every byte in 0..@pitch.cell_size {
        value = now.byte(view, @pitch.cell_size, row, column, byte)
        if @source(row, column) is some((down, across)) {
          @cells.get(@pitch.offset(down, across, byte)) == value
        } else {
          before.byte(earlier, @pitch.cell_size, row, column, byte) == value
        }
      }
    }
  }
}

// Its patches have been moved, and no slot is waiting for an exchange.
spec fn Crossing.can_start(self, setting: Setting) -> Bool {
  (region, store) = (setting.region, setting.store)
  region.is_in(store)
    and @fits(region.shape().side(), store.cell_size)
    and region.tiling().is_clear_at(@mesh())
    and every slot: Int { store.view(region.home()).waits_for(slot) is none }
}

spec fn Region.tiling_with(self, written: [Area]) -> Tiling { Tiling { ..@tiling(), written } }

// Whether nothing has happened but the writing of some stretches, which leaves these areas written.
// The footprint has yet to be told of them.
spec fn Setting.has_written_stretches(self, before: Setting, written: [Area]) -> Bool {
  (region, was, now) = (@region, before.region, @region.tiling_with(written))
  region == Region { ..was, room: region.room, layout: region.layout }
    and region.shape() == was.shape()
    and now.is_in(@store)
    and now.unmoved() == was.tiling().unmoved()
    and @store.keeps_others(before.store, was.home(), region.home())
    and (every slot: Int { @store.view(region.home()).waits_for(slot) is none })
    and @disk.transfers_made() == before.disk.transfers_made()
    and @disk.blocks_in_use() - before.disk.blocks_in_use() == now.blocks() - was.tiling().blocks()
}

spec fn Region.has_begun(self, before: Region) -> Bool {
  @tiling() == Tiling { ..before.tiling(), layout: @layout, leaving: before.layout }
    and tiling.is_empty(@layout)
    and @footprint == before.footprint
    and @ledger.is_true_for(@shape())
    and @history() == []
    and @reshapes == before.reshapes + 1
    and @reshape_transfers == before.reshape_transfers
}

// Whether a patch's cells have left the old layout, and no cell has come back to it.
spec fn has_left_patch(now: Tiling, before: Tiling, patch: Area) -> Bool {
  every row in 0..now.side() {
    every column in 0..now.side() {
      now.old_slot(row, column) is none
        or (before.old_slot(row, column) is not none and not patch.has(row, column))
    }
  }
}

// Whether a patch's tiles have been moved, and its cells are still where the old ones had them.
spec fn awaits_cells(step: PatchMove, store: Store, room: Room, footprint: Footprint) -> Bool {
  step.is_made()
    and step.after.room == room
    and store.has(room.home())
    and store.suits(step.before.layout.shape)
    and step.before.is_sound(store.view(room.home()), store.cell_size)
    and footprint.is_valid_for(step.before.layout.shape)
    and footprint.written == step.before.written
}
