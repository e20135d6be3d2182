// The bytes of one file's blocks.
//
// Each region has a room, which is a run of slots, and a slot has the bytes of one tile. So the end
// of a block that no cell fits in takes no memory. A slot that doesn't hold a block is all zeros.
//
// A room starts as a small list of its own. But only large lists get huge pages, which are much
// quicker to fill and to reach. So a large file's rooms are put side by side in shared slabs, each
// with space for all the tiles that its region is expected to have. That's only done while the
// space that's waiting stays a small part of the file, so a sparse file stays small.
import ./disk { Block }
import ./exchange { Pair }
import ./geometry { Area, CellSize, Shape, TileSize }
import ./queue { Move, run_in_order, run_on_cores }

// A region has at most 2^20 tiles.
pub type Slot = u32 where it < 1 << 20

pub type Room {
  slab: Size,
  // Where its slots start in the slab.
  start: Size = 0,
  // How many slots it has space for in a shared slab, or would ask for.
  capacity: Size,
  is_in_shared_slab: Bool = false,
  // Each slot's block. What it says for a spare slot is out of date.
  blocks: List<Block> = [],
  spare: List<Slot> = [],
  // The last batch of moves that it had any in, and an area that holds all their patches.
  queued: (Int, Area)? = none,
}

pub fn Room.block(self, slot: Slot) -> Block { @blocks[slot] }

pub fn Room.assign(edit self, slot: Slot, block: Block) { @blocks[slot] = block }

// Takes back a slot that will be all zeros, once the moves that are waiting have been made.
pub fn Room.give_back(edit self, slot: Slot) { @spare.push(slot) }

// The size of a huge page. The sizes at which a store changes its ways are multiples of it, so
// tests reach them with small files by passing less.
pub type PageSize = Int where 1 <= it <= 1 << 21
pub const huge_page = 1 << 21

// The shared slab that rooms are being added to. Its memory has been mapped up to `mapped`.
data OpenSlab { number: Size, taken: Size = 0, mapped: Size = 0 }

pub type Store {
  pub readonly cell_size: CellSize,
  pub readonly tile_size: TileSize,
  pub readonly page_size: PageSize,
  tile_cells: Size,
  slabs: List<List<u8>> = [],
  open: OpenSlab? = none,
  // The bytes in all the rooms' slots, how many of those are in shared slabs, and the bytes that
  // are set aside there but aren't in a slot.
  used: Size = 0,
  used_in_shared: Size = 0,
  idle: Size = 0,
  // The moves that are waiting, the bytes in their tiles, and how many batches came before them.
  queue: List<Move> = [],
  queued_size: Size = 0,
  batch: Int = 0,
}

pub fn Store.new(cell_size: Size, tile_cells: Size, page_size: PageSize = huge_page) -> Store {
  Store { cell_size, tile_size: cell_size * tile_cells, page_size, tile_cells }
}

// A room may still grow past the tiles that were expected.
pub fn Store.new_room(edit self, expected_tiles: Size) -> Room {
  Room { slab: @add_slab([]), capacity: expected_tiles }
}

// Lends a room's slots. Call `catch_up_for` first.
pub inline fn Store.bytes(self, room: Room) -> edit [u8] {
  @slabs[room.slab][room.start..room.start + room.blocks.size * @tile_size]
}

// Has a patch's bytes rearranged for a new shape, by the time that anything looks at them.
pub fn Store.reshape(
  edit self,
  edit room: Room,
  patch: Area,
  take pairs: List<Pair>,
  current: Shape,
  target: Shape,
) {
  room.queued = (@batch, if @queued_in(room) is some(area) { area.around(patch) } else { patch })
  @queued_size += pairs.size * @tile_size
  @queue.push(Move { slab: room.slab, start: room.start, pairs, current, target })

  // This limits the queue's memory, and how long the request that has to wait for it takes.
  if @queue.size >= 4096 or @queued_size >= 64 * @page_size { @catch_up() }
}

// Makes the moves that are waiting, if any may be in this area of a room, or with none, anywhere in
// it.
pub inline fn Store.catch_up_for(edit self, room: Room, area: Area?) {
  if @queued_in(room) is some(queued) and (area.map(cells => cells.meets(queued)) else true) {
    @catch_up()
  }
}

pub fn Store.catch_up(edit self) {
  first = @queue.first() else return
  is_one_room = @queue.all(move => (move.slab, move.start) == (first.slab, first.start))
  if is_one_room or @queued_size < @page_size / 16 {
    run_in_order(edit @slabs, @queue, @cell_size)
  } else {
    run_on_cores(edit @slabs, @queue, @cell_size)
  }

  @queue.clear()
  @queued_size = 0
  @batch += 1
}

inline fn Store.queued_in(self, room: Room) -> Area? {
  (batch, area) = try room.queued
  if batch == @batch { area } else { none }
}

// Returns a slot that will be all zeros, once the room has caught up.
pub inline fn Store.take_slot(edit self, edit room: Room) -> Slot {
  if room.spare.pop() is some(slot) { return slot }
  if not room.is_in_shared_slab or room.blocks.size == room.capacity { @make_space(edit room) }
  if room.is_in_shared_slab {
    @idle -= @tile_size
    @used_in_shared += @tile_size
  }

  @used += @tile_size
  room.blocks.push(0)
  u32(room.blocks.size - 1)
}

// Makes space for one more slot.
fn Store.make_space(edit self, edit room: Room) {
  if room.blocks.size == room.capacity {
    if room.is_in_shared_slab { @move_to_own_slab(edit room) }

    // A region has as many tiles as a tile has cells, and it never needs more slots than that.
    room.capacity = @tile_cells
  }

  (size, waiting) = (room.blocks.size * @tile_size, (room.capacity - room.blocks.size) * @tile_size)
  is_worth_moving = @used >= 2 * @page_size and size <= 2 * @page_size
  if is_worth_moving and @idle + waiting <= (@used_in_shared + size) / 4 {
    @move_to_shared_slab(edit room)
    @idle += waiting
    @used_in_shared += size
  } else {
    // Most of a sparse file's rooms stay this small, and would waste what doubling gave them.
    if room.blocks.size < 8 { @slabs[room.slab].reserve_exact(@tile_size) }
    @slabs[room.slab].grow_by(@tile_size, 0)
  }
}

// The space that it leaves is never used again.
fn Store.move_to_own_slab(edit self, edit room: Room) {
  @catch_up_for(room, none)
  bytes = copy @bytes(room)
  @idle += bytes.size
  @used_in_shared -= bytes.size
  (room.slab, room.start, room.is_in_shared_slab) = (@add_slab(bytes), 0, false)
}

fn Store.move_to_shared_slab(edit self, edit room: Room) {
  @catch_up_for(room, none)
  bytes = @slabs[room.slab].take()
  (room.slab, room.start) = @set_aside(room.capacity * @tile_size)
  room.is_in_shared_slab = true
  room.blocks.reserve_exact(room.capacity - room.blocks.size)
  @bytes(room).copy_from(bytes)
}

// Returns a shared slab, and the start of some zeros in it.
fn Store.set_aside(edit self, size: Size) -> (Size, Size) {
  var open = if @open is some(last) and last.taken + size <= @slabs[last.number].size {
    last
  } else {
    // A large list of zeros takes no memory until it's touched.
    slab_size = max(size, @used.clamp(16 * @page_size, 128 * @page_size))
    OpenSlab { number: @add_slab(List.filled(slab_size, u8(0))) }
  }

  start = open.taken
  open.taken += size
  if open.taken > open.mapped {
    end = min(open.taken + min(4 * @page_size, @used / 16), @slabs[open.number].size)
    map_pages(edit @slabs[open.number][open.mapped..end], @page_size)
    open.mapped = end
  }

  @open = open
  (open.number, start)
}

// The system clears a page when it's first touched. Touching several at once shares that among the
// cores. Some pages are small even in a large list, so this touches one byte in every 4,096.
fn map_pages(edit zeros: [u8], page_size: PageSize) {
  zeros.parallel_chunks(page_size, (_, edit page) => {
    for at in 0..page.size by 4096 { page[at] = 0 }
  })
}

fn Store.add_slab(edit self, take bytes: List<u8>) -> Size {
  @slabs.push(bytes)
  @slabs.size - 1
}
