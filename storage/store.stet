// The bytes of one file's blocks.
//
// Each region has a room, which is a run of slots, and a slot has the bytes of one tile. So the end
// of a block that no cell fits in takes no memory. A slot that doesn't hold a block is all zeros.
//
// A room starts as a small list of its own. But only large lists get huge pages, which are much
// quicker to fill and to reach. So a large file's rooms are put side by side in shared slabs, each
// with space for all the tiles that its region is expected to have. That's only done while the
// space that's waiting stays a small part of the file, so a sparse file stays small.
import ./disk { Block }
import ./exchange { Pair, can_exchange, exchange_stays_in_its_slots, has_slot, source_of }
import ./geometry { Area, CellSize, Shape, TileSize }
import ./hops { Hop, lands_at, leaves, make_hops }
import ./queue {
  Move, are_sound, have_run, in_slab, move_stays_in_its_slots, moves_stay_in_their_slots, origin,
  run_in_order, run_on_cores, touched_byte_is_below,
}

part terms/store
part proofs/store

// A region has at most 2^20 tiles.
pub type Slot = u32 where it < 1 << 20

pub type Room {
  slab: Size,
  // Where its slots start in the slab.
  start: Size = 0,
  // How many slots it has space for in a shared slab, or would ask for.
  capacity: Size,
  is_in_shared_slab: Bool = false,
  // Each slot's block. What it says for a spare slot is out of date.
  blocks: List<Block> = [],
  spare: List<Slot> = [],
  // The last batch of moves that it had any in, and an area that holds all their patches.
  queued: (Int, Area)? = none,
}

pub fn Room.block(self, slot: Slot) -> Block { @blocks[slot] }

pub fn Room.assign(edit self, slot: Slot, block: Block) {
  claim @home() == (old self).home() and @is_valid() == (old self).is_valid()
  claim every other: Int { @holds(other) == (old self).holds(other) }

  @blocks[slot] = block
}

// Takes back a slot that will be all zeros, once the moves that are waiting have been made.
fn Room.give_back(edit self, slot: Slot) {
  proved require @is_valid(), @holds(slot)
  claim @home() == (old self).home() and @is_valid()
  claim every other: Int { @holds(other) == ((old self).holds(other) and other != slot) }

  @spare.push(slot)
}

// The same for several slots.
pub inline fn Room.give_back_all(edit self, slots: [Slot]) {
  proved require @is_valid(), every slot in slots { @holds(slot) }
  proved require every j in 0..slots.size {
    every i in 0..j { slots[i] != slots[j] }
  }

  claim @home() == (old self).home() and @is_valid()
  claim every other: Int {
    @holds(other) == ((old self).holds(other) and not slots.any(given => given == other))
  }

  for slot in slots { @give_back(slot) }
}

// The size of a huge page. The sizes at which a store changes its ways are multiples of it, so
// tests reach them with small files by passing less.
pub type PageSize = Int where 1 <= it <= 1 << 21
pub const huge_page = 1 << 21

// The system's smallest page.
const small_page = 4096

// The two numbers of this type keep promises about memory, so neither may give more than a quarter.
type AtMostAQuarter = Int where it >= 4

// Space that's set aside for expected tiles is at most this part of the tiles in shared slabs. So a
// large file takes at most about a quarter more than its tiles.
const idle_divisor: AtMostAQuarter = 4

// Zeros that were never touched are at most this part of a file's tiles. Only a copy of the disk
// pays for them, and a fifth leaves it some margin below a quarter more than the original.
const untouched_divisor: AtMostAQuarter = 5

// The rest were tuned by bench/, and changing one changes no answer. They trade time for memory, so
// run slow/memory.sh afterward.

// A room with fewer slots than this grows by just one at a time.
const few_slots = 8

// A file has shared slabs once it's this large, since a smaller one gains little from huge pages.
const least_pages_to_share = 2

// A room that's larger than this stays in its own list, since moving it would take as much again.
const most_pages_to_move = 2

// A new shared slab's capacity grows with the file, between these limits.
const least_slab_pages = 16
const most_slab_pages = 128

// A slab is mapped this many pages ahead of its rooms, or this part of the file if that's less.
const pages_to_map_ahead = 3
const map_ahead_divisor = 16

// These limit the queue's memory, and how long the request that has to wait for it takes.
const most_queued_moves = 4096
const most_queued_pages = 64

// Moves with less than this part of a page between them aren't worth sharing among the cores.
const parallel_moves_divisor = 16

// The shared slab that rooms are being added to, until it has `capacity` bytes. Its memory has been
// mapped up to `mapped`.
data OpenSlab { number: Size, capacity: Size, taken: Size = 0, mapped: Size = 0 }

pub type Store {
  pub readonly cell_size: CellSize,
  pub readonly tile_size: TileSize,
  pub readonly page_size: PageSize,
  tile_cells: Size,
  slabs: List<List<u8>> = [],
  open: OpenSlab? = none,
  // The bytes in all the rooms' slots, how many of those are in shared slabs, and the bytes that
  // are set aside there but aren't in a slot.
  used: Size = 0,
  used_in_shared: Size = 0,
  idle: Size = 0,
  // The moves that are waiting, the bytes in their tiles, and how many batches came before them.
  queue: List<Move> = [],
  queued_size: Size = 0,
  batch: Int = 0,
}

pub fn Store.new(cell_size: Size, tile_cells: Size, page_size: PageSize = huge_page) -> Store {
  claim result.is_valid() and result.cell_size == cell_size
  claim every shape: Shape {
    if shape.side() == tile_cells { result.suits(shape) }
  }

  Store { cell_size, tile_size: cell_size * tile_cells, page_size, tile_cells }
}

// A room may still grow past the tiles that were expected.
pub fn Store.new_room(edit self, expected_tiles: Size) -> Room {
  proved require @is_valid()
  claim @keeps_all(old self) and @has(result.home()) and result.is_valid() and result.size() == 0
  claim every other: Home {
    if (old self).has(other) { other.is_apart(result.home(), @tile_size) }
  }

  Room { slab: @add_slab([]), capacity: expected_tiles }
}

// Lends a room's slots. Call `catch_up_for` first.
pub inline fn Store.bytes(self, room: Room) -> edit [u8] {
  @slabs[room.slab][room.start..room.start + room.blocks.size * @tile_size]
}

// Has a patch's bytes rearranged for a new shape, by the time that anything looks at them.
pub fn Store.reshape(
  edit self,
  edit room: Room,
  patch: Area,
  take pairs: List<Pair>,
  current: Shape,
  target: Shape,
) {
  spec was = (old room).home()
  spec before = (old self).view(was)
  proved require @has(room.home()), @suits(current), can_exchange(pairs, current, target)
  proved require every pair in pairs { pair.slot < room.size() }
  claim @keeps_others(old self, was, room.home())
  claim @view(room.home()).is_exchanged(before, patch, pairs, current, target, @cell_size)
  claim room.size() == (old room).size() and room.is_valid() == (old room).is_valid()
  claim every slot: Int { room.holds(slot) == (old room).holds(slot) }

  room.queued = (@batch, if @queued_in(room) is some(area) { area.around(patch) } else { patch })
  @queued_size += pairs.size * @tile_size
  @queue.push(Move { slab: room.slab, start: room.start, pairs, current, target })
  spec pushed = self
  proof move_is_queued(self, old self, was, room.home(), patch, @queue[@queue.size - 1])

  if @queue.size >= most_queued_moves or @queued_size >= most_queued_pages * @page_size {
    @catch_up()
    proof all_includes_others(self, pushed, room.home())
    proof changes_add_up(self, pushed, old self, room.home(), room.home(), was)
  }
}

// Moves a few of a room's bytes at once, and leaves zeros where they were.
pub fn Store.move_bytes(edit self, room: Room, hops: [Hop]) {
  spec home = room.home()
  proved require @has(home)
  claim @keeps_others(old self, home, home)
  claim @view(home).has_hopped((old self).view(home), hops, @tile_size)

  @catch_up_for(room, none)
  spec still = self
  make_hops(edit @bytes(room), hops)
  proof all_includes_others(still, old self, home)
  proof change_in_room_keeps_others(self, still, home, home)
  proof changes_add_up(self, still, old self, home, home, home)
  proof still_room_has_its_bytes(still, home)
  proof still_room_has_its_bytes(self, home)
  prove every at in 0..home.slots * @tile_size {
    still.view(home).byte_at(at, @tile_size) == (old self).view(home).byte_at(at, @tile_size)
  }
}

// Makes the moves that are waiting, if any may be in this area of a room, or with none, anywhere in
// it.
pub inline fn Store.catch_up_for(edit self, room: Room, area: Area?) {
  proved require @has(room.home())
  claim @keeps_all(old self)
  claim every waiting in @view(room.home()).waiting {
    if waiting is some(queued) { area is some(cells) and not cells.meets(queued) }
  }

  claim area is not none or @is_still(room.home())
  claim if area is some(cells) {
    @view(room.home()).is_ready_for(cells)
  } else {
    every slot: Int { @view(room.home()).waits_for(slot) is none }
  }

  if @queued_in(room) is some(queued) and (area.map(cells => cells.meets(queued)) else true) {
    @catch_up()
  }
}

pub fn Store.catch_up(edit self) {
  proved require @is_valid()
  claim @keeps_all(old self) and @is_caught_up()

  first = @queue.first() else return
  is_one_room = @queue.all(move => (move.slab, move.start) == (first.slab, first.start))
  if is_one_room or @queued_size < @page_size / parallel_moves_divisor {
    run_in_order(edit @slabs, @queue, @cell_size)
  } else {
    run_on_cores(edit @slabs, @queue, @cell_size)
  }

  @queue.clear()
  @queued_size = 0
  @batch += 1
  proof catching_up_keeps_all(self, old self)
}

inline fn Store.queued_in(self, room: Room) -> Area? {
  (batch, area) = try room.queued
  if batch == @batch { area } else { none }
}

// Returns a slot that will be all zeros, once the room has caught up.
pub inline fn Store.take_slot(edit self, edit room: Room) -> Slot {
  spec was = (old room).home()
  spec before = (old self).view(was)
  proved require @has(room.home()), room.is_valid()
  claim @keeps_others(old self, was, room.home()) and room.is_valid()
  claim not (old room).holds(result) and every slot: Int {
    room.holds(slot) == ((old room).holds(slot) or slot == result)
  }

  claim if result < was.slots {
    room.size() == was.slots and @view(room.home()).follows(before)
  } else {
    result == was.slots
      and room.size() == was.slots + 1
      and @view(room.home()).follows(before.with_zeros(@tile_size))
  }

  claim @view(room.home()).is_like(before) by {
    following_is_alike(@view(room.home()), before, @tile_size)
  }

  if room.spare.pop() is some(slot) { return slot }
  if not room.is_in_shared_slab or room.blocks.size == room.capacity { @make_space(edit room) }
  spec (spacious, home) = (self, room.home())
  if not room.is_in_shared_slab {
    // Most of a sparse file's rooms stay this small, and would waste what doubling gave them.
    if room.blocks.size < few_slots { @slabs[room.slab].reserve_exact(@tile_size) }
    @slabs[room.slab].grow_by(@tile_size, 0)
  } else {
    @idle -= @tile_size
    @used_in_shared += @tile_size
  }

  @used += @tile_size
  room.blocks.push(0)
  proof slot_is_added(self, spacious, home, room.home())
  proof changes_add_up(self, spacious, old self, room.home(), home, was)
  u32(room.blocks.size - 1)
}

// Leaves a room where it can have one more slot.
fn Store.make_space(edit self, edit room: Room) {
  spec was = (old room).home()
  proved require @has(room.home())
  claim @has_moved(old self, room, old room)
  claim not room.is_in_shared_slab or room.blocks.size < room.capacity
  proved require not room.is_in_shared_slab or room.blocks.size == room.capacity

  proof doing_nothing_keeps_all(self)
  if room.blocks.size == room.capacity {
    if room.is_in_shared_slab { @move_to_own_slab(edit room) }

    // A region has as many tiles as a tile has cells, and it never needs more slots than that.
    spec full = room.home()
    room.capacity = @tile_cells
    proof changes_add_up(self, self, old self, room.home(), full, was)
  }

  if room.blocks.size >= room.capacity { panic("a room has more slots than its region has tiles") }
  spec (alone, home) = (self, room.home())
  (size, waiting) = (room.blocks.size * @tile_size, (room.capacity - room.blocks.size) * @tile_size)
  is_worth_moving =
    @used >= least_pages_to_share * @page_size and size <= most_pages_to_move * @page_size
  if is_worth_moving and @idle + waiting <= (@used_in_shared + size) / idle_divisor {
    @move_to_shared_slab(edit room)
    spec moved = self
    @idle += waiting
    @used_in_shared += size
    proof totals_dont_matter(self, moved, room.home())
    proof changes_add_up(self, alone, old self, room.home(), home, was)
  }
}

// The space that it leaves is never used again.
fn Store.move_to_own_slab(edit self, edit room: Room) {
  proved require @has(room.home())
  claim @has_moved(old self, room, old room) and not room.is_in_shared_slab

  @catch_up_for(room, none)
  spec (still, was) = (self, room.home())
  bytes = copy @bytes(room)
  @idle += bytes.size
  @used_in_shared -= bytes.size
  proof totals_dont_matter(self, still, was)
  (room.slab, room.start, room.is_in_shared_slab) = (@add_slab(bytes), 0, false)
  proof same_bytes_look_the_same(self, room.home(), still, was)
  proof changes_add_up(self, still, old self, room.home(), was, was)
}

fn Store.move_to_shared_slab(edit self, edit room: Room) {
  proved require @has(room.home()), not room.is_in_shared_slab, room.blocks.size < room.capacity
  claim @has_moved(old self, room, old room) and room.capacity == old room.capacity

  @catch_up_for(room, none)
  spec (still, was) = (self, room.home())
  bytes = @slabs[room.slab].take()
  spec (emptied, empty) = (self, Home { ..was, slots: 0 })
  proof slab_is_emptied(self, still, was)
  (room.slab, room.start) = @set_aside(room.capacity * @tile_size)
  spec aside = self
  room.is_in_shared_slab = true
  room.blocks.reserve_exact(room.capacity - room.blocks.size)
  @bytes(room).copy_from(bytes)
  proof room_moves_in(self, aside, emptied, empty, room.home())
  proof same_bytes_look_the_same(self, room.home(), still, was)
  proof changes_add_up(self, emptied, still, room.home(), empty, was)
  proof changes_add_up(self, still, old self, room.home(), was, was)
}

// Returns a shared slab, and the start of some zeros in it.
fn Store.set_aside(edit self, size: Size) -> (Size, Size) {
  proved require @is_valid()
  claim @keeps_all(old self) and @is_set_aside(old self, result.0, result.1, size)

  var open = if @open is some(last) and last.taken + size <= last.capacity {
    last
  } else {
    @open_slab(size)
  }

  spec (opened, was) = (self, open)
  edit slab = @slabs[open.number]
  start = open.taken
  open.taken += size
  if open.taken > slab.size {
    slab.reserve_exact(open.capacity - slab.size)
    slab.grow_to(open.taken, 0)
    open.mapped = open.taken
  } else if open.taken > open.mapped {
    end = min(
      open.taken + min(pages_to_map_ahead * @page_size, @used / map_ahead_divisor),
      slab.size,
    )
    map_pages(edit slab[open.mapped..end], @page_size)
    open.mapped = end
  }

  @open = open
  proof spare_end_doesnt_matter(self, opened, was)
  (open.number, start)
}

// Zeros that have never been touched take no memory, but a copy of the store has to write them all.
// So a slab only starts full of them if they're a small part of the file. Otherwise it grows into
// spare capacity, which a copy doesn't get.
fn Store.open_slab(edit self, size: Size) -> OpenSlab {
  proved require @is_valid()
  claim @keeps_all(old self) and @open == result and result.taken == 0
  claim result.number == old @slabs.size and @has_queue_of(old self)

  if @open is some(last) {
    @slabs[last.number].truncate(last.taken)
    proof spare_end_doesnt_matter(self, old self, last)
  }

  most_zeros = @used / (untouched_divisor * @page_size) * @page_size
  capacity =
    max(size, most_zeros.clamp(least_slab_pages * @page_size, most_slab_pages * @page_size))
  zeros = List.filled(if capacity <= most_zeros { capacity } else { 0 }, u8(0))
  open = OpenSlab { number: @add_slab(zeros), capacity }
  @open = open
  open
}

// The system clears a page when it's first touched. Touching several at once shares that among the
// cores. Some pages are small even in a large list, so this touches one byte in each.
fn map_pages(edit zeros: [u8], page_size: PageSize) {
  proved require every byte in zeros { byte == 0 }
  claim zeros == old zeros

  zeros.parallel_chunks(page_size, (_, edit page) => {
    for at in 0..page.size by small_page { page[at] = 0 }
  })
}

fn Store.add_slab(edit self, take bytes: List<u8>) -> Size {
  proved require @is_valid()
  claim @keeps_all(old self) and result == old @slabs.size and @moves(result) == []
  claim identical(self, Store { ..old self, slabs: old @slabs + [bytes] })

  @slabs.push(bytes)
  @slabs.size - 1
}
