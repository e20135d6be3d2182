// The bytes of one file's blocks.
//
// Each region has a room, which is a run of slots, and a slot has the bytes of one tile. So the end
// of a block that no cell fits in takes no memory. A slot that doesn't hold a block is all zeros.
import ./disk { Block, Disk }

// A region has at most 2^20 tiles.
pub type Slot = u32 where it < 1 << 20

pub type Room {
  slab: Size,
  // Each slot's block. What it says for a spare slot is out of date.
  blocks: List<Block> = [],
  spare: List<Slot> = [],
}

pub fn Room.block(self, slot: Slot) -> Block { @blocks[slot] }

pub fn Room.assign(edit self, slot: Slot, block: Block) { @blocks[slot] = block }

// Takes back a slot that's all zeros.
pub fn Room.give_back(edit self, slot: Slot) { @spare.push(slot) }

pub type Store {
  pub readonly cell_size: Size,
  pub readonly tile_size: Size,
  slabs: List<List<u8>> = [],
}

pub fn Store.new(cell_size: Size, tile_cells: Size) -> Store {
  Store { cell_size, tile_size: cell_size * tile_cells }
}

pub fn Store.new_room(edit self) -> Room {
  @slabs.push([])
  Room { slab: @slabs.size - 1 }
}

// Lends a room's slots.
pub fn Store.bytes(self, room: Room) -> edit [u8] { @slabs[room.slab][..] }

// Returns a slot of zeros.
pub fn Store.take_slot(edit self, edit room: Room) -> Slot {
  if room.spare.pop() is some(slot) { return slot }
  @slabs[room.slab].grow_by(@tile_size, 0)
  room.blocks.push(0)
  u32(room.blocks.size - 1)
}
