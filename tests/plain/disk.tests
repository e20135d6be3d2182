// A simulated disk, which counts its transfers. Every way to reach a block's bytes is counted here,
// so the rest of the package can't report fewer transfers than it needs.

// A region's index grows with the block size, and takes about 11 MB at this limit.
pub type BlockSize = Int where 1 <= it <= 1 << 20

// A block's number on the disk.
pub type Block = u32

pub type Disk {
  pub readonly block_size: BlockSize,
  pub readonly reads: Int = 0,
  pub readonly writes: Int = 0,
  bytes: List<u8> = [],
  free: List<Block> = [],
  // During a copy, the blocks that it has transferred, and so has in memory.
  held: Set<Block>? = none,
}

pub fn Disk.new(block_size: BlockSize) -> Disk { Disk { block_size } }

pub fn Disk.transfers(self) -> Int { @reads + @writes }

pub fn Disk.blocks_in_use(self) -> Int { @bytes.size / @block_size - @free.size }

// Returns a block that isn't in use. It may hold old data, so start it with `overwrite`.
pub fn Disk.allocate(edit self) -> Block {
  if @free.pop() is some(block) { return block }
  block = u32.of(@bytes.size / @block_size) else panic("the simulated disk has 2^32 blocks")
  @bytes.grow_by(@block_size, 0)
  block
}

pub fn Disk.release(edit self, block: Block) { @free.push(block) }

// Lends a block's bytes, for one read.
pub fn Disk.read(edit self, block: Block, receive: fn([u8])) {
  @reads += 1
  @hold(block)
  receive(@bytes.chunk(block, @block_size))
}

// Lends a block's bytes to be changed, for one read and one write.
pub fn Disk.update(edit self, block: Block) -> edit [u8] {
  @reads += 1
  @writes += 1
  @bytes.chunk(block, @block_size)
}

// The same without the read, for a block that a copy has in memory.
pub fn Disk.update_held(edit self, block: Block) -> edit [u8] {
  require @held is some(blocks) and blocks.has(block)

  @writes += 1
  @bytes.chunk(block, @block_size)
}

// Lends zeros that replace a block's bytes, for one write.
pub fn Disk.overwrite(edit self, block: Block) -> edit [u8] {
  @writes += 1
  @hold(block)
  edit bytes = @bytes.chunk(block, @block_size)
  bytes.fill(0)
  bytes
}

pub fn Disk.begin_copy(edit self) { @held = Set() }
pub fn Disk.end_copy(edit self) { @held = none }

fn Disk.hold(edit self, block: Block) {
  if edit @held is some(blocks) { blocks.add(block) }
}
