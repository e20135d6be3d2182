// A simulated disk's block numbers, and its count of transfers. The bytes of each file's blocks are
// in that file's Store.

// A full region's index grows with the block size, and takes about 7 MB at this limit.
pub type BlockSize = Int where 1 <= it <= 1 << 20

// A block's number on the disk.
pub type Block = u32

pub type Disk {
  pub readonly block_size: BlockSize,
  pub readonly reads: Int = 0,
  pub readonly writes: Int = 0,
  // How many blocks have ever been used.
  size: Size = 0,
  free: List<Block> = [],
}

pub fn Disk.new(block_size: BlockSize) -> Disk { Disk { block_size } }

pub fn Disk.transfers(self) -> Int { @reads + @writes }

// The same for claims, where it can't overflow.
pub spec fn Disk.transfers_made(self) -> Int { @reads + @writes }

pub fn Disk.blocks_in_use(self) -> Int { @size - @free.size }

// Returns a block that isn't in use.
pub fn Disk.allocate(edit self) -> Block {
  if @free.pop() is some(block) { return block }
  block = u32.of(@size) else panic("the simulated disk has 2^32 blocks")
  @size += 1
  block
}

pub fn Disk.release(edit self, block: Block) { @free.push(block) }

pub fn Disk.count(edit self, reads: Size, writes: Size = 0) {
  @reads += reads
  @writes += writes
}
