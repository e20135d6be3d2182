fn Disk.contents(edit self, block: Block) -> List<u8> {
  var contents = List<u8>()
  @read(block, bytes => contents.extend(bytes))
  contents
}

test "each way to reach a block is counted" {
  var disk = Disk.new(2)
  block = disk.allocate()
  expect disk.transfers() == 0

  disk.overwrite(block).copy_from([1, 2])
  expect (disk.reads, disk.writes) == (0, 1)

  disk.update(block)[1] = 9
  expect (disk.reads, disk.writes) == (1, 2)

  expect disk.contents(block) == [1, 9]
  expect (disk.reads, disk.writes) == (2, 2)
}

test "a released block is used again, and overwriting it leaves none of its old bytes" {
  var disk = Disk.new(2)
  first = disk.allocate()
  second = disk.allocate()
  disk.overwrite(first).fill(7)
  disk.overwrite(second).fill(8)
  disk.release(first)
  expect disk.blocks_in_use() == 1

  expect disk.allocate() == first and disk.blocks_in_use() == 2
  disk.overwrite(first)[0] = 1
  expect disk.contents(first) == [1, 0]
  expect disk.contents(second) == [8, 8]
}
