test "a released block is used again" {
  var disk = Disk.new(2)
  first = disk.allocate()
  expect disk.allocate() != first
  disk.release(first)
  expect disk.blocks_in_use() == 1
  expect disk.allocate() == first and disk.blocks_in_use() == 2 and disk.transfers() == 0
}
