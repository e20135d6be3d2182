# Reviews

## 2027-01-09, of a1b4862
One bug, in speed. I saw no wrong cell, wrong count or lost data.

### What I tried
All of it was from a separate program that added the package as README.md says.
- About 41,000 random runs on two files, against flat arrays, with 687,000 reshapes. They mixed
  rectangles, selections, overlapping copies, growing and removing, with blocks of 1 byte to 1 MiB,
  odd cell sizes, and places up to 2^56. I checked every read's cells and transfers, the blocks in
  use and their numbers, and on small disks, that a copy costs no more than a read and a write.
- Empty, overflowing and out-of-bounds requests, odd names, 200,000 files created and removed, and
  eight disks in use at once on several cores.
- README.md's example, demo and main benchmark, and its figures for readers who change direction.
- The same writes with one thing changed (the block size, their order, a row's length, or the
  distance between cells), comparing times and memory.

### Bug: with large blocks, rows that stop short of the last column take minutes to write
```stet
var fs = FileSystem.new(block_size: 1 << 20)
fs.create("f", height: 1_000_000, width: 100, cell_size: 1)
for row in 0..1_000_000 {
  width = if row == 0 { 100 } else { 99 }
  fs.write("f", Rect { row, column: 0, height: 1, width }, List.filled(width, u8(1)))
}
```
**Right answer:** under a second. With 100 in place of 99, it writes more bytes in 0.35 s, with just
the same 999,877 reads, 1,000,000 writes and 123 blocks, and no reshape. The block size is allowed,
and rows of uneven length are ordinary, as when scenarios end in different years.

**What it did:** it took 177 s, about 500 times as long, and 164 s in another run. Other loads of a
million rows are slow too:

| Rows | Block | Cell | Time | Written as whole rows |
|-|-|-|-:|-:|
| 2 cells, written one at a time | 1 MiB | 1 byte | 155 s | 0.16 s |
| `100 - row * 7 % 51` cells of 100 | 1 MiB | 8 bytes | 19 s | 0.37 s |
| The same | 64 KiB | 1 byte | 9 s | 0.16 s |
| The same | 4,096 bytes | 1 byte | 0.9 s | 0.12 s |

So is a grid of 2 rows that's filled down each column, a cell at a time: 100,000 columns took 12 s
with blocks of 1 MiB and cells of 1 byte.

### For the owner to decide
README.md or NOTES.md names or allows each of these, so I don't count them as bugs.
1. **Should a read or a copy that doesn't fit in memory be refused?** Reading or copying all of a
   sparse file of 1,000,000 by 1,000,000 cells of 8 bytes ends the program with "ran out of memory",
   and every file goes with it. `:too_large` only starts above 2^48 bytes.
2. **Should a few requests be able to make later writes so costly?** With blocks of 1 MiB, in a file
   of 2^20 by 2^20 one-byte cells, write row 0 five times, finish reshaping, and write 4,096 cells
   down column 0. The program takes 4.2 GB, where that write alone takes 7 MB.
3. **Should adapting have a limit?** With the default blocks and 4,096 by 4,096 one-byte cells,
   changing direction every 192 reads costs 1,205 transfers a read. Fixed square tiles would cost 64.
4. **Should a copy keep empty space empty?** Copying a file of 10,000 by 10,000 eight-byte cells
   that has one block makes 195,625 more, and takes 830 MB. The ticket asks for this.
5. **Should a region take less memory of its own?** With the default blocks, a selection of 300 by
   300 one-byte cells that are 4,096 apart takes 2.3 GB, for 369 MB of blocks. At 64 apart it takes
   373 MB, though NOTES.md says that the distances don't matter. It grows no further past 4,096.
   And where a block holds just one 8-byte cell, 8 MB of cells take 820 MB.
