# Reviews

## 2027-01-09, of a1b4862
One bug, in speed. I saw no wrong cell, wrong count or lost data.

### What I tried
All of it was from a separate program that added the package as README.md says.
- About 41,000 random runs on two files, against flat arrays, with 687,000 reshapes. They mixed
  rectangles, selections, overlapping copies, growing and removing, with blocks of 1 byte to 1 MiB,
  odd cell sizes, and places up to 2^56. I checked every read's cells and transfers, the blocks in
  use and their numbers, and on small disks, that a copy costs no more than a read and a write.
- Empty, overflowing and out-of-bounds requests, odd names, 200,000 files created and removed, and
  eight disks in use at once on several cores.
- README.md's example, demo and main benchmark, and its figures for readers who change direction.
- The same writes with one thing changed (the block size, their order, a row's length, or the
  distance between cells), comparing times and memory.

### Bug: with large blocks, rows that stop short of the last column take minutes to write
```stet
var fs = FileSystem.new(block_size: 1 << 20)
fs.create("f", height: 1_000_000, width: 100, cell_size: 1)
for row in 0..1_000_000 {
  width = if row == 0 { 100 } else { 99 }
  fs.write("f", Rect { row, column: 0, height: 1, width }, List.filled(width, u8(1)))
}
```
**Right answer:** under a second. With 100 in place of 99, it writes more bytes in 0.35 s, with just
the same 999,877 reads, 1,000,000 writes and 123 blocks, and no reshape. The block size is allowed,
and rows of uneven length are ordinary, as when scenarios end in different years.

**What it did:** it took 177 s, about 500 times as long, and 164 s in another run. Other loads of a
million rows are slow too:

| Rows | Block | Cell | Time | Written as whole rows |
|-|-|-|-:|-:|
| 2 cells, written one at a time | 1 MiB | 1 byte | 155 s | 0.16 s |
| `100 - row * 7 % 51` cells of 100 | 1 MiB | 8 bytes | 19 s | 0.37 s |
| The same | 64 KiB | 1 byte | 9 s | 0.16 s |
| The same | 4,096 bytes | 1 byte | 0.9 s | 0.12 s |

So is a grid of 2 rows that's filled down each column, a cell at a time: 100,000 columns took 12 s
with blocks of 1 MiB and cells of 1 byte.

### For the owner to decide
README.md or NOTES.md names or allows each of these, so I don't count them as bugs.
1. **Should a read or a copy that doesn't fit in memory be refused?** Reading or copying all of a
   sparse file of 1,000,000 by 1,000,000 cells of 8 bytes ends the program with "ran out of memory",
   and every file goes with it. `:too_large` only starts above 2^48 bytes.
2. **Should a few requests be able to make later writes so costly?** With blocks of 1 MiB, in a file
   of 2^20 by 2^20 one-byte cells, write row 0 five times, finish reshaping, and write 4,096 cells
   down column 0. The program takes 4.2 GB, where that write alone takes 7 MB.
3. **Should adapting have a limit?** With the default blocks and 4,096 by 4,096 one-byte cells,
   changing direction every 192 reads costs 1,205 transfers a read. Fixed square tiles would cost 64.
4. **Should a copy keep empty space empty?** Copying a file of 10,000 by 10,000 eight-byte cells
   that has one block makes 195,625 more, and takes 830 MB. The ticket asks for this.
5. **Should a region take less memory of its own?** With the default blocks, a selection of 300 by
   300 one-byte cells that are 4,096 apart takes 2.3 GB, for 369 MB of blocks. At 64 apart it takes
   373 MB, though NOTES.md says that the distances don't matter. It grows no further past 4,096.
   And where a block holds just one 8-byte cell, 8 MB of cells take 820 MB.

## 2027-01-09, of 5d59e04
Two new bugs, one in memory and one in speed. I saw no wrong cell, lost data or panic. The code
hasn't changed since the review above, so its bug and its questions still stand.

### What I tried
Again it was from a separate program that added the package. I looked at large files, at adapting,
and at other ways for a program to hold a disk.
- 1,500 random runs against flat arrays, on two files that could each grow to between 20 and 80 MB,
  with one, three and four cores. They made 71 million reads, writes, selections and copies, and
  4 million reshapes. They also grew and removed files, and went on from copies of the whole disk.
- Keeping to one direction after each of those runs, where a tile has up to 4,096 cells. A region's
  row or column always came to take 1.1 block reads or fewer, on average.
- The time and memory of about 500 loads: square, tall and wide grids, filled forward, backward or
  shuffled, by selections, by copies or while growing, and then read in each direction.
- Many files of a few MB, written in turn, written together or removed along the way. Regions that
  are a large power of two apart. Small reads around a few written cells.
- Eight tasks sharing one disk, and a JavaScript build, which gave the same cells and counts.
- bench/projections.stet before and after the copy ticket. Its output and its speed are the same.
- Reading through the unproved guards, of which I found none that a caller can make fail.

### Bug 1: a copy of a disk can take seven times the memory of the original
```stet
var fs = FileSystem.new()
whole = Rect { row: 0, column: 0, height: 5000, width: 128 }
for n in 0..200 {
  fs.create("{n}", whole.height, whole.width, cell_size: 8)
  fs.write("{n}", whole, List.filled(5000 * 128 * 8, u8(1)))
}

var what_if = copy fs
what_if.remove("0")
Console.print("{what_if.usage()} {fs.usage()}")
```
**Right answer:** about 2.3 GB for the two disks. The cells are 1.02 GB, the program takes 1.14 GB
without the copy, and NOTES.md lets a file set aside only "about a quarter more". A `FileSystem` is
an ordinary value, so copying it is how a caller keeps a checkpoint or tries something out.

**What it did:** it took 8.7 GB, with the default blocks. The cells and counts of a copied disk are
right. Nearly the same bytes in files of other sizes give:

| Files | Each has | Both disks take |
|-:|-:|-:|
| 250 | 4,000 rows, or 4.1 MB | 2.1 GB |
| 200 | 5,000 rows, or 5.1 MB | 8.7 GB |
| 100 | 10,000 rows, or 10.2 MB | 4.9 GB |

At that rate, copying 3 GB of such files wouldn't fit in 24 GB. I didn't run that one.

### Bug 2: with large blocks, reading cells around a small table takes minutes
```stet
var fs = FileSystem.new(block_size: 1 << 20)
fs.create("f", height: 1_000_000, width: 1_000_000, cell_size: 1)
fs.write("f", Rect { row: 0, column: 0, height: 5, width: 5 }, List.filled(25, u8(1)))
for n in 0..2_000_000 {  // The first 10 by 10 cells, row by row, over and over.
  _ = fs.read("f", Rect { row: n / 10 % 10, column: n % 10, height: 1, width: 1 })
}
```
**Right answer:** a second or so. If all 10 by 10 cells were written, the same reads take 0.11 s,
and make more transfers: 2.0 million against 1.7 million. With the default blocks, the 5 by 5 table
takes 0.7 s, with just the same transfers and reshapes. README.md's warning about readers who change
direction is about extra transfers, and there are none here.

**What it did:** it took 137 s, and 150 s in another run, with 40,000 reshapes of those 25 cells.
It's a narrower case than the others, since minutes need both very large blocks and a very large
grid. It takes 9 s with blocks of 64 KiB, and 7 s in a grid of 100,000 by 100,000. Reading at random
has the same effect: with one cell written, 20,000 reads among the first 2 by 2 take 1.3 s.

### For the owner to decide
The rules allow both of these, so I don't count them as bugs. The numbers go on from those above.

6. **Should reading alone be able to make a file many times larger?** With the default blocks, in
   4,096 by 100,000 one-byte cells, write the first row and the last, and read every column three
   times. The file goes from 3,126 blocks to 100,000, or 13 MB to 410 MB, to save one transfer a
   read. With 64 KiB blocks and 65,536 by 20,000 cells, it goes from 10 MB to 1.3 GB. README.md only
   warns that writes can do this.
7. **Should a narrow grid that starts small cost so much more?** With 1 MiB blocks, grow a column of
   one-byte cells to a million rows, writing each row as it's added. It takes 977 blocks and 1 GB.
   Created at its full height, it takes one block. With the default blocks, it's 308 against 245.
