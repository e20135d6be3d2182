# gridfs

gridfs is a Stet package for files that are grids of fixed-size cells. It's for data that is written
in one direction and read in the other. An actuary writes a projection one scenario at a time and
reads it back one year at a time, and in a flat file each of those reads takes the whole file. Here
the storage follows its readers, so reading across or reading down comes to take few blocks.

The disk is simulated in memory, and it counts each read or write of a block as a **transfer**. This
page uses three more words:
- A **tile** is the rectangle of cells that one block holds. It gets its block when it's first
  written to.
- A **region** is a square part of a grid whose tiles all have the same shape.
- A region is **reshaped** when it changes that shape, say from squares to columns. It does so by
  itself, a little with each request, once the new shape would have saved more transfers than the
  change costs.

## Using it
Add it to a program with `stet add PATH/TO/gridfs local/gridfs`. This example prints the three lists
in its comments.

```stet
import local/gridfs { FileSystem, Rect, Run, Selection }

fn main() {
  var fs = FileSystem.new(block_size: 4096)
  fs.create("claims", height: 1000, width: 3, cell_size: 1)

  // Write across, and read down. A rectangle's bytes go row by row.
  fs.write("claims", Rect { row: 0, column: 0, height: 1, width: 3 }, [10, 11, 12])
  fs.write("claims", Rect { row: 2, column: 0, height: 1, width: 3 }, [30, 31, 32])
  year = fs.read("claims", Rect { row: 0, column: 1, height: 3, width: 1 })
  Console.print("{year.map(cell => Int(cell))}")  // [11, 0, 31]

  // Read row 2 and then row 0, at columns 1 and 2, in one call.
  rows = [Run { first: 2, count: 1 }, Run { first: 0, count: 1 }]
  chosen = fs.read_selection("claims", Selection { rows, columns: [Run { first: 1, count: 2 }] })
  Console.print("{chosen.map(cell => Int(cell))}")  // [31, 32, 11, 12]

  // Start row 1 from row 0.
  first = Rect { row: 0, column: 0, height: 1, width: 3 }
  fs.copy("claims", first, "claims", row: 1, column: 0)
  second = fs.read("claims", Rect { ..first, row: 1 })
  Console.print("{second.map(cell => Int(cell))}")  // [10, 11, 12]
}
```

| Call | What it does |
|-|-|
| `FileSystem.new(block_size)` | Starts an empty disk. A block has 4,096 bytes by default. |
| `create(name, height, width, cell_size)` | Adds a file of zeros, which takes no blocks. |
| `write(name, rect, cells)` | Writes a rectangle. |
| `read(name, rect)` | Returns a rectangle. |
| `read_into(name, rect, edit cells)` | Does the same, into your buffer. |
| `write_selection(name, selection, cells)` | Writes chosen rows at chosen columns. |
| `read_selection(name, selection)` | Returns chosen rows at chosen columns. |
| `read_selection_into(name, selection, edit cells)` | Does the same, into your buffer. |
| `copy(source, rect, destination, row, column)` | Copies a rectangle to that row and column of the same file or another. |
| `grow(name, height, width)` | Makes a grid larger, with no transfers. |
| `remove(name)` | Removes a file, and frees its blocks. |
| `finish_reshaping(name)` | Completes the reshapes that are under way. It's never required. |
| `names()`, `info(name)` | List the files, and give one's size. |
| `usage()`, `reshaping(name)`, `tile_at(name, row, column)` | Show the transfers so far, a file's reshapes, and where a cell is stored. |

A call that's refused fails with a `Problem`, such as `:out_of_bounds`.

A **selection** is a list of runs of rows and a list of runs of columns, and chooses every listed
row at every listed column. Its bytes go row by row, with rows and columns in the order listed. Runs
may come in any order, and may touch, overlap or repeat. A read returns a repeated cell each time,
and in a write the value that's latest in the buffer wins. Apart from reshaping, the call reads a
block at most once and writes it at most once, and leaves alone the tiles between its cells.

A **copy** leaves the destination reading as the source did before the call, even if they overlap.
The two files' cells have to be the same size, and the destination doesn't grow to fit. A copy is a
read and then a write, and regions adapt to both, but a tile that holds cells of both places is read
only once.

## The demo
demo/main.stet writes an actuary's projection by scenario, and reads it back by year. Build it with
`stet build demo/main.stet -o tmp/demo`, and run `tmp/demo`:

    Wrote 2048 scenarios of 100 years, in 512 blocks.
    year  mean fund  block reads  tiles afterward
       0       1000          512  4 x 128
       1       1030          512  4 x 128
       2       1061          512  4 x 128
       3       1094         1024  512 x 1
       4       1127            4  512 x 1
       5       1162            4  512 x 1
      99      56306            4  512 x 1
    Reading every year took 3344 transfers, with the reshaping.
    A flat file would take 40000.
    The worst 102 scenarios end with 1000 to 1340.
    Fetching them in one call took 100 transfers.

## Limits
Sizes:
- A block has from 1 byte to 1 MiB, and a cell has to fit in a block. A grid's height and width can
  each be from 0 to 2^56, and it can't shrink.
- **Everything has to fit in memory,** and nothing is kept after the program ends. A read or a copy
  holds all of its cells at once. It's only refused as `:too_large` above 2^48 bytes, and a smaller
  one that doesn't fit ends the program. A disk of more than 2^32 blocks panics.

Blocks and memory:
- **Create a narrow grid at its full height.** With blocks of 1 MiB, a column of a million one-byte
  cells takes 977 blocks if it's grown a row at a time from nothing, and otherwise one.
- Filling in a large grid after growing it can double its memory. For example, 102,400 by 256 cells
  of 8 bytes take 482 MB once a column is added, and 240 MB if they're created with it.
- Every cell that a copy reaches counts as written, so copying empty space takes blocks.
- A tile's cell count is a power of two, so some sizes leave part of each block unused. That's a
  quarter for cells of 12 bytes, and always less than half.

Reshaping has a price too, which grows with the cells in a tile:
- Readers who change direction just after each reshape make more transfers than fixed square tiles
  would. In the bursts that are tested, that's under 3 times as many with 64 cells to a tile, and
  under 7 times with 512. With 4,096, it has been measured at 19 times.
- Where a region's tiles are single rows, a column that's written in empty space takes a block for
  each cell, and likewise for a row among columns. With blocks of 1 MiB, one small write can need
  tens of gigabytes.
- **Reading alone can make a sparse file many times larger.** A region adopts the shape that saves
  transfers, even if that takes more blocks. The only limit is a block for each written cell, or as
  many as the region would take if it were full. In 4,096 by 100,000 cells of one byte, write the
  first row and the last, and read every column three times. The file goes from 3,126 blocks to
  100,000, or from 13 MB to 410 MB. It keeps that memory until it's removed.

## How it works
With blocks of 4,096 bytes and cells of 8:
- A tile has 512 cells, in any of ten shapes from 1 x 512 to 512 x 1 (storage/layout.stet).
- A region has 512 x 512 cells. It starts with the squarest tiles that suit the grid, usually
  16 x 32 (storage/geometry.stet).
- For each request, the region works out exactly what every other shape would have cost
  (storage/footprint.stet). When one would have saved more than a reshape costs, which is a read of
  each old tile and a write of each new one, the region adopts it (storage/ledger.stet).
- It then moves a **patch** with each request, which is the smallest rectangle of whole tiles in
  both shapes. A write also moves the patches that it reaches. Between the two extreme shapes, a
  patch is the whole region (storage/region.stet).
- A selection is one request to each region that holds a chosen cell, and is priced by the tiles
  that its cells reach and fill together (storage/selecting.stet, storage/mesh.stet).
- A copy within a file has its source's tiles in memory when it writes. So that write is counted,
  and priced in every shape, without reading them (storage/footprint.stet).

In memory:
- A region's tiles lie together, and take only the bytes of their cells. Most of the memory beyond
  the cells is in tiles that reach past the grid's edge (storage/store.stet).
- A region's index of tiles only has the parts that it uses (storage/sparse.stet).
- A patch is reshaped where it lies, by swapping pieces between its tiles (storage/exchange.stet).
  Its transfers are counted at once, but the swapping may wait until a request needs that patch, so
  that many patches can be shared among the cores (storage/queue.stet).
- If a region has few written cells, a reshape moves just those (storage/hops.stet).

## Speed and memory
bench/projections.stet, built in the same way as the demo, is an actuary's load on two files:
100,000 scenarios by 1,200 months in cells of 8 bytes, and 500,000 by 100 years in cells of 12. Run
it with the arguments `1 1`. On four cores it takes 2.4 s (3.3 s on one), and 1.84 GB for 1.56 GB of
cells.

| Pass, with its reshaping | Months | Years |
|-|-:|-:|
| Write every scenario | 0.17 s | 0.15 s |
| Read every month or year | 0.21 s | 0.17 s |
| Read them again | 0.13 s | 0.12 s |
| Read 5,000 scattered scenarios | 0.11 s | 0.02 s |
| Read 200,000 small rectangles | 0.15 s | 0.21 s |
| Write every scenario again | 0.20 s | 0.25 s |
| Read every month or year | 0.25 s | 0.21 s |

The first pass over the months takes 1,919,856 transfers and the second 235,200, where a flat file
would take 120 million each time. bench/main.stet times a grid of any size, and bench/unusual.stet
has other loads, such as sparse files and odd sizes.

bench/selections.stet times selections. Of 100,000 scenarios by 1,200 months, reading 5,000 takes
0.013 s, and every twelfth month 0.12 s. Where both the rows and the columns are single lines, a
cell takes about 20 to 30 ns to read and 70 ns to write. A selection is served on one core.

bench/copies.stet times copies. Rolling that projection forward by a year takes 0.4 s, and memory
for one more set of its cells while the call lasts.

bench/block_sizes.stet compares large blocks with the default ones. Writing uneven rows, filling a
narrow or flat grid a cell at a time and reading around a small table each take at most five times
as long with large blocks, however often they reshape.

bench/memory.stet has the loads whose memory matters. A copy of a whole disk (`copy fs`) is
independent of it, and takes at most about a quarter more memory than the original. So 200 files of
5 MB take 2.1 GB with their copy. With blocks of 4,096 bytes or more, cells that are far apart take
at most twice the memory of near ones that have as many blocks, however they're written. So 300 by
300 cells take 0.37 GB at 64 apart, and 0.49 GB at 4,096.

Large reads and reshapes use several cores. Set `STET_CORES=1` to keep a program to one.

## What's proved
These hold at every size, for every call that returns.

Your data:
- **A read returns the last values written, with zeros elsewhere,** even midway through a reshape.
  A write changes just its own cells. Reading, growing and reshaping change none.
- **The same goes for a selection.** A read returns its cells in the order listed, with their
  repeats. If a write lists a cell twice, the value that's latest in the buffer wins.
- **After a copy, the destination reads as the source did before it,** even if they overlap. Every
  destination cell counts as written, and no other cell has changed.
- **A call leaves every file that it doesn't name just as it was.** A removed file is gone, and its
  data never shows in a new one. `names` lists just the files that exist, sorted.
- **A refused call changes nothing,** and nor does a read, write or copy of no cells. A call is only
  refused for a wrong name, a bad size or a place outside the grid, and the `Problem` says which.

Blocks and transfers:
- **A tile has a block just if one of its cells has been written,** before, during and after a
  reshape. `tile_at` shows just those tiles, each fits in a block, and `usage` counts one block for
  each.
- **Growing a grid moves no tile,** and makes no transfer.
- **Every transfer is counted.** The sum of `usage`'s reads and writes rises by exactly these, plus
  those of any reshaping:
  - For a read, one for each tile that has a block and holds any of the cells.
  - For a write, one for each tile that holds any of the cells. It's two if the tile already has a
    block, and the write doesn't cover all of it.
  - For a selection, the same, with each tile counted once however many runs reach it.
  - For a copy, a read and then a write. But that write takes only one for a tile that holds a
    source cell.

Reshaping:
- **A region is only reshaped if that would have paid.** Over an unbroken run of the region's
  latest requests, the new shape would have saved more transfers than the reshape costs. That cost
  is exactly a read of each old tile and a write of each new one. No request helps to pay for two
  reshapes of a region. A selection is one request to each region that holds a chosen cell, and a
  copy is a read and then a write.
- **Each request that a region records counts for or against every shape,** by the transfers that
  the shape would have saved or added. A choice among shapes goes to the one that's furthest ahead
  after the reshape's cost. Old savings expire, and earlier losses have to be made up, so a reshape
  can come later than the rule above allows, or never.
- **A region is only given tiles that suit the grid,** at the size that it has then. They're less
  than twice as high and as wide as the grid, or else one would hold it all. The same goes for the
  region's part of the grid.

The claims for the last two rules are on the code that scores and chooses shapes, in
storage/ledger.stet and storage/grid.stet. The others are on the public calls in gridfs.stet. Their
words are defined there and in storage/terms/, and the reasoning is in the proofs/ folders.

### Where the proofs stop
- **They don't say that reads get cheaper.** They would all hold if no region were ever reshaped.
  That regions do adapt is only tested. And a reshape that would have paid for past requests can
  make later ones cost more.
- **They don't say that a call returns, or what time and memory it takes.** A call can end the
  program at the limits above, as would a failed check on an index, a sum or the package's own
  records.
- The transfers are a count of what a disk would have to do. In memory, a selection may visit a tile
  more than once, and a copy may go back to a tile of its source.
- The rules about tiles and transfers rely on the code for a shape's height and width, and for which
  suitable shape a new region gets. The rules about your data don't.
- They take the standard library's claims as given, such as that work on several cores has the
  effect of a plain loop.

## What's only tested
Run the tests with `stet test --scripts`, and the proofs with `stet prove`.

Calls:
- Calls that should return do. Random calls are compared with a plain map (tests/model.tests), and
  small regions are checked at each step between every pair of shapes (storage/region.tests). Files
  are grown, copied and removed midway through a reshape (tests/midway.tests).
- Large and far-flung selections return, with the right cells (test/selections.sh), and so do large
  copies (test/copies.sh).
- The tuned code gives the same cells, transfers, reshapes and block numbers as a plain version
  (tests/plain/), on generated calls (gridfs.tests). test/projections.sh compares the benchmarks'
  digests and counts with that version's, at full size and on several cores. That version serves a
  selection tile by tile, and can only reach a block's bytes by a counted transfer in the same call.
- A selection of one run by one run does all that its rectangle does, down to block numbers
  (gridfs.tests).
- The refusals have the right wording (tests/files.tests, tests/copies.tests), and this page's
  example and demo print what it shows (test/readme.sh, demo/main.tests).

Blocks and transfers:
- The disk's total is split rightly into reads and writes. An auditor works out both, and each
  reshape's savings, cell by cell, for rectangles, selections and copies in files of several regions
  that grow (tests/justified.tests).
- A copy reshapes just as a separate read would before its write, and so never takes more transfers
  than the two calls, apart from reshaping (tests/justified.tests).
- No two tiles have the same block number (tests/model.tests, tests/sizes.tests), and freed numbers
  are used again (storage/disk.tests). A number is only a label, and no cell is found by it.
- `reshaping` reports the right figures, and the tile that `tile_at` shows begins and ends in the
  right place (gridfs.tests).

Reshaping:
- Reading in one direction comes to take few blocks. The tests cover that regions do reshape, which
  shapes they start with and may choose among, ties, and the losses that outlast a reshape
  (tests/adapting.tests, tests/sizes.tests, storage/ledger.tests, test/full-size.sh). Files with a
  generated past settle at about one block for each row or column of a region
  (tests/settling.tests).
- A request that comes midway through a reshape moves the right patches (tests/selections.tests,
  gridfs.tests).

Time and memory:
- The memory that's set aside stays within its bound (storage/store.tests), and so does what distant
  cells and a copy of a disk hold (tests/memory.tests). slow/memory.sh measures their real peaks,
  and is run by hand.
- The grown column and the sparse file under Limits take the blocks given there (test/memory.sh).
- The loads in bench/block_sizes.stet take at most five times as long with large blocks
  (test/block-sizes.sh). The other times and sizes on this page were measured by hand.
