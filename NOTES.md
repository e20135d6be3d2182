# Notes

## Open questions
None.

## Rules that must always hold
1. Any rectangle or selection returns the last values written, by any kind of call, with zeros
   elsewhere, even midway through reshaping. A write changes just its own cells. I never see another
   file's data, or a removed file's, unless I copied it.
2. A tile that I never wrote to takes no block, before or after reshaping.
3. Growing a grid moves no existing tile.
4. A region is reshaped only when its recorded requests, selections and copies included, would
   really have saved more transfers than the reshaping costs.
5. If I keep reading across, or keep reading down, my reads come to need few blocks.
6. A call that's refused changes nothing.
7. Apart from reshaping, one call never reads a block twice, writes one twice, or touches one that
   holds none of its cells.
8. After a copy, the destination reads as the source did before it, even if they overlap, and no
   other cell has changed.
9. A disk and its copy are independent, and the copy takes at most about a quarter more memory than
   the original, whatever the files' sizes.

## Other rules
- Writing zeros counts as writing, so it allocates a tile. So does copying cells that were never
  written.
- A grid can't shrink. Its height and width can each be from 0 to 2^56.
- A rectangle or a selection with no cells does nothing, but it still has to be inside the grid, and
  so does each of a selection's runs, and a copy's destination.
- A refusal gives the first of these that applies: no such file, a copy between cells of different
  sizes, a place outside the grid, more bytes than a list can hold, the wrong size of buffer. A
  selection's repeats count toward its size.
- A refusal's text is true of every call that can give it.
- One run of rows by one run of columns behaves exactly as that rectangle does.
- A selection's time goes by its runs and its cells, and not by the distances between them.
- With blocks of 4,096 bytes or more, cells that are far apart take at most twice the memory of
  near ones that have as many blocks, whether a selection writes them or single calls do.
- Uneven rows, and a narrow or flat grid that's filled a cell at a time, take at most five times as
  long to write with large blocks as with the default ones. The same goes for reading the cells
  around a small table, however often that reshapes it.
- Nothing is kept after the program ends. The disk never fills or fails, and the index of tiles
  costs no transfers.
- Any text can be a file's name, and there are no folders.
- A write reads a tile first if the tile has a block and the write's cells together don't cover all
  of it. No transfer is saved by a cache: nothing stays in memory from one call to the next.
- A copy is a read of its source and then a write of its destination. Each is a request to the
  regions that it reaches, so a region that holds cells of both gets two, and may adapt after each.
- Within one file, that write doesn't read a tile that holds a source cell, since the call has just
  read it, or made it by reshaping (rule 7). It's priced that way in every shape (rule 4). So apart
  from reshaping, a copy never takes more transfers than the two calls would.
- A copy onto itself is a copy like any other: it writes its tiles, and its cells count as written.
- A region's "recorded requests" are an unbroken run of its latest, all made since its last reshape.
  The run may start after requests that favored the old shape, so 5 reads down undo 1,000 across.
- A selection is one request to each region that holds a chosen cell, and none to any other.
- A region's recorded savings expire all together, even the newest, once it has recorded 16 requests
  for each tile of a full region. That's 8,192 for cells of 8 bytes in blocks of 4,096.
- A shape that has lately done badly has to make up its losses before it's adopted, up to the cost
  of one reshape. So a reshape can come later than rule 4 would allow.
- A request that reaches a region midway through a reshape isn't recorded, and advances the reshape
  by one patch. A write also moves the patches that hold its cells.
- Adapting has no limit beyond rule 4, and the thinnest shapes are allowed. So some loads do much
  worse than with square tiles, and reads alone can make a sparse file many times larger. README.md
  has to warn of both.
- A region isn't given tiles that are twice as wide or as high as its part of the grid, or more,
  unless that part is so small that one tile holds it all. The same goes for the whole grid, at the
  size that it has then.
- The disk reuses freed blocks' numbers, and panics past 2^32 blocks.
- Memory needn't be given back before a file is removed. A region keeps enough for the most tiles
  that it has had. A large file may also set aside up to about a quarter more, for tiles that it's
  expected to get.
- If a large grid grows, and a region at its old edge gets more tiles than were expected, that
  region's earlier memory is kept too. That happens once for each region, so at most doubles it.
