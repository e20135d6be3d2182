# Notes

## Open questions
None.

## Rules that must always hold
1. Any rectangle or selection returns the last values written, by any kind of call, with zeros
   elsewhere, even midway through reshaping. A write changes just its own cells. I never see another
   file's data, or a removed file's, unless I copied it.
2. A tile that I never wrote to takes no block, before or after reshaping.
3. Growing a grid moves no existing tile.
4. A region is reshaped only when its recorded requests, selections and copies included, would
   really have saved more transfers than the reshaping costs.
5. If I keep reading across, or keep reading down, my reads come to need few blocks.
6. A call that's refused changes nothing.
7. Apart from reshaping, one call never reads a block twice, writes one twice, or touches one that
   holds none of its cells.
8. After a copy, the destination reads as the source did before it, even if they overlap, and no
   other cell has changed.
9. A disk and its copy are independent, and the copy takes at most about a quarter more memory than
   the original, whatever the files' sizes.

## Other rules
Calls:
- Any text can be a file's name, and there are no folders.
- Writing zeros counts as writing, so it gives a tile a block. So does a copy onto itself, which
  writes its tiles like any other copy.
- A rectangle or a selection with no cells still has to be inside the grid, and so does each of a
  selection's runs, and a copy's destination.
- A refusal gives the first of these that applies: no such file, a copy between cells of different
  sizes, a place outside the grid, more bytes than a list can hold, the wrong size of buffer. A
  selection's repeats count toward its size. A refusal's text is true of every call that can give
  it.
- A selection's time goes by its runs and its cells, and not by the distances between them.

The disk:
- The disk never fills or fails.
- The index of tiles costs no transfers. No transfer is saved by a cache, since no tile counts as
  being in memory from one call to the next.

Reshaping:
- A region that holds cells of both places of a copy gets two requests, and may adapt after each.
  The write is priced in every shape without reading a tile that holds a source cell, even one that
  the call has just made by reshaping (rules 4 and 7).
- A region's "recorded requests" are an unbroken run of its latest, all made since its last reshape.
  The run may start after requests that favored the old shape, so 5 reads down undo 1,000 across.
  But a shape that has lately done badly first has to make up its losses, up to the cost of one
  reshape.
- A region's recorded savings expire all together, even the newest, once it has recorded 16 requests
  for each tile of a full region. That's 8,192 for cells of 8 bytes in blocks of 4,096.
- A request that reaches a region midway through a reshape isn't recorded.
- Adapting has no limit beyond rule 4, and the thinnest shapes are allowed. README.md has to warn
  that some loads do much worse than with square tiles, and that reads can enlarge a sparse file.

Memory:
- A region keeps enough memory for the most tiles that it has had, until its file is removed. A
  large file may also set aside up to about a quarter more, for tiles that it's expected to get.
- If a large grid grows, and a region at its old edge gets more tiles than were expected, that
  region's earlier memory is kept too. That happens once for each region, so at most doubles it.
