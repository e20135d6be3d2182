# Notes

## Open questions
- **Which requests are "recent" and "recorded"?** The spec doesn't say. Here they're an unbroken run
  of a region's latest requests, all made since its last reshape ended, so no request pays twice.
  The run may start after requests that favored the old shape, so 5 reads down undo 1,000 across.
  Counting them all would make a region slow to follow a new habit.
- **Is anything kept after the program ends?** The blocks are "simulated", so here they live in
  memory, the disk never fills or fails, and the index of tiles costs no transfers.
- **Should there be a limit on what adapting can cost?** The spec only asks that past requests pay
  for a reshape. So readers who keep changing direction, or who write across a sparse region's
  grain, can do much worse than with square tiles, as README.md says. Leaving out the thinnest
  shapes would limit both, but a row or a column would then take several blocks in each region.
- **Should memory be given back before a file is removed?** Here it isn't, as the last two rules
  below say. Giving it back would mean copying tiles in memory, though not on the disk.

## Rules that must always hold
1. Any rectangle returns the last values written, with zeros elsewhere, even midway through
   reshaping. I never see another file's data, or a removed file's.
2. A tile that I never wrote to takes no block, before or after reshaping.
3. Growing a grid moves no existing tile.
4. A region is reshaped only when its recorded requests would have saved more transfers than the
   reshaping costs.
5. If I keep reading across, or keep reading down, my reads come to need few blocks.
6. A call that's refused changes nothing.

## Other rules
- Writing zeros counts as writing, so it allocates a tile.
- A grid can't shrink. Its height and width can each be from 0 to 2^56.
- A rectangle with no cells does nothing, but still has to be inside the grid.
- Any text can be a file's name, and there are no folders.
- A write reads a tile first if the tile has a block and the write doesn't cover all of it. No
  transfer is saved by a cache.
- A region's recorded savings expire all together, even the newest, once it has recorded 16 requests
  for each tile of a full region. That's 8,192 for cells of 8 bytes in blocks of 4,096.
- A shape that has lately done badly has to make up its losses before it's adopted, up to the cost
  of one reshape. So a reshape can come later than rule 4 would allow.
- Requests that reach a region midway through a reshape aren't recorded.
- A region isn't given tiles that are twice as wide or as high as its part of the grid, or more,
  unless that part is so small that one tile holds it all. The same goes for the whole grid, at the
  size that it has then.
- The disk reuses freed blocks' numbers, and panics past 2^32 blocks.
- A region keeps the memory for the most tiles that it has had, until its file is removed. A large
  file may also set aside up to about a quarter more, for tiles that it's expected to get.
- If a large grid grows, and a region at its old edge gets more tiles than were expected, that
  region's earlier memory is kept too. That happens once for each region, so at most doubles it.
