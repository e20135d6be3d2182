# Notes

## Open questions
- **Which requests are "recent" and "recorded"?** The spec doesn't say. Here they're an unbroken run
  of a region's latest requests, all made since its last reshape ended, so no request pays twice.
- **Is anything kept after the program ends?** The blocks are "simulated", so here they live in
  memory, the disk never fills or fails, and the index of tiles costs no transfers.

## Rules that must always hold
1. Any rectangle returns the last values written, with zeros elsewhere, even midway through
   reshaping. I never see another file's data, or a removed file's.
2. A tile that I never wrote to takes no block, before or after reshaping.
3. Growing a grid moves no existing tile.
4. A region is reshaped only when its recorded requests would have saved more transfers than the
   reshaping costs.
5. If I keep reading across, or keep reading down, my reads come to need few blocks.
6. A call that's refused changes nothing.
