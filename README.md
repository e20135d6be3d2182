# gridfs

A file system whose files are grids of cells, stored in tiles whose shape adapts to whether they're
read across or down. SPEC.md describes it.
