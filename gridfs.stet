// A file system whose files are grids of fixed-size cells.

pub module
