#!/bin/sh
# Runs the built benchmark, which fails if large blocks make a load five times slower.
set -e
stet build bench/block_sizes.stet -o tmp/block_sizes
tmp/block_sizes > tmp/block-sizes.txt
cat tmp/block-sizes.txt

has() { grep -qx "$1" tmp/block-sizes.txt; }
has 'rows_one_short, 1048576: 999877 reads, 1000000 writes, 123 blocks, 0 reshapes'
has 'rows_of_many_lengths, 1048576: 999023 reads, 1000000 writes, 977 blocks, 0 reshapes'
has 'narrow_by_cells, 1048576: 1999998 reads, 2000000 writes, 2 blocks, 0 reshapes'
has 'flat_by_cells, 1048576: 199999 reads, 200000 writes, 1 blocks, 0 reshapes'
for size in 4096 65536 1048576; do
  has "around_table, $size: 1539979 reads, 199999 writes, 5 blocks, 40000 reshapes"
done
