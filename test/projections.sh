#!/bin/sh
# Runs the benchmarks at full size, where the work is really shared among cores. The expected
# output was made by the plain version, so every digest and count of transfers has to match it.
set -e
stet build bench/projections.stet -o tmp/projections
stet build bench/unusual.stet -o tmp/unusual
{
  tmp/projections 1 1
  for load in tiny many_files sparse growing by_column odd_cells bytes small_blocks large_blocks whole
  do
    echo "$load: $(tmp/unusual $load)"
  done
} > tmp/projections.txt
diff test/projections.expected tmp/projections.txt
