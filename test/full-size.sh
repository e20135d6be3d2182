#!/bin/sh
# Runs 10,000 scenarios of 1,200 months through the built benchmark, which checks every cell.
set -e
stet build bench/main.stet -o tmp/bench
tmp/bench 10000 1200 > tmp/full-size.txt
cat tmp/full-size.txt

# Once the tiles have adapted, a column takes the fewest blocks possible: 20, for 10,000 cells.
grep -q '^read columns again: 24000 transfers, 24000 blocks' tmp/full-size.txt
