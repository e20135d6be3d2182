#!/bin/sh
# Runs large copies through the built benchmark, which checks every cell.
set -e
stet build bench/copies.stet -o tmp/copies
tmp/copies > tmp/copies.txt
cat tmp/copies.txt

# The base was written by rows, so two scenarios take five blocks. A new file of 100,000 by 1,200
# cells has 6,250 by 38 tiles of 16 x 32, and rolling it forward reads and writes each of them once.
grep -q '^copy the projection: 250000 reads, 237500 writes' tmp/copies.txt
grep -q '^roll it forward a year: 237500 reads, 237500 writes' tmp/copies.txt
