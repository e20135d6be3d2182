#!/bin/sh
# Runs large selections through the built benchmark, which checks every cell.
set -e
stet build bench/selections.stet -o tmp/selections
tmp/selections > tmp/selections.txt
cat tmp/selections.txt

# 100,000 by 1,200 cells are 6,250 by 38 tiles of 16 x 32, in whatever order their rows come.
grep -q '^write every scenario, shuffled: 0 reads, 237500 writes' tmp/selections.txt
grep -q '^read every twelfth month: 237500 reads, 0 writes' tmp/selections.txt

# Alternate lines of 6,000 by 6,000 reach 375 by 188 tiles, and distant lines a tile for each cell.
grep -q '^read 3,000 by 3,000 alternate lines: 70500 reads, 0 writes' tmp/selections.txt
grep -q '^read 200 by 200 distant lines: 40000 reads, 0 writes' tmp/selections.txt
