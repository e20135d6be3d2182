#!/bin/sh
# Measures the peak memory of the built benchmark, with GNU time. Run it from the project's top.
set -e
stet build bench/memory.stet -o tmp/memory

# Runs a load, and sets `peak` in MB.
measure() {
  command time -f %M -o tmp/peak.txt tmp/memory "$@" > tmp/memory.txt
  peak=$(($(cat tmp/peak.txt) * 1024 / 1000000))
  echo "$*: $peak MB, $(cat tmp/memory.txt)"
}

measure checkpoint 200 5000 128
[ $peak -lt 2600 ]
measure checkpoint 100 10000 128
[ $peak -lt 2600 ]
measure selection 4096 1 300 4096
[ $peak -lt 770 ]
measure selection 65536 1 60 65536
[ $peak -lt 480 ]

# Whatever the files' sizes, the copy takes at most a quarter more than the original.
for width in 20 128 520 1200; do
  for cells in 50000 270000 530000 640000 800000 1100000 1700000 2700000 4300000 9000000 30000000; do
    size="$((60000000 / cells)) $((cells / width)) $width"
    measure files $size
    alone=$peak
    measure checkpoint $size
    [ $((peak - alone)) -le $((alone * 5 / 4)) ]
  done
done

# However far apart cells are, they take at most twice the memory of those in neighboring tiles.
# Each line has a block size, a cell size, a count of lines, and a tile's longer side.
while read block cell count near; do
  measure selection $block $cell $count $near
  limit=$((2 * peak))
  for eighths in 9 12 16 20 24 32 48 64 96 128 160 171 205 256 384 512 768 2048 3072 4096 8192; do
    for load in selection cells; do
      measure $load $block $cell $count $((near * eighths / 8))
      [ $peak -le $limit ]
    done
  done
done <<END
4096 1 200 64
4096 5 200 32
4096 8 200 32
4096 33 200 8
65536 1 50 256
1048576 1 12 1024
END
