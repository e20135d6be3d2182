#!/bin/sh
# Measures the peak memory of the built benchmark, with GNU time. Run it from the project's top.
set -e
stet build bench/memory.stet -o tmp/memory

# Runs a load, and sets `peak` in MB.
measure() {
  command time -f %M -o tmp/peak.txt tmp/memory "$@" > tmp/memory.txt
  peak=$(($(cat tmp/peak.txt) * 1024 / 1000000))
  echo "$*: $peak MB, $(cat tmp/memory.txt)"
}

measure checkpoint 200 5000 128
[ $peak -lt 2600 ]
measure checkpoint 100 10000 128
[ $peak -lt 2600 ]
measure selection 4096 1 300 4096
[ $peak -lt 770 ]
measure selection 65536 1 60 65536
[ $peak -lt 480 ]

# Whatever the files' sizes, the copy takes at most a quarter more than the original.
for width in 20 128 520 1200; do
  for cells in 50000 270000 530000 640000 800000 1100000 1700000 2700000 4300000 9000000 30000000; do
    size="$((60000000 / cells)) $((cells / width)) $width"
    measure files $size
    alone=$peak
    measure checkpoint $size
    [ $((peak - alone)) -le $((alone * 5 / 4)) ]
  done
done
