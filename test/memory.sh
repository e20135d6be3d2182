#!/bin/sh
# Checks the cells and counts of the loads whose memory matters. slow/memory.sh measures that.
set -e
stet build bench/memory.stet -o tmp/memory

gives() {
  found=$(tmp/memory $1)
  echo "$1: $found"
  [ "$found" = "$2" ]
}

gives 'checkpoint 200 5000 128' '250400 and 249148 blocks, 1 and 9'
gives 'selection 4096 1 300 4096' '0 reads, 90000 writes, 90000 blocks, 90000 reads back, 0'
gives 'cells 4096 1 300 4096' '0 reads, 90000 writes, 90000 blocks, 90000 reads back, 0'
gives 'selection 65536 1 60 65536' '0 reads, 3600 writes, 3600 blocks, 3600 reads back, 0'

# README.md's example of a file that reading makes larger.
gives 'reads 4096 100000' '3126 blocks, and then 100000'

# And of a narrow grid that takes more blocks if it's grown than if it's created at its full height.
gives 'grown_column 4096 1000000' '999692 reads, 1000000 writes, 308 blocks, 0 reshapes'
gives 'column 4096 1000000' '999755 reads, 1000000 writes, 245 blocks, 0 reshapes'
gives 'grown_column 1048576 1000000' '999023 reads, 1000000 writes, 977 blocks, 0 reshapes'
gives 'column 1048576 1000000' '999999 reads, 1000000 writes, 1 blocks, 0 reshapes'
