#!/bin/sh
# Measures the peak memory of the built benchmark, with GNU time. Run it from the project's top.
set -e
stet build bench/memory.stet -o tmp/memory

# Runs a load, and sets `peak` in MB.
measure() {
  command time -f %M -o tmp/peak.txt tmp/memory "$@" > tmp/memory.txt
  peak=$(($(cat tmp/peak.txt) * 1024 / 1000000))
  echo "$*: $peak MB, $(cat tmp/memory.txt)"
}

measure checkpoint 200 5000 128
grep -q '^250400 and 249148 blocks, 1 and 9$' tmp/memory.txt
[ $peak -lt 2600 ]
measure checkpoint 100 10000 128
[ $peak -lt 2600 ]
