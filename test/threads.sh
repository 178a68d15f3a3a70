#!/bin/sh
# Everything that the built program writes is the same on any number of threads. Each snapshot here
# is several chunks long, and with --data the threads share its antennas and pairs. Without --data
# they take snapshots of their own, which finish in no fixed order.
set -eu

for threads in 1 2 3 64; do
  "$PROGRAM" --antennas 6 --samples 1000003 --snapshots 3 \
    --threads $threads --data data$threads > report$threads
  cmp report1 report$threads
  diff -r -q data1 data$threads

  "$PROGRAM" --antennas 6 --samples 1000003 --snapshots 3 --threads $threads | cmp report1 -
  "$PROGRAM" --antennas 6 --samples 1000003 --snapshots 101 \
    --threads $threads --out map$threads.png > many$threads
  cmp many1 many$threads
  cmp map1.png map$threads.png
done

test -s data1/counts-002.csv
