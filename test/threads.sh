#!/bin/sh
# Everything that the built program writes is the same on any number of threads. Each snapshot here
# is several chunks long, so threads share each pair's samples as well as the pairs.
set -eu

for threads in 1 2 3 64; do
  "$PROGRAM" --antennas 6 --samples 1000003 --snapshots 3 \
    --threads $threads --data data$threads > report$threads
  cmp report1 report$threads
  diff -r -q data1 data$threads
done

test -s data1/counts-002.csv
