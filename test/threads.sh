#!/bin/sh
# Everything that the built program writes is the same on any number of threads. With --data the
# threads share a snapshot's antennas and pairs. Without it they take snapshots of their own, which
# finish in no fixed order.
set -eu
. "$(dirname "$0")/helpers.sh"

# Each run is compared with the one on a single thread, so that comes first.
thread_counts='1 2 3 64'

# Each of these snapshots is several chunks long.
long_snapshots() {
  options='--antennas 6 --samples 1000003 --snapshots 3'
  for threads in $thread_counts; do
    "$PROGRAM" $options --threads $threads --data data$threads > report$threads
    cmp report1 report$threads
    diff -r -q data1 data$threads
    "$PROGRAM" $options --threads $threads | cmp report1 -
  done

  test -s data1/counts-002.csv
}

many_snapshots() {
  options='--antennas 6 --samples 1000003 --snapshots 101'
  for threads in $thread_counts; do
    "$PROGRAM" $options --threads $threads --out map$threads.png > report$threads
    cmp report1 report$threads
    cmp map1.png map$threads.png
  done
}

# These snapshots are so short that later ones often finish first. With a row for each, the threads
# also have to wait for one that's slow.
progress() {
  options='--antennas 3 --samples 120000 --snapshots 60 --lags 16'
  for threads in $thread_counts; do
    "$PROGRAM" $options --threads $threads --out usual.png > usual
    for every in 1 7; do
      "$PROGRAM" $options --progress $every --threads $threads --out map.png > every$every-$threads
      cmp every$every-1 every$every-$threads
      without_progress every$every-$threads | cmp usual -
      cmp usual.png map.png
    done
  done

  "$PROGRAM" $options --progress 7 --data data | cmp every7-1 -
  grep -q '^The map emerges' every7-1
}

# A fit to sources this close is touchy, and these are enough spectra for the threads to share.
cleaning() {
  options='--antennas 2 --samples 1000003 --snapshots 200 --lags 16 --noise 0
    --plant 28,28,1 --plant 28.1,28,1 --plant 28,28.3,1 --plant 27,27,0.5 --clean --clean-limit 5'
  for threads in $thread_counts; do
    "$PROGRAM" $options --threads $threads --out map$threads.png > report$threads
    cmp report1 report$threads
    cmp map1.png map$threads.png
  done

  "$PROGRAM" $options --threads 64 --data data | cmp report1 -
  grep -q '^The detections' report1
}

run_scenes long_snapshots many_snapshots progress cleaning
