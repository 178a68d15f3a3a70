#!/bin/sh
# Everything that the built program writes is the same on any number of threads. Each snapshot here
# is several chunks long, and with --data the threads share its antennas and pairs. Without --data
# they take snapshots of their own, which finish in no fixed order.
set -eu

for threads in 1 2 3 64; do
  "$PROGRAM" --antennas 6 --samples 1000003 --snapshots 3 \
    --threads $threads --data data$threads > report$threads
  cmp report1 report$threads
  diff -r -q data1 data$threads

  "$PROGRAM" --antennas 6 --samples 1000003 --snapshots 3 --threads $threads | cmp report1 -
  "$PROGRAM" --antennas 6 --samples 1000003 --snapshots 101 \
    --threads $threads --out map$threads.png > many$threads
  cmp many1 many$threads
  cmp map1.png map$threads.png

  # These snapshots are so short that later ones often finish first. With a row for each, the
  # threads also have to wait for one that's slow.
  for every in 1 7; do
    faint="--antennas 3 --samples 120000 --snapshots 60 --lags 16 --progress $every"
    "$PROGRAM" $faint --threads $threads --out progress.png > progress$every-$threads
    cmp progress$every-1 progress$every-$threads
  done

  sed '/^The map emerges/,/^All of the pairs/{/^All/!d;}' progress7-$threads > rest
  "$PROGRAM" ${faint% --progress*} --threads $threads --out usual.png | cmp rest -
  cmp usual.png progress.png

  # A fit to sources this close is touchy, and these are enough spectra for the threads to share.
  close="--antennas 2 --samples 1000003 --snapshots 200 --lags 16 --noise 0 --threads $threads
    --plant 28,28,1 --plant 28.1,28,1 --plant 28,28.3,1 --plant 27,27,0.5 --clean --clean-limit 5"
  "$PROGRAM" $close --out clean$threads.png > clean$threads
  cmp clean1 clean$threads
  cmp clean1.png clean$threads.png
done

"$PROGRAM" $close --data close | cmp clean1 -
grep -q '^The detections' clean1

"$PROGRAM" $faint --data faint | cmp progress7-1 -
grep -q '^The map emerges' progress7-1

test -s data1/counts-002.csv
