#!/bin/sh
# A seed's signs, counts, report and picture are what they were before the program was tuned. Each
# line has a checksum of all that the first version wrote, and its options.
set -eu

while read -r expected options; do
  rm -rf out && mkdir -p out/data && touch out/data/empty
  "$PROGRAM" $options --out out/map.png > out/report
  actual=$(cat out/data/* out/map.png out/report | cksum | cut -d ' ' -f 1)
  if [ "$actual" != "$expected" ]; then echo "the output changed: $options"; exit 1; fi
done <<END
3980744747 --samples 1000000 --snapshots 5 --seed 2 --data out/data
889258871 --antennas 2 --samples 517 --snapshots 1 --lags 16 --data out/data
1695079459 --antennas 5 --samples 300007 --snapshots 7 --lags 37 --noise 0 --plant 30,30,1 --plant -30,-30,2 --data out/data
217889480 --antennas 9 --samples 200000 --snapshots 3 --sources 0 --data out/data
2623323030 --antennas 3 --samples 60000 --snapshots 2 --lags 3001 --sources 40 --data out/data
3268416709 --antennas 60 --samples 6000 --snapshots 5 --lags 16 --data out/data
4231770126 --antennas 4 --samples 100000 --snapshots 3 --noise 1e-80 --plant 1,2,1e-300 --plant 0,0,1e-5 --plant 9,9,1e-88 --data out/data
3022336799 --antennas 3 --samples 300000 --snapshots 300 --lags 16
END
