#!/bin/sh
# A seed's output doesn't change. Each line has a checksum of the signs, counts and picture that the
# first version wrote, a checksum of the whole report, and the options.
set -eu
. "$(dirname "$0")/helpers.sh"

while read -r files report options; do
  expect_checksums "$files" "$report" $options
done <<END
1523041916 1215161775 --samples 1000000 --snapshots 5 --seed 2 --data out/data
2377727610 3531739673 --antennas 2 --samples 517 --snapshots 1 --lags 16 --data out/data
962459769 1304042825 --antennas 5 --samples 300007 --snapshots 7 --lags 37 --noise 0 --plant 30,30,1 --plant -30,-30,2 --data out/data
1960582972 1368364280 --antennas 9 --samples 200000 --snapshots 3 --sources 0 --data out/data
389524394 1309426987 --antennas 3 --samples 60000 --snapshots 2 --lags 3001 --sources 40 --data out/data
3431901608 1965460321 --antennas 60 --samples 6000 --snapshots 5 --lags 16 --data out/data
2628565436 1946048057 --antennas 4 --samples 100000 --snapshots 3 --noise 1e-80 --plant 1,2,1e-300 --plant 0,0,1e-5 --plant 9,9,1e-88 --data out/data
2537159477 48765502 --antennas 3 --samples 300000 --snapshots 300 --lags 16
END
