#!/bin/sh
# Makes one size at a time very large, and leaves the others at their smallest. Each run takes
# seconds, unless some step's time grows much faster than the observation does.
set -eu

while read -r options; do
  timeout 60 "$PROGRAM" $options > report || { echo "exit code $?: $options"; exit 1; }
  grep -q '^Found ' report
done <<END
--sources 15000 --antennas 2 --snapshots 1 --lags 16 --samples 517
--sources 1 --antennas 150 --snapshots 1 --lags 16 --samples 517
--sources 1 --antennas 2 --snapshots 3000 --lags 16 --samples 1551000
--sources 1 --antennas 2 --snapshots 1 --lags 20000 --samples 20501
--sources 1 --antennas 2 --snapshots 1 --lags 16 --samples 20000000
END

# The same for cleaning, and then for as many detections as it makes unless it's told otherwise.
while read -r count options; do
  timeout 60 "$PROGRAM" $options --noise 0 --clean > report || { echo "exit code $?: $options"; exit 1; }
  grep -q "^Cleaning made $count detection" report || { cat report; exit 1; }
done <<END
1 --sources 1 --antennas 150 --snapshots 1 --lags 16 --samples 517
1 --sources 1 --antennas 2 --snapshots 3000 --lags 16 --samples 1551000
1 --sources 1 --antennas 2 --snapshots 1 --lags 20000 --samples 20501
50 --sources 60 --antennas 8 --snapshots 4 --lags 16 --samples 100000
END

# The same for progress, with a row for every snapshot.
while read -r rows options; do
  timeout 60 "$PROGRAM" $options --snapshots $rows --progress 1 > report || { echo "exit code $?: $options"; exit 1; }
  [ "$(grep -cE '^ +[0-9]+ +[0-9]+\.[0-9]{4} +[0-9]+$' report)" = $rows ] || { cat report; exit 1; }
done <<END
1000 --sources 1 --antennas 2 --lags 16 --samples 517000
2 --sources 5000 --antennas 2 --lags 16 --samples 1034
END
