#!/bin/sh
# Checks two heavy observations as test/answers.sh checks small ones: a long listen to a noisy sky,
# and a large array on a busy sky. They take minutes in the development build that scripts get
# without --thorough, so run this by hand:
#   stet build -o tmp/skymap && slow/answers.sh tmp/skymap
set -eu

program=$1
out=$(mktemp -d)
trap 'rm -rf "$out"' EXIT

while read -r expected options; do
  "$program" $options --out "$out/map.png" > "$out/report"
  actual=$(cat "$out/map.png" "$out/report" | cksum | cut -d ' ' -f 1)
  if [ "$actual" != "$expected" ]; then echo "the output changed: $options"; exit 1; fi
done <<END
1208236279 --antennas 12 --samples 100000000 --snapshots 64 --lags 48 --sources 5 --noise 1000
2750885551 --antennas 27 --samples 8000000 --snapshots 144 --lags 96 --sources 12 --noise 20
END
