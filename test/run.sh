#!/bin/sh
# Runs the built program, $PROGRAM, at its full size: a dozen antennas with 4 million samples each.
set -eu

for seed in 1 2 3; do
  timeout 60 "$PROGRAM" --seed $seed > report$seed
  grep -q 'Found 5 of 5 sources' report$seed || { cat report$seed; exit 1; }
done

if cmp -s report1 report2; then echo "two seeds gave the same sky"; exit 1; fi
