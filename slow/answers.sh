#!/bin/sh
# Checks two heavy observations as test/answers.sh checks small ones: a long listen to a noisy sky,
# and a large array on a busy sky. They take minutes in the development build that scripts get
# without --thorough, so run this by hand:
#   stet build -o tmp/skymap && slow/answers.sh tmp/skymap
set -eu
. "$(dirname "$0")/../test/helpers.sh"

PROGRAM=$(realpath "$1")
work=$(mktemp -d)
trap 'rm -rf "$work"' EXIT
cd "$work"

while read -r files report options; do
  expect_checksums "$files" "$report" $options

  # Asking for progress adds its table, and changes nothing else.
  "$PROGRAM" $options --progress 10 --out again.png > again
  grep -q '^The map emerges' again
  without_progress again | cmp out/report -
  cmp out/map.png again.png
done <<END
2593823333 24103768 --antennas 12 --samples 100000000 --snapshots 64 --lags 48 --sources 5 --noise 1000
2725547849 4167650434 --antennas 27 --samples 8000000 --snapshots 144 --lags 96 --sources 12 --noise 20
END
