#!/bin/sh
# Checks two heavy observations as test/answers.sh checks small ones: a long listen to a noisy sky,
# and a large array on a busy sky. They take minutes in the development build that scripts get
# without --thorough, so run this by hand:
#   stet build -o tmp/skymap && slow/answers.sh tmp/skymap
set -eu

program=$1
out=$(mktemp -d)
trap 'rm -rf "$out"' EXIT

checksum() { cat "$@" | cksum | cut -d ' ' -f 1; }

while read -r files report options; do
  "$program" $options --out "$out/map.png" > "$out/report"
  [ "$(checksum "$out/map.png")" = "$files" ] || { echo "a file changed: $options"; exit 1; }
  [ "$(checksum "$out/report")" = "$report" ] || { echo "the report changed: $options"; exit 1; }

  # Asking for progress adds its table, and changes nothing else.
  "$program" $options --progress 10 --out "$out/again.png" > "$out/again"
  grep -q '^The map emerges' "$out/again"
  sed '/^The map emerges/,/^All of the pairs/{/^All/!d;}' "$out/again" | cmp "$out/report" -
  cmp "$out/map.png" "$out/again.png"
done <<END
2593823333 24103768 --antennas 12 --samples 100000000 --snapshots 64 --lags 48 --sources 5 --noise 1000
2725547849 4167650434 --antennas 27 --samples 8000000 --snapshots 144 --lags 96 --sources 12 --noise 20
END
