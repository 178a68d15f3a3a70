#!/bin/sh
# Compares the built program's whole report with the one of that name in reports/.
set -eu

while read -r name options; do
  "$PROGRAM" $options > report
  diff "$(dirname "$0")/reports/$name.txt" report
done <<END
noise --noise 1000000 --samples 400000 --seed 37
faint --noise 1100
zero --plant -0.001,0,1
END
