#!/bin/sh
# Cleans full-sized observations, each within a time limit, and has to find every source and nothing
# else. Run it by hand, as answers.sh is:
#   stet build -o tmp/skymap && slow/cleaning.sh tmp/skymap
set -eu

program=$1

while read -r seconds count options; do
  report=$(timeout "$seconds" "$program" $options --clean) || { echo "exit code $?: $options"; exit 1; }
  case $report in
    *"made $count detections, and stopped at the noise."*"Found $count of $count sources after"*) ;;
    *) echo "$report"; exit 1 ;;
  esac
done <<END
2 5 --seed 1
5 4 --samples 40000000 --plant 5,-3,1 --plant -15,12,0.03 --plant 20,20,0.02 --plant -8,-20,0.01
60 12 --antennas 27 --samples 8000000 --snapshots 144 --lags 96 --sources 12
END
