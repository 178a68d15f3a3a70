#!/bin/sh
# Compares the built program's whole report with the one of that name in reports/.
set -eu

while read -r name options; do
  "$PROGRAM" $options > report
  diff "$(dirname "$0")/reports/$name.txt" report
done <<END
noise --noise 1000000 --samples 400000 --seed 37
faint --noise 1100
zero --plant -0.001,0,1
clean-buried --snapshots 4 --samples 1000000 --noise 5 --plant 5.1,-3.37,1 --plant -15,12,0.03 --plant 20,20,0.02 --seed 143 --clean
clean-one-snapshot --antennas 8 --snapshots 1 --samples 1000000 --plant -11.4,15.9,4 --plant 20,-21,3 --plant -15,1.1,1 --seed 382 --clean --clean-limit 3 --threads 3 --data run --out run/map.png
clean-limit --snapshots 4 --samples 1000000 --noise 5 --plant 30,-30,1 --plant -15,12,0.03 --seed 1 --clean --clean-limit 1
clean-floor --snapshots 4 --samples 1000000 --noise 0 --plant 0,0,1 --plant -15,12,0.003 --seed 383 --clean
clean-close --snapshots 4 --samples 1000000 --noise 5 --plant 1,0,1 --plant -1,0,0.7 --seed 726 --clean --threads 1
clean-noise --snapshots 4 --samples 1000000 --noise 1000000 --seed 37 --clean
progress-rising --antennas 6 --snapshots 16 --samples 1000000 --noise 150 --plant 5,-3,1 --plant -15,12,0.6 --plant 20,20,0.35 --seed 7 --threads 1 --progress 4
progress-falling --antennas 6 --snapshots 10 --samples 500003 --plant -11.4,15.9,1 --plant 20,-21,0.5 --plant -15,1.1,0.2 --seed 4 --data saved --out saved/map.png --progress 4
progress-every --antennas 8 --snapshots 3 --samples 300000 --lags 17 --noise 100 --plant 10,10,1 --plant -20,5,0.5 --seed 3 --threads 1 --progress 1
progress-only-last --antennas 8 --snapshots 4 --samples 400000 --plant 0,0,2 --plant 25,-25,1 --seed 2 --progress 100
progress-clean --antennas 6 --snapshots 6 --samples 1200000 --noise 5 --plant 5.1,-3.37,1 --plant -15,12,0.03 --seed 1 --threads 1 --clean --progress 3
progress-many --antennas 2 --snapshots 1200 --samples 1200000 --lags 16 --noise 5 --plant 5,-3,1 --seed 2 --threads 1 --progress 1000
match-faint-between --snapshots 8 --samples 1000000 --noise 5 --plant 1,0,1 --plant -1,0,0.9 --plant 0,0,0.001 --clean --seed 1
match-brighter-of-two --snapshots 8 --samples 1000000 --noise 5 --plant 0,0,0.5 --plant 0,0,1 --clean --seed 2
match-a-quarter --snapshots 8 --samples 1000000 --noise 5 --plant 1,0,4 --plant -1,0,3.6 --plant 0,0,1 --seed 3
match-under-a-quarter --snapshots 8 --samples 1000000 --noise 5 --plant 1,0,4 --plant -1,0,3.6 --plant 0,0,0.99 --seed 3
match-sidelobe --plant 5,-3,1 --plant -3.02,2.28,1e-9 --progress 64
final-dot --snapshots 2 --samples 40000 --data new/run/. --out new/run/map.png
uneven-progress-clean --antennas 5 --snapshots 7 --lags 16 --samples 210003 --noise 10 --plant 8,-6,1 --plant -14,17,0.5 --plant 21,22,0.12 --seed 28 --threads 4 --progress 2 --clean
empty-sky --antennas 4 --snapshots 3 --samples 30000 --sources 0 --seed 5
shortest --antennas 7 --snapshots 1 --samples 517 --lags 16 --noise 0 --plant 10,-5,1
help --help
END
