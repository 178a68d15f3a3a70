#!/bin/sh
# Tries where the built program will and won't save, on a real disk.
set -eu
. "$(dirname "$0")/helpers.sh"

reports=$(dirname "$0")/reports

# The usual run, whose report is $usual_report.
usual='--samples 100000 --snapshots 4 --seed 2'
usual_report=$reports/new-folder.txt

small='--antennas 4 --samples 100000 --snapshots 8'
tiny='--snapshots 2 --samples 4000'

# This many samples would take minutes, so only a refusal before observing comes in time.
long='--samples 20000000000'

# This run saves so many snapshots that there's time to suspend it among them.
slow='--antennas 2 --snapshots 3000 --samples 3000000 --lags 16 --sources 1'

occupied='already holds an observation'
reserved="that name is for an observation's signs or counts"

files() { find . -type f -exec cksum {} + | sort; }

# Takes some words of the message, and then the options. What the run prints is kept outside the
# scene's folder, in which no file may change.
refused() {
  message=$1 && shift
  before=$(files) status=0
  timeout 20 "$PROGRAM" "$@" > ../stdout 2> ../stderr || status=$?
  if [ $status != 1 ] || [ -s ../stdout ] || ! grep -qF "$message" ../stderr; then
    cat ../stdout ../stderr
    fail "exit code $status: $*"
  fi
  [ "$(files)" = "$before" ] || fail "a file changed: $*"
}

# Makes the usual run with these options too, and checks its report.
run_usual() {
  "$PROGRAM" $usual "$@" > report
  diff "$usual_report" report
}

other_files_are_no_observation() {
  mkdir -p run/old
  echo 'my notes' > run/notes.txt
  echo mine > run/counts-all.csv
  echo +- > run/old/signs-000.txt
  "$PROGRAM" --samples 100000 --snapshots 8 --data run > report
  diff "$reports/other-files.txt" report
  refused "$occupied" $usual --data run
}

one_file_is_an_observation() {
  mkdir run
  echo first,second,lag,compared,disagreed > run/counts-1000.csv
  refused "$occupied" $usual --data run
}

of_runs_at_once_just_one_saves() {
  for seed in 1 2 3 4; do
    ("$PROGRAM" $small --seed $seed --data shared > /dev/null 2>> losers && echo $seed >> winner) &
  done
  wait
  test "$(grep -c "$occupied" losers)" = 3
  "$PROGRAM" $small --seed "$(cat winner)" --data alone > /dev/null
  diff -r alone shared
}

a_picture_with_no_place_is_refused_at_once() {
  "$PROGRAM" $tiny --data earlier > /dev/null
  refused nowhere/map.png $long --out nowhere/map.png
  refused nowhere/map.png $long --out nowhere/map.png --data unused
  refused 'is invalid' $long --out /dev/no-such-device
  refused earlier $long --out earlier
  refused both $long --out both --data both
  refused "earlier/signs-000.txt\": $reserved" $long --out earlier/signs-000.txt

  # The folder is checked before the picture.
  refused "$occupied" $long --out nowhere/map.png --data earlier
}

# That holds whether or not the file is there yet.
links_to_an_observations_name_are_refused() {
  ln -s obs/signs-000.txt early.png
  refused "$reserved" $tiny --data obs --out early.png
  "$PROGRAM" $tiny --data obs > /dev/null
  mv obs/signs-000.txt kept.txt && ln -s ../kept.txt obs/signs-000.txt
  refused "$reserved" $tiny --out obs/signs-000.txt
  refused "$reserved" $long --out early.png
  refused "$reserved" $long --out /dev/fd/3 3>> obs/signs-001.txt
}

# They can lead into a folder of any name, and to an open file or a pipe.
other_links_are_followed() {
  run_usual --out expected.png
  mkdir counts-007.csv && ln -s counts-007.csv/map.png linked.png
  run_usual --out linked.png
  cmp expected.png counts-007.csv/map.png
  run_usual --out /dev/fd/3 3> opened.png
  cmp expected.png opened.png
  "$PROGRAM" $usual --out /dev/stdout | cat > piped
  cat expected.png "$usual_report" | cmp - piped
}

a_picture_can_go_in_a_folder_of_any_name() {
  mkdir counts-007.csv && echo mine > counts-007.csv/notes.txt
  "$PROGRAM" --antennas 6 --snapshots 4 --samples 80000 --noise 2 --sources 2 --seed 3 \
    --out counts-007.csv/map.png > report
  diff "$reports/counts-folder.txt" report
  test -s counts-007.csv/map.png
  test "$(cat counts-007.csv/notes.txt)" = mine
}

a_picture_can_go_in_a_folder_that_data_makes() {
  run_usual --out expected.png
  run_usual --data new/run --out new/map.png
  test -s new/map.png
  cmp expected.png new/map.png
}

a_final_dot_makes_no_difference() {
  run_usual --data plain --out expected.png
  mkdir mine && echo 'my notes' > mine/notes.txt
  run_usual --data mine/.
  diff -r -x notes.txt plain mine
  refused "$occupied" $small --data mine/.
  run_usual --data new/run/. --out new/run/map.png
  diff -r -x map.png plain new/run
  cmp expected.png new/run/map.png
}

a_full_disk_costs_just_the_picture_or_the_report() {
  [ -c /dev/full ] || return 0
  status=0 && "$PROGRAM" $usual --out /dev/full > report 2> error || status=$?
  test $status = 1
  grep -q 'the disk is full' error
  diff "$usual_report" report

  run_usual --out expected.png
  status=0 && "$PROGRAM" $usual --out map.png > /dev/full 2> error || status=$?
  test $status = 1
  cmp expected.png map.png
}

# Takes an exit code, and then a command. Suspends a slow run that has begun to save in run/, while
# the command takes that folder away and another run saves under its name. The other's observation
# has to stay whole, and the slow run has to end with that code. It leaves its `report` and `error`.
displace_slow_run() {
  expected_status=$1 && shift
  "$PROGRAM" $small --data alone > /dev/null
  "$PROGRAM" $slow --data run > report 2> error &
  until [ -e run/counts-000.csv ]; do kill -0 $! && sleep 0.01; done
  kill -STOP $!
  "$@" && "$PROGRAM" $small --data run > /dev/null || :  # The slow run is resumed in any case.
  kill -CONT $!
  status=0 && wait $! || status=$?
  diff -rq alone run
  test $status = "$expected_status"
}

a_run_stops_if_its_folder_is_removed() {
  displace_slow_run 1 rm -r run
  test "$(cat report error)" = 'skymap: "run": no such file or folder'
}

a_run_follows_its_folder_if_it_is_renamed() {
  displace_slow_run 0 mv run renamed
  "$PROGRAM" $slow --data undisturbed | diff - report
  diff -rq undisturbed renamed
}

run_scenes \
  other_files_are_no_observation \
  one_file_is_an_observation \
  of_runs_at_once_just_one_saves \
  a_picture_with_no_place_is_refused_at_once \
  links_to_an_observations_name_are_refused \
  other_links_are_followed \
  a_picture_can_go_in_a_folder_of_any_name \
  a_picture_can_go_in_a_folder_that_data_makes \
  a_final_dot_makes_no_difference \
  a_full_disk_costs_just_the_picture_or_the_report \
  a_run_stops_if_its_folder_is_removed \
  a_run_follows_its_folder_if_it_is_renamed
