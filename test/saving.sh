#!/bin/sh
# Tries where the built program will and won't save, on a real disk.
set -eu

reports=$(dirname "$0")/reports
mkdir work && cd work

files() { find . -type f -exec cksum {} + | sort; }

# Takes some words of the message, and then the options.
refused() {
  message=$1 && shift
  before=$(files) status=0
  timeout 20 "$PROGRAM" "$@" > ../stdout 2> ../stderr || status=$?
  if [ $status != 1 ] || [ -s ../stdout ] || ! grep -qF "$message" ../stderr; then
    echo "exit code $status: $*"; cat ../stdout ../stderr; exit 1
  fi
  [ "$(files)" = "$before" ] || { echo "a file changed: $*"; exit 1; }
}

mkdir -p run/old
echo 'my notes' > run/notes.txt
echo mine > run/counts-all.csv
echo +- > run/old/signs-000.txt
"$PROGRAM" --samples 100000 --snapshots 8 --data run > report
diff "$reports/other-files.txt" report
refused 'already holds an observation' --samples 100000 --snapshots 4 --seed 2 --data run

rm -r run && mkdir run
echo first,second,lag,compared,disagreed > run/counts-1000.csv
refused 'already holds an observation' --samples 100000 --snapshots 4 --data run

# Of several runs at once, one saves its whole sky, and the others save nothing.
small='--antennas 4 --samples 100000 --snapshots 8'
for seed in 1 2 3 4; do
  ("$PROGRAM" $small --seed $seed --data shared > /dev/null 2>> losers && echo $seed >> winner) &
done
wait
test "$(grep -c 'already holds an observation' losers)" = 3
"$PROGRAM" $small --seed "$(cat winner)" --data alone > /dev/null
diff -r alone shared

# This many samples would take minutes, so only a refusal before observing comes in time.
long='--samples 20000000000'
refused nowhere/map.png $long --out nowhere/map.png
refused nowhere/map.png $long --out nowhere/map.png --data unused
refused alone $long --out alone
refused both $long --out both --data both
refused alone/signs-000.txt $long --out alone/signs-000.txt
refused 'already holds an observation' $long --data alone --out nowhere/map.png

# Links can't get a picture onto an observation's name, whether or not that file is there yet.
reserved="that name is for an observation's signs or counts"
ln -s obs/signs-000.txt early.png
refused "$reserved" --snapshots 2 --samples 4000 --data obs --out early.png
"$PROGRAM" --snapshots 2 --samples 4000 --data obs > report
mv obs/signs-000.txt kept.txt && ln -s ../kept.txt obs/signs-000.txt
refused "$reserved" --snapshots 2 --samples 4000 --out obs/signs-000.txt
refused "$reserved" $long --out early.png
refused "$reserved" $long --out /dev/fd/3 3>> obs/signs-001.txt

"$PROGRAM" --samples 100000 --snapshots 4 --seed 2 --data new/run --out new/map.png > report
diff "$reports/new-folder.txt" report
test -s new/map.png

# Other links are followed: into a folder of any name, and to an open file or a pipe.
mkdir counts-007.csv && ln -s counts-007.csv/map.png linked.png
"$PROGRAM" --samples 100000 --snapshots 4 --seed 2 --out linked.png > report
cmp counts-007.csv/map.png new/map.png
rm counts-007.csv/map.png && echo mine > counts-007.csv/notes.txt
"$PROGRAM" --antennas 6 --snapshots 4 --samples 80000 --noise 2 --sources 2 --seed 3 \
  --out counts-007.csv/map.png > report
diff "$reports/counts-folder.txt" report
test -s counts-007.csv/map.png
test "$(cat counts-007.csv/notes.txt)" = mine
"$PROGRAM" --samples 100000 --snapshots 4 --seed 2 --out /dev/fd/3 3> opened.png > report
cmp opened.png new/map.png
"$PROGRAM" --samples 100000 --snapshots 4 --seed 2 --out /dev/stdout | cat > piped
cat new/map.png report | cmp - piped

mkdir mine && echo 'my notes' > mine/notes.txt
"$PROGRAM" --samples 100000 --snapshots 4 --seed 2 --data mine/. | diff "$reports/new-folder.txt" -
diff -r -x notes.txt new/run mine
refused 'already holds an observation' --samples 100000 --snapshots 4 --data mine/.
"$PROGRAM" --samples 100000 --snapshots 4 --seed 2 --data newer/run/. --out newer/run/map.png > report
diff -r -x map.png new/run newer/run
cmp new/map.png newer/run/map.png

# A picture that fails at the end doesn't cost the report, or the other way round.
if [ -c /dev/full ]; then
  status=0
  "$PROGRAM" --samples 100000 --snapshots 4 --seed 2 --out /dev/full > report 2> error || status=$?
  test $status = 1
  grep -q 'the disk is full' error
  diff "$reports/new-folder.txt" report

  status=0
  "$PROGRAM" --samples 100000 --snapshots 4 --seed 2 --out map.png > /dev/full 2> error || status=$?
  test $status = 1
  cmp map.png new/map.png
fi

# Suspends a slow run that has begun to save, while the given command takes its folder away and
# another run saves under that name. The other's observation has to stay whole.
slow='--antennas 2 --snapshots 3000 --samples 3000000 --lags 16 --sources 1'
displaced_by() {
  rm -rf run
  "$PROGRAM" $slow --data run > report 2> error &
  until [ -e run/counts-000.csv ]; do kill -0 $! && sleep 0.01; done
  kill -STOP $!
  "$@" && "$PROGRAM" $small --seed "$(cat winner)" --data run > /dev/null || :
  kill -CONT $!
  status=0 && wait $! || status=$?
  diff -rq alone run
}

displaced_by rm -r run
test $status = 1
test "$(cat report error)" = 'skymap: "run": no such file or folder'

displaced_by mv run renamed
test $status = 0
"$PROGRAM" $slow --data undisturbed | diff - report
diff -rq undisturbed renamed
