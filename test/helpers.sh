# What the scripts here and in slow/ share. It has no #! line, since it isn't a test itself.

fail() { echo "$*"; exit 1; }

checksum() { cat "$@" | cksum | cut -d ' ' -f 1; }

# Takes the checksum of the saved files, that of the report, and then the options. Runs $PROGRAM,
# and leaves out/report, out/map.png and anything that the options save in out/data.
expect_checksums() {
  of_files=$1 of_report=$2 && shift 2

  # The empty file adds nothing to the checksum, and gives the * a match when there's no --data.
  rm -rf out && mkdir -p out/data && touch out/data/empty
  "$PROGRAM" "$@" --out out/map.png > out/report
  [ "$(checksum out/data/* out/map.png)" = "$of_files" ] || fail "a file changed: $*"
  [ "$(checksum out/report)" = "$of_report" ] || fail "the report changed: $*"
}

# Prints a report without its table of progress, which ends where the map's heading begins.
without_progress() {
  awk '/^The map emerges/ { in_table = 1 } /^All of the pairs/ { in_table = 0 } !in_table' "$1"
}

# Calls each named function in an empty folder and a shell of its own, so that none can depend on
# another's files or variables. If one fails, its name is the last that was printed.
run_scenes() {
  for scene in "$@"; do
    echo "$scene"
    mkdir "$scene"
    (cd "$scene"; "$scene")
  done
}
