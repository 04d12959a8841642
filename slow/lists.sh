#!/bin/sh
# Runs test/lists_after_many_trips.py in stores of two million scans, which takes some minutes. Run
# `stet build` first.
set -e
top=$(cd "$(dirname "$0")/.." && pwd)
folder=$(mktemp -d)
trap 'rm -rf "$folder"' EXIT
cd "$folder"
run() {
  rm -rf data
  PROGRAM="$top/tmp/main" PORT="${PORT:-9000}" TRIPS=100 SETS=$1 MISSED=$2 \
    "$top/test/lists_after_many_trips.py" > log
  grep -v scans log
  echo "passed, with $1 sets and $2 missed"
}

run 1 nothing
run 1 emptyings
run 1 emptyings,unloadings
run 7 emptyings,unloadings
run 1 emptyings,unloadings,reloadings
