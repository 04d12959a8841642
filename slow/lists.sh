#!/bin/sh
# Runs test/lists.py in stores of two million scans, which takes some minutes. Run `stet build` first.
set -e
top=$(cd "$(dirname "$0")/.." && pwd)
folder=$(mktemp -d)
trap 'rm -rf "$folder"' EXIT
cd "$folder"
for missed in nothing emptyings emptyings,unloadings; do
  rm -rf data
  PROGRAM="$top/tmp/main" PORT="${PORT:-9000}" TRIPS=100 MISSED=$missed "$top/test/lists.py" > log
  echo "passed, with $missed missed"
done
