#!/bin/sh
# Checks every approved shot with real vector instructions of each width.
set -e

folder=$(mktemp -d)
trap 'rm -r "$folder"' EXIT
stet build approved/main.stet -o "$folder/wide"
stet build approved/main.stet --no-avx512 -o "$folder/narrow"

for program in wide narrow; do
  "$folder/$program" > "$folder/seen"
  diff approved/fingerprints.txt "$folder/seen"
done
