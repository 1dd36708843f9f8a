#!/bin/sh
# Checks that the demo's frame 110 is as recorded, with real vector instructions of each width, and
# that a crowded version's is the same on one core and on several. The last run has a million
# particles.
set -e

folder=$(mktemp -d)
trap 'rm -r "$folder"' EXIT
stet build bench/main.stet -o "$folder/wide"
stet build bench/main.stet --no-avx512 -o "$folder/narrow"

# The benchmark prints frame 110's fingerprint four times.
expect_picture() {
  fingerprint=$1
  shift
  "$@" > "$folder/report"
  cat "$folder/report"
  test "$(grep -c "frame 110 is $fingerprint" "$folder/report")" = 4
}

approved=76c460f1e40c0ba5 # demo/celebration.tests has this one too.
expect_picture $approved "$folder/wide" 1
expect_picture $approved "$folder/narrow" 1

crowded=53baf93461770f48
expect_picture $crowded "$folder/wide" 50
expect_picture $crowded env STET_CORES=1 "$folder/narrow" 50

expect_picture bdabff28cbacf1ac "$folder/wide" 500
