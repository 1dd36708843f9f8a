#!/bin/sh
# Runs the animator's session on real cores and vectors. The expected lines are what the engine gave
# before it was tuned, so if they change, users' approved shots have changed too.
set -e

folder=$(mktemp -d)
trap 'rm -r "$folder"' EXIT
stet build bench/session.stet -o "$folder/wide"
stet build bench/session.stet --no-avx512 -o "$folder/narrow"

cat > "$folder/expected" <<'END'
jump to 400: 0001081e9a796428
bounds: Bounds { top_left: Point { x: -720.05725, y: -124.88493 }, bottom_right: Point { x: 2575.4998, y: 1045.9999 } }
play: c28898bf0250a275
jump around: 7a049aab1e7126a3
step back: c2154c99d0a05641
frame 599 is 90ebe7ec631c11b9, with 243275 births skipped
END

for program in wide narrow; do
  "$folder/$program" > "$folder/seen"
  diff "$folder/expected" "$folder/seen"
done
