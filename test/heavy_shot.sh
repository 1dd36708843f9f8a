#!/bin/sh
# Runs the animator's session on real cores and vectors. If the expected lines change, users'
# approved shots have changed too.
set -e

folder=$(mktemp -d)
trap 'rm -r "$folder"' EXIT
stet build bench/session.stet -o "$folder/wide"
stet build bench/session.stet --no-avx512 -o "$folder/narrow"

cat > "$folder/expected" <<'END'
jump to 400: 0001081e9a85585a
bounds: Bounds { top_left: Point { x: -720.05725, y: -124.88493 }, bottom_right: Point { x: 2575.4998, y: 1045.9999 } }
play: 9a27d9bad7c88e5e
jump around: 914b49c34eb86d71
step back: 0231cde067ecc78f
frame 599 is 5ee42c0b42aff59f, with 243275 births skipped
END

for program in wide narrow; do
  "$folder/$program" > "$folder/seen"
  diff "$folder/expected" "$folder/seen"
done
