#!/bin/sh
# Plays a shot with a key on each of 10,000 frames, and the same shot with two keys, straight and
# curved. Its rate adds up to exactly 6,999,400 particles by the end of the last frame's first step.
set -e

folder=$(mktemp -d)
trap 'rm -r "$folder"' EXIT
stet build bench/traced.stet -o "$folder/traced"
"$folder/traced" > "$folder/seen"
test "$(grep -c '^6999400 born, and 6598 shown$' "$folder/seen")" = 4
