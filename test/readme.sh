#!/bin/sh
# Runs each of README.md's examples, in a program that has added the package as a user would.
set -e

package=$(pwd)
folder=$(mktemp -d)
trap 'rm -r "$folder"' EXIT
cp package.stet "$folder"
cd "$folder"
awk '/^```$/ { file = "" } file { print > file } /^```stet$/ { file = "example" ++n ".stet" }' \
  "$package/README.md"
stet add "$package" studio/particles

stet run example1.stet > confetti
grep -q '^It all fits in' confetti

stet run example2.stet > sparkler
diff - sparkler <<'END'
20: 465 born, and 451 shown
70: 1965 born, and 1737 shown
100: 2250 born, and 1182 shown
END

stet run example3.stet > handwriting
grep -qx '1001 sparks at the top of the loop' handwriting
