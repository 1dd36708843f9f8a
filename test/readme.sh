#!/bin/sh
# Runs each of README.md's examples, in a program that's set up as it says.
set -e

package=$(pwd)
folder=$(mktemp -d)
trap 'rm -r "$folder"' EXIT
cd "$folder"
stet new shot tool empty
cd shot
stet add "$package" studio/particles

# Prints the README's nth block of code in some language.
block() {
  awk -v fence="\`\`\`$1" -v nth="$2" \
    '$0 == "```" { on = 0 } on { print } $0 == fence { on = ++n == nth }' "$package/README.md"
}

run_example() {
  block stet "$1" > src/main.stet
  stet run
}

run_example 1 > confetti
grep -q '^It all fits in' confetti
block text 1 | diff - confetti

run_example 2 > sparkler
diff - sparkler <<'END'
20: 465 born, and 451 shown
70: 1965 born, and 1737 shown
100: 2250 born, and 1182 shown
END

run_example 3 > handwriting
grep -qx '1001 sparks at the top of the loop' handwriting
