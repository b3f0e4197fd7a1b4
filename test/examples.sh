#!/bin/sh
# Checks that the README's comparison is what the program prints, and tries the other example.
set -eu
project=$(dirname "$0")/..

"$PROGRAM" compare "$project/examples/mill.txt" > out
sed -n '/^\$ .* compare examples\/mill.txt/,/^```/p' "$project/README.md" | sed '1d;$d' | diff - out

"$PROGRAM" run "$project/examples/twin.txt" --valve late > out
grep -qF "Caution: the burner didn't keep up" out
grep -qF 'It starts by itself from all 360 positions' out
