#!/bin/sh
# Checks that the README's file is the example, and that its answers are what the program prints. It
# tries the other example too.
set -eu
project=$(dirname "$0")/..

# Takes a command, and then whatever follows the mill's file.
expect_as_in_readme() {
  command=$1
  shift
  "$PROGRAM" "$command" "$project/examples/mill.txt" "$@" > out
  sed -n "/^\\$ .* $command examples\/mill.txt${*:+ $*}\$/,/^\`\`\`/p" "$project/README.md" | sed '1d;$d' | diff - out
}

sed -n '/^# A small mill engine/,/^```/p' "$project/README.md" | sed '$d' | diff - "$project/examples/mill.txt"

expect_as_in_readme compare
expect_as_in_readme compare --stage 2
expect_as_in_readme draw --valve half --stage 3

# The loads of a reserve go in batches, whose size depends on the number of cores.
for cores in 1 3 16; do
  (
    export STET_CORES=$cores
    expect_as_in_readme reserve
    expect_as_in_readme size bore 7mm 8mm 0.375in 12mm
  )
done

"$PROGRAM" run "$project/examples/twin.txt" --valve late > out
grep -qF "Caution: the burner didn't keep up" out
grep -qF 'It starts by itself from all 360 positions' out
