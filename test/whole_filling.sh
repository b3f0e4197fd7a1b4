#!/bin/sh
# Runs the quarter-hour benchmarks through the built program. The amounts are those of the untuned
# program, to the picogram, so a slip in any of their 18 million steps would show.
set -eu
bench=$(dirname "$0")/../bench

"$PROGRAM" run "$bench/mill.txt" --valve c60-lead > out
grep -q 'in the boiler  *178\.802651165400 ' out
grep -q 'in the cylinders  *0\.003654308679 ' out

"$PROGRAM" run "$bench/twin.txt" --valve c30-lead > out
grep -q 'in the boiler  *124\.356811806782 ' out
grep -q 'in the cylinders  *0\.008264353371 ' out
