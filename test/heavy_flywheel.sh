#!/bin/sh
# Sizes a flywheel that takes long to gather speed. That's two hours of the engine's time in all, so
# it's left to the built program.
set -eu

sed 's/350g diameter=90mm/2kg diameter=150mm/
  s/^run 30s/run 3min/
  /^valve short/d; /^valve early/d; /^valve full/d' "$(dirname "$0")/../examples/mill.txt" > heavy

"$PROGRAM" size heavy flywheel 1kg 2kg --swing 1.2% > out
diff - out <<END
flywheel  will do  valve  swing  needs W  reserve  gives way
1kg       no       half   1.46%       96      70%  hammer jammed
2kg       yes      half   1.09%       96      70%  hammer jammed

Smallest that will do: flywheel 2kg, with valve half.

It starts by itself from 176 of 360 positions of the crank, in degrees.
  It failed to move from 0-1, 85-176, 178-182, 276-356, 359.
  It moved, but didn't get going, from 177, 357-358.
END
