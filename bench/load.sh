#!/bin/sh
# The load that the program is tuned on: `compare`, and then `run` and `draw` for the setting that
# it recommends. Time it with: stet profile OLD NEW --command 'sh bench/load.sh'
set -eu

for engine in mill twin; do
  shop=$(dirname "$0")/$engine.txt
  compared=$("$PROGRAM" compare "$shop")
  echo "$compared"

  valve=$(echo "$compared" | sed -n 's/^Recommended: //p')
  "$PROGRAM" run "$shop" --valve "$valve"
  "$PROGRAM" draw "$shop" --valve "$valve"
done
