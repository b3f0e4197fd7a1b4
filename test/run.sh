#!/bin/sh
# Tests the output and exit codes of the built program, $PROGRAM. It runs in an empty folder.
set -eu

# Runs a command, saves what it prints in the files out and err, and checks its exit code.
expect_exit() {
  expected_code=$1
  shift
  code=0
  "$@" > out 2> err || code=$?
  if [ "$code" != "$expected_code" ]; then
    echo "$*: expected exit code $expected_code, but got $code: $(cat err)"
    exit 1
  fi
}

expect_text() {
  grep -qF -- "$2" "$1" || { echo "expected '$2' in $1, but got: $(cat "$1")"; exit 1; }
}

cat > shop <<END
boiler water=100ml burner=200W pressure=30psi
cylinder bore=0.5in stroke=0.625in
flywheel mass=16oz diameter=4in friction=1ozin
governor speed=800rpm throttle=1mm
machine saw action=saw torque=100mNm drive=14mm pulley=28mm grip=9N mass=80g
valve half cutoff=50%
valve wisp cutoff=3%
run 1s
run 9s saw
END

expect_exit 0 "$PROGRAM" run shop
expect_text out 'ran the whole workshop'
expect_text out 'It failed to move from 0-'

expect_exit 1 "$PROGRAM" run shop --valve wisp
expect_text out 'stalled'

expect_exit 0 "$PROGRAM" compare shop
expect_text out 'Recommended: half'

expect_exit 0 "$PROGRAM" draw shop
expect_text out 'Cylinder 1, rod end'

expect_exit 2 "$PROGRAM" run missing
expect_text err 'no such file or folder'

expect_exit 0 "$PROGRAM" --help
expect_text out usage
