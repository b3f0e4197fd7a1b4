#!/bin/sh
# Runs the largest workshop that a file can describe through each command.
set -eu

{
  echo 'boiler water=20000ml burner=20000W pressure=10bar shell=50kg'
  for crank in 0 45 90 135 180 225 270 315; do
    echo "cylinder bore=100mm stroke=150mm port=25mm clearance=2% crank=${crank}deg"
  done
  echo 'flywheel mass=20kg diameter=500mm friction=50000mNm'
  echo 'governor speed=6000rpm throttle=25mm'
  machines=
  for number in $(seq 16); do
    echo "machine m$number action=press torque=50000mNm drive=200mm pulley=200mm grip=1000N mass=5kg"
    machines="$machines m$number"
  done
  echo 'valve early cutoff=30% compression=5%'
  echo 'valve late cutoff=60% compression=5%'
  echo 'start run-up=0s'
  echo "run 3s $machines"
} > shop

"$PROGRAM" compare shop > out
grep -q '^Recommended: ' out

# Its one stage is the whole script.
"$PROGRAM" compare shop --stage 1 > staged
{ echo 'These figures are for stage 1.'; cat out; } | diff - staged

"$PROGRAM" draw shop > out
test "$(grep -c '^Cylinder' out)" = 16

# It finds its own run-up too.
sed '/^start/d' shop > unsettled
"$PROGRAM" compare unsettled > out
grep -q '^Recommended: ' out

# The printed amounts add up to 20 liters, to the picogram.
"$PROGRAM" run shop > out
total=0
for amount in $(sed -n 's/.* in the [a-z]*  *\([0-9]*\)\.\([0-9]\{12\}\) .*/\1\2/p' out | sed 's/^0*//'); do
  total=$((total + amount))
done
test "$total" = 20000000000000000

# The most torque that can be doubled, geared down so that a smaller bore copes with every load.
sed '/^machine/s/50000mNm drive=200mm/25000mNm drive=4mm/
  s/friction=50000mNm/friction=1000mNm/
  s/6000rpm throttle=25mm/300rpm throttle=8mm/' shop > geared

"$PROGRAM" size geared bore 100mm 25mm --reserve 100% > out
grep -q '^100mm  *no .* none  short of steam$' out
grep -q '^Smallest that will do: bore 25mm,' out

sed 's/bore=100mm/bore=25mm/' geared > built
"$PROGRAM" reserve built > out
test "$(grep -c ' 100%  -$' out)" = 2
