#!/bin/sh
# Checks that the built program works out nothing in floats. Stepping is inlined into its callers,
# so this reads the machine code of every module in src/.
set -eu
project=$(dirname "$0")/..

skip() {
  echo "$1" > "$SKIP_FILE"
  exit 0
}

command -v objdump > /dev/null || skip "there's no objdump to read the machine code"

# Arithmetic, comparisons and conversions. Vector moves and shuffles are used for integers too.
# The x87's instructions aren't listed: no compiler for x86-64 uses them for these floats, and the
# constants that follow a function can be misread as them.
case $(uname -m) in
  x86_64) floats='^v?cvt|^vfn?m|^v?(add|sub|mul|div|sqrt|min|max|round|rndscale|cmp[a-z_]*|u?comi)[sp][sd]$' ;;
  aarch64 | arm64) floats='^[su]cvtf|^f(add|sub|n?mul|div|sqrt|n?madd|n?msub|ml|min|max|c?cm|cvt|rint)' ;;
  *) skip "this processor's float instructions aren't listed" ;;
esac

modules=$(cd "$project/src" && ls -- *.stet | sed 's/\.stet$//' | paste -sd '|' -)
objdump -d --no-show-raw-insn "$PROGRAM" | awk -v own="^<_?($modules)[.]" '
  /^[0-9a-f]+ </ { name = $2; next }
  name ~ own && NF > 1 { print $2, name }
' > code

# The check would be empty if the hot loop weren't among what was read.
grep -q 'Cruise.run_batch' code || { echo "the stepping code wasn't found"; exit 1; }

awk -v floats="$floats" '$1 ~ floats' code | sort -u > found
[ ! -s found ] || { echo "these work in floats:"; cat found; exit 1; }
