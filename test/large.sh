#!/bin/sh
# Builds a table of a million cells from 50,000 tests, and checks the written files with awk.
set -eu
. "$(dirname "$0")/helpers.sh"

gate_with_grid '0.000 m to 10.000 m step 0.001 m' '0.000 m to 10.000 m step 0.100 m' > gate.txt
awk -F, 'NR == 1 { print; next } { for (i = 0; i < 3847; i++) print i "-" $0 }' \
  "$example/tests.csv" > tests.csv

"$PROGRAM" build gate.txt tests.csv --out rating > out
echo 'Wrote 10001 heads by 101 openings to rating. Tests: 38470 used, 11541 set aside.' | diff - out
cmp tests.csv rating/tests.csv

# Nothing falls, and a millimetre of head never adds more than the weir's 0.089 m3/s at the top.
awk -F, 'NR > 1 {
  for (i = 3; i <= NF; i++) {
    if (i > 3 && $i < $(i - 1)) { print "falls with opening at " $1; exit 1 }
    if ($i < above[i]) { print "falls with head at " $1; exit 1 }
    if ($i > above[i] + 0.09) { print "jumps at " $1; exit 1 }
    above[i] = $i
  }
}' rating/lookup.csv

# The printed table has the same numbers as the lookup.
awk 'NR > 4 { row = $3 " m," $1 " m"; for (i = 5; i <= NF; i += 2) row = row "," $i; print row }' \
  rating/table.txt > printed
tail -n +2 rating/lookup.csv | cmp - printed

"$PROGRAM" lookup rating/lookup.csv --head '5.000 m' --opening '1.000 m' > out
grep -q '^55.762 m3/s' out
