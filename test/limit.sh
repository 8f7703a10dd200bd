#!/bin/sh
# Builds a grid of just 5000000 cells, and looks a reading up in a table that has more.
set -eu
. "$(dirname "$0")/helpers.sh"

gate_with_grid '0.000 m to 9.999 m step 0.001 m' '0.000 m to 4.990 m step 0.010 m' > gate.txt

"$PROGRAM" build gate.txt "$example/tests.csv" --out rating > out
echo 'Wrote 10000 heads by 500 openings to rating. Tests: 10 used, 3 set aside.' | diff - out

# A build from before there was a limit could have had another row.
last_cells=$(tail -n 1 rating/lookup.csv | cut -d, -f3-)
echo "10.000 m,222.400 m,$last_cells" >> rating/lookup.csv
"$PROGRAM" lookup rating/lookup.csv --head '10.000 m' --opening '4.990 m' > out
grep -q "^${last_cells##*,} m3/s" out

# Forty gates share that table, and the order is just what they pass when they're all at 2.345 m.
"$PROGRAM" lookup rating/lookup.csv --head '9.000 m' --opening '2.345 m' > out
each=$(awk 'NR == 1 { print $1 }' out)
order=$(awk "BEGIN { printf \"%.3f\", 40 * $each }")
"$PROGRAM" release $(yes rating/lookup.csv | head -n 40) --head '9.000 m' --discharge "$order m3/s" > out
grep -q "^$order m3/s of $order m3/s ordered" out
[ "$(grep -c " 9.000 m  2.345 m  $each\$" out)" = 40 ]
grep -q '^Gate 1 at 2.346 m would' out
