#!/bin/sh
# Builds a grid of just 5000000 cells, and looks a reading up in a table that has more.
set -eu

example=$(dirname "$0")/../example
grep -v -e '^heads' -e '^openings' "$example/gate.txt" > gate.txt
cat >> gate.txt <<END
heads = 0.000 m to 9.999 m step 0.001 m
openings = 0.000 m to 4.990 m step 0.010 m
END

"$PROGRAM" build gate.txt "$example/tests.csv" --out rating > out
echo 'Wrote 10000 heads by 500 openings to rating. Tests: 10 used, 3 set aside.' | diff - out

# A build from before there was a limit could have had another row.
last_cells=$(tail -n 1 rating/lookup.csv | cut -d, -f3-)
echo "10.000 m,222.400 m,$last_cells" >> rating/lookup.csv
"$PROGRAM" lookup rating/lookup.csv --head '10.000 m' --opening '4.990 m' > out
grep -q "^${last_cells##*,} m3/s" out
