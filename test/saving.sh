#!/bin/sh
# Writes into a folder while a build of 5000000 cells is saving there.
set -eu
. "$(dirname "$0")/helpers.sh"

gate_with_grid '0.001 m to 5.000 m step 0.001 m' '0.005 m to 5.000 m step 0.005 m' > big.txt

for name in notes.txt gate.txt; do
  rm -rf rating code
  "$PROGRAM" build "$example/gate.txt" "$example/tests.csv" --out rating > out
  { "$PROGRAM" build big.txt "$example/tests.csv" --out rating > out 2> err && echo 0 || echo $?; } > code &
  until [ -e .partial-tree-of-rating/.partial-tree-*/table.txt ] || [ -s code ]; do :; done
  echo '# Mine' >> "rating/$name"
  wait

  grep -qx '# Mine' "rating/$name" || { echo "$name was lost"; exit 1; }

  # On a busy machine the write may come after the save, and is then in the new folder.
  if [ "$(wc -l < rating/lookup.csv)" -eq 5001 ]; then
    [ "$(cat code)" = 0 ]
  else
    [ "$(cat code)" = 3 ]
    grep -qF "since it holds $name, " err
  fi
done
