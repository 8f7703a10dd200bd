#!/bin/sh
# Tests the output and exit codes of the built program, $PROGRAM. It runs in an empty folder.
set -eu
. "$(dirname "$0")/helpers.sh"

# Runs a command, saves what it prints in the files out and err, and checks its exit code.
expect_exit() {
  expected_code=$1
  shift
  code=0
  "$@" > out 2> err || code=$?
  if [ "$code" != "$expected_code" ]; then
    echo "$*: expected exit code $expected_code, but got $code: $(cat err)"
    exit 1
  fi
}

expect_text() {
  grep -qF -- "$2" "$1" || { echo "expected '$2' in $1, but got: $(cat "$1")"; exit 1; }
}

cp "$example/gate.txt" "$example/tests.csv" .

expect_exit 0 "$PROGRAM" build gate.txt tests.csv --out rating
expect_text rating/table.txt 'Example Dam'
expect_exit 0 "$PROGRAM" lookup rating/lookup.csv --level '216.650 m' --opening '0.750 m'
expect_text out '38.769 m3/s'
expect_exit 1 "$PROGRAM" lookup rating/lookup.csv --head '9.000 m' --opening '0.750 m'

# A second build replaces the first, and leaves nothing beside it.
expect_exit 0 "$PROGRAM" build gate.txt tests.csv --out rating/
[ "$(echo $(ls -A))" = 'err gate.txt out rating tests.csv' ]
[ "$(echo $(ls -A rating))" = 'gate.txt lookup.csv report.txt table.txt tests.csv' ]

expect_exit 3 "$PROGRAM" build gate.txt tests.csv --out .
expect_exit 2 "$PROGRAM" build missing tests.csv --out rating
expect_text err 'no such file or folder'

expect_exit 0 "$PROGRAM" --help
expect_text out usage

# What a program writes to a file that it has open would be lost with the old folder.
{ expect_exit 3 "$PROGRAM" build gate.txt tests.csv --out rating; } 3>> rating/table.txt
expect_text err 'holds table.txt, which a program has open for writing'

# A name may be too long to be part of the unfinished tree's.
long=$(printf '%0255d' 0)
expect_exit 0 "$PROGRAM" build gate.txt tests.csv --out "$long"
diff -r rating "$long"
rm -r "$long"

# An input may be a pipe, which is what a shell gives for <(command).
cat tests.csv | expect_exit 0 "$PROGRAM" build gate.txt /dev/fd/3 --out rating 3<&0 < /dev/null
cmp tests.csv rating/tests.csv

# It may also be a file that has no name any more, as some shells' here-documents are.
cp gate.txt gone
{ rm gone; expect_exit 0 "$PROGRAM" build /dev/fd/3 tests.csv --out rating; } 3< gone
cmp gate.txt rating/gate.txt

# The report's checksums are the other files' and its own, and the copies build the same folder.
(cd rating; grep -E '^[0-9a-f]{64}  ' report.txt | sha256sum -c) > out
printf 'gate.txt: OK\ntests.csv: OK\ntable.txt: OK\nlookup.csv: OK\n' | diff - out
seal=$(sed '$d' rating/report.txt | sha256sum | cut -d' ' -f1)
[ "$(tail -n 1 rating/report.txt)" = "The SHA-256 checksum of all the lines above is $seal" ]
expect_exit 0 "$PROGRAM" build rating/gate.txt rating/tests.csv --out again
diff -r rating again

# A link or a pipe under a copy's name isn't a copy, and a refusal leaves nothing beside the folder.
for target in ../gate.txt ../rating/gate.txt ../missing table.txt gate.txt; do
  rm again/gate.txt
  ln -s "$target" again/gate.txt
  for gate in rating/gate.txt again/gate.txt; do
    expect_exit 3 "$PROGRAM" build "$gate" rating/tests.csv --out again
    printf '%s\n' "spillway: again can't be replaced, since it holds gate.txt, which is a link" \
      'Move it out, or build elsewhere.' | diff - err
  done
  [ "$(readlink again/gate.txt)" = "$target" ]
done
rm again/gate.txt
mkfifo again/gate.txt
expect_exit 3 "$PROGRAM" build gate.txt tests.csv --out again
echo '# Mine' >> rating/gate.txt
expect_exit 3 "$PROGRAM" build gate.txt tests.csv --out rating
expect_text rating/gate.txt '# Mine'
[ "$(echo $(ls -A))" = 'again err gate.txt out rating tests.csv' ]
