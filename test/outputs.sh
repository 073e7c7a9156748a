#!/bin/sh
# Runs the built program with outputs that a simulated disk doesn't have: devices and descriptors.
set -eu

cp "$(dirname "$0")"/../example/* .

# Takes the exit code to expect, and more arguments.
close() {
  expected=$1
  shift
  code=0
  "$PROGRAM" --month 2026-12 --currency EUR --companies companies.csv --rates rates.csv \
    --prevails seller "$@" boston.csv london.csv osaka.csv || code=$?
  test "$code" = "$expected"
}

close 1 --journal /dev/null berlin.csv > out
diff report.txt out
close 1 --journal /dev/stdout berlin.csv | cat > out
cat journal.csv report.txt | diff - out

echo "last month's" > log
close 1 --journal /dev/stdout berlin.csv >> log
echo "last month's" | cat - out | diff - log

# A ledger is still a ledger under another name.
cp berlin.csv before.csv
ln -s berlin.csv link.csv
close 2 --journal link.csv
close 2 --matches /dev/fd/3 3< berlin.csv
cmp before.csv berlin.csv
