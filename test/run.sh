#!/bin/sh
# Runs the built program on the files in example/, and compares all that it writes.
set -eu

cp "$(dirname "$0")"/../example/* .
code=0
"$PROGRAM" --month 2026-12 --currency EUR --companies companies.csv --rates rates.csv \
  --prevails seller --journal saved.csv berlin.csv boston.csv london.csv osaka.csv > out || code=$?
test "$code" = 1
diff report.txt out
diff journal.csv saved.csv
