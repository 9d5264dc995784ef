#!/bin/sh
# Runs the built program, $PROGRAM, on the archives that it was tuned for. What it prints mustn't
# depend on the number of cores, or on pipes.
set -eu

expect_sum() {
  expected=$1
  shift
  found=$({ "$PROGRAM" report "$@" 2> err || echo "exit $?" >> err; } | cksum)
  if [ "$found" != "$expected" ] || [ "$(tail -n 1 err)" != "exit 1" ]; then
    echo "$1 on ${STET_CORES:-all} cores: expected $expected, but got $found: $(cat err)"
    exit 1
  fi
}

# Takes the checksums of the grids and of the CSV, as the program printed them before it was tuned.
expect_reports() {
  for STET_CORES in 1 3 8; do
    export STET_CORES
    expect_sum "$1" plan.txt batch*
    expect_sum "$2" plan.txt batch* --csv
  done

  cat plan.txt | expect_sum "$1" /dev/stdin batch*
}

generate="$(dirname "$0")/../bench/archive.py"

python3 "$generate" .
expect_reports "1845590391 470867329" "1903782164 1419966370"

# The first batch has trays P1 to P2240, so all the rest are named.
"$PROGRAM" report plan.txt batch000.csv 2>&1 > /dev/null | grep -v withheld > named
seq -f 'plates: P%.0f was not read' 2241 224000 | cmp - named

python3 "$generate" . --odd --scans 1100
expect_reports "399669337 16748421" "2927402436 53524949"

# This one has empty cells.
missing=$("$PROGRAM" report plan.txt batch* --csv 2> err | grep -c ',no reading,$')
grep -qx "plates: sample wells with no reading: $missing" err || { cat err; exit 1; }

# Cutoffs don't change a report.
python3 "$generate" . --odd --scans 1100 --cutoffs
grep -v '^cutoff' plan.txt > bare.txt
expect_sum "$("$PROGRAM" report bare.txt batch* 2> /dev/null | cksum)" plan.txt batch*

# This checksum is the tuned program's, on the same plan without its cutoffs.
python3 "$generate" . --cutoffs
expect_sum "1766181424 470867329" plan.txt batch*

# This is the checksum of rows that were worked out from the report's CSV, with awk and sort.
found=$("$PROGRAM" results plan.txt batch* 2> err | cksum)
[ "$found" = "3299205526 933326058" ] || { echo "results: got $found: $(tail -n 1 err)"; exit 1; }
{
  "$PROGRAM" report plan.txt batch* 2> /dev/null | grep WITHHELD
  echo "960177 of 20814979 samples have no final result"
} | sed 's/^/plates: /' | cmp - err
