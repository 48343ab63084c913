#!/bin/sh
# Runs the built program, $PROGRAM, on plans far larger than any residence.
set -eu

expect_count() {
  found=$(grep -cF -- "$2" "$1" || true)  # grep fails when it counts 0.
  [ "$found" = "$3" ] || { echo "expected $3 of '$2' in $1, but found $found"; exit 1; }
}

# 50 by 50 rooms, each with a door to all its neighbors. Each panel has a loop for each of the 49 by
# 49 points where four rooms meet.
awk 'BEGIN {
  for (i = 0; i < 2500; i++) {
    print "public: R" i
    if (i % 50) print "door: R" i " - R" i - 1
    if (i >= 50) print "door: R" i " - R" i - 50
  }
}' > grid.txt
"$PROGRAM" grid.txt -o grid.svg
expect_count grid.svg "class='loop " 4802
"$PROGRAM" grid.txt --text > grid.out
expect_count grid.out '  98  R2499' 2

# 3,000 private rooms in a line, which are all passages to the lounge at its end.
awk 'BEGIN {
  print "public: R0\ncommon: Lounge\ndoor: R3000 - Lounge"
  for (i = 1; i <= 3000; i++) print "private: R" i "\ndoor: R" i " - R" i - 1
}' > line.txt
"$PROGRAM" line.txt -o line.svg
expect_count line.svg "class='halo'" 6000
expect_count line.svg 'Lounge is 3,001 doors deep' 2
