#!/bin/sh
# Runs the built program, $PROGRAM, on plans far larger than any residence.
set -eu

expect_count() {
  found=$(grep -cF -- "$2" "$1" || true)  # grep fails when it counts 0.
  [ "$found" = "$3" ] || { echo "expected $3 of '$2' in $1, but found $found"; exit 1; }
}

# 50 by 50 rooms, each with a door to all its neighbors. Each panel has a loop for each of the 49 by
# 49 points where four rooms meet.
awk 'BEGIN {
  for (i = 0; i < 2500; i++) {
    print "public: R" i
    if (i % 50) print "door: R" i " - R" i - 1
    if (i >= 50) print "door: R" i " - R" i - 50
  }
}' > grid.txt
"$PROGRAM" grid.txt -o grid.svg
expect_count grid.svg "class='loop " 4802
"$PROGRAM" grid.txt --text > grid.out
expect_count grid.out '  98  R2499' 2

# The same, with one room in 25 made private. The four loops around each become one green ring and
# three gray ones.
awk -F '[R]' '/^public/ && $2 % 5 == 2 && int($2 / 50) % 5 == 2 { sub("public", "private") } 1' \
  grid.txt > homes.txt
"$PROGRAM" homes.txt -o homes.svg
expect_count homes.svg "class='loop for-all'" 4202
expect_count homes.svg "class='loop through-private'" 600

# 3,000 private rooms in a line, which are all passages to the lounge at its end.
awk 'BEGIN {
  print "public: R0\ncommon: Lounge\ndoor: R3000 - Lounge"
  for (i = 1; i <= 3000; i++) print "private: R" i "\ndoor: R" i " - R" i - 1
}' > line.txt
"$PROGRAM" line.txt -o line.svg
expect_count line.svg "class='halo'" 6000
expect_count line.svg 'Lounge is 3,001 doors deep' 2

# 1,000 homes of three rooms and a loop, off 10 corridors. One corridor is private.
awk 'BEGIN {
  print "public: Lobby"
  for (i = 0; i < 10; i++) print (i ? "public" : "private") ": Wing " i "\ndoor: Lobby - Wing " i
  for (i = 0; i < 1000; i++) {
    print "home: Apt " i ", Bed " i ", Bath " i
    print "door: Apt " i " - Wing " i % 10 ", Bed " i ", Bath " i "\ndoor: Bed " i " - Bath " i
  }
}' > wings.txt
"$PROGRAM" wings.txt -o wings.svg
expect_count wings.svg "class='loop " 2000
expect_count wings.svg "class='badge behind_private'" 204  # with two findings and the key's two
"$PROGRAM" wings.txt --fold -o folded.svg
expect_count folded.svg "class='loop " 20
expect_count folded.svg '×100<' 60

# The same, with a patio door from each bedroom. Those are the only way into the wing's garden, so
# each set keeps one loop through two of its homes.
awk 'BEGIN {
  for (i = 0; i < 10; i++) print "common: Garden " i
  for (i = 999; i >= 0; i--) print "door: Bed " i " - Garden " i % 10
}' | cat wings.txt - > patios.txt
"$PROGRAM" patios.txt --fold -o patios.svg
expect_count patios.svg "class='loop " 40
expect_count patios.svg '×100<' 60
