#!/bin/sh
# Runs the built program, $PROGRAM, on a small plan. It starts in an empty folder.
set -eu

printf 'public: Hall\ncommon: Lounge\ndoor: Hall - Lounge\n' > plan.txt
"$PROGRAM" plan.txt --text | grep -qF '1  Lounge'
"$PROGRAM" plan.txt -o plan.svg
grep -qF '>Lounge</text>' plan.svg
"$PROGRAM" --help | grep -q usage

# The plan survives a run that's given it on standard input, and told to save over it.
cp plan.txt before.txt
code=0
"$PROGRAM" - -o plan.txt < plan.txt || code=$?
cmp plan.txt before.txt
[ "$code" = 2 ]
