#!/bin/sh
# Runs the built program, $PROGRAM, on a small plan. It starts in an empty folder.
set -eu

printf 'public: Hall\ncommon: Lounge\ndoor: Hall - Lounge\n' > plan.txt
"$PROGRAM" plan.txt --text | grep -qF '1  Lounge'
"$PROGRAM" plan.txt -o plan.svg
grep -qF '>Lounge</text>' plan.svg
"$PROGRAM" --help | grep -q usage
