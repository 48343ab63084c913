#!/bin/sh
# Runs the built program, $PROGRAM, on a small plan. It starts in an empty folder.
set -eu

printf 'public: Hall\ncommon: Lounge\ndoor: Hall - Lounge\n' > plan.txt
"$PROGRAM" plan.txt | grep -qF '1  Lounge'
"$PROGRAM" --help | grep -q usage
