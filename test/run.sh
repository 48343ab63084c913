#!/bin/sh
# Runs the built program, $PROGRAM, on a small plan. It starts in an empty folder.
set -eu

printf 'public: Hall\ncommon: Lounge\ndoor: Hall - Lounge\n' > plan.txt
"$PROGRAM" plan.txt --text | grep -qF '1  Lounge'
"$PROGRAM" plan.txt -o plan.svg
grep -qF '>Lounge</text>' plan.svg
"$PROGRAM" --help | grep -q usage

# The plan survives a run that's told to save over it, by any route and under any name.
cp plan.txt before.txt
ln -s plan.txt link.txt

expect_refusal() {
  code=0
  "$PROGRAM" "$@" || code=$?
  cmp plan.txt before.txt
  [ "$code" = 2 ]
}

for out in plan.txt link.txt; do
  expect_refusal plan.txt -o $out
  expect_refusal - -o $out < plan.txt
  cat plan.txt | expect_refusal - -o $out
  cat plan.txt | expect_refusal /dev/stdin -o $out
  sed s/Lounge/Parlor/ plan.txt | expect_refusal - -o $out
done

# Looking for the plan doesn't wait on a pipe, or take anything from it.
mkfifo pipe
timeout 20 cat pipe > piped.svg &
timeout 20 "$PROGRAM" - -o pipe < plan.txt
wait
cmp piped.svg plan.svg

# The pipe that the plan came through counts as a plan, though it's empty by then.
timeout 20 sh -c 'cat plan.txt > pipe' &
code=0
timeout 20 "$PROGRAM" pipe -o pipe || code=$?
wait
[ "$code" = 2 ]
