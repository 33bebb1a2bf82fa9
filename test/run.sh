#!/bin/sh
# Runs the built program, $PROGRAM, in an empty folder.
set -eu

"$PROGRAM" --seed 7 > printed.svg
"$PROGRAM" --seed 7 --out sheet.svg
cmp printed.svg sheet.svg
grep -q 'Puzzle 7' sheet.svg

"$PROGRAM" --help | grep -q usage
