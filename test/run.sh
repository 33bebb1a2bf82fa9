#!/bin/sh
# Checks that the built program, $PROGRAM, prints and saves a sheet, and has its help.
set -eu

"$PROGRAM" --seed 7 > printed.svg
"$PROGRAM" --seed 7 --out sheet.svg
cmp printed.svg sheet.svg
grep -q 'Puzzle 7' sheet.svg

"$PROGRAM" --help | grep -q usage
