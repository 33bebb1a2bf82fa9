#!/bin/sh
# Runs the built program, $PROGRAM, in an empty folder.
set -eu

"$PROGRAM" --seed 7 > printed.svg
"$PROGRAM" --seed 7 --out sheet.svg
cmp printed.svg sheet.svg
grep -q 'Puzzle 7' sheet.svg

# The key doesn't take the sheet's place through a link, either.
ln -s sheet.svg link.svg
status=0
"$PROGRAM" --seed 7 --out sheet.svg --key link.svg 2> error.txt || status=$?
test "$status" = 2
grep -q 'the same file' error.txt
cmp printed.svg sheet.svg

"$PROGRAM" --help | grep -q usage
