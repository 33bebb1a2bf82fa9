#!/bin/sh
# Runs the built program, $PROGRAM, in an empty folder.
set -eu

"$PROGRAM" --seed 7 > printed.svg
"$PROGRAM" --seed 7 --out sheet.svg
cmp printed.svg sheet.svg
grep -q 'Puzzle 7' sheet.svg

# The key doesn't take the sheet's place through a link, either.
ln -s sheet.svg link.svg
status=0
"$PROGRAM" --seed 7 --out sheet.svg --key link.svg 2> error.txt || status=$?
test "$status" = 2
grep -q 'the same file' error.txt
cmp printed.svg sheet.svg

# Nor does it take the place of a sheet that's printed to its file.
status=0
"$PROGRAM" --seed 7 --key redirected.svg > redirected.svg 2> error.txt || status=$?
cmp printed.svg redirected.svg
test "$status" = 2
grep -q 'the same file' error.txt

# A key that's printed to the file that the sheet replaces isn't said to be saved.
status=0
"$PROGRAM" --seed 7 --out replaced.svg --key /dev/stdout > replaced.svg 2> error.txt || status=$?
test "$status" = 2
cmp printed.svg replaced.svg

"$PROGRAM" --help | grep -q usage
