#!/bin/sh
# Runs the built program, $PROGRAM, in an empty folder.
set -eu

"$PROGRAM" --seed 7 > printed.svg
"$PROGRAM" --seed 7 --out sheet.svg
cmp printed.svg sheet.svg
grep -q 'Puzzle 7' sheet.svg

# The key doesn't take the sheet's place through a link, either.
ln -s sheet.svg link.svg
status=0
"$PROGRAM" --seed 7 --out sheet.svg --key link.svg 2> error.txt || status=$?
test "$status" = 2
grep -q 'the same file' error.txt
cmp printed.svg sheet.svg

# Nor does it take the place of a sheet that's printed to its file.
status=0
"$PROGRAM" --seed 7 --key redirected.svg > redirected.svg 2> error.txt || status=$?
cmp printed.svg redirected.svg
test "$status" = 2
grep -q 'the same file' error.txt

# A key that's printed to the file that the sheet replaces isn't said to be saved.
status=0
"$PROGRAM" --seed 7 --out replaced.svg --key /dev/stdout > replaced.svg 2> error.txt || status=$?
test "$status" = 2
cmp printed.svg replaced.svg

# With room for only the sheet, the old key stays whole, and the message has the new sheet's code.
"$PROGRAM" --seed 1 --out a.svg --key k.svg
cp k.svg old-key.svg
"$PROGRAM" --seed 2 > new-sheet.svg
status=0
(ulimit -f $(($(wc -c < new-sheet.svg) / 512 + 1)); "$PROGRAM" --seed 2 --out a.svg --key k.svg) 2> error.txt || status=$?
test "$status" = 3
cmp new-sheet.svg a.svg
cmp old-key.svg k.svg
grep -q 'k.svg.*; the sheet was made without its key, and --puzzle 2 makes both again$' error.txt

# These are the slowest searches that were found for a level that no try has. Each gets 10 seconds.
for code in 3721-T6-L30-N116-MN-D3 3-T6-S2-L30-N120-D3 3525-T6-S2-L28-B10-N6-MY-D1; do
  status=0
  timeout 10 "$PROGRAM" --puzzle "$code" > nothing.svg 2> error.txt || status=$?
  test "$status" = 1
  grep -q -e --level error.txt
  test ! -s nothing.svg
done

# So do the slowest that were found for an interval. A quick tap makes a crowded strip, which is slow to search.
for options in '9857 --blot 29 --level easy --table 3' '9255 --shortest 2 --blot 30 --level easy --table 2'; do
  status=0
  timeout 10 "$PROGRAM" --taps 6 --longest 30 --length 1 --seed $options > nothing.svg 2> error.txt || status=$?
  test "$status" = 1
  grep -q -e '--table or --level' error.txt
  test ! -s nothing.svg
done

"$PROGRAM" --help | grep -q usage
