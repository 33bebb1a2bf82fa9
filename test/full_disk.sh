#!/bin/sh
# With room for only the sheet, the old key stays whole, and the message has the new sheet's code.
set -eu

"$PROGRAM" --seed 1 --out a.svg --key k.svg
cp k.svg old-key.svg
"$PROGRAM" --seed 2 > new-sheet.svg
status=0
(ulimit -f $(($(wc -c < new-sheet.svg) / 512 + 1)); "$PROGRAM" --seed 2 --out a.svg --key k.svg) 2> error.txt || status=$?
test "$status" = 3
cmp new-sheet.svg a.svg
cmp old-key.svg k.svg
grep -q 'k.svg.*; the sheet was made without its key, and --puzzle 2 makes both again$' error.txt
