#!/bin/sh
# Checks that the slowest searches that were found give up within 10 seconds.
set -eu

# Takes the words that the message has to have, and then the options.
gives_up_in_time() {
  words=$1
  shift
  status=0
  timeout 10 "$PROGRAM" "$@" > nothing.svg 2> error.txt || status=$?
  test "$status" = 1
  grep -q -e "$words" error.txt
  test ! -s nothing.svg
}

# These search for a level that no try has.
for code in 3721-T6-L30-N116-MN-D3 3-T6-S2-L30-N120-D3 3525-T6-S2-L28-B10-N6-MY-D1; do
  gives_up_in_time --level --puzzle "$code"
done

# These search for an interval. A quick tap makes a crowded strip, which is slow to search.
for options in '9857 --blot 29 --level easy --table 3' '9255 --shortest 2 --blot 30 --level easy --table 2'; do
  gives_up_in_time '--table or --level' --taps 6 --longest 30 --length 1 --seed $options
done
