#!/bin/sh
# Tries the built program, $PROGRAM, on awkward input. It runs in an empty folder.
set -eu

"$PROGRAM" --help | grep -q usage

"$PROGRAM" < /dev/null > out
grep -q 'The house is adjourned' out

# After bytes that aren't text and two lines of a megabyte each, an order still works.
{
  printf '\r\n\377\000\033[2J\n'
  head -c 1000000 /dev/zero | tr '\0' x
  echo
  yes p | head -n 500000 | tr '\n' ' '
  printf '\nn l p\r\n'
} | "$PROGRAM" > out
test "$(grep -c "can't find that" out)" = 2
grep -q 'named pears more than once' out
grep -q 'hankering for pears' out
