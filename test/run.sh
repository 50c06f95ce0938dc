#!/bin/sh
# Tries the built program, $PROGRAM, on awkward input. It runs in an empty folder.
set -eu

"$PROGRAM" --help | grep -q usage

"$PROGRAM" < /dev/null > out
grep -q 'The house is adjourned' out

# After bytes that aren't text and two lines of a megabyte each, an order still works.
{
  printf '\r\n\377\000\033[2J\n'
  head -c 1000000 /dev/zero | tr '\0' x
  echo
  yes p | head -n 500000 | tr '\n' ' '
  printf '\nn l p\r\n'
} | "$PROGRAM" > out
test "$(grep -c "can't find that" out)" = 2
grep -q 'named pears more than once' out
grep -q 'hankering for pears' out

# A whole year, whose input ends straight after the last vote, still brings the letter.
play_year() {
  printf '\n%s\n' 'n p l' 's n l y' 's n p l' 's p l b' 'n p l b' 's p l b' 'n p l y' \
    's p l c' 'n p l y' 's n p l y' 's n p y' 's n p l' 'n p l y' 's n p l c' | "$PROGRAM"
}
play_year > out
test "$(grep -c 'sudden hankering for' out)" = 14
test "$(grep -c '^== That Night' out)" = 1
test "$(grep -c '^Dear Wren,$' out)" = 1

# The same orders give the same year.
play_year > again
cmp out again

# A plan of half a million dishes is refused, and the longest that's allowed is shown in full.
{
  printf 'plan '
  yes p | head -n 500000 | tr '\n' ' '
  printf '\nplan p l p s b b n c n y s s p c\n'
} | "$PROGRAM" > out
grep -q 'That plan has 500000 dishes' out
test "$(grep -c 'petition would be granted' out)" = 6

# Before the first sitting, a trial of half a million dishes is refused. However often the vote is
# studied, the sitting then reads as it would have.
{
  printf 'try '
  yes p | head -n 500000 | tr '\n' ' '
  echo
  yes "$(printf 'table\ncount\nwhy\ntry n l p')" | head -n 4000
  printf '\nn l p\n'
} | "$PROGRAM" > out
grep -q 'named pears more than once' out
test "$(grep -c '^The Clerk turns ahead to sitting 1 (March)\.$' out)" = 4001
sed -n '/^== March/,$p' out > studied
printf '\nn l p\n' | "$PROGRAM" | sed -n '/^== March/,$p' > unstudied
grep -q 'hankering for pears' studied
cmp studied unstudied

# Soups are counted exactly in a very long plan, and a near miss at its end is still found. No
# number of stray q's loses the year.
soups() { yes 'barley then soup; barley, soup >' | head -n 100000 | tr '\n' ' '; }
{
  echo "plan $(soups)"
  echo "plan $(soups) bar soup"
  yes q | head -n 4000
  printf '\nn l p\nexit\n\n'
} | "$PROGRAM" > out
grep -q 'That plan has 300000 dishes' out
test "$(grep -c 'one soup or two' out)" = 1
test "$(grep -c 'Type quit to leave' out)" = 4000
grep -q 'hankering for pears' out
test "$(grep -c '^== April' out)" = 0
