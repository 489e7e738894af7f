#!/bin/sh
# Puts a word of a million letters on the sign, and answers for it the next day after a reword.
set -eu

word=$(awk 'BEGIN { for (n = 0; n < 1000000; n++) printf "a" }')
printf 'Open a bakery\n%s\n1\n1\n' "$word" | "$PROGRAM" --journal trip --today 2027-01-04 > out
[ "$(grep -c '^      |   A\{40\}   |$' out)" = 25000 ]

printf 'pick\nreword\n%s!\n2\n1\nsome\n' "$word" | "$PROGRAM" --journal trip --today 2027-01-05 > out
grep -qF 'Part of the way is still road behind you.' out
