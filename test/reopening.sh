#!/bin/sh
# Reopens stops at both ends of a road of 20,000, whose hope was let go and taken up 50,000 times.
set -eu
. "$(dirname "$0")/plant_journal.sh"

plant_journal trip '
  stops = 20000
  date = "2027-01-04"
  stop(0, "\"status\":\"dropped\"")
  for (n = 1; n < stops; n++) stop(n, "\"toward\":" (n - 1) ",\"status\":\"passed\"")
  entry(date, "\"hope\"", 0)
  for (n = 1; n < stops; n++) entry(date, "\"nearer\"", n)
  for (n = 0; n < 50000; n++) {
    entry(date, "\"dropped\"", 0)
    entry(date, "\"reopened\"", 0)
  }
  entry(date, "\"dropped\"", 0)
'

printf 'reopen 20000\nreopen 1\nreopen 2\nreopen 20000\nmap\nstory\n' |
  "$PROGRAM" --journal trip --today 2027-01-05 > out
grep -qF 'Say reopen 1 first.' out
grep -qF 'Say reopen 3 first.' out
grep -qF '[>] 2. Step 1' out
[ "$(grep -cF '  [.] ' out)" = 19998 ]
[ "$(tr ' ' '\n' < out | grep -c unfolded)" = 50002 ]
