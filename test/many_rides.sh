#!/bin/sh
# Rides one stop the most times that it can be marked for. Then reads a week of 20,000 marked stops.
set -eu
. "$(dirname "$0")/plant_journal.sh"

{
  printf 'Play a gig\nPractice scales\n1\n4\nrepeat\n999\n'
  awk 'BEGIN { for (n = 0; n < 999; n++) print "did 2" }'
  printf 'map\nstory\n'
} | "$PROGRAM" --journal trip --today 2027-01-04 > out
grep -qF "That's ride 998 of 999" out
grep -qF '[x] 2. Practice scales (999 of 999 rides)' out
tr -s ' \n' ' ' < out | grep -qF 'gave you 998 rides. In all: 999 rides.'

plant_journal crowd '
  stops = 20000
  date = "2027-01-04"
  stop(0)
  for (n = 1; n <= stops; n++) {
    stop(n, "\"toward\":0,\"status\":\"reached\",\"run\":{\"rides\":2,\"wanted\":2}")
  }
  entry(date, "\"hope\"", 0)
  for (n = 1; n <= stops; n++) {
    entry(date, "\"nearer\"", n)
    entry(date, "{\"marked\":2}", n)
    entry(date, "{\"report\":\"ride\"}", n, "\"rides_left\":1")
    entry(date, "{\"report\":\"ride\"}", n)
  }
'

printf 'nearer 1\nOne more\n1\n1\nrepeat 20002\n3\ndid 20002\nmap\nstory\n' |
  "$PROGRAM" --journal crowd --today 2027-01-05 > out
grep -qF '20001. Step 20000 (2 of 2 rides)' out
[ "$(tr -s ' \n' ' ' < out | tr . '\n' | grep -c 'The regular run to')" = 20001 ]
grep -qF 'In all: 40,001 rides.' out
