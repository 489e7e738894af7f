#!/bin/sh
# Visits a journal of 60 years, with a new step, a wait and a ride on 28 days of every month.
set -eu
. "$(dirname "$0")/plant_journal.sh"

plant_journal trip '
  days = 60 * 12 * 28
  stop(0)
  for (n = 1; n <= days; n++) stop(n, "\"toward\":0,\"status\":\"reached\"")
  entry("2000-01-01", "\"hope\"", 0)
  for (n = 0; n < days; n++) {
    date = sprintf("%d-%02d-%02d", 2000 + int(n / 336), int(n / 28) % 12 + 1, n % 28 + 1)
    entry(date, "\"nearer\"", n + 1)
    entry(date, "{\"report\":\"stall\"}", n + 1)
    entry(date, "{\"report\":\"ride\"}", n + 1)
  }
'

printf 'nearer 1\nOne more\n1\n1\n' | "$PROGRAM" --journal trip --today 2060-01-01 > out
printf 'no\n\ndid\nmap\npace\nstory\n' | "$PROGRAM" --journal trip --today 2060-01-02 > out
grep -qF '[x] 20162. One more' out
grep -qF 'In all: 20,161 rides, 20,161 waits.' out
