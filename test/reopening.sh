#!/bin/sh
# Reopens stops at both ends of a road of 20,000, whose hope was let go and taken up 50,000 times.
set -eu

mkdir -m 700 trip
awk 'function step(n) { return "{\"words\":\"Step " n "\",\"distance\":\"hour\"}" }
function entry(event, n) {
  return "{\"date\":\"2027-01-04\",\"event\":\"" event "\",\"stop\":" n ",\"step\":" step(n) "}"
}
BEGIN {
  stops = 20000
  printf "{\"roads\":{\"stops\":[{\"step\":%s,\"status\":\"dropped\"}", step(0)
  for (n = 1; n < stops; n++) {
    printf ",{\"step\":%s,\"toward\":%d,\"status\":\"passed\"}", step(n), n - 1
  }
  printf "]},\"log\":[%s", entry("hope", 0)
  for (n = 1; n < stops; n++) printf ",%s", entry("nearer", n)
  for (n = 0; n < 50000; n++) printf ",%s,%s", entry("dropped", 0), entry("reopened", 0)
  print "," entry("dropped", 0) "]}"
}' > trip/journal.json

printf 'reopen 20000\nreopen 1\nreopen 2\nreopen 20000\nmap\nstory\n' |
  "$PROGRAM" --journal trip --today 2027-01-05 > out
grep -qF 'Say reopen 1 first.' out
grep -qF 'Say reopen 3 first.' out
grep -qF '[>] 2. Step 1' out
[ "$(grep -cF '  [.] ' out)" = 19998 ]
[ "$(tr ' ' '\n' < out | grep -c unfolded)" = 50002 ]
