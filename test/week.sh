#!/bin/sh
# Takes the built program through a week of visits, from a hope to a story.
set -eu

# visit DAY EXPECTED LINE...: types the lines on that day of January, and looks for the text.
visit() {
  day=$1 expected=$2
  shift 2
  printf '%s\n' "$@" | "$PROGRAM" --journal trip --today "2027-01-$day" > out
  grep -qF -- "$expected" out || { echo "day $day: expected '$expected' in:"; cat out; exit 1; }
}

visit 04 '|   OPEN A BAKERY   |' 'Open a bakery' ''
visit 05 '|   BAKE ONE LOAF   |' no 'Bake one loaf' 2 1
visit 06 '|   BAKE ONE LOAF   |' no ''
visit 07 '|   ASK MIRA FOR A RECIPE   |' no road 'Ask Mira for a recipe' 1 3
visit 10 'asking someone gets you rides' yes 'Shadow Mira' 2 2
visit 10 'In all: 1 ride, 3 waits.' story
visit 10 '[>] 4. Shadow Mira' map

# The journal is private, and a line that isn't UTF-8 does it no harm.
[ "$(ls -l trip/journal.json | cut -c1-10)" = '-rw-------' ]
visit 10 "I didn't catch that" "$(printf '\377\376')"
"$PROGRAM" --journal trip pace | grep -qF 'You do best at asking someone.'
