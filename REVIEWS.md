# Reviews

## 9 January 2027, of a4ee57c
One small bug was found. Nothing that was tried lost data or caused a panic.

### Bug: Turkish words in other capitals count as a new step
NOTES.md says that other capitals don't make a new step. So retired words should be refused in any
capitals (rule 3), and rewording the sign in other capitals should keep the day's question (rule 7).
Both fail for words with `ı` or `İ`.

    printf 'Gig\nKitabı oku\n1\n1\n'        | tmp/main --journal tmp/a --today 2027-01-04
    printf 'no\n\n'                         | tmp/main --journal tmp/a --today 2027-01-05
    printf 'no\nreword\nKITABI OKU\n1\n1\n' | tmp/main --journal tmp/a --today 2027-01-06

- Right: "Those words have stood by the road twice already."
- Seen: the words are taken, and the very cardboard that was just retired, `KITABI OKU`, goes back up.
  "Işığı onar" and "ışığı onar" do the same, as do "İpek ara" and "ipek ara". "Straße" and "STRASSE"
  are rightly the same.

The day's answer is lost in the same way:

    printf 'Gig\nKitabı oku\n1\n1\n'          | tmp/main --journal tmp/b --today 2027-01-04
    printf 'reword\nKİTABI OKU\n1\n1\nsome\n' | tmp/main --journal tmp/b --today 2027-01-05

- Right: the "some" is taken, as it is when "Read it" becomes "READ IT".
- Seen: "There's nothing to ask about until tomorrow."

### For the owner to decide
Each of these was seen, and may be deliberate.
1. **Should a stop be lost for good once the stop that it leads to is reached?** Put "Scales", marked
   for 30 rides, before "Play one song", on the way to "Play a gig". Ride it twice, and report the song.
   `reopen` then refuses "Scales", though the gig is still wanted. Typing it afresh leaves a copy and
   starts the rides over, which is what `reopen` was meant to end. A mistaken `did 1` that's noticed
   the next day closes a whole hope and its steps in the same way. This is NOTES.md's open question.
2. **Should every step get a turn?** Two marked steps can pass the sign back and forth, and shut out the
   rest. Write "Book a venue", "Scales" and "Chords" under one hope, in that order and of one size and
   kind. Mark the last two for 30 rides, `pick` "Chords", and say yes daily. "Book a venue" is first
   offered after 60 days. With three marked steps, 27 days gave them 1, 13 and 13 rides. That follows
   NOTES.md, but README.md's "other steps on your map get a turn in between" suggests more.
3. **Should `reopen #1` be a command?** When every hope is closed, the traveler asks for a new one,
   which is just when a writer would reopen an old one. `reopen #1` is then saved as a hope, and goes
   on the sign.
4. **Should journal.json work as a link into a synced folder?** It's refused with exit 1, and nothing is
   lost, but the message tells the writer to edit package.stet. A link to the whole folder works.

### What was tried
- 1,000 random journals of 40 visits each, with every command that changes the map, `undo`, half-written
  steps and the clock set back. A separate script checked the sign, the retired words and the reached
  stops after each visit, and the story's rides, waits, stretches and reopenings at the end.
- `reopen` with retired words, a marked stop, a closed or reached stop beyond it, no number, `undo`,
  and a journal in the first layout.
- A file cut at every byte, 1,218 edits of single fields, another program's journal.json, links, a file
  replaced or removed during a visit, a second window, a kill, and the program's output as its input.
- Years 0 and 9999, several time zones, CR LF, invalid UTF-8, joined emoji and right-to-left text.
- 20,000 unfinished stops, side by side and in a chain (under a second), and a 20 MB step (6 seconds
  for two visits).

## 9 January 2027, a second look, of f6f7a9f
This looked where the review above didn't, and found two more small bugs. The code is the same, so that
review's bug and questions still stand. Nothing that was tried lost data or caused a panic.

### Bug 1: a "no" to a destination can make the next sign bigger
NOTES.md says that a stall on a destination "still leans the next sign nearer". For a writer who was
being offered steps of a few minutes, it leans farther. Here "Drawer" takes a few minutes, and "Shed"
about an hour.

    printf 'Tidy\nDrawer\n1\n5\nnearer 1\nShed\n2\n5\nhope\nNovel\n\npick 4\n' |
      tmp/main --journal tmp/c --today 2027-01-04
    printf 'no\n\npace\n' | tmp/main --journal tmp/c --today 2027-01-05

- Right: DRAWER goes up, as it does after `drop` in place of the "no". The writer has had no ride.
- Seen: SHED goes up, and the advice grows from "a few minutes" to "about an hour". Just under that
  sign, `pace` says "Until you report on a nearer stop, I'll favor small steps."

It also undoes the lean from a wait on a small step. Leave out `pick 4` on the first day, and go on:

    printf 'no\n\npick 4\n' | tmp/main --journal tmp/d --today 2027-01-05
    printf 'no\n\npace\n'   | tmp/main --journal tmp/d --today 2027-01-06

- Right: after two waits and no ride, the aim is still a few minutes.
- Seen: the first wait aims at a few minutes. The second puts up SHED, and aims at about an hour.

### Bug 2: ".50" counts as "50" after a currency sign or a bracket
NOTES.md says that other numbers make a new step, and "Save .50" is rightly not "Save 50". But
"Save $.50" counts as "Save $50", and "Run (.5k)" as "Run (5k)".

    printf 'Bike\nSave $.50\n1\n1\n'      | tmp/main --journal tmp/e --today 2027-01-04
    printf 'no\nreword\nSave $50\n1\n1\n' | tmp/main --journal tmp/e --today 2027-01-05
    printf 'no\n'                         | tmp/main --journal tmp/e --today 2027-01-06

- Right: that's the first wait for "Save $50", so it can go back up.
- Seen: "That's twice for "Save $50"", and the words are retired for good. Likewise, once "Save $.50"
  is retired, "Save $50" is refused as a new step.

### For the owner to decide
Each of these was seen, and may be deliberate.
1. **Should rides in the same words forget a wait on another stop?** Wait once on "Scales", on the way
   to "Song one", and then report the song. Write "Scales" again, mark it for 30 rides, and ride it 20
   days running. Its first "no" gets "That's twice", and retires the words for good, at 20 of 30 rides.
   That follows NOTES.md's "a ride forgets that stop's earlier stall", but hardly stalls "repeatedly".
2. **Should `undo` say what it took back?** Say `did 3`, then `repeat 2` by mistake, and `undo` at the
   question about the number. That takes back the ride to stop 3, and says only "Taken back." The ride
   is gone unless the writer notices. At the questions about a step's size and kind, `undo` takes back
   just the half-written step.
3. **Are marks for units part of a step's words?** Once `Plank 2"` is retired, `Plank 2'` is refused.
   And `Drop 2"`, typed as a step toward getting fit, drops stop 2.
4. **Should Greek capitals count as the same words?** They're written without accents, so "ΔΙΑΒΑΣΕ" is
   taken once "Διάβασε" is retired. This is worth settling along with the Turkish bug above.
5. **Should an arrow key leave letters in a step?** "Play a gg", Left, "ig" is saved as the hope
   "Play a gg [Dig". Up and Enter is taken as the words "[A".

### What was tried
- The pace: rides and waits on steps and on destinations, against the advice, the next sign and `pace`.
- 300 random journals, each written by up to three of five earlier versions and then by this one. Each
  opened, and kept its log and its weekly totals. No earlier version then damaged it.
- Every character of Unicode 14 inside a word, against the saved words and the cardboard.
- A terminal and a live pipe: half a line, Ctrl-D, an interrupt, a hangup, a stop and resume, and two
  idle minutes. The journal's folder removed, or swapped for a copy, during a visit.
- A new home folder, linked folders, odd values of HOME, XDG_DATA_HOME and `--journal`, wrong options,
  and 18 values of TZ. An unknown zone, and a `right/` one, are refused with exit 1.
