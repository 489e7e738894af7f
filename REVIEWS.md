# Reviews

## 9 January 2027, of a4ee57c
One small bug was found. Nothing that was tried lost data or caused a panic.

### Bug: Turkish words in other capitals count as a new step
NOTES.md says that other capitals don't make a new step. So retired words should be refused in any
capitals (rule 3), and rewording the sign in other capitals should keep the day's question (rule 7).
Both fail for words with `ı` or `İ`.

    printf 'Gig\nKitabı oku\n1\n1\n'        | tmp/main --journal tmp/a --today 2027-01-04
    printf 'no\n\n'                         | tmp/main --journal tmp/a --today 2027-01-05
    printf 'no\nreword\nKITABI OKU\n1\n1\n' | tmp/main --journal tmp/a --today 2027-01-06

- Right: "Those words have stood by the road twice already."
- Seen: the words are taken, and the very cardboard that was just retired, `KITABI OKU`, goes back up.
  "Işığı onar" and "ışığı onar" do the same, as do "İpek ara" and "ipek ara". "Straße" and "STRASSE"
  are rightly the same.

The day's answer is lost in the same way:

    printf 'Gig\nKitabı oku\n1\n1\n'          | tmp/main --journal tmp/b --today 2027-01-04
    printf 'reword\nKİTABI OKU\n1\n1\nsome\n' | tmp/main --journal tmp/b --today 2027-01-05

- Right: the "some" is taken, as it is when "Read it" becomes "READ IT".
- Seen: "There's nothing to ask about until tomorrow."

### For the owner to decide
Each of these was seen, and may be deliberate.
1. **Should a stop be lost for good once the stop that it leads to is reached?** Put "Scales", marked
   for 30 rides, before "Play one song", on the way to "Play a gig". Ride it twice, and report the song.
   `reopen` then refuses "Scales", though the gig is still wanted. Typing it afresh leaves a copy and
   starts the rides over, which is what `reopen` was meant to end. A mistaken `did 1` that's noticed
   the next day closes a whole hope and its steps in the same way. This is NOTES.md's open question.
2. **Should every step get a turn?** Two marked steps can pass the sign back and forth, and shut out the
   rest. Write "Book a venue", "Scales" and "Chords" under one hope, in that order and of one size and
   kind. Mark the last two for 30 rides, `pick` "Chords", and say yes daily. "Book a venue" is first
   offered after 60 days. With three marked steps, 27 days gave them 1, 13 and 13 rides. That follows
   NOTES.md, but README.md's "other steps on your map get a turn in between" suggests more.
3. **Should `reopen #1` be a command?** When every hope is closed, the traveler asks for a new one,
   which is just when a writer would reopen an old one. `reopen #1` is then saved as a hope, and goes
   on the sign.
4. **Should journal.json work as a link into a synced folder?** It's refused with exit 1, and nothing is
   lost, but the message tells the writer to edit package.stet. A link to the whole folder works.

### What was tried
- 1,000 random journals of 40 visits each, with every command that changes the map, `undo`, half-written
  steps and the clock set back. A separate script checked the sign, the retired words and the reached
  stops after each visit, and the story's rides, waits, stretches and reopenings at the end.
- `reopen` with retired words, a marked stop, a closed or reached stop beyond it, no number, `undo`,
  and a journal in the first layout.
- A file cut at every byte, 1,218 edits of single fields, another program's journal.json, links, a file
  replaced or removed during a visit, a second window, a kill, and the program's output as its input.
- Years 0 and 9999, several time zones, CR LF, invalid UTF-8, joined emoji and right-to-left text.
- 20,000 unfinished stops, side by side and in a chain (under a second), and a 20 MB step (6 seconds
  for two visits).
