# Notes

## Rules that must always hold
1. The step on my sign leads toward a destination that I still want.
2. The step on my sign has no unfinished step before it.
3. Words that got two waits on a stop, with no ride to it in between, never go on my sign again, in
   any capitals.
4. My road story counts exactly the steps that I reported. It tells every ride exactly once, in its own
   week.
5. A day when I said nothing is never counted or described as a failure.
6. Once the journal has confirmed a step or a report, it's saved.
7. While the same stop stays on my sign in the same words, nothing but my own answer uses up the
   day's question.
8. I can never give a "no" or a "some" to words on the day that they went up, or twice to one sign in
   a day.
9. The cardboard shows every character of my words, in order, in rows of at most 40 columns.
10. A marked stop never has more rides than it's marked for, and is reached exactly when it has that
    many.
11. A stop that I reached stays reached, unless I `undo` in that visit.
12. Reopening opens no stop but the one that I named.
13. Reopening never adds or removes a ride, a stretch on foot or a wait.
14. The turn never goes to a step while another that could have it has gone longer without a report.
15. A "no" to a destination never makes the journal aim farther.

## Other rules
An *early ride* is one that leaves its stop unfinished.

### The sign
- The sign stays up until it gets a ride or a "no", another stop is picked or reopened, or it's no
  longer next on a wanted road.
- A sign is due on any local date but its own, even an earlier one, so that a wrong clock doesn't hold
  the journal up. So a date that the clock leaves and comes back to can count as a new day. The sign is
  dated anew when it gets another stop, different words, a "some" or an early ride, even by `did`.
  Picking its own stop, marking that or rewording it in the same words keeps its date. It's then asked
  about again if it's due, unless Enter was pressed at that day's question in this visit.
- After an early ride on the sign, the turn goes to another stop that isn't a destination: the one whose
  last report is oldest, by the order of the reports and not their dates. One with no report comes
  first, and the pace chooses among several of those. If none can be offered, the sign stays up.
- On the cardboard, a word that's wider than 40 columns in capitals starts a new row and is cut, with
  as much on each row as fits and no hyphen. Later words may share its last row. A cut never falls
  within what a reader sees as one character, unless that alone is wider than a row (rule 9).

### Reports and the pace
- A report is dated the day it's made, and is logged against the step as it then reads. So a "no" after
  a long absence is one wait. A stretch on foot is neither a ride nor a wait. `did` works at any time,
  even several times in a day.
- The pace chooses a sign by how often each size and kind got a ride in the last 30 reports on steps,
  early rides included. A tie goes to the newest stop. A destination's reports aren't among them, since
  the writer never gives it a size.
- After a ride, the aim is a size farther, unless that size keeps getting waits. After a "no" to a
  step, it's nearer than that step, if any size is, even if that's farther than the aim before.
- While the last report is a "no" to a destination, the aim is whichever is nearer: the one that the
  reports on steps alone give, or the writer's stride (an hour if there's none, and at most a day).

### Words
- A step has changed only when its words have, and not with a new size, a new kind or a finished nearer
  stop. Other numbers are other words, so "Run 1.5k" isn't "Run 15k". But "1,000" is "1000", and "1-5"
  is "1, 5". Symbols, and the marks `#`, `%`, `&` and `@`, count as words. A point after a letter's
  accent or vowel sign directly follows that letter.
- Commands and answers are compared as a step's words are, so "QUİT" is `quit`. A line that's only a
  command, or only yes or no, is never taken as the words of a step.
- A wait counts against its words, on any stop. Only a later ride to its own stop forgets it, so that a
  daily habit can keep its words.
- Retired words are refused for a step. They can name a new hope, which stays off the sign. A stop that
  has them stays on the map, and the traveler asks for a way toward it after a ride that leads there, or
  when there's nothing else to offer.

### The map
- Stops that lead to the same stop can be done in any order.
- Reaching or dropping a stop, or any ride to it, closes the unfinished stops before it. They aren't
  counted as rides.
- `road` on a destination adds a stop toward it, and doesn't drop it.
- `repeat` takes a stop's rides in all, as a bare number, from those that it has had (at least 1) to
  999. Marking it for those that it has had reaches it, with no new ride. A destination can't be marked.
- A marking stays with its stop through `reword` and `reopen`, and a new stop from `road` takes one
  ride. While it's for more than 1, the sign says which ride is next, and the map counts the rides, even
  once the stop is closed.
- A refused `reopen` asks the question again. If the stop leads to a closed one (rule 1), the traveler
  names the stop to reopen first, or the reached one that keeps it closed.
- A stop whose words are retired is reopened off the sign (rule 3), so that it can be reworded. A sign on
  the stop that it leads to comes down (rule 2), and any other stays.

### Undo
- `undo` takes back the last change, up to 20 times within one visit, and brings back the question that
  was open then. A sign that the journal chose isn't a change of its own. Once a visit has ended, its
  reports can't be corrected, even if their date is wrong.
- Two kinds of question are undone first. At a step's size or kind, `undo` goes back to its words. At
  the first question after the writer's own command, it goes on as Enter does, even if an earlier `undo`
  brought that question back. A command that's refused brings up no question.

### The story
- Weeks begin on Monday. A quiet day is one with no entry, between the first entry and yesterday. The
  story counts them in each week that has an entry. Other weeks are told as quiet weeks, once they're
  over.
- Each entry is told on its own day, even a rewording in the same words or a drop that was later
  reopened, with two exceptions. A nearer stop that's the next entry in its week after a ride is left
  out. Early rides are told as "the regular run", in one sentence for each stop and week, in map order,
  in the words of the one with the latest date.

### The file
- Retired words are worked out from the log whenever the journal is read. A saved sign on such words
  comes down, and the rest of the journal is kept.
- One conversation can be open on a journal at a time. A second exits with 1, as does a journal that
  can't be read or saved, or that something else has changed. If the file is just gone, it's saved
  again. A wrong option exits with 2.
