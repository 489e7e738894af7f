# Notes

## Open questions about the spec
- Is the iota below a letter in old Greek, as in "ᾠδή", one of the marks to ignore? The cardboard
  spells it out as Ι, so ignoring it would let a retired cardboard go back up (rule 3). It counts as
  the letter ι for now, so "ᾠδή" is "ΩΙΔΗ", and isn't "ΩΔΗ".

## Rules that must always hold
1. The step on my sign leads toward a destination that I still want.
2. The step on my sign has no unfinished step before it.
3. Words that got two waits on a stop, with no ride to it in between, never go on my sign again, in
   any capitals.
4. My road story counts exactly the steps that I reported. It tells every ride exactly once, in its own
   week.
5. A day when I said nothing is never counted or described as a failure.
6. Once the journal has confirmed a step or a report, it's saved.
7. While the same stop stays on my sign in the same words, nothing but my own answer uses up the
   day's question.
8. I can never give a "no" or a "some" to words on the day that they went up, or twice to one sign in
   a day.
9. The cardboard shows every character of my words, in order, in rows of at most 40 columns.
10. A marked stop never has more rides than it's marked for, and is reached exactly when it has that
    many.
11. A stop that I reached stays reached, unless I `undo` in that visit.
12. Reopening opens no stop but the one that I named.
13. Reopening never adds or removes a ride, a stretch on foot or a wait.
14. The turn never goes to a step while another that could have it has gone longer without a report.
15. A "no" to a destination never makes the journal aim farther.

## Other rules
- A step that "stalls repeatedly" is one that has stalled twice, with no ride to it in between.
- A step has changed only when its words have. A new size, a finished nearer stop, or other capitals
  and punctuation don't make it a new step. Other numbers do, so "Run 1.5k" isn't "Run 15k". But
  "1,000" is "1000", and "1-5" is "1, 5". Symbols, and the marks `#`, `%`, `&` and `@`, count as words.
- Commands and answers are compared as a step's words are, so "QUİT" is `quit`.
- A point after a letter's accent or vowel sign counts as directly following that letter.
- Part of the way is counted apart from rides, and is never a stall.
- A report can't be corrected once its visit has ended, even if its date is wrong.
- Days follow the local calendar, and weeks begin on Monday.
- A sign is due on any date but its own, even an earlier one, so that a wrong clock doesn't hold the
  journal up. So a date that the clock leaves and comes back to can count as a new day.
- `did` works at any time.
- `pick` on the sign's own stop shows the sign and changes nothing.
- `reword` of the sign's stop keeps the sign's date if the words are the same, even with a new size or
  kind. It's still saved and told in the story, and a later answer is logged against the step as it
  now reads.
- After either, a sign that's due is asked about again, unless Enter was pressed at that day's
  question in this visit.
- Rewording the sign to different words, or picking another stop, writes the sign anew. So it isn't
  asked about until the next day.
- On the cardboard, a word that's wider than 40 columns in capitals starts a new row and is cut, with
  as much on each row as fits and no hyphen. Later words may share its last row. No other text is cut.
- A cut never falls within what a reader sees as one character, unless that alone is wider than a row,
  as a chain of 41 joined Devanagari consonants is. Rule 9 then comes first.
- A "no" after a long absence is one stall, and every report is dated the day it's made.
- A quiet day is one with no entry, between the first entry and yesterday. The story counts them in
  each week that has an entry. Other weeks are told as quiet weeks, once they're over.
- A stall counts against the words, on any stop. A ride forgets that stop's earlier stall, and never
  a later one, so a daily habit can keep its words. Reaching a stop by marking it forgets nothing.
- Retired words are worked out from the log whenever the journal is read. A saved sign on such words
  comes down, and the rest of the journal is kept.
- Retired words are refused for a new step. They can name a new hope, which stays off the sign.
- A stop whose words are retired stays on the map. The traveler asks for a way toward it after a ride
  that leads there, or when there's nothing else to offer.
- Stops that lead to the same stop can be done in any order. Use `nearer` to put one before another.
- Reaching or dropping a stop, or any ride to it, closes the unfinished stops before it. They aren't
  counted as rides.
- `road` on a destination adds a stop toward it, and doesn't drop it.
- The sign stays up until it gets a ride or a "no", another is picked, or it's no longer next on a
  wanted road. Writing a step on another road doesn't replace it.
- A stop takes one ride unless `repeat` marks it for more. The number is its rides in all, from those
  that it has had (at least 1) to 999. As in a menu, "5." or "5 rides" is asked for again.
- A destination can't be marked.
- `undo` of a marking asks for the number again, as `undo` of a rewording asks for the words.
- Marking a stop for the rides that it has had reaches it, with no new ride. Any other marking leaves
  the sign and the day's question as rewording in the same words does.
- Each yes or `did` is one ride, even several in a day, and counts toward the pace.
- A ride that leaves the sign's stop unfinished is the day's answer, even by `did`. The turn then
  goes to one of the other stops that aren't destinations. If none can be offered, this one stays up,
  dated today.
- The turn goes to the step whose last report is oldest, by the order of the reports and not their
  dates. One with no report comes first, and the pace chooses among several of those. Rewording or
  reopening a stop doesn't change its place.
- Rewording keeps a stop's number of rides and those it has had. A new stop from `road` takes one.
- While a stop is marked for more than 1, its sign says which ride is next, and the map counts its
  rides, even once it's closed.
- Each marking is told in the story. Rides that left their stop unfinished are told in one sentence
  for each stop and week, in map order, in the words of the one with the latest date. That stays so
  if a marking later reaches the stop.
- The story leaves out a nearer stop that's the next entry in its week after a ride, even a ride that
  left its stop unfinished.
- `reopen` makes a stop that's dropped or no longer needed unfinished again, with its number, place,
  step, marking and rides. No other stop changes, not even one that `road` put in its place.
- A reopened stop goes on the sign, dated today, as a picked one does. An unfinished or reached stop
  isn't reopened, and the question is asked again.
- Nor is a stop that leads to a closed one (rule 1). The traveler names the stop to reopen first, or
  the reached one that keeps it closed.
- A stop whose words are retired is reopened, so that it can be reworded, but stays off the sign
  (rule 3). A sign on the stop that it leads to comes down (rule 2), and any other stays as it is.
- Reopening forgets no stall, and doesn't alter the pace.
- Each reopening is told in the story, and the earlier drop is still told on its own day.
- The pace chooses a sign from the last 30 reports, by how often each size and kind got a ride. It
  leans a size farther after a ride, unless that size keeps stalling, and nearer after a stall. A tie
  goes to the newest stop.
- Reports on a destination aren't among those 30, since the writer never gives it a size.
- While the last report is a "no" to a destination, the aim is whichever is nearer: the one that the
  reports on steps alone give, or the writer's stride (an hour if there's none, and at most a day).
  The advice, `pace` and the next sign all go by it.
- A line that's only a command, or only yes or no, is never taken as the words of a step.
- `undo` goes back up to 20 changes, within one visit. A sign that the journal chose isn't a change of
  its own.
- At the first question after the writer's own `hope`, `nearer`, `road`, `reword` or `repeat`, `undo`
  only withdraws the question, and goes on as Enter does. That's so even if an earlier `undo` brought
  it back. A command that's refused brings up no question.
- At a step's size or kind, `undo` goes back to the question about its words. At any other question,
  such as the one that follows a "no", it takes back the last change.
- One conversation can be open on a journal at a time. A second exits with 1, as does a journal that
  can't be read or saved. A wrong option exits with 2.
- If something else changes the file during a conversation, the next change isn't saved, and exits
  with 1. If the file is just gone, it's saved again.
