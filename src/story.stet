// Retells the weeks so far. Every report is told once, and silence gets no verdict.
import time { Date }
import ./journal { Entry, Journal }
import ./page { Page, date_in_words, one_of }
import ./tally { Tally }
import ./weeks { Week }

const weekdays: [Str; 7] = [
  "Monday", "Tuesday", "Wednesday", "Thursday", "Friday", "Saturday", "Sunday",
]

pub fn tell(book: Journal, today: Date, edit said: Page) {
  chapters = weeks.of(book.log)
  first = chapters.first() else return said.say("There's no story yet. It starts with a sign.")
  said.say("THE ROAD SO FAR")

  var previous = first.monday
  for week in chapters {
    tell_silence(previous, min(week.monday, today.monday()), edit said)
    number = time.days_between(first.monday, week.monday) / 7 + 1
    said.say(
      "Week {number}, from {date_in_words(week.monday)}: {Tally.of(week.entries).in_words()}"
    )
    said.say(chapter(book, week, week.quiet_days(first.entries[0].date, today)))
    previous = week.monday
  }

  tell_silence(previous, today.monday(), edit said)
  said.say("In all: {Tally.of(book.log).in_words()}. {ending(book)}")
}

// Mentions the whole weeks that lie between two Mondays' weeks.
fn tell_silence(earlier: Date, later: Date, edit said: Page) {
  between = time.days_between(earlier, later) / 7 - 1
  if between > 0 {
    said.say("{between.with_noun("quiet week", "quiet weeks")} went by, and the road kept.")
  }
}

fn chapter(book: Journal, week: Week, quiet_days: Int) -> Text {
  var sentences = List<Text>(), last_told: Date? = none
  for at, entry in week.entries {
    if entry.is_early_ride() or is_routine(week.entries, at) { continue }
    opening = if last_told == entry.date {
      one_of(["Then", "After that", "Next"], at)
    } else {
      "On {weekdays[time.days_between(week.monday, entry.date)]}"
    }

    sentences.push("{opening} {what_happened(book, entry)}.")
    last_told = entry.date
  }

  for (_, rides) in week.early_rides_by_stop() {
    place = rides[rides.size - 1].step.quoted()
    sentences.push("The regular run to {place} gave you {rides.size.with_noun("ride", "rides")}.")
  }

  if quiet_days > 0 {
    days = quiet_days.with_noun("quiet day", "quiet days")
    sentences.push("The week also had {days} {one_of(scenery, week.monday.day_of_year())}.")
  }

  sentences.join(" ")
}

const scenery: List<Text> = [
  "of wind in the grass",
  "of clouds going over",
  "of long shadows and birdsong",
  "of rain on a bus shelter",
  "of hills in the distance",
]

// Writing the next step after a ride isn't news, since its own report will name it.
fn is_routine(entries: [Entry], at: Size) -> Bool {
  entries[at].event is :nearer and at > 0 and entries[at - 1].event is :report(:ride)
}

fn what_happened(book: Journal, entry: Entry) -> Text {
  place = entry.step.quoted()
  is_destination = book.roads.is_destination(entry.stop)
  ways: List<Text> = match entry.event {
    :hope => ["you wrote {place} on a piece of cardboard, and walked out to the road"]
    :nearer => [
      "you turned the cardboard over and wrote {place}",
      "you picked out a nearer town, {place}",
      "the traveler lent you the marker, and you wrote {place}",
    ]
    :detour => ["you found another road, by way of {place}"]
    :reworded => ["you gave an old sign new words, {place}"]
    :marked(rides) => ["you marked {place} for {rides.with_noun("ride", "rides")}"]
    :dropped if is_destination => ["you let {place} go, and the pack was lighter for it"]
    :dropped => ["you folded up the sign for {place}"]
    :reopened => ["you unfolded the sign for {place} again"]
    :report(:ride) if is_destination => ["you climbed down and looked around: this was {place}"]
    :report(:ride) => ["{one_of(drivers, entry.stop)} {one_of(lifts, entry.stop)} {place}"]
    :report(:stretch) => [
      "you walked part of the way to {place}",
      "you put some road behind you, heading for {place}",
    ]
    :report(:wait) => [
      "you held up {place} and watched the cars go by",
      "you waited with {place}, and shared a thermos with the traveler",
      "the traffic toward {place} was all going the other way",
    ]
  }

  one_of(ways, entry.stop + entry.date.day)
}

const drivers: List<Text> = [
  "a milk truck",
  "a nurse coming off shift",
  "a van full of tubas",
  "a farmer with a wet dog",
  "two sisters in a camper",
  "a beekeeper",
  "an empty school bus",
]

const lifts: List<Text> = ["took you to", "dropped you at", "drove you all the way to"]

fn ending(book: Journal) -> Text {
  held = book.sign else return "The road goes on."
  "The sign now reads {book.step(held.stop).quoted()}."
}
