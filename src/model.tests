// Plays months of random visits, and checks the spec's rules against a record of what was typed.
import json
import random
import ./helpers { day }
import ./journal { Journal }
import ./record { Held, Record }
import ./retelling
import ./talk { Talk }

// Few words are used, so that they often repeat.
const word_count = 12

// All that was typed and printed in one visit.
pub data Visit { day: Int, typed: Text = "", printed: Text = "" }

type Player {
  talk: Talk,
  rng: random.Rng,
  record: Record = Record {},
  checked: Record = Record {},         // the record as it was at the last page
  is_own_question: Bool = false,       // the question on the page came from the writer's command
  earlier: List<(Record, Bool)> = [],  // what undo should go back to, with is_own_question
  today: Int = 0,
  passed_on: Int? = none,  // the day when Enter was pressed at the day's question, in this visit
  stays_overnight: Bool = true,
  visit: Visit = Visit { day: 0 },
  visits: List<Visit> = [],  // those that have ended
  page: List<Text> = [],     // the paragraphs that were printed last
}

fn Player.new(seed: u32) -> Player {
  var player = Player { talk: Talk.begin(Journal.new(), day(0)), rng: random.new(seed) }
  player.read_page()
  player
}

fn Player.sees(self, text: Str) -> Bool { @page.any(paragraph => paragraph.contains(text)) }

// The caller has already put in the record what this line should change. That alone is the
// writer's change, and not a sign that the journal goes on to choose.
fn Player.say(edit self, line: Str) {
  if line != "undo" and @record != @checked {
    @earlier = copy (@earlier + [(@checked, @is_own_question)]).last_items(20)
    @is_own_question = false
  }

  if line == "" and @sees("did you get") { @passed_on = @today }
  @visit.typed.add("{line}\n")
  @talk.hear(line, day(@today))
  @read_page()
}

// Types a command that the traveler answers with a question.
fn Player.bring_up(edit self, command: Str) {
  @say(command)
  if not @sees("a destination is reached once") { @is_own_question = true }
}

fn Player.is_between_commands(self) -> Bool {
  @sees("did you get") or @sees("(map, story, help or quit)")
}

// Checks all that has just been printed, and the sign that's up afterward.
fn Player.read_page(edit self) {
  printed = @talk.take_page().lines
  for line in printed { @visit.printed.add("{line}\n") }
  lines = printed.map(line => line.trim().lower_ascii())
  @page = lines.split_where(line => line.is_empty()).map(rows => rows.join(" "))

  @follow_sign()
  for at, paragraph in @page {
    if paragraph.contains("|") { @check_drawing(at) }
  }

  if @sees("did you get") {
    due = @record.due(@today) else panic("a report was asked for, and none is due")
    expect @sees("did you get to \"town {@record.word_of(due)}\"?")
  }

  if @is_between_commands() { @is_own_question = false }
  @checked = @record
}

// The record doesn't say which stop the journal should choose, only which ones it may, and when.
fn Player.follow_sign(edit self) {
  allowed = @record.may_be_suggested()
  if @record.sign is some(held) and not allowed.has(held.number) { @record.sign = none }
  if @record.sign is none and @talk.book.sign is some(chosen) {
    expect @record.may_go_up().has(chosen.stop + 1) and @sees("|")
    (@record.sign, @record.gave_way) = (Held { number: chosen.stop + 1, since: @today }, none)
  }

  expect @record.gave_way is none

  expect @talk.book.sign.map(held => (held.stop + 1, held.written))
    == @record.sign.map(held => (held.number, day(held.since)))
}

// Once the writer has finished with a command, a sign that's due is asked about.
fn Player.check_question(self) {
  expect @sees("did you get") == (@record.due(@today) is not none and @passed_on != @today)
}

// A drawing has a heading before it, and says where the stop leads after it.
fn Player.check_drawing(self, at: Int) {
  held = @record.sign else panic("a sign was drawn, and none should be up")
  expect @page[at].contains("|   town {@record.word_of(held.number)}   |")
  expect (@page[at - 1] == "your sign for tomorrow:") == (held.since == @today)

  destination = @record.destination_of(held.number)
  if destination == held.number {
    expect @page[at + 1] == "that's the destination itself."
  } else {
    place = @record.places[held.number - 1]
    next = if place.takes > 1 { " ride {place.rides + 1} of {place.takes} is next." } else { "" }
    expect @page[at + 1].ends_with("on the way to \"town {@record.word_of(destination)}\".{next}")
  }
}

fn Player.leave(edit self) {
  if @rng.below(2) == 0 {
    @say("quit")
  } else {
    @talk.end(day(@today))
    @read_page()
  }

  @visits.push(@visit)
  expect (@record.sign is none) == @record.may_be_suggested().is_empty()
}

// Starts a visit from what the last one would have saved. The clock is sometimes set back.
fn Player.come_back(edit self) {
  gaps = [0, 0, 1, 1, 1, 1, 1, 2, 6, 20, -3, -20]
  @today += gaps[@rng.below(gaps.size)]
  book = json.decode_saved<Journal>(json.encode(@talk.book))
  expect book == @talk.book

  @talk = Talk.begin(book, day(@today))
  @visit = Visit { day: @today }
  @earlier.clear()
  (@passed_on, @is_own_question) = (none, false)
  @read_page()
  expect @sees("|") == (@record.sign is not none)
  expect @sees("did you get") == (@record.due(@today) is not none)
}

// Answers for the sign, whether or not it's time to. Any other question is left first.
fn Player.answer(edit self) {
  if not @is_between_commands() { @say("") }
  answer = ["yes", "some", "no", "no", ""][@rng.below(5)]
  @record.answer(answer, @today)
  @say(answer)
}

fn Player.undo(edit self) {
  if @is_own_question { return @withdraw() }

  before = @earlier.pop()
  if before is some(was) { (@record, @is_own_question) = was }
  @say("undo")
  expect @sees("taken back") == (before is not none)
}

// At the writer's own question, undo does just what Enter would, after a word to say so.
fn Player.withdraw(edit self) {
  var with_enter = copy self
  with_enter.say("")
  @say("undo")
  expect @page[0] == "scratch that." and @page[1..] == with_enter.page
  expect @talk.book == with_enter.talk.book
}

// Brings up a question, and leaves it open or takes it back.
fn Player.slip(edit self, number: Int) {
  commands = ["nearer", "road", "reword", "repeat"].map(name => "{name} {number}") + ["hope"]
  @bring_up(commands[@rng.below(commands.size)])
  if @rng.below(2) == 0 { @undo() }
}

fn Player.read_story(edit self) {
  @say("story")
  retelling.check(@page, @record, @today)
}

fn Player.write(edit self, command: Str, number: Int) {
  keeps_words = command == "reword" and @rng.below(2) == 0
  word = if keeps_words { @record.word_of(number) } else { @rng.below(word_count) }
  toward = @record.places[number - 1].toward
  @bring_up("{command} {number}")
  words = if @rng.below(2) == 0 { "town {word}" } else { "Town  {word}" }
  if @record.retired.has(word) {
    @say(words)
    expect @sees("try different ones")
    return
  }

  if command == "reword" and toward is none {
    @record.reword(number, word, @today)
    @say(words)
    return @check_question()
  }

  @say(words)
  if @rng.below(10) == 0 {
    return @say(if @rng.below(2) == 0 { "undo" } else { "skip" })
  }

  @say("{1 + @rng.below(4)}")
  if command == "reword" {
    @record.reword(number, word, @today)
  } else if command == "road" and toward is not none {
    @record.drop(number, @today)
    @record.add(word, toward, @today)
  } else {
    @record.add(word, number, @today)
  }

  @say("{1 + @rng.below(5)}")
  @check_question()
}

// Tries a number that's near the stop's rides so far, and sometimes too low.
fn Player.repeat(edit self, number: Int) {
  place = @record.places[number - 1]
  @bring_up("repeat {number}")
  expect @sees("a destination is reached once") == (place.toward is none)
  if place.toward is none { return }

  rides = place.rides - 1 + @rng.below(6)
  if rides < place.rides or rides < 1 {
    @say("{rides}")
    expect @sees("give me a number from {max(place.rides, 1)} to 999")
    return @say("skip")
  }

  @record.mark(number, rides, @today)
  @say("{rides}")
  expect @sees("is behind you") == (rides == place.rides)
  if rides > place.rides { @check_question() }
}

fn Player.did(edit self, number: Int) {
  @record.ride(number, @today)
  @say("did {number}")
  place = @record.places[number - 1]
  expect @sees("that's ride {place.rides} of {place.takes} to \"town {place.word}\".")
    == (place.rides < place.takes)
}

// Tries any stop on the map, but most often one that was closed without being reached.
fn Player.reopen(edit self) {
  var numbers = List.filled_by(@record.places.size, at => at + 1)
  let_go = numbers.filter(on => @record.places[on - 1].is_closed and not @record.is_reached(on))
  if not let_go.is_empty() and @rng.below(4) > 0 { numbers = let_go }
  number = numbers[@rng.below(numbers.size)]

  closed = @record.closed_from(number)
  is_reopened = closed == [number] and not @record.is_reached(number)
  answer = if is_reopened {
    "is back on the map."
  } else if closed.is_empty() {
    "is still ahead."
  } else if @record.is_reached(number) {
    "is already behind you."
  } else if closed.first_where(on => @record.is_reached(on)) is some(reached) {
    "is on the way to \"town {@record.word_of(reached)}\", which you've reached, so it stays closed."
  } else {
    farthest = closed[closed.size - 1]
    "is on the way to \"town {@record.word_of(farthest)}\". say reopen {farthest} first."
  }

  if is_reopened { @record.reopen(number, @today) }
  @say("reopen {number}")
  expect @page[0] == "\"town {@record.word_of(number)}\" {answer}"
  if is_reopened { @check_question() }
  @read_map()
}

fn Player.read_map(edit self) {
  @say("map")
  rows = @page[1].split('[').list()
  for at, place in @record.places {
    row = rows.first_where(line => line.contains("] {at + 1}. ")) else panic("a stop is missing")
    expect row.starts_with("x]") == (place.rides == place.takes)
    expect (row.starts_with(" ]") or row.starts_with(">]")) == not place.is_closed
    expect row.trim().ends_with("{place.rides} of {place.takes} rides)") == (place.takes > 1)
  }
}

fn Player.take_turn(edit self) {
  if not @record.places.is_empty() and @rng.below(10) == 0 { return @reopen() }

  wanted = @record.wanted()
  if wanted.is_empty() or @rng.below(20) == 0 {
    word = @rng.below(word_count)
    @bring_up("hope")
    @record.add(word, none, @today)
    return @say("town {word}")
  }

  // Writers often talk about the stop on the sign.
  number = if @record.sign is some(held) and @rng.below(3) == 0 {
    held.number
  } else {
    wanted[@rng.below(wanted.size)]
  }

  match @rng.below(28) {
    0..=3 => @write("nearer", number)
    4 => @write("road", number)
    5 => @write("reword", number)
    6 => {
      @record.pick(number, @today)
      @say("pick {number}")
      if @record.sign?.number == number {
        expect @sees("|")
        @check_question()
      }
    }
    7 | 15 => @did(number)
    8 => {
      @record.drop(number, @today)
      @say("drop {number}")
    }
    9 | 10 => @answer()
    11 | 12 => for _ in 0..=@rng.below(3) { @undo() }
    13 => if @stays_overnight { @today += 1 }
    14 => @read_story()
    16..=18 => @repeat(number)
    19 => @read_map()
    20 => @slip(number)
    else => {
      @leave()
      @come_back()
      if @rng.below(4) > 0 { @answer() }
    }
  }
}

// Returns checked visits that each lie within a day, for main.tests to play again.
pub fn random_visits(seed: u32, turns: Int) -> List<Visit> {
  var player = Player(seed)
  player.stays_overnight = false
  for _ in 0..turns { player.take_turn() }
  player.read_story()
  player.leave()
  player.visits
}

test "random visits keep the spec's rules" (seed: u32) {
  var player = Player(seed)
  for _ in 0..140 { player.take_turn() }
  player.read_story()
}

test "undo goes back 20 changes, and no more" {
  var player = Player(1)
  for word in 0..25 {
    player.bring_up("hope")
    player.record.add(word, none, 0)
    player.say("town {word}")
  }

  // Each change that's taken back brings back its question, and the next undo withdraws that.
  for _ in 0..50 { player.undo() }
  expect player.talk.book.roads.stops.size == 5
}
