// Plays months of random visits, and checks the spec's rules against a record of what was typed.
// The record is kept without any of the journal's code.
import random
import ./helpers { day }
import ./journal { Journal }
import ./talk { Talk }

// Stops are numbered from 1, as the writer sees them. Few words are used, so that they often
// repeat.
const word_count = 12

data Place { word: Int, toward: Int?, is_closed: Bool = false, is_reached: Bool = false }

type Record {
  places: List<Place> = [],
  stalls: List<(Int, Int)> = [],  // a stop, and its word at the time
  banned: List<Int> = [],
  rides: Int = 0,
  partways: Int = 0,
}

// The stop itself, and each one from there to its destination.
fn Record.road_from(self, number: Int) -> List<Int> {
  var road: List<Int> = [number], at = number
  while @places[at - 1].toward is some(next) {
    road.push(next)
    at = next
  }

  road
}

fn Record.wanted(self) -> List<Int> {
  var numbers = List<Int>()
  for number in 1..=@places.size {
    if @road_from(number).all(on => not @places[on - 1].is_closed) { numbers.push(number) }
  }

  numbers
}

fn Record.may_be_suggested(self) -> List<Int> {
  wanted = @wanted()
  wanted.filter(number => {
    not @banned.has(@places[number - 1].word)
      and wanted.all(other => other == number or not @road_from(other).has(number))
  })
}

fn Record.ride(edit self, number: Int) {
  @rides += 1
  @places[number - 1].is_closed = true
  @places[number - 1].is_reached = true
}

fn Record.stall(edit self, number: Int) {
  word = @places[number - 1].word
  if @stalls.any(((stop, was)) => was == word and not @places[stop - 1].is_reached) {
    @banned.push(word)
  }

  @stalls.push((number, word))
}

type Player { talk: Talk, record: Record = Record {}, today: Int = 0, rng: random.Rng }

// Types a line, and checks any sign that's up afterward or is drawn in the answer.
fn Player.say(edit self, line: Str) -> Text {
  @talk.hear(line, day(@today))
  answer = @talk.take_page().lines.map(row => row.trim()).join(" ")
  if @talk.book.sign is some(held) {
    expect @record.may_be_suggested().has(held.stop + 1)
    if answer.contains("|") {
      expect answer.contains("|   TOWN {@record.places[held.stop].word}   |")
    }
  } else {
    expect not answer.contains("|")
  }

  answer
}

fn Player.come_back(edit self) {
  @talk.end()
  expect (@talk.book.sign is none) == @record.may_be_suggested().is_empty()

  @today += [1, 1, 1, 2, 20][@rng.below(5)]
  @talk = Talk.begin(@talk.book, day(@today))
  _ = @talk.take_page()
  number = (@talk.book.sign else return).stop + 1
  answer = ["yes", "some", "no", "no", ""][@rng.below(5)]
  if answer == "yes" { @record.ride(number) }
  if answer == "some" { @record.partways += 1 }
  if answer == "no" { @record.stall(number) }
  _ = @say(answer)
}

fn Player.write(edit self, command: Str, number: Int) {
  word = @rng.below(word_count)
  toward = @record.places[number - 1].toward
  _ = @say("{command} {number}")
  words = if @rng.below(2) == 0 { "town {word}" } else { "Town  {word}" }
  if @record.banned.has(word) {
    expect @say(words).contains("Try different ones")
    return
  }

  if command == "reword" and toward is none {
    @record.places[number - 1].word = word
    _ = @say(words)
    return
  }

  _ = @say(words)
  _ = @say("{1 + @rng.below(4)}")
  if command == "reword" {
    @record.places[number - 1].word = word
  } else if command == "road" and toward is not none {
    @record.places[number - 1].is_closed = true
    @record.places.push(Place { word, toward })
  } else {
    @record.places.push(Place { word, toward: number })
  }

  _ = @say("{1 + @rng.below(5)}")
}

fn Player.take_turn(edit self) {
  wanted = @record.wanted()
  if wanted.is_empty() or @rng.below(20) == 0 {
    word = @rng.below(word_count)
    _ = @say("hope")
    @record.places.push(Place { word, toward: none })
    _ = @say("town {word}")
    return
  }

  number = wanted[@rng.below(wanted.size)]
  match @rng.below(14) {
    0..=3 => @write("nearer", number)
    4 => @write("road", number)
    5 => @write("reword", number)
    6 => _ = @say("pick {number}")
    7 => {
      @record.ride(number)
      _ = @say("did {number}")
    }
    8 => {
      @record.places[number - 1].is_closed = true
      _ = @say("drop {number}")
    }
    else => @come_back()
  }
}

// Adds up the numbers that stand before a word, as in "3 rides".
fn number_before(text: Str, noun: Str) -> Int {
  words = text.words().list()
  var total = 0
  for at in 1..words.size {
    if words[at].starts_with(noun) and words[at - 1].to_int() is some(number) { total += number }
  }

  total
}

test "random visits keep the spec's rules" (seed: u32) {
  var player = Player { talk: Talk.begin(Journal.new(), day(0)), rng: random.new(seed) }
  for _ in 0..80 { player.take_turn() }

  (chapters, some(ending)) = player.say("story").cut_text("In all:") else panic("no story")
  record = player.record
  for text in [chapters, ending] {
    expect number_before(text, "ride") == record.rides
    expect number_before(text, "stretch") == record.partways
    expect number_before(text, "wait") == record.stalls.size
  }

  // Each ride is told in a sentence too.
  ride_phrases = ["took you to", "dropped you at", "drove you all the way", "you climbed down"]
  expect ride_phrases.sum(phrase => chapters.count(phrase)) == record.rides
}
