// One visit's conversation with the fellow traveler. It takes lines and dates, and uses no ports.
import time { Date }
import ./journal { Journal }
import ./pace
import ./page { Page }
import ./reply
import ./roads { StopId }
import ./step { Distance, Kind, Step, tidy }

// Why the writer is being asked to write a step.
type Purpose = hope | nearer(StopId)

type Question = nothing | words(Purpose) | distance(Purpose, Text) | kind(Purpose, Text, Distance)

pub type Talk {
  pub readonly book: Journal,
  today: Date,
  question: Question = :nothing,
  said: Page = Page.new(),
}

pub fn Talk.begin(take book: Journal, today: Date) -> Talk {
  var talk = Talk { book, today }
  talk.greet()
  if talk.book.sign is none { talk.move_on() } else { talk.show_sign() }
  talk.ask()
  talk
}

pub fn Talk.hear(edit self, typed: Str, today: Date) {
  @today = today
  @answer(tidy(typed))
  @ask()
}

// Leaves the writer with a sign, if there's one to be had.
pub fn Talk.end(edit self) {
  if @question is :distance(_, words) | :kind(_, words, _) {
    @said.say("\"{words}\" was only half written, so it isn't on the map.")
  }

  @settle()
  @said.say("See you down the road.")
}

// Returns what has been said since the last call.
pub fn Talk.take_page(edit self) -> Page { replace(edit @said, Page.new()) }

fn Talk.greet(edit self) {
  @said.say("ANYWHERE DOWN THE ROAD, {page.date_in_words(@today)}")
  if @book.log.is_empty() {
    @said.say(
      "A fellow traveler sets down a pack beside you, and hands you a marker and a piece of "
        + "cardboard."
    )
  }
}

fn Talk.ask(edit self) {
  match @question {
    :nothing => {}
    :words(:hope) => @said.say("Where do you hope to get to? It can be as far off as you like.")
    :words(:nearer(id)) =>
      @said.say("What's a stop on the way to {@quoted(id)}? Write one, or press Enter to leave it.")
    :distance(_, _) => @menu("How long would that take?", Distance.all.map(each => each.label))
    :kind(_, _, _) => @menu(
      "What kind of step is it? Press Enter if it's none of these.",
      Kind.all.map(each => each.label),
    )
  }
}

fn Talk.menu(edit self, question: Str, choices: [Str]) {
  var rows: List<Text> = [question]
  for position, choice in choices { rows.push("  {position + 1}  {choice}") }
  @said.list(rows)
}

fn Talk.answer(edit self, line: Str) {
  match @question {
    :nothing => {}
    :words(purpose) => @answer_words(purpose, line)
    :distance(purpose, words) => {
      if reply.is_pass(line) {
        @said.say("We'll leave that one unwritten.")
        return @settle()
      }

      distance = reply.distance_of(line) else return @said.say("Give me a number, or say skip.")
      @question = :kind(purpose, words, distance)
    }
    :kind(purpose, words, distance) => {
      kind = reply.kind_of(line)
      if kind is none and not reply.is_pass(line) {
        return @said.say("Give me one of the numbers.")
      }

      @write(purpose, Step { words, distance, kind })
    }
  }
}

fn Talk.answer_words(edit self, purpose: Purpose, line: Str) {
  // A bare yes or no is a reply to the question, and not the words of a step.
  if reply.is_pass(line) or reply.outcome_of(line) is some(:stall) { return @settle() }
  if reply.outcome_of(line) is not none { return @said.say("Put it in a few words for the sign.") }

  if purpose is :hope {
    return @write(purpose, Step { words: line, distance: :longer })
  }

  @question = :distance(purpose, line)
}

fn Talk.write(edit self, purpose: Purpose, written: Step) {
  match purpose {
    :hope => {
      id = @book.add_hope(written, @today)
      @said.say("That's on the map, and it's a long way. Drivers stop more for a nearer town.")
      @question = :words(:nearer(id))
    }
    :nearer(toward) => {
      id = @book.add_nearer(toward, written, @today)
      @said.say("That's on the map as stop {id + 1}.")
      @move_on()
    }
  }
}

// Puts up a sign if there's none, and asks for whatever it would take if there's nothing to offer.
fn Talk.move_on(edit self) {
  @settle()
  if @book.sign is none { @question = :words(:hope) }
}

// Drops the question, and puts up a sign if there's none.
fn Talk.settle(edit self) {
  @question = :nothing
  if @book.sign is none and pace.choose(@book) is some(id) {
    @book.hold(id, @today)
    @show_sign()
  }
}

fn Talk.show_sign(edit self) {
  held = @book.sign else return @said.say("There's no sign up.")
  offered = @book.step(held.stop)
  @said.say("Your sign for tomorrow:")
  @said.cardboard(offered.words)

  destination = @book.roads.destination_of(held.stop)
  @said.say(
    if destination == held.stop {
      "That's the destination itself."
    } else {
      "That's {offered.effort()}, on the way to {@quoted(destination)}."
    }
  )
}

fn Talk.quoted(self, id: StopId) -> Text { @book.step(id).quoted() }
