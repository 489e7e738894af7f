// One visit's conversation with the fellow traveler. It takes lines and dates, and uses no ports.
part commands

import time { Date }
import ./journal { Entry, Journal, Outcome, Sign, asks_nothing_new, keeps_the_question, report_of }
import ./pace { Pace }
import ./page { Page }
import ./reply { Action, Verb }
import ./roads { RideCount, StopId, keeps_the_past, most_rides, reopens_only }
import ./step { Distance, Kind, Step }
import ./story
import ./turns
import ./views
import ./waits { waited_twice }
import ./words { tidy }

// Who brought a question up: the writer, by a command, or the traveler.
type Opener = writer | traveler

// Why the writer is being asked to write a step. The traveler never brings up the last two.
type Purpose = hope(Opener) | nearer(StopId, Opener) | detour(StopId) | reword(StopId)

type Question =
  | nothing
  | moved  // about the sign that's due
  | words(Purpose)
  | distance(Purpose, Text)
  | kind(Purpose, Text, Distance)
  | rides(StopId)

pub type Talk {
  pub readonly book: Journal,
  pub readonly is_over: Bool = false,
  today: Date,
  question: Question = :nothing,
  passed_on: Date? = none,                        // the day when the writer chose not to report
  earlier: Deque<(Journal, Question)> = Deque(),  // what undo goes back to, oldest first
  said: Page = Page.new(),
}
  // The methods that are left out here have claims of their own, or else are undo.
  claim every method except [hear, obey, undo, act, reopen] {
    keeps_the_past(old @book.roads.stops, @book.roads.stops)
  }

  claim every method except [hear, obey, undo, act, answer, answer_moved, report] {
    same_reports(old @book, @book)
  }

  claim every method except [hear, obey, undo, act, answer, answer_moved, report, ride_on] {
    keeps_the_question(old @book, @book)
  }

  claim every method except [hear, obey, undo, end] {
    @today == old @today and asks_nothing_new(old @book, @book, @today)
  }

pub fn Talk.begin(take book: Journal, today: Date) -> Talk {
  // Coming back writes nothing down, however long the writer was away.
  claim result.book.log == old book.log and result.book.roads == old book.roads
  claim keeps_the_question(old book, result.book) and asks_nothing_new(old book, result.book, today)

  var talk = Talk { book, today }
  talk.greet()
  if talk.book.sign is not none { talk.show_sign() }
  talk.move_on()
  talk.ask()
  talk
}

pub fn Talk.hear(edit self, typed: Str, today: Date) {
  spec said = tidy(typed)
  spec meant = reply.command_of(said)

  // Only undo and reopen touch a closed stop.
  claim meant is some(:general(:undo) | :on_stop(:reopen, _))
    or keeps_the_past(old @book.roads.stops, @book.roads.stops)

  // So a stop that's been reached stays reached.
  claim every id, was in old @book.roads.stops {
    meant == :general(:undo) or was.status is not :reached or @book.roads.stops[id] == was
  }

  // Reopening opens no stop but the one that's named, and makes no report.
  claim if meant is some(:on_stop(:reopen, number)) {
    takes_up(old @stop_meant(number), today, old @book, @book) and same_reports(old @book, @book)
  }

  // At the writer's own question, undo takes nothing off the map or out of the log.
  claim if meant == :general(:undo) and (old @question).is_the_writers_own() {
    @book.log == old @book.log and only_fills_the_sign(old @book, @book)
  }

  // No line but "did", or a yes, some or no, makes a report.
  claim if reply.outcome_of(said) is none
      and meant is not some(:general(:undo) | :on_stop(:did, _)) {
    same_reports(old @book, @book)
  }

  // An answer to the day's question is written down once, just as it was given.
  claim if old @question is :moved and meant is none {
    takes_down(reply.outcome_of(said), today, old @book, @book)
  }

  // While the sign stays as it is, no line but an answer or undo changes whether it's due. Saying
  // "did" of the sign's own stop is an answer.
  claim if reply.outcome_of(said) is none and meant != :general(:undo) {
    keeps_the_question(old @book, @book)
      or (meant is some(:on_stop(:did, _)) and rides_the_sign(old @book, @book))
  }

  // No line but undo makes a sign due, whether its words went up today or it's had its answer.
  claim meant == :general(:undo) or asks_nothing_new(old @book, @book, today)

  @today = today
  line = tidy(typed)
  command = reply.command_of(line)
  book = @book
  question = @question
  match command {
    some(:general(verb)) => @obey(verb)
    some(:on_stop(action, number)) => @act(action, number)
    none => @answer(line)
  }

  // A sign that the journal put up by itself isn't the writer's change, so undo goes past it.
  is_change = match command {
    some(:general(:undo)) => false
    some(:on_stop(:pick, _)) => @book != book
    else => @book.log.size != book.log.size
  }

  if is_change { @remember(book, question) }

  // The date may have changed since the question was first asked.
  if @question is :moved and @book.due(today) is none { @question = :nothing }
  @ask()
}

// Leaves the writer with a sign, if there's one to be had.
pub fn Talk.end(edit self, today: Date) {
  // Leaving writes nothing down, even with the day's question unanswered.
  claim @book.log == old @book.log and @book.roads == old @book.roads
  claim asks_nothing_new(old @book, @book, today)

  @today = today
  if @question is :distance(_, words) | :kind(_, words, _) {
    @said.say("\"{words}\" was only half written, so it isn't on the map.")
  }

  @settle()
  @said.say("See you down the road.")
  (@question, @is_over) = (:nothing, true)
}

// Returns what has been said since the last call.
pub fn Talk.take_page(edit self) -> Page { replace(edit @said, Page.new()) }

fn Talk.greet(edit self) {
  @said.say("ANYWHERE DOWN THE ROAD, {page.date_in_words(@today)}")
  if @book.log.is_empty() {
    @said.say(
      "A fellow traveler sets down a pack beside you, and hands you a marker and a piece of "
        + "cardboard. You can say help or quit at any time."
    )
  }

  if @book.log.last() is some(last) and time.days_between(last.date, @today) > 2 {
    @said.say("Good to see you again. The road has kept, and there's nothing to make up.")
  }
}

fn Talk.ask(edit self) {
  match @question {
    :nothing => if not @is_over {
      if @book.sign is none { @show_sign() }
      @said.say("(map, story, help or quit)")
    }
    :moved => {
      id = @book.due(@today) else panic("the day's question is about a sign that's due")
      @said.say(
        "Did you get to {@quoted(id)}? Say yes, some if you moved part of the way, or no. Press "
          + "Enter if you'd rather not say."
      )
    }
    :words(:hope(_)) => @said.say("Where do you hope to get to? It can be as far off as you like.")
    :words(:nearer(id, _)) => {
      @said.say("What's a stop on the way to {@quoted(id)}? {@advice()}")
      @said.say(
        if @book.roads.is_destination(id) {
          "(Write it, or say did if you've arrived. Enter leaves it.)"
        } else {
          "(Write it, or say road for another road, reword or did. Enter leaves it.)"
        }
      )
    }
    :words(:detour(id)) => @said.say("What could you do in place of {@quoted(id)}? {@advice()}")
    :words(:reword(id)) => @said.say("What should {@quoted(id)} say now?")
    :distance(_, _) => @menu("How long would that take?", Distance.all.map(each => each.label))
    :kind(_, _, _) => @menu(
      "What kind of step is it? Press Enter if it's none of these.",
      Kind.all.map(each => each.label),
    )
    :rides(id) => @said.say("How many rides should {@quoted(id)} take in all? Enter leaves it.")
  }
}

fn Talk.advice(self) -> Text {
  learned = Pace.of(@book)
  size = "Look for one that takes {learned.aim().label}"
  kind = learned.best_kind() else return "{size}."
  "{size}. Lately, {kind.label} gets you rides."
}

fn Talk.menu(edit self, question: Str, choices: [Str]) {
  var rows: List<Text> = [question]
  for position, choice in choices { rows.push("  {position + 1}  {choice}") }
  @said.list(rows)
}

fn Talk.answer(edit self, line: Str) {
  claim if old @question is :nothing | :moved {
    takes_down(reply.outcome_of(line), old @today, old @book, @book)
  } else {
    same_reports(old @book, @book)
  }

  claim reply.outcome_of(line) is not none or keeps_the_question(old @book, @book)

  match @question {
    :nothing | :moved => @answer_moved(line)
    :words(purpose) => @answer_words(purpose, line)
    :distance(purpose, words) => {
      if reply.is_pass(line) {
        @said.say("We'll leave that one unwritten.")
        return @settle()
      }

      distance = reply.distance_of(line) else return @said.say("Give me a number, or say skip.")
      @question = :kind(purpose, words, distance)
    }
    :kind(purpose, words, distance) => {
      kind = reply.kind_of(line)
      if kind is none and not reply.is_pass(line) {
        return @said.say("Give me one of the numbers.")
      }

      @write(purpose, Step { words, distance, kind })
    }
    :rides(id) => @answer_rides(id, line)
  }
}

fn Talk.answer_moved(edit self, line: Str) {
  claim takes_down(reply.outcome_of(line), old @today, old @book, @book)
  claim reply.outcome_of(line) is not none or keeps_the_question(old @book, @book)

  if reply.outcome_of(line) is some(outcome) {
    if @book.due(@today) is some(id) { return @report(id, outcome) }
    @said.say("There's nothing to ask about until tomorrow. If you've finished a stop, say did.")
  } else if not reply.is_pass(line) {
    @said.say("I didn't catch that. Say help to see what I understand.")
  } else if @question is :moved {
    @passed_on = @today
    @said.say("Then we'll just watch the road. Nothing is written down, and the sign stays up.")
  }

  @settle()
}

fn Talk.report(edit self, id: StopId, outcome: Outcome) {
  claim @book.log == old @book.log + [report_of(old @book, id, outcome, old @today)]
  claim outcome is not :ride
    or keeps_the_question(old @book, @book)
    or rides_the_sign(old @book, @book)

  @book.report(id, outcome, @today)
  match outcome {
    :ride if @book.roads.is_ahead(id) => @ride_on(id)
    :ride => {
      @cheer(id)
      @aim_farther(id)
    }
    :stretch => {
      @said.say("Part of the way is still road behind you. Keep the same sign up.")
      @show_sign()
      @settle()
    }
    :wait => {
      @said.say(
        if @book.can_offer(id) {
          page.one_of(consolations, @book.log.size)
        } else {
          "That's twice for {@quoted(id)}, so I won't hand you those words again. It's the sign "
            + "that needs changing, and not you."
        }
      )
      @question = :words(:nearer(id, :traveler))
    }
  }
}

const consolations: List<Text> = [
  "Nobody stopped for that one. It may just be too far from here.",
  "Some days the cars all go by. A nearer town often does it.",
  "No ride, then. Turn the cardboard over, there's room on the back.",
]

const cheers: List<Text> = ["That's a ride!", "Hop in!", "Brake lights, and a door swings open!"]

// Follows an early ride. If its stop was on the sign, other steps get a turn.
fn Talk.ride_on(edit self, id: StopId) {
  claim (old @book).sign?.stop == id or only_fills_the_sign(old @book, @book)

  marking =
    @book.roads.stops[id].marking else panic("only a marked stop is still ahead after a ride")
  @said.say("That's ride {marking.rides} of {marking.wanted} to {@quoted(id)}.")
  if @book.sign?.stop == id {
    if turns.next_after(@book, id) is some(other) { @book.hold(other, @today) }
    @show_sign()
  }

  @move_on()
}

fn Talk.cheer(edit self, reached: StopId) {
  if @book.roads.is_destination(reached) {
    @said.say("You've arrived. {@quoted(reached)} was once just marker on cardboard.")
  } else {
    @said.say("{page.one_of(cheers, @book.log.size)} {@quoted(reached)} is behind you.")
  }
}

fn Talk.aim_farther(edit self, reached: StopId) {
  claim only_fills_the_sign(old @book, @book)

  next = @book.roads.stops[reached].toward else return @move_on()
  is_too_far = @book.step(next).distance.is_beyond(Pace.of(@book).aim())
  if @book.roads.is_clear(next) and (is_too_far or not @book.can_offer(next)) {
    @question = :words(:nearer(next, :traveler))
  } else {
    @move_on()
  }
}

fn Talk.answer_words(edit self, purpose: Purpose, line: Str) {
  // A bare yes or no is a reply to the question, and not the words of a step.
  if reply.is_pass(line) or reply.outcome_of(line) is some(:wait) { return @settle() }
  if reply.outcome_of(line) is not none { return @said.say("Put it in a few words for the sign.") }

  if purpose is :hope(_) {
    return @write(purpose, Step { words: line, distance: :longer })
  }

  if @book.is_retired(line) {
    return @said.say("Those words have stood by the road twice already. Try different ones.")
  }

  if purpose is :reword(id) and @book.roads.is_destination(id) {
    return @write(purpose, Step { ..@book.step(id), words: line })
  }

  @question = :distance(purpose, line)
}

fn Talk.write(edit self, purpose: Purpose, written: Step) {
  match purpose {
    :hope(_) => {
      id = @book.add_hope(written, @today)
      @said.say("That's on the map, and it's a long way. Drivers stop more for a nearer town.")
      @question = :words(:nearer(id, :traveler))
    }
    :nearer(toward, _) => {
      id = @book.add_nearer(toward, written, @today)
      @said.say("That's on the map as stop {id + 1}.")
      @move_on()
    }
    :detour(around) => {
      id = @book.add_detour(around, written, @today)
      @said.say("Another road it is. That's on the map as stop {id + 1}.")
      @move_on()
    }
    :reword(id) => {
      // allow(slow-guard): it reads one line of words, once.
      @book.reword(id, written, @today)
      @said.say("Stop {id + 1} now reads {@quoted(id)}.")
      if @book.sign?.stop == id { @show_sign() }
      @move_on()
    }
  }
}

fn Talk.answer_rides(edit self, id: StopId, line: Str) {
  claim @book.sign == old @book.sign or @book.sign?.stop != old @book.sign?.stop

  if reply.is_pass(line) { return @settle() }

  fewest = max(@book.roads.rides_so_far(id), 1)
  if line.to_int() is some(number) and fewest <= number <= most_rides { return @mark(id, number) }
  @said.say("Give me a number from {fewest} to {most_rides}, or say skip.")
}

fn Talk.mark(edit self, id: StopId, wanted: RideCount) {
  @book.mark(id, wanted, @today)
  @said.say("Stop {id + 1} is marked for {wanted.with_noun("ride", "rides")}.")
  if not @book.roads.is_ahead(id) {
    @said.say("{@quoted(id)} is behind you.")
    return @aim_farther(id)
  }

  if @book.sign?.stop == id { @show_sign() }
  @move_on()
}

// Puts up a sign if there's none, and asks for whatever it would take if there's nothing to offer.
fn Talk.move_on(edit self) {
  claim only_fills_the_sign(old @book, @book)

  @settle()
  if @book.sign is not none { return }
  retired = @book.roads.last_clear() else {
    @question = :words(:hope(:traveler))
    return
  }

  @said.say("{@quoted(retired)} is still ahead, but it won't go back on the sign in those words.")
  @question = :words(:nearer(retired, :traveler))
}

// Drops the question, apart from the day's report, and puts up a sign if there's none.
fn Talk.settle(edit self) {
  claim only_fills_the_sign(old @book, @book)

  @question = if @book.due(@today) is none or @passed_on == @today { :nothing } else { :moved }
  if @book.sign is none and pace.choose(@book) is some(id) {
    @book.hold(id, @today)
    @show_sign()
  }
}

fn Talk.show_sign(edit self) {
  held = @book.sign else return @said.say("There's no sign up.")
  offered = @book.step(held.stop)
  @said.say(
    if held.written == @today {
      "Your sign for tomorrow:"
    } else {
      "Your sign from {page.date_in_words(held.written)}:"
    }
  )
  @said.cardboard(offered.words)

  destination = @book.roads.destination_of(held.stop)
  if destination == held.stop { return @said.say("That's the destination itself.") }

  var caption = "That's {offered.effort()}, on the way to {@quoted(destination)}."
  if @book.roads.stops[held.stop].marking_for_several() is some(marking) {
    caption.add(" Ride {marking.rides + 1} of {marking.wanted} is next.")
  }

  @said.say(caption)
}

fn Talk.quoted(self, id: StopId) -> Text { @book.step(id).quoted() }

spec fn same_reports(was: Journal, now: Journal) -> Bool {
  now.log.filter(entry => entry.is_report()) == was.log.filter(entry => entry.is_report())
}

// The map is as it was, and so is the sign if there was one.
spec fn only_fills_the_sign(was: Journal, now: Journal) -> Bool {
  now.roads == was.roads and (was.sign is none or now.sign == was.sign)
}

// The log has gained an early ride to the stop that was on the sign.
spec fn rides_the_sign(was: Journal, now: Journal) -> Bool {
  now.log.size == was.log.size + 1
    and now.log.last() is some(entry)
    and entry.is_early_ride()
    and was.sign?.stop == entry.stop
}

// The log has gained this answer about the sign, or nothing if there's no answer or no sign due.
spec fn takes_down(answer: Outcome?, today: Date, was: Journal, now: Journal) -> Bool {
  if answer is some(outcome) and was.sign is some(held) and held.written != today {
    now.log == was.log + [report_of(was, held.stop, outcome, today)]
  } else {
    now.log == was.log
  }
}

// The stop is reopened if it was let go and leads to no closed stop, and is then on the sign unless
// its words are retired. Otherwise nothing has changed.
spec fn takes_up(named: StopId?, today: Date, was: Journal, now: Journal) -> Bool {
  id = named else return now == was
  stop = was.roads.stops.get(id) else return now == was
  is_cut_off = stop.toward is some(next) and was.roads.stops[next].status is not :ahead
  if is_cut_off or stop.status is :ahead | :reached { return now == was }

  reopens_only(was.roads.stops, now.roads.stops, id)
    and now.log == was.log + [Entry { date: today, event: :reopened, stop: id, step: stop.step }]
    and (waited_twice(now.log, stop.step.key()) or now.sign == Sign { stop: id, written: today })
}
