// One visit's conversation with the fellow traveler. It takes lines and dates, and uses no ports.
part talk/questions, talk/reports, talk/writing, talk/commands, talk/sign, talk/undo, talk/specs

import time { Date }
import ./journal { Entry, Journal, Outcome, Sign, asks_nothing_new, keeps_the_question, report_of }
import ./pace { Pace }
import ./page { Page }
import ./reply { Action, Command, Verb }
import ./roads { RideCount, StopId, keeps_the_past, most_rides, reopens_only }
import ./step { Distance, Kind, Step }
import ./story
import ./turns
import ./views
import ./waits { waited_twice }
import ./words { tidy }

pub type Talk {
  pub readonly book: Journal,
  pub readonly is_over: Bool = false,
  today: Date,
  question: Question = from_traveler(:nothing),
  passed_on: Date? = none,               // the day when the writer chose not to report
  earlier: Deque<Checkpoint> = Deque(),  // what undo goes back to, oldest first
  said: Page = Page.new(),
}
  // The methods that are left out here have claims of their own, or else are undo.
  claim every method except [hear, obey, undo, act, reopen] {
    keeps_the_past(old @book.roads.stops, @book.roads.stops)
  }

  claim every method except [hear, obey, undo, act, answer, answer_moved, report] {
    same_reports(old @book, @book)
  }

  claim every method except [hear, obey, undo, act, answer, answer_moved, report, ride_on] {
    keeps_the_question(old @book, @book)
  }

  claim every method except [hear, obey, undo, end] {
    @today == old @today and asks_nothing_new(old @book, @book, @today)
  }

pub fn Talk.begin(take book: Journal, today: Date) -> Talk {
  // Coming back writes nothing down, however long the writer was away.
  claim result.book.log == old book.log and result.book.roads == old book.roads
  claim keeps_the_question(old book, result.book) and asks_nothing_new(old book, result.book, today)

  var talk = Talk { book, today }
  talk.greet()
  if talk.book.sign is not none { talk.show_sign() }
  talk.return_to_sign_or_ask_for_step()
  talk.ask()
  talk
}

pub fn Talk.hear(edit self, typed: Str, today: Date) {
  spec said = tidy(typed)
  spec meant = reply.command_of(said)

  // Only undo and reopen touch a closed stop.
  claim meant is some(:general(:undo) | :on_stop(:reopen, _))
    or keeps_the_past(old @book.roads.stops, @book.roads.stops)

  // So a stop that's been reached stays reached.
  claim every id, was in old @book.roads.stops {
    meant == :general(:undo) or was.status is not :reached or @book.roads.stops[id] == was
  }

  // Reopening opens no stop but the one that's named, and makes no report.
  claim if meant is some(:on_stop(:reopen, number)) {
    takes_up(old @stop_meant(number), today, old @book, @book) and same_reports(old @book, @book)
  }

  // At the writer's own question, undo takes nothing off the map or out of the log.
  claim if meant == :general(:undo) and (old @question).is_the_writers_own() {
    @book.log == old @book.log and only_fills_the_sign(old @book, @book)
  }

  // No line but "did", or a yes, some or no, makes a report.
  claim if reply.outcome_of(said) is none
      and meant is not some(:general(:undo) | :on_stop(:did, _)) {
    same_reports(old @book, @book)
  }

  // An answer to the day's question is written down once, just as it was given.
  claim if old @question.topic is :moved and meant is none {
    takes_down(reply.outcome_of(said), today, old @book, @book)
  }

  // While the sign stays as it is, no line but an answer or undo changes whether it's due. Saying
  // "did" of the sign's own stop is an answer.
  claim if reply.outcome_of(said) is none and meant != :general(:undo) {
    keeps_the_question(old @book, @book)
      or (meant is some(:on_stop(:did, _)) and rides_the_sign(old @book, @book))
  }

  // No line but undo makes a sign due, whether its words went up today or it's had its answer.
  claim meant == :general(:undo) or asks_nothing_new(old @book, @book, today)

  @today = today
  line = tidy(typed)
  command = reply.command_of(line)
  before = @checkpoint()
  match command {
    some(:general(verb)) => @obey(verb)
    some(:on_stop(action, number)) => @act(action, number)
    none => @answer(line)
  }

  @remember_if_changed(before, command)

  // The date may have changed since the question was first asked.
  if @question.topic is :moved and @book.due(today) is none { @question = from_traveler(:nothing) }
  @ask()
}

// Leaves the writer with a sign, if there's one to be had.
pub fn Talk.end(edit self, today: Date) {
  // Leaving writes nothing down, even with the day's question unanswered.
  claim @book.log == old @book.log and @book.roads == old @book.roads
  claim asks_nothing_new(old @book, @book, today)

  @today = today
  if @question.topic is :distance(_, words) | :kind(_, words, _) {
    @said.say("\"{words}\" was only half written, so it isn't on the map.")
  }

  @return_to_sign()
  @said.say("See you down the road.")
  (@question, @is_over) = (from_traveler(:nothing), true)
}

// Returns what has been said since the last call.
pub fn Talk.take_page(edit self) -> Page { replace(edit @said, Page.new()) }

fn Talk.greet(edit self) {
  @said.say("ANYWHERE DOWN THE ROAD, {page.date_in_words(@today)}")
  if @book.log.is_empty() {
    @said.say(
      "A fellow traveler sets down a pack beside you, and hands you a marker and a piece of "
        + "cardboard. You can say help or quit at any time."
    )
  }

  if @book.log.last() is some(last) and time.days_between(last.date, @today) > 2 {
    @said.say("Good to see you again. The road has kept, and there's nothing to make up.")
  }
}

fn Talk.quoted(self, id: StopId) -> Text { @book.step(id).quoted() }
