// Works out what a typed line means.
import ./journal { Outcome }
import ./step { Distance, Kind }
import ./words { key_of, without_closing_marks }

pub table Verb | purpose: Str {
  hope         | "write a new destination"
  sign         | "show the sign"
  map          | "show every stop, with its number"
  story        | "retell the weeks so far"
  pace         | "show what the journal has learned about you"
  undo         | "take back your last change in this visit"
  help         | "show this list"
  quit         | "leave for today"
}

// The commands that act on one stop.
pub table Action | purpose: Str {
  nearer         | "write a nearer stop on the way to it"
  road           | "drop it, and take another road"
  reword         | "give it new words"
  repeat         | "say how many rides it takes"
  did            | "report that you got there"
  pick           | "put it on the sign"
  drop           | "let it go, with the stops that lead to it"
  reopen         | "take it up again"
}

// Without a number, an action is about the stop that's being talked about.
pub type Command = general(Verb) | on_stop(Action, number: Int?)

// A command is one word and perhaps a number, so "map out the plot" can still be a step.
pub fn command_of(line: Str) -> Command? {
  if line == "?" { return :general(:help) }
  (start, last_word) = without_closing_marks(line).cut_last(' ')
  if last_word?.to_int() is some(number) { return :on_stop(try action_of(start), number) }
  if action_of(line) is some(action) { return :on_stop(action, none) }
  match key_of(line) {
    "bye" | "exit" | "q" => :general(:quit)
    word => :general(try Verb.from_name(word))
  }
}

fn action_of(words: Str) -> Action? {
  match key_of(words) {
    "nearerstop" | "anearerstop" => :nearer
    "anotherroad" => :road
    word => Action.from_name(word)
  }
}

// The writer would rather leave the question.
pub fn is_pass(line: Str) -> Bool { key_of(line) is "" | "skip" | "pass" | "later" }

pub fn outcome_of(line: Str) -> Outcome? {
  match key_of(line) {
    "y" | "yes" | "yeah" | "yep" | "done" | "idid" => :ride
    "some" | "partly" | "partway" | "abit" | "alittle" => :stretch
    "n" | "no" | "nope" | "notyet" | "nottoday" => :wait
    else => none
  }
}

pub fn distance_of(line: Str) -> Distance? {
  Distance.all.first_where(choice => picks(line, Int(choice), choice.name, choice.label))
}

pub fn kind_of(line: Str) -> Kind? {
  Kind.all.first_where(choice => picks(line, Int(choice), choice.name, choice.label))
}

// A choice in a menu can be given by its number, its short name or its whole label.
fn picks(line: Str, position: Int, name: Str, label: Str) -> Bool {
  line == "{position + 1}" or key_of(line) == name or key_of(line) == key_of(label)
}

expect outcome_of("Yes!") == :ride and outcome_of("a bit") == :stretch
expect outcome_of("Not yet.") == :wait
expect outcome_of(each("", "skip", "no idea")) is none
expect distance_of(each("2", "Hour", "about an hour")) == :hour
expect distance_of(each("0", "5", "-1", "")) is none
expect kind_of(each("3", "ask", "asking someone")) == :ask
expect command_of("Map") == :general(:map) and command_of("drop 3") == :on_stop(:drop, 3)
expect command_of("Another road.") == :on_stop(:road, none)
expect command_of(each("map out the plot", "drop off the form", "Read chapter 3", "3")) is none
expect command_of(each("Reopen the shop", "Reopen gate 2")) is none

test "the punctuation of a sentence changes no command" (action: Action, number: u16?) {
  line = if number is some(given) { "{action.name} {given}" } else { action.name }
  typed = each("{line}.", "{line}!", "{line} ?", "\"{line}\"", "¡{line}!", "({line})…")
  expect command_of(typed) == :on_stop(action, number.map(given => Int(given)))
}
