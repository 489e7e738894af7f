// Works out what a typed line means.
import ./journal { Outcome }
import ./step { Distance, Kind, key_of }

pub table Verb | purpose: Str {
  sign         | "show the sign"
  map          | "show every stop, with its number"
  story        | "retell the weeks so far"
  pace         | "show what the journal has learned about you"
  undo         | "take back your last change in this visit"
  help         | "show this list"
  quit         | "leave for today"
}

// A command is one word alone, so "map out the plot" can still be a step.
pub fn verb_of(line: Str) -> Verb? {
  if line == "?" { return :help }
  match key_of(line) {
    "bye" | "exit" | "q" => :quit
    word => Verb.from_name(word)
  }
}

// The writer would rather leave the question.
pub fn is_pass(line: Str) -> Bool { key_of(line) is "" | "skip" | "pass" | "later" }

pub fn outcome_of(line: Str) -> Outcome? {
  match key_of(line) {
    "y" | "yes" | "yeah" | "yep" | "done" | "idid" => :ride
    "some" | "partly" | "partway" | "abit" | "alittle" => :partway
    "n" | "no" | "nope" | "notyet" | "nottoday" => :stall
    else => none
  }
}

pub fn distance_of(line: Str) -> Distance? {
  Distance.all.first_where(choice => picks(line, Int(choice), choice.name, choice.label))
}

pub fn kind_of(line: Str) -> Kind? {
  Kind.all.first_where(choice => picks(line, Int(choice), choice.name, choice.label))
}

// A choice in a menu can be given by its number, its short name or its whole label.
fn picks(line: Str, position: Int, name: Str, label: Str) -> Bool {
  line == "{position + 1}" or key_of(line) == name or key_of(line) == key_of(label)
}

expect outcome_of("Yes!") == :ride and outcome_of("a bit") == :partway
expect outcome_of("Not yet.") == :stall
expect outcome_of(each("", "skip", "no idea")) is none
expect distance_of(each("2", "Hour", "about an hour")) == :hour
expect distance_of(each("0", "5", "-1", "")) is none
expect kind_of(each("3", "ask", "asking someone")) == :ask
expect verb_of("Map") == :map and verb_of("map out the plot") is none
