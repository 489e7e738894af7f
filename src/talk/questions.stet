// The question that the traveler is waiting on: how it's asked, and where its answer goes.
part of talk

// Who brought a question up: the writer, by a command, or the traveler.
type Opener = writer | traveler

// Why the writer is being asked to write a step. The traveler never brings up the last two.
type Purpose = hope(Opener) | nearer(StopId, Opener) | detour(StopId) | reword(StopId)

type Question =
  | nothing
  | moved  // about the sign that's due
  | words(Purpose)
  | distance(Purpose, Text)
  | kind(Purpose, Text, Distance)
  | rides(StopId)

// Goes back to the first of the questions about a step.
fn Question.restarted(self) -> Question {
  if self is :distance(purpose, _) | :kind(purpose, _, _) { :words(purpose) } else { self }
}

// Whether this is the first question after one of the writer's commands.
fn Question.is_the_writers_own(self) -> Bool {
  match self {
    :words(:hope(opener) | :nearer(_, opener)) => opener is :writer
    :words(:detour(_) | :reword(_)) | :rides(_) => true
    :nothing | :moved | :distance(_, _) | :kind(_, _, _) => false
  }
}

fn Talk.ask(edit self) {
  match @question {
    :nothing => if not @is_over {
      if @book.sign is none { @show_sign() }
      @said.say("(map, story, help or quit)")
    }
    :moved => {
      id = @book.due(@today) else panic("the day's question is about a sign that's due")
      @said.say(
        "Did you get to {@quoted(id)}? Say yes, some if you moved part of the way, or no. Press "
          + "Enter if you'd rather not say."
      )
    }
    :words(:hope(_)) => @said.say("Where do you hope to get to? It can be as far off as you like.")
    :words(:nearer(id, _)) => {
      @said.say("What's a stop on the way to {@quoted(id)}? {@advice()}")
      @said.say(
        if @book.roads.is_destination(id) {
          "(Write it, or say did if you've arrived. Enter leaves it.)"
        } else {
          "(Write it, or say road for another road, reword or did. Enter leaves it.)"
        }
      )
    }
    :words(:detour(id)) => @said.say("What could you do in place of {@quoted(id)}? {@advice()}")
    :words(:reword(id)) => @said.say("What should {@quoted(id)} say now?")
    :distance(_, _) => @menu("How long would that take?", Distance.all.map(each => each.label))
    :kind(_, _, _) => @menu(
      "What kind of step is it? Press Enter if it's none of these.",
      Kind.all.map(each => each.label),
    )
    :rides(id) => @said.say("How many rides should {@quoted(id)} take in all? Enter leaves it.")
  }
}

fn Talk.advice(self) -> Text {
  learned = Pace.of(@book)
  size = "Look for one that takes {learned.aim().label}"
  kind = learned.best_kind() else return "{size}."
  "{size}. Lately, {kind.label} gets you rides."
}

fn Talk.menu(edit self, question: Str, choices: [Str]) {
  var rows: List<Text> = [question]
  for position, choice in choices { rows.push("  {position + 1}  {choice}") }
  @said.list(rows)
}

fn Talk.answer(edit self, line: Str) {
  claim if old @question is :nothing | :moved {
    takes_down(reply.outcome_of(line), old @today, old @book, @book)
  } else {
    same_reports(old @book, @book)
  }

  claim reply.outcome_of(line) is not none or keeps_the_question(old @book, @book)

  match @question {
    :nothing | :moved => @answer_moved(line)
    :words(purpose) => @answer_words(purpose, line)
    :distance(purpose, words) => {
      if reply.is_pass(line) {
        @said.say("We'll leave that one unwritten.")
        return @return_to_sign()
      }

      distance = reply.distance_of(line) else return @said.say("Give me a number, or say skip.")
      @question = :kind(purpose, words, distance)
    }
    :kind(purpose, words, distance) => {
      kind = reply.kind_of(line)
      if kind is none and not reply.is_pass(line) {
        return @said.say("Give me one of the numbers.")
      }

      @write(purpose, Step { words, distance, kind })
    }
    :rides(id) => @answer_rides(id, line)
  }
}
