// The question that the traveler is waiting on: how it's asked, and where its answer goes.
part of talk

// Why the writer is being asked to write a step.
type Purpose = hope | nearer(StopId) | detour(StopId) | reword(StopId)

type Topic =
  | nothing
  | moved  // about the sign that's due
  | words(Purpose)
  | distance(Purpose, Text)
  | kind(Purpose, Text, Distance)
  | rides(StopId)

// Who brought a question up: the writer, by a command, or the traveler.
type Opener = writer | traveler

type Question { topic: Topic, opener: Opener }
  // The traveler brings up nothing but the day's question, a hope or a nearer stop.
  claim @opener is :writer or @topic.restarted() is :nothing | :moved | :words(:hope | :nearer(_))

// Goes back to the first of the questions about a step.
fn Topic.restarted(self) -> Topic {
  if self is :distance(purpose, _) | :kind(purpose, _, _) { :words(purpose) } else { self }
}

// Whether a step has its words, and is waiting for its size or its kind.
fn Question.is_half_written(self) -> Bool { @topic is :distance(_, _) | :kind(_, _, _) }

// Whether this is the first question after one of the writer's commands.
fn Question.is_the_writers_own(self) -> Bool { @opener is :writer and not @is_half_written() }

fn from_writer(take topic: Topic) -> Question { Question { topic, opener: :writer } }

fn from_traveler(take topic: Topic) -> Question {
  proved require topic is :nothing | :moved | :words(:hope | :nearer(_))

  Question { topic, opener: :traveler }
}

fn Talk.ask(edit self) {
  match @question.topic {
    :nothing => if not @is_over {
      if @book.sign is none { @show_sign() }
      @said.say("(map, story, help or quit)")
    }
    :moved => {
      id = @book.due(@today) else panic("the day's question is about a sign that's due")
      @said.say(
        "Did you get to {@quoted(id)}? Say yes, some if you moved part of the way, or no. Press "
          + "Enter if you'd rather not say."
      )
    }
    :words(:hope) => @said.say("Where do you hope to get to? It can be as far off as you like.")
    :words(:nearer(id)) => {
      @said.say("What's a stop on the way to {@quoted(id)}? {@advice()}")
      @said.say(
        if @book.roads.is_destination(id) {
          "(Write it, or say did if you've arrived. Enter leaves it.)"
        } else {
          "(Write it, or say road for another road, reword or did. Enter leaves it.)"
        }
      )
    }
    :words(:detour(id)) => @said.say("What could you do in place of {@quoted(id)}? {@advice()}")
    :words(:reword(id)) => @said.say("What should {@quoted(id)} say now?")
    :distance(_, _) => @menu("How long would that take?", Distance.all.map(each => each.label))
    :kind(_, _, _) => @menu(
      "What kind of step is it? Press Enter if it's none of these.",
      Kind.all.map(each => each.label),
    )
    :rides(id) => @said.say("How many rides should {@quoted(id)} take in all? Enter leaves it.")
  }
}

fn Talk.advice(self) -> Text {
  learned = Pace.of(@book)
  size = "Look for one that takes {learned.aim().label}"
  kind = learned.best_kind() else return "{size}."
  "{size}. Lately, {kind.label} gets you rides."
}

fn Talk.menu(edit self, question: Str, choices: [Str]) {
  var rows: List<Text> = [question]
  for position, choice in choices { rows.push("  {position + 1}  {choice}") }
  @said.list(rows)
}

fn Talk.answer(edit self, line: Str) {
  claim if old @question.topic is :nothing | :moved {
    takes_down(reply.outcome_of(line), old @today, old @book, @book)
  } else {
    same_reports(old @book, @book)
  }

  claim reply.outcome_of(line) is not none or keeps_the_question(old @book, @book)

  match @question.topic {
    :nothing | :moved => @answer_moved(line)
    :words(purpose) => @answer_words(purpose, line)
    :distance(purpose, words) => @answer_distance(purpose, words, line)
    :kind(purpose, words, distance) => @answer_kind(purpose, words, distance, line)
    :rides(id) => @answer_rides(id, line)
  }
}
