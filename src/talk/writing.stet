// Takes a step from the writer: its words, and then its size and its kind.
part of talk

fn Talk.answer_words(edit self, purpose: Purpose, line: Str) {
  proved require @question.topic == :words(purpose)

  // A bare yes or no is a reply to the question, and not the words of a step.
  if reply.is_pass(line) or reply.outcome_of(line) is some(:wait) { return @return_to_sign() }
  if reply.outcome_of(line) is not none { return @said.say("Put it in a few words for the sign.") }

  if purpose is :hope {
    return @write(purpose, Step { words: line, distance: :longer })
  }

  if @book.is_retired(line) {
    return @said.say("Those words have stood by the road twice already. Try different ones.")
  }

  if purpose is :reword(id) and @book.roads.is_destination(id) {
    return @write(purpose, Step { ..@book.step(id), words: line })
  }

  @question.topic = :distance(purpose, line)
}

fn Talk.answer_distance(edit self, purpose: Purpose, words: Text, line: Str) {
  proved require @question.topic == :distance(purpose, words)

  if reply.is_pass(line) {
    @said.say("We'll leave that one unwritten.")
    return @return_to_sign()
  }

  distance = reply.distance_of(line) else return @said.say("Give me a number, or say skip.")
  @question.topic = :kind(purpose, words, distance)
}

fn Talk.answer_kind(edit self, purpose: Purpose, words: Text, distance: Distance, line: Str) {
  kind = reply.kind_of(line)
  if kind is none and not reply.is_pass(line) { return @said.say("Give me one of the numbers.") }
  @write(purpose, Step { words, distance, kind })
}

fn Talk.write(edit self, purpose: Purpose, written: Step) {
  match purpose {
    :hope => {
      id = @book.add_hope(written, @today)
      @said.say("That's on the map, and it's a long way. Drivers stop more for a nearer town.")
      @question = from_traveler(:words(:nearer(id)))
    }
    :nearer(toward) => {
      id = @book.add_nearer(toward, written, @today)
      @said.say("That's on the map as stop {id + 1}.")
      @return_to_sign_or_ask_for_step()
    }
    :detour(around) => {
      id = @book.add_detour(around, written, @today)
      @said.say("Another road it is. That's on the map as stop {id + 1}.")
      @return_to_sign_or_ask_for_step()
    }
    :reword(id) => {
      // allow(slow-guard): it reads one line of words, once.
      @book.reword(id, written, @today)
      @said.say("Stop {id + 1} now reads {@quoted(id)}.")
      if @book.sign?.stop == id { @show_sign() }
      @return_to_sign_or_ask_for_step()
    }
  }
}
