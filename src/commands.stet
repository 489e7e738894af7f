// What the writer can say at any point, in place of an answer.
part of talk

// Each change that can be taken back keeps a copy of the journal.
const changes_to_remember = 20

fn Talk.obey(edit self, verb: Verb) {
  match verb {
    :sign => @show_sign()
    :map => views.map(@book, edit @said)
    :story => story.tell(@book, @today, edit @said)
    :pace => views.habits(@book, edit @said)
    :undo => @undo()
    :help => @said.list(Verb.all.map(each => "{each.name.pad_end(10)} {each.purpose}"))
    :quit => @end()
  }
}

fn Talk.remember(edit self, take book: Journal, question: Question) {
  @earlier.push_back((book, question.restarted()))
  if @earlier.size > changes_to_remember { _ = @earlier.pop_front() }
}

fn Talk.undo(edit self) {
  if @question != @question.restarted() {
    @question = @question.restarted()
    return @said.say("Scratch that.")
  }

  (book, question) = @earlier.pop_back() else return @said.say("There's nothing to take back.")
  (@book, @question) = (book, question)
  @said.say("Taken back.")
  if @question is :nothing | :moved { @show_sign() }
}

// Goes back to the first of the questions about a step.
fn Question.restarted(self) -> Question {
  if self is :distance(purpose, _) | :kind(purpose, _, _) { :words(purpose) } else { self }
}
