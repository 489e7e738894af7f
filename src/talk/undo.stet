// What `undo` remembers, and what it takes back.
part of talk

// Each change that can be taken back keeps a copy of the journal.
const changes_to_remember = 20

fn Talk.remember(edit self, take book: Journal, question: Question) {
  @earlier.push_back((book, question.restarted()))
  if @earlier.size > changes_to_remember { _ = @earlier.pop_front() }
}

fn Talk.undo(edit self) {
  if @question.is_half_written() {
    @question = @question.restarted()
    return @said.say("Scratch that.")
  }

  if @question.is_the_writers_own() {
    @said.say("Scratch that.")
    return @return_to_sign()
  }

  (book, question) = @earlier.pop_back() else return @said.say("There's nothing to take back.")
  (@book, @question) = (book, question)
  @said.say("Taken back.")
  if @question.topic is :nothing | :moved { @show_sign() }
}
