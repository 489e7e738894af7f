// What `undo` remembers, and what it takes back.
part of talk

// Each change that can be taken back keeps a copy of the journal.
const changes_to_remember = 20

// What undo goes back to. A half-written step isn't kept, so it's asked for from its words.
data Checkpoint { book: Journal, question: Question }

fn Talk.checkpoint(self) -> Checkpoint {
  Checkpoint { book: @book, question: Question { ..@question, topic: @question.topic.restarted() } }
}

// Keeps the checkpoint from before a line, if the writer changed the journal by that line.
fn Talk.remember_if_changed(edit self, take before: Checkpoint, command: Command?) {
  // A sign that the journal put up by itself isn't the writer's change, so undo goes past it.
  is_change = match command {
    some(:general(:undo)) => false
    some(:on_stop(:pick, _)) => @book != before.book
    else => @book.log.size != before.book.log.size
  }

  if not is_change { return }
  @earlier.push_back(before)
  if @earlier.size > changes_to_remember { _ = @earlier.pop_front() }
}

// Takes back a half-written step, or else the writer's own question, or else the last change.
fn Talk.undo(edit self) {
  if @question.is_half_written() {
    @question.topic = @question.topic.restarted()
    return @said.say("Scratch that.")
  }

  if @question.is_the_writers_own() {
    @said.say("Scratch that.")
    return @return_to_sign()
  }

  before = @earlier.pop_back() else return @said.say("There's nothing to take back.")
  (@book, @question) = (before.book, before.question)
  @said.say("Taken back.")
  if @question.topic is :nothing | :moved { @show_sign() }
}
