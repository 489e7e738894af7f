// What the writer can say at any point, in place of an answer.
part of talk

fn Talk.obey(edit self, verb: Verb) {
  claim verb is :undo or (@book.log == old @book.log and @book.roads == old @book.roads)
  claim verb is :undo or keeps_the_question(old @book, @book)
  claim verb is :undo or asks_nothing_new(old @book, @book, old @today)

  match verb {
    :hope => @question = from_writer(:words(:hope))
    :sign => @show_sign()
    :map => views.map(@book, edit @said)
    :story => story.tell(@book, @today, edit @said)
    :pace => views.habits(@book, edit @said)
    :undo => @undo()
    :help => @help()
    :quit => @end(@today)
  }
}

fn Talk.help(edit self) {
  @said.say("Answer my question, or say one of these at any time:")
  @said.list(Verb.all.map(verb => "  {verb.name.pad_end(10)} {verb.purpose}"))
  @said.say("These are about stop N on the map. Leave N out for the one we're talking about.")
  @said.list(Action.all.map(action => "  {"{action.name} N".pad_end(10)} {action.purpose}"))
}

fn Talk.act(edit self, action: Action, number: Int?) {
  claim action is :did or same_reports(old @book, @book)
  claim action is :reopen or keeps_the_past(old @book.roads.stops, @book.roads.stops)
  claim action is not :reopen or takes_up(old @stop_meant(number), old @today, old @book, @book)
  claim keeps_the_question(old @book, @book)
    or (action is :did and rides_the_sign(old @book, @book))

  id = @stop_meant(number) else return @said.say("Which stop? Say map to see their numbers.")
  status = @book.roads.stops[id].status
  if status is :reached or (status is not :ahead and action is not :reopen) {
    return @said.say("{@quoted(id)} is already behind you.")
  }

  match action {
    :nearer => @question = from_writer(:words(:nearer(id)))

    // Another road to a destination is just another stop on the way to it.
    :road if @book.roads.is_destination(id) => @question = from_writer(:words(:nearer(id)))
    :road => @question = from_writer(:words(:detour(id)))
    :reword => @question = from_writer(:words(:reword(id)))
    :repeat => @repeat(id)
    :did => @report(id, :ride)
    :pick => @pick(id)
    :drop => @drop(id)
    :reopen if status is :ahead => @said.say("{@quoted(id)} is still ahead.")
    :reopen => @reopen(id)
  }
}

// The writer counts stops from 1.
fn Talk.stop_meant(self, number: Int?) -> StopId? {
  claim if number is some(given) and 1 <= given <= @book.roads.stops.size { result == given - 1 }
  claim if number is some(given) and result is some(id) { id + 1 == given }

  if number is some(given) {
    return if 1 <= given <= @book.roads.stops.size { given - 1 } else { none }
  }

  match @question.topic.restarted() {
    :words(:nearer(id) | :detour(id) | :reword(id)) | :rides(id) => id
    :words(:hope) => none
    else => @book.sign?.stop
  }
}

fn Talk.repeat(edit self, id: StopId) {
  if @book.roads.is_destination(id) {
    return @said.say("A destination is reached once. Repeat a stop on the way to it.")
  }

  @question = from_writer(:rides(id))
}

fn Talk.answer_rides(edit self, id: StopId, line: Str) {
  claim @book.sign == old @book.sign or @book.sign?.stop != old @book.sign?.stop

  if reply.is_pass(line) { return @return_to_sign() }

  fewest = max(@book.roads.rides_so_far(id), 1)
  if line.to_int() is some(number) and fewest <= number <= most_rides { return @mark(id, number) }
  @said.say("Give me a number from {fewest} to {most_rides}, or say skip.")
}

fn Talk.mark(edit self, id: StopId, wanted: RideCount) {
  @book.mark(id, wanted, @today)
  @said.say("Stop {id + 1} is marked for {wanted.with_noun("ride", "rides")}.")
  if not @book.roads.is_ahead(id) {
    @said.say("{@quoted(id)} is behind you.")
    return @aim_farther(id)
  }

  if @book.sign?.stop == id { @show_sign() }
  @return_to_sign_or_ask_for_step()
}

fn Talk.pick(edit self, id: StopId) {
  if not @book.roads.is_clear(id) {
    return @said.say("There's an unfinished stop before {@quoted(id)}. Say map to see it.")
  }

  if not @book.can_offer(id) { return @say_it_is_retired(id) }
  @put_up(id)
  @return_to_sign()
}

fn Talk.say_it_is_retired(edit self, id: StopId) {
  @said.say("{@quoted(id)} has stood by the road twice. Reword it, and it can go back up.")
}

fn Talk.drop(edit self, id: StopId) {
  @book.drop(id, @today)
  @said.say("{@quoted(id)} is let go, with any stops that were still to come on the way to it.")
  @return_to_sign_or_ask_for_step()
}

fn Talk.reopen(edit self, id: StopId) {
  claim takes_up(id, old @today, old @book, @book)

  if not @book.roads.can_reopen(id) {
    closed = @book.roads.closed_beyond(id)
    way = "{@quoted(id)} is on the way to {@quoted(closed)}"
    if @book.roads.can_reopen(closed) { return @said.say("{way}. Say reopen {closed + 1} first.") }
    return @said.say("{way}, which you've reached, so it stays closed.")
  }

  @book.reopen(id, @today)
  @said.say("{@quoted(id)} is back on the map.")
  if @book.can_offer(id) { @put_up(id) } else { @say_it_is_retired(id) }
  @return_to_sign_or_ask_for_step()
}
