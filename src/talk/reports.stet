// Takes the answer to the day's question, or a `did`, and says what follows from it.
part of talk

fn Talk.answer_moved(edit self, line: Str) {
  claim takes_down(reply.outcome_of(line), old @today, old @book, @book)
  claim reply.outcome_of(line) is not none or keeps_the_question(old @book, @book)

  if reply.outcome_of(line) is some(outcome) {
    if @book.due(@today) is some(id) { return @report(id, outcome) }
    @said.say("There's nothing to ask about until tomorrow. If you've finished a stop, say did.")
  } else if not reply.is_pass(line) {
    @said.say("I didn't catch that. Say help to see what I understand.")
  } else if @question.topic is :moved {
    @passed_on = @today
    @said.say("Then we'll just watch the road. Nothing is written down, and the sign stays up.")
  }

  @return_to_sign()
}

fn Talk.report(edit self, id: StopId, outcome: Outcome) {
  claim @book.log == old @book.log + [report_of(old @book, id, outcome, old @today)]
  claim outcome is not :ride
    or keeps_the_question(old @book, @book)
    or rides_the_sign(old @book, @book)

  @book.report(id, outcome, @today)
  match outcome {
    :ride if @book.roads.is_ahead(id) => @ride_on(id)
    :ride => {
      @cheer(id)
      @aim_farther(id)
    }
    :stretch => {
      @said.say("Part of the way is still road behind you. Keep the same sign up.")
      @show_sign()
      @return_to_sign()
    }
    :wait => {
      @said.say(
        if @book.can_offer(id) {
          page.one_of(consolations, @book.log.size)
        } else {
          "That's twice for {@quoted(id)}, so I won't hand you those words again. It's the sign "
            + "that needs changing, and not you."
        }
      )
      @question = from_traveler(:words(:nearer(id)))
    }
  }
}

const consolations: List<Text> = [
  "Nobody stopped for that one. It may just be too far from here.",
  "Some days the cars all go by. A nearer town often does it.",
  "No ride, then. Turn the cardboard over, there's room on the back.",
]

// Follows an early ride. If its stop was on the sign, other steps get a turn.
fn Talk.ride_on(edit self, id: StopId) {
  claim (old @book).sign?.stop == id or only_fills_the_sign(old @book, @book)

  marking =
    @book.roads.stops[id].marking else panic("only a marked stop is still ahead after a ride")
  @said.say("That's ride {marking.rides} of {marking.wanted} to {@quoted(id)}.")
  if @book.sign?.stop == id {
    if turns.next_after(@book, id) is some(other) { @book.hold(other, @today) }
    @show_sign()
  }

  @return_to_sign_or_ask_for_step()
}

fn Talk.cheer(edit self, reached: StopId) {
  if @book.roads.is_destination(reached) {
    @said.say("You've arrived. {@quoted(reached)} was once just marker on cardboard.")
  } else {
    @said.say("{page.one_of(cheers, @book.log.size)} {@quoted(reached)} is behind you.")
  }
}

const cheers: List<Text> = ["That's a ride!", "Hop in!", "Brake lights, and a door swings open!"]

fn Talk.aim_farther(edit self, reached: StopId) {
  claim only_fills_the_sign(old @book, @book)

  next = @book.roads.stops[reached].toward else return @return_to_sign_or_ask_for_step()
  is_too_far = @book.step(next).distance.is_beyond(Pace.of(@book).aim())
  if @book.roads.is_clear(next) and (is_too_far or not @book.can_offer(next)) {
    @question = from_traveler(:words(:nearer(next)))
  } else {
    @return_to_sign_or_ask_for_step()
  }
}
