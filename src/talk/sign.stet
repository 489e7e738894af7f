// Keeps a sign up, and shows it.
part of talk

// Leaves any other question for the day's, if that's due, and puts up a sign if there's none. It
// never asks for a step, so this is how the writer gets away from being asked for one.
fn Talk.return_to_sign(edit self) {
  claim only_fills_the_sign(old @book, @book)

  is_due = @book.due(@today) is not none and @passed_on != @today
  @question = from_traveler(if is_due { :moved } else { :nothing })
  if @book.sign is none and pace.choose(@book) is some(id) { @put_up(id) }
}

// Does the same, but if no stop can go on the sign, asks for a step or a hope that could.
fn Talk.return_to_sign_or_ask_for_step(edit self) {
  claim only_fills_the_sign(old @book, @book)

  @return_to_sign()
  if @book.sign is not none { return }
  retired = @book.roads.last_clear() else {
    @question = from_traveler(:words(:hope))
    return
  }

  @said.say("{@quoted(retired)} is still ahead, but it won't go back on the sign in those words.")
  @question = from_traveler(:words(:nearer(retired)))
}

fn Talk.put_up(edit self, id: StopId) {
  proved require @book.can_offer(id)
  claim @book.log == old @book.log and @book.roads == old @book.roads
  claim @book.sign
    == if (old @book).sign?.stop == id {
      old @book.sign
    } else {
      Sign { stop: id, written: @today }
    }

  @book.hold(id, @today)
  @show_sign()
}

fn Talk.show_sign(edit self) {
  held = @book.sign else return @said.say("There's no sign up.")
  offered = @book.step(held.stop)
  @said.say(
    if held.written == @today {
      "Your sign for tomorrow:"
    } else {
      "Your sign from {page.date_in_words(held.written)}:"
    }
  )
  @said.cardboard(offered.words)

  destination = @book.roads.destination_of(held.stop)
  if destination == held.stop { return @said.say("That's the destination itself.") }

  var caption = "That's {offered.effort()}, on the way to {@quoted(destination)}."
  if @book.roads.stops[held.stop].marking_for_several() is some(marking) {
    caption.add(" Ride {marking.rides + 1} of {marking.wanted} is next.")
  }

  @said.say(caption)
}
