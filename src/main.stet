import cli
import io
import system
import time { Date }
import zone
import ./journal { Journal }
import ./page { Page }
import ./shelf
import ./story
import ./talk { Talk }
import ./views

// A journal that treats an ambition as a hitchhiker's sign. Visit once a day.
data Options {
  journal: cli.File?,  // the journal's folder, in place of ~/.local/share/hitch
  today: Date?,        // the date to use in place of the clock's, as in 2027-01-09
  view: View?,
}

// These print one page and change nothing, so they don't wait for a conversation to end.
type View =
  | map    // show every stop
  | pace   // show what the journal has learned about you
  | story  // retell the weeks so far

Options is cli.Cli {
  journal as "--journal FOLDER", today as "--today DATE", view as "COMMAND"
}

// This is read again for each line, since a terminal may be left open overnight.
fn Options.date(self) -> Date {
  @today else zone.local(system.time_zone()).to_local(Clock.now()).date
}

fn print(said: Page) {
  for line in said.lines { Console.print(line) }
}

fn visit(folder: Path, options: Options) {
  // Whenever the conversation hands over words to print, its journal is the one that was saved
  // last.
  claim before Talk.take_page(talk) { is_on_the_shelf(talk.book) }

  _lock = shelf.reserve(folder)
  var saved = shelf.load(folder), input = io.stdin()
  var conversation = Talk.begin(saved, options.date())
  loop {
    invariant is_on_the_shelf(saved)

    // Saving comes first, so that the writer is never told of a change that could still be lost.
    if conversation.book != saved {
      shelf.save(folder, conversation.book, replacing: saved)
      saved = conversation.book
    }

    print(conversation.take_page())
    if conversation.is_over { return }
    if input.read_line() is some(line) {
      conversation.hear(line.utf8_lossy(), options.date())
    } else {
      conversation.end(options.date())
    }
  }
}

spec fn is_on_the_shelf(book: Journal) -> Bool {
  (last shelf.save(_, saved, _) returned _ and saved == book)
    or (shelf.save never called and last shelf.load returned loaded and loaded == book)
}

fn run(options: Options) {
  folder = if options.journal is some(named) { named.path() } else { shelf.usual_folder() }
  view = options.view else return visit(folder, options)
  book = shelf.load(folder)
  var said = Page.new()
  match view {
    :map => views.map(book, edit said)
    :pace => views.habits(book, edit said)
    :story => story.tell(book, options.date(), edit said)
  }

  print(said)
}

fn main() -> u8 {
  options = cli.read<Options>("hitch") catch e { return cli.report(e) }
  run(options) catch e { return io.report(1, "hitch: {e}") }
  0
}
