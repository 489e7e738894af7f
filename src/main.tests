// Runs the real main on a simulated machine. visits.tests, old_journals.tests and shelf.tests do
// too, with the helpers that are here.
import server/scenarios {
  CommandResult, HostProcess, becomes_true, read_file, run_command, start_command, write_file,
}
import tasks
import ./helpers { day }
import ./model

pub const first_visit = "Write a novel\nWrite a page\n2\n1\n"
pub const journal_file = "j/journal.json"

pub fn with_tool(scene: fn()) { scenarios.run(main, autostart: false, scene) }

// The options for a visit on that day of January 2027. The 4th is a Monday.
pub fn options_on(date: Int) -> Text { "--journal j --today 2027-01-{date.zero_pad(2)}" }

// Returns what a visit prints on that day.
pub fn visit_on(date: Int, typed: Str = "") -> Text {
  result = run_command(options_on(date), input: typed)
  expect result.exit_code == 0
  result.stdout
}

// Returns what `map`, `pace` or `story` prints as an argument on that day.
pub fn view_on(date: Int, view: Str) -> Text { run_command("{options_on(date)} {view}").stdout }

pub fn saved_journal() -> Text {
  read_file(journal_file) else panic("no journal has been saved")
}

// Puts a file where the journal belongs, as an earlier version, a backup or a sync would.
pub fn plant_journal(contents: [u8]) { write_file(journal_file, contents) }

pub fn remove_journal() {
  scenarios.main_host().edit_disk(disk => _ = disk.files.swap_remove(journal_file))
  expect read_file(journal_file) is none
}

pub fn type_and_wait(process: HostProcess, typed: Str, answer: Str) {
  process.type_text(typed)
  expect becomes_true(5s, () => process.stdout().contains(answer))
}

test "the journal is kept under the home folder" with scenarios {
  with_tool(() => {
    expect run_command("HOME=ann TZ=UTC", input: first_visit).exit_code == 0
    expect read_file("ann/.local/share/hitch/journal.json") is not none
    expect run_command("HOME=ann TZ=UTC").stdout.contains("WRITE A PAGE")
  })
}

test "XDG_DATA_HOME comes before the home folder" with scenarios {
  with_tool(() => {
    expect run_command("XDG_DATA_HOME=data HOME=ann TZ=UTC", input: first_visit).exit_code == 0
    expect read_file("data/hitch/journal.json") is not none
    expect read_file("ann/.local/share/hitch/journal.json") is none
  })
}

test "a wrong option exits with 2" with scenarios {
  with_tool(() => {
    wrong = each("--journal j --today 2027-02-30", "--journal j --far", "--journal j atlas")
    expect run_command(wrong, input: first_visit).exit_code == 2
    expect read_file(journal_file) is none
  })
}

test "a page that's named as an argument changes nothing" with scenarios {
  with_tool(() => {
    _ = visit_on(4, first_visit)
    saved = saved_journal()
    (view, text) = each(("map", "[>] 2. Write"), ("pace", "your pace yet"), ("story", "Week 1"))
    expect run_command("--journal j --today 2027-02-01 {view}", input: "no\n").stdout.contains(text)
    expect read_file(journal_file) == saved
  })
}

test "a sign that goes up as input ends is dated by the local clock" with scenarios {
  with_tool(() => {
    // It's 09:00 UTC on 1 March, which is 23:00 in this zone.
    process = start_command("TZ=LINT-14 --journal j")
    type_and_wait(process, "Write a novel\n", "What's a stop")
    expect process.stdout().contains("1 March 2027")
    _ = tasks.sleep(2h)
    process.close_input()
    expect process.wait_for_exit(5s) == 0

    again = run_command("TZ=LINT-14 --journal j", input: "no\n").stdout
    expect again.contains("2 March 2027") and again.contains("nothing to ask about until tomorrow")
  })
}

test "random visits print the same through main and its file" (seed: u32) with scenarios {
  with_tool(() => {
    for visit in model.random_visits(seed, 40) {
      expect run_command("--journal j --today {day(visit.day)}", input: visit.typed)
        == CommandResult { stdout: visit.printed }
      scenarios.power_loss()
    }
  })
}
