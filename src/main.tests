// These tests run the real main on a simulated machine.
import server/scenarios {
  CommandResult, HostProcess, becomes_true, check_concurrent, read_file, run_command,
  set_disk_fault, start_command, write_file,
}
import tasks
import ./helpers { day }
import ./model

const first_visit = "Write a novel\nWrite a page\n2\n1\n"
const journal_file = "j/journal.json"

fn with_tool(scene: fn()) { scenarios.run(main, autostart: false, scene) }

// The options for a visit on that day of January 2027. The 4th is a Monday.
fn options_on(date: Int) -> Text { "--journal j --today 2027-01-{date.zero_pad(2)}" }

// Returns what a visit prints on that day.
fn visit_on(date: Int, typed: Str = "") -> Text {
  result = run_command(options_on(date), input: typed)
  expect result.exit_code == 0
  result.stdout
}

// Returns what `map`, `pace` or `story` prints as an argument on that day.
fn view_on(date: Int, view: Str) -> Text { run_command("{options_on(date)} {view}").stdout }

fn saved_journal() -> Text {
  read_file(journal_file) else panic("no journal has been saved")
}

// Puts a file where the journal belongs, as an earlier version, a backup or a sync would.
fn plant_journal(contents: [u8]) { write_file(journal_file, contents) }

fn remove_journal() {
  scenarios.main_host().edit_disk(disk => _ = disk.files.swap_remove(journal_file))
  expect read_file(journal_file) is none
}

fn type_and_wait(process: HostProcess, typed: Str, answer: Str) {
  process.type_text(typed)
  expect becomes_true(5s, () => process.stdout().contains(answer))
}

test "the journal is kept under the home folder" with scenarios {
  with_tool(() => {
    expect run_command("HOME=ann TZ=UTC", input: first_visit).exit_code == 0
    expect read_file("ann/.local/share/hitch/journal.json") is not none
    expect run_command("HOME=ann TZ=UTC").stdout.contains("WRITE A PAGE")
  })
}

test "XDG_DATA_HOME comes before the home folder" with scenarios {
  with_tool(() => {
    expect run_command("XDG_DATA_HOME=data HOME=ann TZ=UTC", input: first_visit).exit_code == 0
    expect read_file("data/hitch/journal.json") is not none
    expect read_file("ann/.local/share/hitch/journal.json") is none
  })
}

test "a wrong option exits with 2" with scenarios {
  with_tool(() => {
    wrong = each("--journal j --today 2027-02-30", "--journal j --far", "--journal j atlas")
    expect run_command(wrong, input: first_visit).exit_code == 2
    expect read_file(journal_file) is none
  })
}

test "a page that's named as an argument changes nothing" with scenarios {
  with_tool(() => {
    _ = visit_on(4, first_visit)
    saved = saved_journal()
    (view, text) = each(("map", "[>] 2. Write"), ("pace", "your pace yet"), ("story", "Week 1"))
    expect run_command("--journal j --today 2027-02-01 {view}", input: "no\n").stdout.contains(text)
    expect read_file(journal_file) == saved
  })
}

test "a sign that goes up as input ends is dated by the local clock" with scenarios {
  with_tool(() => {
    // It's 09:00 UTC on 1 March, which is 23:00 in this zone.
    process = start_command("TZ=LINT-14 --journal j")
    type_and_wait(process, "Write a novel\n", "What's a stop")
    expect process.stdout().contains("1 March 2027")
    _ = tasks.sleep(2h)
    process.close_input()
    expect process.wait_for_exit(5s) == 0

    again = run_command("TZ=LINT-14 --journal j", input: "no\n").stdout
    expect again.contains("2 March 2027") and again.contains("nothing to ask about until tomorrow")
  })
}

test "days when the sign was touched are told with their answers" with scenarios {
  with_tool(() => {
    _ = visit_on(4, "Write a novel\nwrite one page\n2\n1\npick\nno\n")
    expect visit_on(5, "pick 2\nsome\n").count("Your sign from 4 January 2027") == 2
    expect visit_on(6, "reword\nWrite one page!\n2\n1\nno\n\n").contains("No ride, then.")
    expect visit_on(7, "reword\nWrite half a page\n1\n1\nno\n").contains("until tomorrow")
    expect view_on(8, "story").lines() == [
      `  THE ROAD SO FAR`,
      "",
      `  Week 1, from 4 January 2027: 1 stretch on foot, 1 wait`,
      "",
      `  On Monday you wrote "Write a novel" on a piece of cardboard, and walked`,
      `  out to the road. After that the traveler lent you the marker, and you`,
      `  wrote "write one page". On Tuesday you walked part of the way to "write`,
      `  one page". On Wednesday you gave an old sign new words, "Write one page!".`,
      `  After that you waited with "Write one page!", and shared a thermos with`,
      `  the traveler. On Thursday you gave an old sign new words, "Write half a`,
      `  page".`,
      "",
      `  In all: 1 stretch on foot, 1 wait. The sign now reads "Write half a page".`,
      "",
    ]
  })
}

const scales_for_a_week: [u8] = embed "samples/scales_for_a_week.txt"
const scales_cut_short: [u8] = embed "samples/scales_cut_short.txt"

test "one step is marked, ridden, waited on, reworded and reached" with scenarios {
  with_tool(() => {
    printed = [
      visit_on(4, "Play a gig\nPractice scales\n1\n4\nrepeat 1\nrepeat\n1000\n5\n"),
      visit_on(5, "repeat 2\n4\nyes\nno\ndid\nundo\nmap\n"),
      visit_on(6, "no\n\ndid\n"),
      visit_on(7, "repeat\n\nno\n\n"),
      visit_on(8, "no\nreword\nPlay one scale\n1\n4\nnearer 1\nCall a venue\n1\n3\n"),
      visit_on(11, "yes\ndid 2\nmap\n"),
      view_on(12, "story"),
    ]
    expect printed.join("") == scales_for_a_week.utf8_lossy()
  })
}

test "a step that's marked for the rides it has had is reached" with scenarios {
  with_tool(() => {
    typed = "Play a gig\nPractice scales\n1\n4\nrepeat\n10\ndid\ndid\nrepeat\n1\n2\n\nstory\nhelp\n"
    expect visit_on(4, typed) == scales_cut_short.utf8_lossy()
  })
}

const bakery_reopened: [u8] = embed "samples/bakery_reopened.txt"
const gig_reopened: [u8] = embed "samples/gig_reopened.txt"

test "a step that another road replaced is reopened and reached" with scenarios {
  with_tool(() => {
    printed = [
      visit_on(
        4,
        "Reopen the bakery\nBake one loaf\n2\n1\nroad 2\nCall a baker\n1\n3\nreopen\nreopen 9\n",
      ),
      visit_on(5, "reopen 3\nreopen 2\nno\nmap\n"),
      visit_on(6, "yes\nreopen 2\n"),
      view_on(7, "story"),
    ]
    expect printed.join("") == bakery_reopened.utf8_lossy()
  })
}

test "a hope and its marked step are reopened weeks later" with scenarios {
  with_tool(() => {
    printed = [
      visit_on(4, "Play a gig\nPractice scales\n1\n4\nrepeat\n10\ndid\ndrop 1\nreopen 1\nundo\n"),
      visit_on(20, "reopen 1\nmap\nReopen 2.\nmap\n"),
      visit_on(21, "yes\nstory\n"),
    ]
    expect printed.join("") == gig_reopened.utf8_lossy()
  })
}

const road_reopened: [u8] = embed "samples/road_reopened.txt"

test "a road is reopened from its far end, but not before a stop that's reached" with scenarios {
  with_tool(() => {
    steps = "Gig\nSong\n1\n4\nnearer 2\nScales\n1\n4\n"
    expect visit_on(4, "{steps}drop 1\nreopen 3\nreopen 1\nreopen 2\ndid 2\nreopen 3\nmap\n")
      == road_reopened.utf8_lossy()
  })
}

const page_retired: [u8] = embed "samples/page_retired.txt"

test "a step is written after some slips, retired, and reopened off the sign" with scenarios {
  with_tool(() => {
    empty_pages = "map\npace\nstory\nsign\n"
    slips = "Write a novel\nyes\nWrite a poem\nskip\nnearer\nWrite a page\n9\nhour\n9\n\n"
    printed = [
      visit_on(4, "{empty_pages}{slips}nearer 2\nFind a pen\n"),
      visit_on(5, "maybe\nundo\npick 1\n\nno\n\n"),
      visit_on(6, "no\npick\ndrop 2\nreopen 2\n\nmap\n"),
    ]
    expect printed.join("") == page_retired.utf8_lossy()
  })
}

const iota_reworded: [u8] = embed "samples/iota_reworded.txt"

test "a sign that's reworded with its iota below a letter is still asked about" with scenarios {
  with_tool(() => {
    printed = [visit_on(4, "Greek\nΩΙΔΗ\n3\n2\n"), visit_on(5, "reword\nᾠδή\n3\n2\nno\n\n")]
    expect printed.join("") == iota_reworded.utf8_lossy()
  })
}

const turns: [u8] = embed "samples/turns.txt"

test "three steps under one hope take turns" with scenarios {
  with_tool(() => {
    steps = "Gig\nBook a venue\n1\n4\nnearer 1\nScales\n1\n4\nnearer 1\nChords\n1\n4\n"
    printed = [
      visit_on(4, "{steps}repeat 3\n30\nrepeat 4\n30\npick 4\ndid\ndid\n"),
      visit_on(5, "repeat\n30\nyes\ndid\ndid\n"),
    ]
    expect printed.join("") == turns.utf8_lossy()
  })
}

const questions_withdrawn: [u8] = embed "samples/questions_withdrawn.txt"

test "undo withdraws the writer's own question, and then takes back a change" with scenarios {
  with_tool(() => {
    steps = "Gig\nScales\n1\n4\nnearer 1\nChords\n1\n4\n"
    printed = [
      visit_on(4, "{steps}did 3\nrepeat 2\nundo\nmap\nundo\nmap\n"),
      visit_on(
        5,
        "no\nundo\ndid 3\nrepeat 2\n30\nundo\nundo\nreword 2\nArpeggios\nundo\nundo\nmap\n",
      ),
    ]
    expect printed.join("") == questions_withdrawn.utf8_lossy()
  })
}

const novel_too_far: [u8] = embed "samples/novel_too_far.txt"

test "a no to a destination keeps the advice, the pace and the next sign small" with scenarios {
  with_tool(() => {
    steps = "Tidy\nDrawer\n1\n5\nnearer 1\nShed\n2\n5\nhope\nNovel\n\n"
    _ = visit_on(4, "{steps}pick 4\n")
    with_no_reports = visit_on(5, "no\n\npace\n")

    remove_journal()
    _ = visit_on(4, steps)
    _ = visit_on(5, "no\n\npick 4\n")
    after_a_wait = visit_on(6, "no\n\npace\n")
    expect with_no_reports + after_a_wait == novel_too_far.utf8_lossy()
  })
}

test "a step with no spaces is cut to fit the cardboard" with scenarios {
  with_tool(() => {
    words = "駅前の小さなパン屋さんに電話して来週の土曜日に見学できるかどうか店長に聞いてみる"
    drawn: List<Str> = [
      "      +----------------------------------------------+",
      "      |   駅前の小さなパン屋さんに電話して来週の土   |",
      "      |   曜日に見学できるかどうか店長に聞いてみる   |",
      "      +----------------------------------------------+",
    ]
    expect visit_on(4, "Open a bakery\n{words}\n1\n3\n").contains(drawn.join("\n"))
  })
}

test "a long address is cut on the cardboard, and left whole outside it" with scenarios {
  with_tool(() => {
    address = "example.org/bakery/permits/food-business-registration"
    drawn: List<Str> = [
      "      +----------------------------------------------+",
      "      |                     READ                     |",
      "      |   EXAMPLE.ORG/BAKERY/PERMITS/FOOD-BUSINESS   |",
      "      |              -REGISTRATION ONCE              |",
      "      +----------------------------------------------+",
    ]
    expect visit_on(4, "Open a bakery\nRead {address} once\n1\n2\n").contains(drawn.join("\n"))

    longer = "{address}/{address}"
    expect visit_on(4, "hope\n{longer}\nmap\n").count(longer) == 3
  })
}

test "a step is saved by the time it's confirmed" with scenarios {
  with_tool(() => {
    process = start_command(options_on(4))
    type_and_wait(process, first_visit, "as stop 2")
    process.signal(:kill)
    _ = process.wait_for_exit(5s)
    expect visit_on(4).contains("WRITE A PAGE")
  })
}

test "a change that can't be saved isn't confirmed" with scenarios {
  with_tool(() => {
    process = start_command(options_on(4))
    type_and_wait(process, "", "Where do you hope")
    set_disk_fault(:full)
    process.type_text("Write a novel\n")
    expect process.wait_for_exit(5s) == 1 and not process.stdout().contains("on the map")
  })
}

test "a damaged journal is left alone" with scenarios {
  with_tool(() => {
    damaged = each("", `{"roads":`, `{"sign":{"stop":7,"written":"2027-01-04"}}`)
    plant_journal(damaged)
    result = run_command(options_on(4), input: first_visit)
    expect result.exit_code == 1 and result.stderr.contains("can't be read as a journal")
    expect result.stdout == "" and read_file(journal_file) == damaged
  })
}

// The first version of the program wrote this. "Run 5k" stalled twice, and "Walk" is before it.
const first_layout: [u8] = embed "samples/first_layout.json"

test "an old journal keeps its retired words, even if their list is lost" with scenarios {
  with_tool(() => {
    plant_journal(first_layout.replace(`["run5k"]`, each(`["run5k"]`, "[]")))
    visit = visit_on(9, "yes\npick 2\nstory\n")
    expect visit.contains("|   WALK   |")
      and visit.contains("In all: 2 rides, 1 stretch on foot, 2")
    expect visit.contains("has stood by the road twice") and not visit.contains("RUN 5K")
  })
}

test "a stop in an old journal can be marked and ridden" with scenarios {
  with_tool(() => {
    plant_journal(first_layout)
    expect visit_on(9, "repeat\n3\nyes\n").contains(`That's ride 1 of 3 to "Walk".`)
    expect visit_on(9, "map\n").contains("[>] 5. Walk (a few minutes of practicing; 1 of 3 rides)")
  })
}

test "a stop in an old journal can be reopened" with scenarios {
  with_tool(() => {
    plant_journal(first_layout)
    expect visit_on(9, "reopen 4\n").contains(`"Jog" is back on the map.`)
    expect visit_on(9, "map\n").contains("[>] 4. Jog (a few minutes)\n      [ ] 5. Walk")
  })
}

// An earlier version wrote this. "Kitabı oku" and "Διάβασε" each stalled twice.
const capitals_retired: [u8] = embed "samples/capitals_retired.json"
const capitals_refused: [u8] = embed "samples/capitals_refused.txt"

test "an old journal's retired words are refused in Turkish and Greek capitals" with scenarios {
  with_tool(() => {
    plant_journal(capitals_retired)
    typed = "reword 2\nKITABI OKU\nKİTABI OKU\nΔΙΑΒΑΣΕ\nKitabı bitir\n1\n2\nmap\n"
    expect visit_on(9, typed) == capitals_refused.utf8_lossy()
  })
}

// An earlier version wrote this. "Save $.50" stalled once, and is on the sign as "Save $50".
const amount_reworded: [u8] = embed "samples/amount_reworded.json"
const amount_waits_once: [u8] = embed "samples/amount_waits_once.txt"

test "an old journal's wait on $.50 doesn't count against $50" with scenarios {
  with_tool(() => {
    plant_journal(amount_reworded)
    expect visit_on(6, "no\n\nmap\n") == amount_waits_once.utf8_lossy()
  })
}

test "an old journal's retired words and its sign follow today's spellings" with scenarios {
  with_tool(() => {
    _ = visit_on(4, "Gig\nFirst\n1\n1\n")
    _ = visit_on(5, "no\nreword\nSecond\n1\n1\n")
    _ = visit_on(6, "no\n\n")
    saved = saved_journal()

    // Each spelling has stalled once. An earlier version took only the amounts to be the same.
    (first, second, listed, is_retired) = each(
      ("Kitabı oku", "KITABI OKU", "[]", true),
      ("Διάβασε", "ΔΙΑΒΑΣΕ", "[]", true),
      ("Save $.50", "Save $50", `["save$50"]`, false),
    )
    respelled = saved.replace("First", first).replace("Second", second)
    plant_journal(respelled.replace(`"worn_out":[]`, "\"worn_out\":{listed}"))
    expect visit_on(7, "pick 2\n").contains("|") == not is_retired
  })
}

test "a journal that's restored while a window is open isn't written over" with scenarios {
  with_tool(() => {
    _ = visit_on(4, first_visit)
    process = start_command(options_on(5))
    type_and_wait(process, "", "Did you get to")
    plant_journal(first_layout)
    process.type_text("some\n")
    process.close_input()
    expect process.wait_for_exit(5s) == 1
    expect view_on(4, "map").contains("Run 5k")
  })
}

test "no change writes over a file that the conversation hasn't seen" with scenarios {
  with_tool(() => {
    _ = run_command("--journal elsewhere --today 2027-01-04", input: first_visit)
    _ = run_command("--journal elsewhere --today 2027-01-05", input: "yes\n")
    synced = read_file("elsewhere/journal.json") else panic("the visit saved a journal")
    replacement = each(synced, copy synced.first_bytes(40))

    // The file is replaced either before or after the conversation's first save.
    _ = visit_on(4, first_visit)
    process = start_command(options_on(5))
    (typed, answer) = each(("", "Did you get to"), ("some\n", "Part of the way"))
    type_and_wait(process, typed, answer)
    plant_journal(replacement)
    printed = process.stdout()
    process.type_text(each("did\n", "drop 1\n"))
    process.close_input()

    expect process.wait_for_exit(5s) == 1 and process.stdout() == printed
    expect read_file(journal_file) == replacement
  })
}

test "a journal that's lost while a window is open is saved again" with scenarios {
  with_tool(() => {
    _ = visit_on(4, first_visit)
    process = start_command(options_on(5))
    type_and_wait(process, "", "Did you get to")
    remove_journal()
    type_and_wait(process, "yes\n", "is behind you")
    expect view_on(4, "map").contains("[x] 2. Write a page")
  })
}

test "a second window is turned away while the first is open" with scenarios {
  with_tool(() => {
    type_and_wait(start_command(options_on(4)), "", "Where do you hope")
    expect run_command(options_on(4), input: first_visit)
      == CommandResult { exit_code: 1, stderr: "hitch: the journal is open in another window\n" }
  })
}

test "two visits at once act as if one came after the other" with scenarios {
  with_tool(
    () => check_concurrent(
      options_on(4),
      options_on(4),
      busy: ["another window"],
      first_input: first_visit,
      second_input: "Run a marathon\n",
    )
  )
}

test "whatever fails, the journal can be read and has what was confirmed" with scenarios {
  with_tool(() => {
    first = simulate(() => run_command(options_on(4), input: first_visit))
    scenarios.power_loss()
    second = visit_on(4)
    if first.stdout.contains("on the map") { expect not second.contains("Where do you hope") }

    if first.stdout.contains("as stop 2") { expect second.contains("WRITE A PAGE") }
  })
}

test "whatever fails, each report and undo that was confirmed is kept" with scenarios {
  // Each line, the words that confirm it, and what the story counts once it's saved.
  exchanges = [
    ("no", "What's a stop", "1 wait"),
    ("undo", "Taken back", "nothing reported"),
    ("some", "Part of the way", "1 stretch on foot"),
    ("repeat\n2\ndid", "That's ride 1 of 2", "1 ride, 1 stretch on foot"),
    ("did", "is behind you", "2 rides, 1 stretch on foot"),
  ]

  with_tool(() => {
    _ = visit_on(4, first_visit)
    typed = exchanges.map(((line, _, _)) => "{line}\n").join("")
    visit = simulate(() => run_command(options_on(5), input: typed))
    scenarios.power_loss()
    story = view_on(4, "story")

    // The line after the last one that was confirmed may have been saved too.
    totals = ["nothing reported"] + exchanges.map(((_, _, total)) => total)
    confirmed =
      (exchanges.find_last_where(((_, said, _)) => visit.stdout.contains(said)) else -1) + 1
    expect totals[confirmed..].first_items(2).any(total => story.contains("In all: {total}."))
    if visit.stdout.contains("is marked for") { expect view_on(4, "map").contains(" of 2 rides)") }
  })
}

test "whatever fails, a reopening that was confirmed is kept" with scenarios {
  with_tool(() => {
    _ = visit_on(4, "{first_visit}drop 2\n")
    visit = simulate(() => run_command(options_on(4), input: "reopen 2\n"))
    scenarios.power_loss()
    is_kept = view_on(4, "map").contains("[>] 2. Write a page")
    expect is_kept or not visit.stdout.contains("back on the map")
    expect view_on(4, "story").contains("unfolded") == is_kept
  })
}

test "the story can be read while a conversation is open" with scenarios {
  with_tool(() => {
    _ = visit_on(4, first_visit)
    type_and_wait(start_command(options_on(5)), "yes\n", "is behind you")
    expect view_on(4, "story").contains("In all: 1 ride.")
  })
}

test "random visits print the same through main and its file" (seed: u32) with scenarios {
  with_tool(() => {
    for visit in model.random_visits(seed, 40) {
      expect run_command("--journal j --today {day(visit.day)}", input: visit.typed)
        == CommandResult { stdout: visit.printed }
      scenarios.power_loss()
    }
  })
}
