// Runs the real main while its file is damaged, replaced or shared, or its disk fails.
import server/scenarios {
  CommandResult, check_concurrent, read_file, run_command, set_disk_fault, start_command,
}
import ./main {
  first_visit, journal_file, options_on, plant_journal, remove_journal, type_and_wait, view_on,
  visit_on, with_tool,
}
import ./old_journals { first_layout }

// --- What's confirmed is saved

test "a step is saved by the time it's confirmed" with scenarios {
  with_tool(() => {
    process = start_command(options_on(4))
    type_and_wait(process, first_visit, "as stop 2")
    process.signal(:kill)
    _ = process.wait_for_exit(5s)
    expect visit_on(4).contains("WRITE A PAGE")
  })
}

test "a change that can't be saved isn't confirmed" with scenarios {
  with_tool(() => {
    process = start_command(options_on(4))
    type_and_wait(process, "", "Where do you hope")
    set_disk_fault(:full)
    process.type_text("Write a novel\n")
    expect process.wait_for_exit(5s) == 1 and not process.stdout().contains("on the map")
  })
}

test "whatever fails, the journal can be read and has what was confirmed" with scenarios {
  with_tool(() => {
    first = simulate(() => run_command(options_on(4), input: first_visit))
    scenarios.power_loss()
    second = visit_on(4)
    if first.stdout.contains("on the map") { expect not second.contains("Where do you hope") }
    if first.stdout.contains("as stop 2") { expect second.contains("WRITE A PAGE") }
  })
}

test "whatever fails, each report and undo that was confirmed is kept" with scenarios {
  // Each line, the words that confirm it, and what the story counts once it's saved.
  exchanges = [
    ("no", "What's a stop", "1 wait"),
    ("undo", "Taken back", "nothing reported"),
    ("some", "Part of the way", "1 stretch on foot"),
    ("repeat\n2\ndid", "That's ride 1 of 2", "1 ride, 1 stretch on foot"),
    ("did", "is behind you", "2 rides, 1 stretch on foot"),
  ]

  with_tool(() => {
    _ = visit_on(4, first_visit)
    typed = exchanges.map(((line, _, _)) => "{line}\n").join("")
    visit = simulate(() => run_command(options_on(5), input: typed))
    scenarios.power_loss()
    story = view_on(4, "story")

    // The line after the last one that was confirmed may have been saved too.
    totals = ["nothing reported"] + exchanges.map(((_, _, total)) => total)
    confirmed =
      (exchanges.find_last_where(((_, said, _)) => visit.stdout.contains(said)) else -1) + 1
    expect totals[confirmed..].first_items(2).any(total => story.contains("In all: {total}."))
    if visit.stdout.contains("is marked for") { expect view_on(4, "map").contains(" of 2 rides)") }
  })
}

test "whatever fails, a reopening that was confirmed is kept" with scenarios {
  with_tool(() => {
    _ = visit_on(4, "{first_visit}drop 2\n")
    visit = simulate(() => run_command(options_on(4), input: "reopen 2\n"))
    scenarios.power_loss()
    is_kept = view_on(4, "map").contains("[>] 2. Write a page")
    expect is_kept or not visit.stdout.contains("back on the map")
    expect view_on(4, "story").contains("unfolded") == is_kept
  })
}

// --- A file that's damaged or replaced

test "a damaged journal is left alone" with scenarios {
  with_tool(() => {
    damaged = each("", `{"roads":`, `{"sign":{"stop":7,"written":"2027-01-04"}}`)
    plant_journal(damaged)
    result = run_command(options_on(4), input: first_visit)
    expect result.exit_code == 1 and result.stderr.contains("can't be read as a journal")
    expect result.stdout == "" and read_file(journal_file) == damaged
  })
}

test "a journal that's restored while a window is open isn't written over" with scenarios {
  with_tool(() => {
    _ = visit_on(4, first_visit)
    process = start_command(options_on(5))
    type_and_wait(process, "", "Did you get to")
    plant_journal(first_layout)
    process.type_text("some\n")
    process.close_input()
    expect process.wait_for_exit(5s) == 1
    expect view_on(4, "map").contains("Run 5k")
  })
}

test "no change writes over a file that the conversation hasn't seen" with scenarios {
  with_tool(() => {
    _ = run_command("--journal elsewhere --today 2027-01-04", input: first_visit)
    _ = run_command("--journal elsewhere --today 2027-01-05", input: "yes\n")
    synced = read_file("elsewhere/journal.json") else panic("the visit saved a journal")
    replacement = each(synced, copy synced.first_bytes(40))

    // The file is replaced either before or after the conversation's first save.
    _ = visit_on(4, first_visit)
    process = start_command(options_on(5))
    (typed, answer) = each(("", "Did you get to"), ("some\n", "Part of the way"))
    type_and_wait(process, typed, answer)
    plant_journal(replacement)
    printed = process.stdout()
    process.type_text(each("did\n", "drop 1\n"))
    process.close_input()

    expect process.wait_for_exit(5s) == 1 and process.stdout() == printed
    expect read_file(journal_file) == replacement
  })
}

test "a journal that's lost while a window is open is saved again" with scenarios {
  with_tool(() => {
    _ = visit_on(4, first_visit)
    process = start_command(options_on(5))
    type_and_wait(process, "", "Did you get to")
    remove_journal()
    type_and_wait(process, "yes\n", "is behind you")
    expect view_on(4, "map").contains("[x] 2. Write a page")
  })
}

// --- Two windows

test "a second window is turned away while the first is open" with scenarios {
  with_tool(() => {
    type_and_wait(start_command(options_on(4)), "", "Where do you hope")
    expect run_command(options_on(4), input: first_visit)
      == CommandResult { exit_code: 1, stderr: "hitch: the journal is open in another window\n" }
  })
}

test "two visits at once act as if one came after the other" with scenarios {
  with_tool(
    () => check_concurrent(
      options_on(4),
      options_on(4),
      busy: ["another window"],
      first_input: first_visit,
      second_input: "Run a marathon\n",
    )
  )
}

test "the story can be read while a conversation is open" with scenarios {
  with_tool(() => {
    _ = visit_on(4, first_visit)
    type_and_wait(start_command(options_on(5)), "yes\n", "is behind you")
    expect view_on(4, "story").contains("In all: 1 ride.")
  })
}
