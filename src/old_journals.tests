// Opens journals that earlier versions wrote, with the real main.
import server/scenarios
import ./main { plant_journal, saved_journal, visit_on, with_tool }

// The first version of the program wrote this. "Run 5k" got two waits, and "Walk" is before it.
pub const first_layout: [u8] = embed "samples/first_layout.json"

// An earlier version wrote this. "Kitabı oku" and "Διάβασε" each got two waits.
const capitals_retired: [u8] = embed "samples/capitals_retired.json"
const capitals_refused: [u8] = embed "samples/capitals_refused.txt"

// An earlier version wrote this. "Save $.50" got one wait, and is on the sign as "Save $50".
const amount_reworded: [u8] = embed "samples/amount_reworded.json"
const amount_waits_once: [u8] = embed "samples/amount_waits_once.txt"

test "a stop in an old journal can be marked and ridden" with scenarios {
  with_tool(() => {
    plant_journal(first_layout)
    expect visit_on(9, "repeat\n3\nyes\n").contains(`That's ride 1 of 3 to "Walk".`)
    expect visit_on(9, "map\n").contains("[>] 5. Walk (a few minutes of practicing; 1 of 3 rides)")
  })
}

test "a stop in an old journal can be reopened" with scenarios {
  with_tool(() => {
    plant_journal(first_layout)
    expect visit_on(9, "reopen 4\n").contains(`"Jog" is back on the map.`)
    expect visit_on(9, "map\n").contains("[>] 4. Jog (a few minutes)\n      [ ] 5. Walk")
  })
}

test "an old journal keeps its retired words, even if their list is lost" with scenarios {
  with_tool(() => {
    plant_journal(first_layout.replace(`["run5k"]`, each(`["run5k"]`, "[]")))
    visit = visit_on(9, "yes\npick 2\nstory\n")
    expect visit.contains("|   WALK   |")
      and visit.contains("In all: 2 rides, 1 stretch on foot, 2")
    expect visit.contains("has stood by the road twice") and not visit.contains("RUN 5K")
  })
}

test "an old journal's retired words are refused in Turkish and Greek capitals" with scenarios {
  with_tool(() => {
    plant_journal(capitals_retired)
    typed = "reword 2\nKITABI OKU\nKİTABI OKU\nΔΙΑΒΑΣΕ\nKitabı bitir\n1\n2\nmap\n"
    expect visit_on(9, typed) == capitals_refused.utf8_lossy()
  })
}

test "an old journal's wait on $.50 doesn't count against $50" with scenarios {
  with_tool(() => {
    plant_journal(amount_reworded)
    expect visit_on(6, "no\n\nmap\n") == amount_waits_once.utf8_lossy()
  })
}

test "an old journal's retired words and its sign follow today's spellings" with scenarios {
  with_tool(() => {
    _ = visit_on(4, "Gig\nFirst\n1\n1\n")
    _ = visit_on(5, "no\nreword\nSecond\n1\n1\n")
    _ = visit_on(6, "no\n\n")
    saved = saved_journal()

    // Each spelling has had one wait. An earlier version took only the amounts to be the same.
    (first, second, listed, is_retired) = each(
      ("Kitabı oku", "KITABI OKU", "[]", true),
      ("Διάβασε", "ΔΙΑΒΑΣΕ", "[]", true),
      ("Save $.50", "Save $50", `["save$50"]`, false),
    )
    respelled = saved.replace("First", first).replace("Second", second)
    plant_journal(respelled.replace(`"worn_out":[]`, "\"worn_out\":{listed}"))
    expect visit_on(7, "pick 2\n").contains("|") == not is_retired
  })
}
