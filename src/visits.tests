// Compares all that the real main prints, over one visit or several, with the files in samples/.
import server/scenarios
import ./main { remove_journal, view_on, visit_on, with_tool }

// --- The day's question and retired words

test "days when the sign was touched are told with their answers" with scenarios {
  with_tool(() => {
    _ = visit_on(4, "Write a novel\nwrite one page\n2\n1\npick\nno\n")
    expect visit_on(5, "pick 2\nsome\n").count("Your sign from 4 January 2027") == 2
    expect visit_on(6, "reword\nWrite one page!\n2\n1\nno\n\n").contains("No ride, then.")
    expect visit_on(7, "reword\nWrite half a page\n1\n1\nno\n").contains("until tomorrow")
    expect view_on(8, "story").lines() == [
      `  THE ROAD SO FAR`,
      "",
      `  Week 1, from 4 January 2027: 1 stretch on foot, 1 wait`,
      "",
      `  On Monday you wrote "Write a novel" on a piece of cardboard, and walked`,
      `  out to the road. After that the traveler lent you the marker, and you`,
      `  wrote "write one page". On Tuesday you walked part of the way to "write`,
      `  one page". On Wednesday you gave an old sign new words, "Write one page!".`,
      `  After that you waited with "Write one page!", and shared a thermos with`,
      `  the traveler. On Thursday you gave an old sign new words, "Write half a`,
      `  page".`,
      "",
      `  In all: 1 stretch on foot, 1 wait. The sign now reads "Write half a page".`,
      "",
    ]
  })
}

const page_retired: [u8] = embed "samples/page_retired.txt"

test "a step is written after some slips, retired, and reopened off the sign" with scenarios {
  with_tool(() => {
    empty_pages = "map\npace\nstory\nsign\n"
    slips = "Write a novel\nyes\nWrite a poem\nskip\nnearer\nWrite a page\n9\nhour\n9\n\n"
    printed = [
      visit_on(4, "{empty_pages}{slips}nearer 2\nFind a pen\n"),
      visit_on(5, "maybe\nundo\npick 1\n\nno\n\n"),
      visit_on(6, "no\npick\ndrop 2\nreopen 2\n\nmap\n"),
    ]
    expect printed.join("") == page_retired.utf8_lossy()
  })
}

const iota_reworded: [u8] = embed "samples/iota_reworded.txt"

test "a sign that's reworded with its iota below a letter is still asked about" with scenarios {
  with_tool(() => {
    printed = [visit_on(4, "Greek\nΩΙΔΗ\n3\n2\n"), visit_on(5, "reword\nᾠδή\n3\n2\nno\n\n")]
    expect printed.join("") == iota_reworded.utf8_lossy()
  })
}

// --- Marked stops and the turn

const scales_for_a_week: [u8] = embed "samples/scales_for_a_week.txt"
const scales_cut_short: [u8] = embed "samples/scales_cut_short.txt"

test "one step is marked, ridden, waited on, reworded and reached" with scenarios {
  with_tool(() => {
    printed = [
      visit_on(4, "Play a gig\nPractice scales\n1\n4\nrepeat 1\nrepeat\n1000\n5\n"),
      visit_on(5, "repeat 2\n4\nyes\nno\ndid\nundo\nmap\n"),
      visit_on(6, "no\n\ndid\n"),
      visit_on(7, "repeat\n\nno\n\n"),
      visit_on(8, "no\nreword\nPlay one scale\n1\n4\nnearer 1\nCall a venue\n1\n3\n"),
      visit_on(11, "yes\ndid 2\nmap\n"),
      view_on(12, "story"),
    ]
    expect printed.join("") == scales_for_a_week.utf8_lossy()
  })
}

test "a step that's marked for the rides it has had is reached" with scenarios {
  with_tool(() => {
    typed = "Play a gig\nPractice scales\n1\n4\nrepeat\n10\ndid\ndid\nrepeat\n1\n2\n\nstory\nhelp\n"
    expect visit_on(4, typed) == scales_cut_short.utf8_lossy()
  })
}

const turns: [u8] = embed "samples/turns.txt"

test "three steps under one hope take turns" with scenarios {
  with_tool(() => {
    steps = "Gig\nBook a venue\n1\n4\nnearer 1\nScales\n1\n4\nnearer 1\nChords\n1\n4\n"
    printed = [
      visit_on(4, "{steps}repeat 3\n30\nrepeat 4\n30\npick 4\ndid\ndid\n"),
      visit_on(5, "repeat\n30\nyes\ndid\ndid\n"),
    ]
    expect printed.join("") == turns.utf8_lossy()
  })
}

// --- Reopening

const bakery_reopened: [u8] = embed "samples/bakery_reopened.txt"
const gig_reopened: [u8] = embed "samples/gig_reopened.txt"

test "a step that another road replaced is reopened and reached" with scenarios {
  with_tool(() => {
    printed = [
      visit_on(
        4,
        "Reopen the bakery\nBake one loaf\n2\n1\nroad 2\nCall a baker\n1\n3\nreopen\nreopen 9\n",
      ),
      visit_on(5, "reopen 3\nreopen 2\nno\nmap\n"),
      visit_on(6, "yes\nreopen 2\n"),
      view_on(7, "story"),
    ]
    expect printed.join("") == bakery_reopened.utf8_lossy()
  })
}

test "a hope and its marked step are reopened weeks later" with scenarios {
  with_tool(() => {
    printed = [
      visit_on(4, "Play a gig\nPractice scales\n1\n4\nrepeat\n10\ndid\ndrop 1\nreopen 1\nundo\n"),
      visit_on(20, "reopen 1\nmap\nReopen 2.\nmap\n"),
      visit_on(21, "yes\nstory\n"),
    ]
    expect printed.join("") == gig_reopened.utf8_lossy()
  })
}

const road_reopened: [u8] = embed "samples/road_reopened.txt"

test "a road is reopened from its far end, but not before a stop that's reached" with scenarios {
  with_tool(() => {
    steps = "Gig\nSong\n1\n4\nnearer 2\nScales\n1\n4\n"
    expect visit_on(4, "{steps}drop 1\nreopen 3\nreopen 1\nreopen 2\ndid 2\nreopen 3\nmap\n")
      == road_reopened.utf8_lossy()
  })
}

// --- Undo

const questions_withdrawn: [u8] = embed "samples/questions_withdrawn.txt"

test "undo withdraws the writer's own question, and then takes back a change" with scenarios {
  with_tool(() => {
    steps = "Gig\nScales\n1\n4\nnearer 1\nChords\n1\n4\n"
    printed = [
      visit_on(4, "{steps}did 3\nrepeat 2\nundo\nmap\nundo\nmap\n"),
      visit_on(
        5,
        "no\nundo\ndid 3\nrepeat 2\n30\nundo\nundo\nreword 2\nArpeggios\nundo\nundo\nmap\n",
      ),
    ]
    expect printed.join("") == questions_withdrawn.utf8_lossy()
  })
}

// --- The pace

const novel_too_far: [u8] = embed "samples/novel_too_far.txt"

test "a no to a destination keeps the advice, the pace and the next sign small" with scenarios {
  with_tool(() => {
    steps = "Tidy\nDrawer\n1\n5\nnearer 1\nShed\n2\n5\nhope\nNovel\n\n"
    _ = visit_on(4, "{steps}pick 4\n")
    with_no_reports = visit_on(5, "no\n\npace\n")

    remove_journal()
    _ = visit_on(4, steps)
    _ = visit_on(5, "no\n\npick 4\n")
    after_a_wait = visit_on(6, "no\n\npace\n")
    expect with_no_reports + after_a_wait == novel_too_far.utf8_lossy()
  })
}

// --- The cardboard

test "a step with no spaces is cut to fit the cardboard" with scenarios {
  with_tool(() => {
    words = "駅前の小さなパン屋さんに電話して来週の土曜日に見学できるかどうか店長に聞いてみる"
    drawn: List<Str> = [
      "      +----------------------------------------------+",
      "      |   駅前の小さなパン屋さんに電話して来週の土   |",
      "      |   曜日に見学できるかどうか店長に聞いてみる   |",
      "      +----------------------------------------------+",
    ]
    expect visit_on(4, "Open a bakery\n{words}\n1\n3\n").contains(drawn.join("\n"))
  })
}

test "a long address is cut on the cardboard, and left whole outside it" with scenarios {
  with_tool(() => {
    address = "example.org/bakery/permits/food-business-registration"
    drawn: List<Str> = [
      "      +----------------------------------------------+",
      "      |                     READ                     |",
      "      |   EXAMPLE.ORG/BAKERY/PERMITS/FOOD-BUSINESS   |",
      "      |              -REGISTRATION ONCE              |",
      "      +----------------------------------------------+",
    ]
    expect visit_on(4, "Open a bakery\nRead {address} once\n1\n2\n").contains(drawn.join("\n"))

    longer = "{address}/{address}"
    expect visit_on(4, "hope\n{longer}\nmap\n").count(longer) == 3
  })
}
