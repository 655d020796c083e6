import test_tabs { BrowserTab, css, wait }

import ../playing {
  announcement, merge, numbers_in, open_puzzle, play, rule, tallies, wait_for_count,
}
import ../puzzles/agenda { solutions }

with test_tabs

fn lane(tab: BrowserTab, team: Str) -> Text { tab.texts(css(".lane.team-{team} .heads")).join(" ") }

// The height of a student's thread at each count.
fn thread(tab: BrowserTab, student: Int) -> List<F64> {
  path = tab.attribute(css(".threads path:nth-child({student + 1})"), "d") else ""
  path.split_text(" C").list().filter_map(segment => (segment.cut_last(' ').1 else "").to_float())
}

// This part of the chart isn't scrolled out of its box, or under the names or the buttons.
fn is_in_view(tab: BrowserTab, selector: Str) -> Bool {
  (part, chart) = (tab.bounding_box(css(selector)), tab.bounding_box(css(".chart")))
  (names, buttons) = (tab.bounding_box(css(".names")), tab.bounding_box(css("dialog footer")))
  names.x + names.width <= part.x
    and part.x + part.width <= chart.x + chart.width
    and part.y + part.height <= buttons.y
}

test "the result waits for the last recount" {
  tab = open_puzzle(2)
  tab.click("Set the minimum to 8")
  wait(5s)
  expect not tab.is_visible("The Pigeons win!") and tab.count(css(".cheering")) == 0
  wait_for_count()
  expect tab.is_visible("The Pigeons win!") and tab.count(css(".cheering")) == 20
}

test "the chart has every count, with the crowd in each lane" {
  tab = open_puzzle(6)
  rule(tab, "Close Dragons")
  rule(tab, "Set the minimum to 9")
  expect tab.texts(css(".heading text")).join(" ")
    == "Close Dragons Minimum of 9 Wolves dissolve Bears dissolve Tigers dissolve"
  expect tab.count(css(".heading.ruling")) == 2
  expect lane(tab, "pickles") == "4 7 7 12 12 17" and lane(tab, "sharks") == "13 13 13 13 13 13"
  expect lane(tab, "dragons") == "7" and lane(tab, "tigers") == "8 8 8 8 8"
  expect lane(tab, "none") == "4 4 4 11 14"
  expect tab.count(css(".threads path")) == 44
  expect tab.texts(css(".names p")).join(" ")
    == "Bears Dragons Pickles Sharks Tigers Wolves Bleachers"
}

test "the chart has a guest's people going to its host, at the merge and afterward" {
  tab = open_puzzle(11)
  merge(tab, :tigers, :newts)
  rule(tab, "Close Sharks")
  expect tab.texts(css(".heading text")).join(" ") == "Merge Tigers Close Sharks"
  expect lane(tab, "newts") == "7 11 19" and lane(tab, "bears") == "12 12 12"
  expect lane(tab, "tigers") == "4" and lane(tab, "sharks") == "8 8"
  expect tab.count(css(".away image")) == 2
  expect tab.count(css(".lane.team-tigers image[href*=newts]")) == 2
}

test "the chart has a split, which brings a guest's people back to their lane" {
  tab = open_puzzle(11)
  merge(tab, :tigers, :wolves)
  rule(tab, "Split Tigers")
  merge(tab, :tigers, :newts)
  rule(tab, "Close Sharks")
  expect tab.texts(css(".heading text"))[..4].join(" ") == "Merge Tigers Split Tigers"
  expect lane(tab, "tigers") == "4 4" and lane(tab, "wolves") == "7 11 7 7 7"
}

test "a thread changes lanes when its student moves" {
  tab = open_puzzle(1)
  rule(tab, "Close Sharks")

  // The lanes go Bears, Sharks, Snails, Tigers. Student 11 is a swimmer, and 19 is a Snail.
  (bear, swimmer, snail, tiger) =
    (thread(tab, 0), thread(tab, 11), thread(tab, 19), thread(tab, 27))
  expect bear[0] == bear[1] and tiger[0] == tiger[1]
  expect bear[0] < swimmer[0] < snail[0] < tiger[0]
  expect swimmer[1] > swimmer[0] + 56.0 and swimmer[1] < snail[1] < tiger[1]
}

test "one student can be followed through the chart without a pointer" {
  tab = open_puzzle(1)
  rule(tab, "Close Sharks")
  tab.type("Follow a student", "Leo")
  expect tab.count(css(".followed")) == 1 and tab.count(css(".followed:nth-child(12)")) == 1
  expect tab.is_visible("Leo wants Sharks, then Snails.")
}

test "the verdict says whether it could be done in fewer" {
  tab = open_puzzle(1)
  rule(tab, "Close Sharks")
  expect tab.texts(css(".verdict")) == [
    "They were the first choice of 4 of 28 students, and you got 12 into their corner with 1 ruling."
      + " Nobody could do it in fewer.",
  ]
  tab.click("Play again")
  expect tallies(tab) == "11 8 4 5 0" and not tab.is_visible("The Snails win!")
  rule(tab, "Set the minimum to 1")
  rule(tab, "Close Sharks")
  expect tab.has_text(css(".verdict"), "with 2 rulings. It can be done in 1.")
}

test "a vote that's over takes no more rulings, but its chart can be seen again" {
  tab = open_puzzle(1)
  rule(tab, "Close Sharks")
  tab.click("Back to the gym")
  expect announcement(tab) == "The Snails have the biggest crowd, and the vote is over!"
  expect tab.is_disabled("Reopen Sharks") and not tab.is_visible("The Snails win!")
  tab.click("See the chart")
  expect tab.is_visible("The Snails win!")
}

test "a chart that's opened and closed during the cheering stays closed" {
  tab = open_puzzle(1)
  tab.click("Close Sharks")
  wait(1300ms)
  tab.click("See the chart")
  tab.click("Back to the gym")
  wait_for_count()
  expect not tab.is_visible("The Snails win!")
}

// The vote is over after 1.2 seconds, and the cheering after 2.6.
test "each win brings up the chart once, and only the player closes it" {
  set_time_limit(120s)
  (asks_after, looks_for) = (each(1300ms, 2500ms, 4s), each(0s, 500ms, 3s))
  uses_escape = each(false, true)
  tab = open_puzzle(1)
  for _ in 0..2 {
    tab.click("Close Sharks")
    wait(asks_after)
    if asks_after < 2600ms { tab.click("See the chart") }
    wait(looks_for)
    expect tab.is_visible("The Snails win!")
    if uses_escape { tab.press("escape") } else { tab.click("Back to the gym") }
    wait_for_count()
    expect not tab.is_visible("The Snails win!")
    tab.click("Undo")
  }
}

test "undoing a win during the cheering brings up no result" {
  tab = open_puzzle(1)
  tab.click("Close Sharks")
  wait(2s)
  tab.click("Undo")
  wait_for_count()
  expect not tab.is_visible("The Snails win!") and not tab.is_disabled("Close Sharks")
}

test "threads have their students' colors, and a bar is as tall as its crowd" {
  tab = open_puzzle(1)
  rule(tab, "Close Sharks")
  colors =
    ["bears", "sharks", "snails", "tigers"].map(team => tab.count(css(".threads .team-{team}")))
  expect colors == [11, 8, 4, 5]

  // Here a thread is 7 pixels thick, and a bar has one to spare at each end.
  heights = [1, 2].flat_map(
    i => numbers_in(tab.attribute(css(".lane.team-snails .stop:nth-of-type({i})"), "height"))
  )
  expect heights == [30.0, 86.0]
}

test "on a phone the chart opens with the winning count in view, and scrolls back to the first" {
  set_time_limit(120s)
  tab = open_puzzle(10)
  tab.resize(390, 740)
  play(tab, solutions[9])
  for _ in 0..2 {
    expect is_in_view(tab, ".lane.team-toasters .heads:last-of-type")
    expect tab.texts(css(".lane.team-toasters .heads:last-of-type")) == ["30"]
    expect not is_in_view(tab, ".lane.team-bears .heads")
    tab.scroll_by(css(".chart"), -2000.0, 0.0)
    expect is_in_view(tab, ".lane.team-bears .heads")
    tab.click("Back to the gym")
    tab.click("See the chart")
  }
}
