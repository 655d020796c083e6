// Runs of changes to the minimum, as the player sees them.
import test_tabs { BrowserTab, css, role, wait }

import ./playing {
  announcement, click_and_wait, merge, open_page, open_puzzle, rule, student_spot, tallies,
}

with test_tabs

fn set_minimums(tab: BrowserTab, minimums: [Int]) {
  for minimum in minimums { rule(tab, "Set the minimum to {minimum}") }
}

fn minutes(tab: BrowserTab) -> List<Text> {
  tab.click(role(:tab, "Minutes"))
  tab.texts(css(".minutes b"))
}

fn chart(tab: BrowserTab) -> Text { tab.texts(css(".heading text")).join(" ") }

test "raising the minimum in steps is one ruling, for the stars and in the chart" {
  tab = open_puzzle(2)
  for (minimum, expected) in [
    (3, "7 4 6 3 14 0"),
    (4, "7 7 6 Dissolved 14 0"),
    (7, "7 13 Dissolved Dissolved 14 0"),
    (8, "Dissolved 20 Dissolved Dissolved 14 0"),
  ] {
    set_minimums(tab, [minimum])
    expect tallies(tab) == expected and tab.is_visible("1 made")
  }

  expect chart(tab) == "Minimum of 8 Tigers dissolve Sharks dissolve Dragons dissolve"
  expect tab.count(css("dialog .earned")) == 3
  tab.reload()
  expect tab.count(css("nav a:nth-child(2) .earned")) == 3
}

test "each press in a run is announced, and the crowd walks on from where it stands" {
  tab = open_puzzle(2)
  set_minimums(tab, [4])
  spots = List.filled_by(34, student => student_spot(tab, student))
  tab.click("Set the minimum to 7")
  wait(1500ms)
  expect announcement(tab) == "You set the minimum to 7. That leaves 1 corner short."
  expect tallies(tab) == "7 7 6 Dissolved 14 0" and tab.texts(css(".doomed h3")) == ["Sharks"]
  expect List.filled_by(34, student => student_spot(tab, student)) == spots
  expect tab.texts(css(".minimum")) == ["7"]
  if each(false, true) { tab.click("Skip") } else { wait(1s) }
  expect announcement(tab).starts_with("The Sharks dissolve")
  expect minutes(tab)[1..] == [
    "You set the minimum to 7.",
    "The Tigers dissolve, with 3 of the 7 they need.",
    "The Sharks dissolve, with 6 of the 7 they need.",
  ]
}

test "undo takes back the whole run, even one that counts as two" {
  tab = open_puzzle(2)
  set_minimums(tab, each([4, 7], [7, 4]))
  tab.click("Undo")
  expect tallies(tab) == "7 4 6 3 14 0" and tab.texts(css(".minimum")) == ["2"]
  expect tab.is_visible("0 made") and announcement(tab).starts_with("The meeting opens.")
}

test "a run that comes back to its first number costs nothing, and leaves no line" {
  tab = open_puzzle(1)
  set_minimums(tab, [4, 1])
  expect tallies(tab) == "11 8 4 5 0" and tab.is_visible("1 made")
  expect minutes(tab) == ["The meeting opens.", "You set the minimum to 1."]
  set_minimums(tab, [3])
  expect announcement(tab) == "You set the minimum to 3. No open corner is short."
  expect tab.is_visible("0 made") and tab.is_disabled("Undo")
  expect minutes(tab) == ["The meeting opens."]
  rule(tab, "Close Sharks")
  expect tab.count(css("dialog .earned")) == 3 and chart(tab) == "Close Sharks"
}

test "another ruling ends a run" {
  tab = open_puzzle(6)
  for button in ["Set the minimum to 3", "Close Dragons", "Set the minimum to 9"] {
    rule(tab, button)
  }

  expect tab.is_visible("The Pickles win!") and tab.is_visible("3 made")
  expect tab.count(css("dialog .earned")) == 2 and tab.count(css(".heading.ruling")) == 3
}

test "backing out of a merge doesn't end a run" {
  tab = open_puzzle(11)
  merge(tab, :tigers, :newts)
  set_minimums(tab, [5])
  tab.click("Merge Wolves")
  tab.click("Cancel merging Wolves")
  set_minimums(tab, [9])
  expect tallies(tab) == "19 19 Dissolved Guest Dissolved 0" and tab.is_visible("2 made")
  expect minutes(tab)[2..] == [
    "You set the minimum to 9.",
    "The Wolves dissolve, with 7 of the 9 they need.",
    "The Sharks dissolve, with 8 of the 9 they need.",
  ]
  tab.click("Undo")
  expect tallies(tab) == "12 11 8 Guest 7 0" and tab.is_visible("Newts with Tigers")
  expect tab.is_visible("1 made") and tab.texts(css(".minimum")) == ["3"]
}

test "a ruling that has been undone doesn't end a run" {
  tab = open_puzzle(2)
  for button in ["Set the minimum to 4", "Close Sharks", "Undo", "Set the minimum to 8"] {
    click_and_wait(tab, button)
  }

  expect tab.is_visible("The Pigeons win!") and tab.is_visible("1 made")
}

test "a run is two rulings just while its last number would have spared a dissolved corner" {
  tab = open_puzzle(2)
  tab.click(role(:tab, "Minutes"))

  // The Tigers dissolve with 3.
  for (minimum, made) in [(6, 1), (4, 1), (3, 2), (2, 2), (1, 2), (4, 1), (2, 2), (5, 1)] {
    set_minimums(tab, [minimum])
    expect tallies(tab) == "7 7 6 Dissolved 14 0" and tab.texts(css(".minimum")) == ["{minimum}"]
    expect tab.is_visible("{made} made") and tab.count(css(".minutes .ruling")) == made
  }
}

test "a run that drops back from two rulings to one has no wait, and its press is announced" {
  tab = open_puzzle(2)
  tab.click(role(:tab, "Minutes"))
  set_minimums(tab, [7, 4])
  expect tab.is_visible("2 made")
  expect tab.texts(css(".minutes li:last-child"))
    == ["You set the minimum to 4. No open corner is short."]
  tab.click("Set the minimum to 7")
  expect tab.is_visible("1 made") and tab.is_enabled("Hint")
  expect announcement(tab) == "You set the minimum to 7. No open corner is short."
  expect minutes(tab) == [
    "The meeting opens.",
    "You set the minimum to 7.",
    "The Tigers dissolve, with 3 of the 7 they need.",
    "The Sharks dissolve, with 6 of the 7 they need.",
  ]
  expect tab.texts(css(".minutes .ruling"))
    == ["You set the minimum to 7. That leaves 3 corners short."]
}

test "the chart has both rulings of a run that counts as two" {
  tab = open_page("/?school=7")
  set_minimums(tab, [12, 1])
  rule(tab, "Reopen Pickles")
  expect tab.is_visible("The Pickles win!")
  expect tallies(tab) == "Dissolved Dissolved 8 Dissolved Dissolved Dissolved 30"
  expect chart(tab)
    == "Minimum of 12 Wolves dissolve Sharks dissolve Pickles dissolve Dragons dissolve"
      + " Tigers dissolve Bears dissolve Minimum of 1 Reopen Pickles"
}

test "raising the minimum and then lowering it doesn't beat par, or make par without a merge" {
  (address, peak, underdog, verdict) = each(
    ("/?school=7", 12, "Pickles", "with 3 rulings. Nobody could do it in fewer."),
    ("/?merger=78", 9, "Jellyfish", "with 3 rulings. It can be done in 2."),
  )
  tab = open_page(address)

  // Both schools open with a minimum of 2.
  set_minimums(tab, [peak, each(1, 2)])
  rule(tab, "Reopen {underdog}")
  expect tab.has_text(css(".verdict"), verdict) and tab.count(css(".heading.ruling")) == 3
}
