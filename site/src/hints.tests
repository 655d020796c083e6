import test_tabs { css }

import ./playing { announcement, merge, open_puzzle, rule, take_hint, wait_for_count }
import ./puzzles/agenda { puzzles }
import ./rules/helpers { small_puzzle }
import ./rules/puzzle { Clique }

with test_tabs

test "following the hints wins each puzzle with three stars" {
  set_time_limit(120s)
  number = each(1..=puzzles.size)
  tab = open_puzzle(number)
  for _ in 0..puzzles[number - 1].par { take_hint(tab) }

  expect tab.count(css("dialog .earned")) == 3
}

test "a hint says how far there is to go, and whether three stars are out of reach" {
  tab = open_puzzle(5)
  tab.click("Hint")
  expect announcement(tab) == "Psst. You could set the minimum to 10. You’d need 1 more after that."
  rule(tab, "Reopen Potatoes")
  rule(tab, "Set the minimum to 10")
  tab.click("Hint")
  expect announcement(tab)
    == "Psst. You could reopen the Potatoes. That wins. For three stars, you’ll have to undo first."
}

test "a hint to merge points at the guest, and then at the host" {
  tab = open_puzzle(11)
  tab.click("Hint")
  expect announcement(tab)
    == "Psst. You could merge the Tigers into the Newts. You’d need 1 more after that."
  expect tab.name_of(css(".hinted")) == "Merge Tigers"
  tab.click("Merge Wolves")
  expect tab.count(css(".hinted")) == 0
  tab.press("escape")
  tab.click("Merge Tigers")
  expect tab.name_of(css(".hinted")) == "Newts host Tigers"
}

test "a hint may be to split" {
  tab = open_puzzle(11)
  merge(tab, :newts, :bears)
  tab.click("Hint")
  expect announcement(tab).starts_with("Psst. You could split the Newts. You’d need 2 more")
  expect tab.name_of(css(".hinted")) == "Split Newts"
}

test "a hint goes as soon as the gym changes, and none is given during a count" {
  tab = open_puzzle(3)
  tab.click("Hint")
  tab.click("Close Bears")
  expect tab.count(css(".hinted")) == 0 and tab.is_disabled("Hint")
  wait_for_count()
  tab.click("Hint")
  expect tab.count(css(".hinted")) == 1
  tab.click("Undo")
  expect tab.count(css(".hinted")) == 0 and announcement(tab).starts_with("The meeting opens.")
}

test "a hint stays when Undo is pressed with nothing to undo" {
  tab = open_puzzle(1)
  tab.click("Hint")
  tab.focus("Undo")
  tab.press("enter")
  expect tab.count(css(".hinted")) == 1
}

test "a hint counts the rulings that are left, and warns just when three stars are lost" {
  var meeting = Meeting(puzzles[9])
  expect hint_for(meeting).advice == "You could close the Bears. You’d need 4 more after that."
  meeting.rule(:set_minimum(2))
  expect hint_for(meeting).advice
    == "You could close the Bears. You’d need 4 more after that."
      + " For three stars, you’ll have to undo first."
}

test "where nothing can win, the hint points at no ruling" {
  var puzzle = small_puzzle()
  puzzle.cliques.push(Clique("Staff", 14, [:tigers]))
  expect hint_for(Meeting(puzzle)) == Hint { ruling: none, advice: "It’s time to undo." }
}
