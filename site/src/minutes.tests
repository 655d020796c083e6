import test_tabs { wait }

import ./playing { announcement, open_puzzle, rule, tallies }
import ./rules/helpers { small_puzzle }
import ./rules/meeting { Meeting }

with test_tabs

test "the announcer says who goes where" {
  tab = open_puzzle(1)
  expect announcement(tab)
    == "The meeting opens. 28 students pick their corners, and a corner needs 3."
  rule(tab, "Close Bears")
  expect announcement(tab)
    == "You close the Bears. Off they go: 7 to the Tigers and 4 to the Sharks."
  rule(tab, "Close Snails")
  rule(tab, "Close Sharks")
  expect announcement(tab) == "You close the Sharks. Off they go: 14 to the bleachers."
  rule(tab, "Reopen Bears")
  expect announcement(tab)
    == "You reopen the Bears. Here they come: 7 from the Tigers and 4 from the bleachers."
}

test "the announcer keeps pace with the count, which can be skipped" {
  tab = open_puzzle(2)
  tab.click("Set the minimum to 7")
  expect announcement(tab) == "You set the minimum to 7. That leaves 3 corners short."
  wait(2s)
  expect announcement(tab)
    == "The Tigers dissolve, with 3 of the 7 they need. Off they go: 3 to the Pigeons."
  tab.click("Skip")
  expect tallies(tab) == "7 13 Dissolved Dissolved 14 0"
  expect not tab.is_visible("Skip") and not tab.is_disabled("Close Wolves")
}

test "the announcer explains a tie" {
  tab = open_puzzle(7)
  rule(tab, "Reopen Dragons")
  rule(tab, "Set the minimum to 5")
  expect tallies(tab) == "8 12 Dissolved 10 9 8 0"
  expect announcement(tab)
    == "The Moths dissolve, with 4 of the 5 they need."
      + " Ties go in alphabetical order. Off they go: 4 to the Wolves."
}

test "the announcer says when a minimum leaves nobody short" {
  tab = open_puzzle(2)
  rule(tab, "Set the minimum to 3")
  expect announcement(tab) == "You set the minimum to 3. No open corner is short."
}

test "the minutes say when a corner draws nobody, and when its going moves nobody" {
  var puzzle = small_puzzle()
  puzzle.rivals.push(:wolves)
  puzzle.closed.push(:wolves)
  var meeting = Meeting(puzzle)
  meeting.rule(:reopen(:wolves))
  expect minutes_of(meeting.counts())[1..].map(minute => "{minute.event} {minute.effect}") == [
    "You reopen the Wolves. Nobody comes.",
    "The Wolves dissolve, with 0 of the 2 they need. Nobody moves.",
  ]
}
