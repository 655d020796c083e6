import test_tabs { css, role, wait }

import ./playing { announcement, merge, open_puzzle, rule, tallies }
import ./rules/helpers { small_puzzle }
import ./rules/meeting { Meeting }
import ./rules/pairs { Pair }
import ./rules/puzzle { Puzzle }

with test_tabs

test "the announcer says who goes where" {
  tab = open_puzzle(1)
  expect announcement(tab)
    == "The meeting opens. 28 students pick their corners, and a corner needs 3."
  rule(tab, "Close Bears")
  expect announcement(tab)
    == "You close the Bears. Off they go: 7 to the Tigers and 4 to the Sharks."
  rule(tab, "Close Snails")
  rule(tab, "Close Sharks")
  expect announcement(tab) == "You close the Sharks. Off they go: 14 to the bleachers."
  rule(tab, "Reopen Bears")
  expect announcement(tab)
    == "You reopen the Bears. Here they come: 7 from the Tigers and 4 from the bleachers."
}

test "the announcer keeps pace with the count, which can be skipped" {
  tab = open_puzzle(2)
  tab.click("Set the minimum to 7")
  expect announcement(tab) == "You set the minimum to 7. That leaves 3 corners short."
  wait(2s)
  expect announcement(tab)
    == "The Tigers dissolve, with 3 of the 7 they need. Off they go: 3 to the Pigeons."
  tab.click("Skip")
  expect tallies(tab) == "7 13 Dissolved Dissolved 14 0"
  expect not tab.is_visible("Skip") and not tab.is_disabled("Close Wolves")
}

test "the announcer explains a tie" {
  tab = open_puzzle(7)
  rule(tab, "Reopen Dragons")
  rule(tab, "Set the minimum to 5")
  expect tallies(tab) == "8 12 Dissolved 10 9 8 0"
  expect announcement(tab)
    == "The Moths dissolve, with 4 of the 5 they need."
      + " Ties go in alphabetical order. Off they go: 4 to the Wolves."
}

test "the announcer says when a minimum leaves nobody short" {
  tab = open_puzzle(2)
  rule(tab, "Set the minimum to 3")
  expect announcement(tab) == "You set the minimum to 3. No open corner is short."
}

test "the minutes say when a corner draws nobody, and when its going moves nobody" {
  var puzzle = small_puzzle()
  puzzle.rivals.push(:wolves)
  puzzle.closed.push(:wolves)
  var meeting = Meeting(puzzle)
  meeting.rule(:reopen(:wolves))
  expect minutes_of(meeting.counts())[1..].map(minute => "{minute.event} {minute.effect}") == [
    "You reopen the Wolves. Nobody comes.",
    "The Wolves dissolve, with 0 of the 2 they need. Nobody moves.",
  ]
}

test "the announcer covers a merge, a split and the closing of a pair" {
  tab = open_puzzle(11)
  merge(tab, :tigers, :newts)
  expect announcement(tab) == "You merge the Tigers into the Newts. Off they go: 4 to the Newts."
  rule(tab, "Set the minimum to 5")
  expect announcement(tab) == "You set the minimum to 5. No open corner is short."
  tab.click("Split Tigers")
  expect announcement(tab) == "You split the Tigers. Here they come: 4 from the Newts."
  tab.click("Undo")
  rule(tab, "Close Newts")
  expect announcement(tab)
    == "You close the Newts. Their guests, the Tigers, close too."
      + " Off they go: 7 to the Wolves and 4 to the Bears."
}

test "the minutes treat a pair as one corner" {
  tab = open_puzzle(11)
  merge(tab, :tigers, :newts)
  merge(tab, :wolves, :sharks)
  rule(tab, "Set the minimum to 12")
  tab.click(role(:tab, "Minutes"))
  expect tab.texts(css(".minutes li"))[2..] == [
    "You merge the Wolves into the Sharks. Off they go: 7 to the Sharks.",
    "You set the minimum to 12. That leaves 1 corner short.",
    "The Newts dissolve, with 11 of the 12 they need. Their guests, the Tigers, dissolve too."
      + " Off they go: 7 to the Sharks and 4 to the Bears.",
  ]
}

test "an empty corner isn't said to tie with a guest" {
  var meeting = Meeting(Puzzle {
    ..small_puzzle(),
    rivals: [:bears, :sharks, :tigers, :wolves],
    allows_merging: true,
  })

  meeting.rule(:merge(Pair { guest: :sharks, host: :bears }))
  meeting.rule(:reopen(:wolves))
  expect minutes_of(meeting.counts()).last()?.event
    == "The Wolves dissolve, with 0 of the 2 they need."
}
