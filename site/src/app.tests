// The page as a whole. Its addresses are in venue.tests.
import test_tabs { css, open_blank_tab, open_tab }

import ./playing { announcement, open_puzzle, rule, tallies, wait_for_count }

with test_tabs

test "the gym shows every student, in the color of their first choice" {
  tab = open_tab("/")
  expect tab.count(css(".student")) == 28
  expect tab.count(css(".student .team-bears")) == 11
    and tab.count(css(".student .team-snails")) == 4
}

// The page's paper is cream on any device, so words in a dark device's colors can't be read on it.
test "an unknown address has dark words on a device in dark mode" {
  tab = open_blank_tab()
  tab.set_dark_mode(true)
  tab.visit("/locker-room")
  expect tab.texts(css(".light h2")) == ["This gym is empty"]
}

test "every screen and dialog is drawn in light colors" {
  tab = open_tab(
    each("/", "/?puzzle=15", "/?school=7", "/?school=x", "/locker-room", "/a/b?puzzle=1")
  )
  if tab.is_visible("How to play") { tab.click("How to play") }
  for part in ["h2", "p", "a", "button"] {
    expect tab.count(css(".light {part}")) == tab.count(css(part))
  }
}

test "the game that README.md plays through goes as it says" {
  tab = open_puzzle(1)
  expect tallies(tab) == "11 8 4 5 0"
  expect tab.texts(css("tbody tr:nth-child(3) .ranking li")) == ["Sharks (here)", "Snails"]
  tab.click("Close Sharks")
  expect announcement(tab) == "You close the Sharks. Off they go: 8 to the Snails."
  wait_for_count()
  expect tallies(tab) == "11 Closed 12 5 0" and tab.count(css("dialog .earned")) == 3
  tab.click("Next puzzle")
  expect tab.is_visible("Elect the Pigeons")
}

test "reading the rules leaves the meeting as it was" {
  tab = open_puzzle(1)
  rule(tab, "Close Bears")
  tab.click("How to play")
  expect tab.has_text(css("dialog"), "smallest first")
  expect tab.has_text(css("dialog"), "Press Merge") and tab.has_text(css("dialog"), "Split is")
  tab.press("escape")
  expect tab.count(css("dialog")) == 0 and tallies(tab) == "Closed 12 4 12 0"
}

test "no run of random presses breaks the page" {
  set_time_limit(5m)
  tab = open_puzzle(each(1, 9, 12))
  tab.run_random_steps(80)
}
