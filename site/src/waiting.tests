// When the player has to wait for a count, and when not.
import test_tabs { css, wait }

import ./playing { open_puzzle, tallies, wait_for_count }

with test_tabs

test "a minimum that dissolves nothing can be changed again at once" {
  tab = open_puzzle(2)
  tab.click("Set the minimum to 3")
  wait(200ms)
  tab.click("Set the minimum to 4")
  wait_for_count()
  expect tallies(tab) == "7 7 6 Dissolved 14 0"
  expect tab.texts(css(".minimum")) == ["4"] and tab.is_visible("1 made")
}

test "quick changes to the minimum are all taken, and so is the ruling after them" {
  tab = open_puzzle(1)
  for minimum in [1, 2, 4] {
    tab.click("Set the minimum to {minimum}")
    expect tab.texts(css(".minimum")) == ["{minimum}"]
    wait(200ms)
  }

  tab.click("Close Sharks")
  wait_for_count()
  expect tallies(tab) == "11 Closed 12 5 0" and tab.is_visible("2 made")
  expect tab.is_visible("The Snails win!") and tab.count(css("dialog .earned")) == 2
}

test "a double click on Close leaves the corner closed" {
  tab = open_puzzle(3)
  tab.double_click("Close Wolves")
  wait_for_count()
  expect tab.is_visible("Reopen Wolves") and tab.is_visible("1 made")
}
