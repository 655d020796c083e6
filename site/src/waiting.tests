// When the player has to wait for a count, and when not.
import test_tabs { css, wait }

import ./playing { make, open_puzzle, play, tallies, wait_for_count }
import ./puzzles/agenda { puzzles }
import ./rules/counts { Ruling }
import ./rules/model
import ./rules/pairs { Pair }

with test_tabs

test "a minimum that dissolves nothing can be changed again at once" {
  tab = open_puzzle(2)
  tab.click("Set the minimum to 3")
  wait(200ms)
  tab.click("Set the minimum to 4")
  wait_for_count()
  expect tallies(tab) == "7 7 6 Dissolved 14 0"
  expect tab.texts(css(".minimum")) == ["4"] and tab.is_visible("1 made")
}

test "quick changes to the minimum are all taken, and so is the ruling after them" {
  tab = open_puzzle(1)
  for minimum in [1, 2, 4] {
    tab.click("Set the minimum to {minimum}")
    expect tab.texts(css(".minimum")) == ["{minimum}"]
    wait(200ms)
  }

  tab.click("Close Sharks")
  wait_for_count()
  expect tallies(tab) == "11 Closed 12 5 0" and tab.is_visible("2 made")
  expect tab.is_visible("The Snails win!") and tab.count(css("dialog .earned")) == 2
}

test "a double click on Close leaves the corner closed" {
  tab = open_puzzle(3)
  tab.double_click("Close Wolves")
  wait_for_count()
  expect tab.is_visible("Reopen Wolves") and tab.is_visible("1 made")
}

test "a double click on a minimum is one ruling, whether or not anything dissolves" {
  tab = open_puzzle(2)
  minimum = each(3, 4)
  tab.double_click("Set the minimum to {minimum}")
  wait_for_count()
  expect tab.texts(css(".minimum")) == ["{minimum}"] and tab.is_visible("1 made")
}

// These gyms have a shut corner, a run that has dissolved one, a principal's pick and a pair.
test "any ruling makes the player wait just if someone moves or a corner dissolves" {
  set_time_limit(120s)
  (number, lead_up) = each(
    (1, none),
    (4, none),
    (2, some(Ruling.set_minimum(7))),
    (8, some(Ruling.close(:tigers))),
    (11, some(Ruling.merge(Pair { guest: :tigers, host: :newts }))),
  )
  puzzle = puzzles[number - 1]
  tab = open_puzzle(number)

  // This sits through a count for every ruling and looks at no walk, so it draws even fewer frames.
  tab.set_frame_rate(1)
  var position = model.opening(puzzle)
  if lead_up is some(first) { position = model.after(puzzle, position, first) }

  for ruling in model.fair_rulings(puzzle, position) {
    if lead_up is some(first) { play(tab, [first]) }

    before = tallies(tab)
    make(tab, ruling)
    if tallies(tab) != before or tab.count(css(".doomed")) > 0 {
      wait(1100ms)
      expect tab.is_disabled("Hint")
        and tab.count(css("main [aria-label][aria-disabled=false]")) == 0
    } else {
      at_once = tab.screen()
      expect tab.is_enabled("Hint")
      wait(2s)
      expect tab.screen() == at_once
    }

    if tab.is_enabled("Start over") { tab.click("Start over") }
  }
}
