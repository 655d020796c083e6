import test_tabs { BrowserTab, css }

import ../playing { button_for, numbers_in, open_puzzle, play, rule, tallies, wait_for_count }
import ../puzzles/agenda { puzzles, solutions }
import ../rules/meeting { Meeting }
import ../rules/migrations { first_wave }
import ../rules/rulings { choices }

with test_tabs

test "pointing at a ruling shows where it would send people, and changes nothing" {
  tab = open_puzzle(6)
  tab.hover("Close Dragons")
  expect tab.texts(css(".movers")) == ["4", "3"]
  expect tab.texts(css(".movers.team-none")) == ["4"]
    and tab.texts(css(".movers.team-pickles")) == ["3"]
  tab.hover(css("h1"))
  expect tab.count(css(".arrow")) == 0 and tallies(tab) == "7 7 4 13 8 5 0"
}

test "a minimum's forecast shows only the first corner to dissolve" {
  tab = open_puzzle(2)
  tab.focus("Set the minimum to 12")
  expect tab.texts(css(".movers")) == ["3"] and tab.count(css(".arrow.team-pigeons")) == 1
  tab.focus("Set the minimum to 3")
  expect tab.count(css(".arrow")) == 0
}

test "the forecast goes once the ruling is made" {
  tab = open_puzzle(1)
  rule(tab, "Close Bears")
  expect tab.count(css(".arrow")) == 0
  tab.hover(css("h1"))
  tab.hover("Reopen Bears")
  expect tab.texts(css(".movers.team-bears")) == ["7", "4"]
}

test "a button that turns from Close to Reopen under the pointer forecasts the reopening" {
  tab = open_puzzle(2)
  tab.click("Set the minimum to 7")
  tab.hover("Close Tigers")
  wait_for_count()
  expect tab.is_visible("Reopen Tigers") and tab.texts(css(".movers.team-tigers")) == ["3"]
}

test "a button forecasts the same, whether it was reached before the gym changed or after" {
  set_time_limit(120s)
  button = css(".team-{each("dragons", "sharks", "tigers")} button")
  tab = open_puzzle(2)
  tab.click("Set the minimum to 7")
  match each("hover", "focus", "hover, then undo") {
    "hover" => tab.hover(button)
    "focus" => tab.focus(button)
    else => {
      wait_for_count()
      tab.focus("Undo")
      tab.hover(button)
      tab.press("enter")
    }
  }

  wait_for_count()
  arrows = tab.texts(css(".movers"))
  tab.hover(css("h1"))
  tab.hover(button)
  expect arrows == tab.texts(css(".movers")) and not arrows.is_empty()
}

test "an arrow runs from the corner that's closing toward the one that gains" {
  tab = open_puzzle(1)
  tab.hover("Close Sharks")

  // The court is 900 by 470, with the Sharks at the top right and the Snails at the bottom left.
  [tail_x, tail_y, _, _, tip_x, tip_y] =
    numbers_in(tab.attribute(css(".shaft"), "d")) else panic("no arrow")
  expect tail_x > 600.0 and tail_y < 235.0 and tip_x < 300.0 and tip_y > 235.0
}

test "the number on an arrow across center court leaves the minimum clear" {
  tab = open_puzzle(1)
  tab.resize(each(390, 1280), 800)
  tab.hover("Close Sharks")
  expect tab.texts(css(".movers")) == ["8"]
  badge = tab.bounding_box(css(".movers circle"))
  expect not tab.bounding_boxes(css(".markings text")).any(words => words.overlaps(badge))
}

// A test can't read an SVG's pixels, so this reads the mask.
test "the shaft of an arrow across center court passes under the center circle" {
  tab = open_puzzle(1)
  tab.resize(each(390, 1280), 800)
  tab.hover("Close Sharks")
  expect tab.count(css(`[mask="url(#around-center)"] .shaft`)) == 1
  hole = ["cx", "cy", "r"].flat_map(name => {
    numbers_in(tab.attribute(css("#around-center [fill=black]"), name))
  })

  expect hole[..2] == numbers_in(tab.attribute(css(".markings"), "transform"))
  expect hole[2..] == numbers_in(tab.attribute(css(".markings circle"), "r"))
}

// An SVG is painted in the order that it's written, so this counts the arrows that lie over the
// numbers' layer.
fn arrows_above_a_number(tab: BrowserTab) -> Int {
  tab.count(css("[mask] :is(text, :has(text)) ~ :is(path, :has(path))"))
}

test "an arrow that crosses another's number passes under it" {
  (number, width, rulings, button, numbers) = each(
    (10, 1300, ["Close Bears", "Close Tigers"], "Reopen Tigers", "5 5"),
    (5, 500, ["Set the minimum to 9"], "Reopen Potatoes", "6 5"),
  )
  tab = open_puzzle(number)
  tab.resize(width, 800)
  for ruling in rulings { rule(tab, ruling) }
  tab.hover(css("h1"))
  tab.hover(button)
  expect tab.texts(css(".movers")).join(" ") == numbers
  expect arrows_above_a_number(tab) == 0
}

// layout/arrows.tests keeps the numbers apart, in any forecast whose arrows all share one end.
test "in every forecast on the way to a win, the arrows share an end and lie under all numbers" {
  set_time_limit(120s)
  index = each(4, 9, 13)
  tab = open_puzzle(index + 1)
  var meeting = Meeting(puzzles[index])
  for next in solutions[index] {
    for ruling in choices(meeting.puzzle, meeting.gym()) {
      if ruling is :merge(_) { continue }

      moves = first_wave(meeting.gym(), ruling)
      expect moves.all(move => move.from == moves[0].from)
        or moves.all(move => move.to == moves[0].to)
      tab.focus(button_for(ruling))
      expect tab.texts(css(".movers")) == moves.map(move => "{move.students}")
      expect arrows_above_a_number(tab) == 0
    }

    meeting.rule(next)
    play(tab, [next])

    // The button that was just pressed has no forecast until the focus comes back to it.
    if not meeting.is_won() { tab.focus("Hint") }
  }
}
