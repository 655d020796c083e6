import test_tabs { css, wait }

import ./playing { drawn_crowds, numbers_in, open_puzzle, rule, student_spot, wait_for_count }

with test_tabs

test "the students walk to the corners whose banners count them" {
  tab = open_puzzle(6)
  expect drawn_crowds(tab) == [7, 7, 4, 13, 8, 5, 0]
  tab.click("Close Dragons")
  expect drawn_crowds(tab) == [7, 7, 4, 13, 8, 5, 0]
  wait_for_count()
  expect drawn_crowds(tab) == [7, 0, 7, 13, 8, 5, 4]
}

test "students who are called back halfway turn around" {
  tab = open_puzzle(6)
  tab.click("Close Sharks")
  wait(800ms)
  expect drawn_crowds(tab)[3] < 13
  tab.click("Undo")
  wait_for_count()
  expect drawn_crowds(tab) == [7, 7, 4, 13, 8, 5, 0]
}

test "with reduced motion the students are there at once, but the player still waits" {
  tab = open_puzzle(1)
  tab.set_reduced_motion(true)
  tab.click("Close Bears")
  wait(200ms)
  expect drawn_crowds(tab) == [0, 0, 12, 4, 0, 12, 0] and tab.is_disabled("Hint")
  wait(1300ms)
  expect tab.is_enabled("Hint")
}

test "the students find their places again when the window changes shape" {
  tab = open_puzzle(6)
  tab.resize(390, 800)
  rule(tab, "Close Dragons")
  tab.resize(1280, 800)
  wait_for_count()
  expect drawn_crowds(tab) == [7, 0, 7, 13, 8, 5, 4]
}

test "the bleachers hold everyone when the last corner shuts" {
  tab = open_puzzle(1)
  for corner in ["Snails", "Sharks", "Bears", "Tigers"] { rule(tab, "Close {corner}") }
  expect drawn_crowds(tab) == [0, 0, 0, 0, 0, 0, 28]
}

test "a follower's dotted line leads to their friend" {
  tab = open_puzzle(3)
  rule(tab, "Close Wolves")

  // The seventh follower is Bao, who comes just after Zoe on the roll.
  expect tab.count(css(".tether")) == 12
  expect numbers_in(tab.attribute(css(".tether:nth-of-type(7)"), "d"))
    == student_spot(tab, 27) + student_spot(tab, 26)
}

test "each banner hangs beside its own crowd" {
  tab = open_puzzle(3)
  for (team, student) in [
    ("bears", 1), ("dragons", 13), ("sloths", 18), ("tigers", 21), ("wolves", 27),
  ] {
    banner = tab.bounding_box(css(".banner.team-{team}"))
    figure = tab.bounding_box(css(".student:nth-of-type({student})"))
    expect banner.x < figure.x < banner.x + banner.width and (banner.y - figure.y).abs() < 150.0
  }
}
