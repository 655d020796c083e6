import test_tabs { wait }

import ./playing { drawn_crowds, open_puzzle, rule, wait_for_count }

with test_tabs

test "the students walk to the corners whose banners count them" {
  tab = open_puzzle(6)
  expect drawn_crowds(tab) == [7, 7, 4, 13, 8, 5, 0]
  tab.click("Close Dragons")
  expect drawn_crowds(tab) == [7, 7, 4, 13, 8, 5, 0]
  wait_for_count()
  expect drawn_crowds(tab) == [7, 0, 7, 13, 8, 5, 4]
}

test "students who are called back halfway turn around" {
  tab = open_puzzle(6)
  tab.click("Close Sharks")
  wait(800ms)
  expect drawn_crowds(tab)[3] < 13
  tab.click("Undo")
  wait_for_count()
  expect drawn_crowds(tab) == [7, 7, 4, 13, 8, 5, 0]
}

test "the bleachers hold everyone when the last corner shuts" {
  tab = open_puzzle(1)
  for corner in ["Snails", "Sharks", "Bears", "Tigers"] { rule(tab, "Close {corner}") }
  expect drawn_crowds(tab) == [0, 0, 0, 0, 0, 0, 28]
}
