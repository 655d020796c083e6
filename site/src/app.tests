import test_tabs { css, open_tab }

import ./playing { open_puzzle, rule, tallies, wait_for_count }

with test_tabs

test "the gym shows every student, in the color of their first choice" {
  tab = open_tab("/")
  expect tab.count(css(".student")) == 28
  expect tab.count(css(".student .team-bears")) == 11
    and tab.count(css(".student .team-snails")) == 4
}

test "an address with no puzzle says so, and leads to one" {
  tab = open_tab(each("/?puzzle=0", "/?puzzle=11", "/locker-room"))
  expect tab.is_visible("This gym is empty")
  tab.click("Go to the first puzzle")
  expect tab.is_visible("Elect the Snails")
}

test "another school is a new puzzle, which its address brings back" {
  tab = open_puzzle(1)
  tab.click("Another school")
  wait_for_count()
  expect tab.address().starts_with("/?school=") and tab.count(css(".banner")) == 6
  (address, cliques) = (tab.address(), tab.texts(css("tbody tr")))

  tab.click("Another school")
  wait_for_count()
  expect tab.texts(css("tbody tr")) != cliques
  tab.visit(address)
  wait_for_count()
  expect tab.texts(css("tbody tr")) == cliques
}

test "a win at another school earns no stars in the ten puzzles" {
  tab = open_puzzle(1)
  tab.visit("/?school=7")
  wait_for_count()
  while tab.count(css("dialog")) == 0 {
    tab.click("Hint")
    tab.click(css(".hinted"))
    wait_for_count()
  }

  expect tab.count(css("dialog .earned")) == 3 and tab.count(css("nav .earned")) == 0
}

test "reading the rules leaves the meeting as it was" {
  tab = open_puzzle(1)
  rule(tab, "Close Bears")
  tab.click("How to play")
  expect tab.has_text(css("dialog"), "smallest first")
  tab.press("escape")
  expect tab.count(css("dialog")) == 0 and tallies(tab) == "Closed 12 4 12 0"
}
