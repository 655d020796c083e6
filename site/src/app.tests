import test_tabs { css, open_tab }

with test_tabs

test "the gym shows every student, in the color of their first choice" {
  tab = open_tab("/")
  expect tab.count(css(".student")) == 28
  expect tab.count(css(".student .team-bears")) == 11
    and tab.count(css(".student .team-snails")) == 4
}

test "an address with no puzzle says so, and leads to one" {
  tab = open_tab(each("/?puzzle=0", "/?puzzle=11", "/locker-room"))
  expect tab.is_visible("This gym is empty")
  tab.click("Go to the first puzzle")
  expect tab.is_visible("Elect the Snails")
}
