import test_tabs { css, open_tab }

with test_tabs

test "the gym shows every student, in the color of their first choice" {
  tab = open_tab("/")
  expect tab.count(css(".student")) == 28
  expect tab.count(css(".student .team-bears")) == 11
    and tab.count(css(".student .team-snails")) == 4
}
