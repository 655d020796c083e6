// Whatever a picture alone tells the player, a screen reader is given in words.
import test_tabs { BrowserTab, css, role }

import ./playing { open_puzzle, rule }

with test_tabs

fn votes_in(tab: BrowserTab, row: Int) -> Text {
  tab.name_of(css("tbody tr:nth-child({row}) > :nth-child(2)"))
}

fn news_of_the_lead(tab: BrowserTab) -> List<Text> {
  tab.texts(role(:status)).filter(news => news.contains("in the lead"))
}

test "a clique's votes and followers are told apart" {
  tab = open_puzzle(10)
  expect votes_in(tab, 1) == "6 votes, of which 2 are followers"
  expect votes_in(tab, 2) == "4 votes"
  expect votes_in(tab, 3) == "5 votes, of which 1 is a follower"
}

test "the leader is named, and so is the next one" {
  tab = open_puzzle(10)
  expect news_of_the_lead(tab) == ["The Sharks are in the lead, with 11."]
  rule(tab, "Close Bears")
  expect news_of_the_lead(tab) == ["The Wolves are in the lead, with 14."]
}
