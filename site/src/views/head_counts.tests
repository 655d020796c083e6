import test_tabs { BrowserTab, css, role, wait }

import ../playing { merge, open_puzzle, rule }

with test_tabs

fn head_counts(tab: BrowserTab) -> Text { tab.texts(css(".head-counts li")).join(", ") }

test "a phone has every head count above the lists, and they keep pace with the banners" {
  tab = open_puzzle(2)
  expect not tab.is_visible(css(".head-counts"))
  tab.resize(390, 740)
  expect head_counts(tab) == "Dragons 7, Pigeons 4, Sharks 6, Tigers 3, Wolves 14"
  rule(tab, "Close Wolves")
  tab.click("Set the minimum to 5")
  expect head_counts(tab) == "Dragons 15, Pigeons 4, Sharks 12, Tigers 3, Wolves Closed"
  wait(2s)
  expect head_counts(tab) == "Dragons 15, Pigeons 7, Sharks 12, Tigers Dissolved, Wolves Closed"
}

test "a guest has its host's name in place of a head count" {
  tab = open_puzzle(11)
  tab.resize(390, 740)
  merge(tab, :tigers, :newts)
  expect head_counts(tab) == "Bears 12, Newts 11, Sharks 8, Tigers with Newts, Wolves 7"
}

test "a pair that has dissolved is told from one that stands, here and on the banners" {
  tab = open_puzzle(11)
  tab.resize(390, 740)
  merge(tab, :tigers, :newts)
  merge(tab, :wolves, :sharks)
  rule(tab, "Set the minimum to 12")
  expect head_counts(tab)
    == "Bears 16, Newts Dissolved, Sharks 22, Tigers Dissolved, Wolves with Sharks"
  expect tab.texts(css(".banner.team-wolves .tally")) == ["Guest"]
  expect tab.texts(role(:status)).has("The Sharks are in the lead, with 22.")
}

test "the head counts are on the screen with the last list, even on a phone that's on its side" {
  (width, height) = each((390, 740), (740, 390))
  tab = open_puzzle(10)
  tab.resize(width, height)
  tab.scroll_by(css("html"), 0.0, 3000.0)
  list = tab.bounding_box(css("tbody tr:last-child"))
  counts = tab.bounding_boxes(css(".head-counts b"))
  expect counts.size == 6 and list.y + list.height <= F64(height)
  for count in counts {
    expect 0.0 <= count.y < list.y - count.height and 0.0 <= count.x < F64(width) - count.width
  }
}
