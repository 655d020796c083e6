// Whether the page fits its window. A case belongs here if it names one screen, or one thing that
// must fit, at the usual text size. test/fit.mjs has what a page test can't do: it changes the text
// size, sweeps the widths, and measures every word and picture against its neighbors.
import test_tabs { css }

import ./playing { merge, open_puzzle, rule, tallies }
import ./puzzles/agenda { puzzles }

with test_tabs

test "the page fits a phone, a tablet and a laptop, from the opening to the chart" {
  set_time_limit(120s)
  tab = open_puzzle(6)
  tab.resize(each(340, 800, 1280), 800)
  rule(tab, "Close Dragons")
  expect not tab.overflows_horizontally(css("html"))
  rule(tab, "Set the minimum to 9")
  expect not tab.overflows_horizontally(css("dialog"))
}

test "the links to all fourteen puzzles fit, and so do banners with pairs on them" {
  set_time_limit(120s)
  tab = open_puzzle(12)
  merge(tab, :jellyfish, :dragons)
  for width in [340, 601, 800, 1001, 1101, 1241] {
    tab.resize(width, 800)
    expect tab.count(css("nav a")) == 14 and not tab.overflows_horizontally(css("html"))
    expect not tab.overflows_horizontally(css(".banner.team-dragons"))
  }
}

// The page narrows in a short window, which is where a second row would cost the most.
test "the masthead keeps to one row on a laptop, however short its window" {
  tab = open_puzzle(1)
  for (width, height) in [(1101, 700), (1280, 700), (1366, 650), (1536, 600)] {
    tab.resize(width, height)
    links = tab.bounding_box(css("nav"))
    expect tab.bounding_box(css(".extras")).y < links.y + links.height
  }
}

// Between them the puzzles have every mascot.
test "on a phone, every name fits inside its banner" {
  set_time_limit(120s)
  tab = open_puzzle(each(1..=puzzles.size))
  for width in [320, 360, 390, 400] {
    tab.resize(width, 740)
    expect not tab.overflows_horizontally(css(".banner h3"))
  }
}

test "on the narrowest phone, a partner's name and the word Dissolved fit too" {
  tab = open_puzzle(14)
  tab.resize(320, 740)
  merge(tab, :wolves, :dragons)
  rule(tab, "Set the minimum to 4")
  expect tab.is_visible("Wolves with Dragons") and tallies(tab).contains("Dissolved")
  expect not tab.overflows_horizontally(css(".banner > *"))
}
