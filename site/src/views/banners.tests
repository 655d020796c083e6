import test_tabs { BrowserTab, css, open_blank_tab, wait }

import ../playing { announcement, drawn_crowds, merge, open_puzzle, rule, tallies, wait_for_count }

with test_tabs

// Each banner's name and what its merging button says, for the buttons that can be pressed.
fn offers(tab: BrowserTab) -> Text {
  (names, words) = (tab.texts(css(".banner h3")), tab.texts(css(".merge")))
  List
    .filled_by(names.size, i => i)
    .filter(i => tab.is_enabled(css(".team-{names[i].lower_ascii()} .merge")))
    .map(i => "{names[i]} {words[i]}")
    .join(", ")
}

test "a merge is one ruling, which moves the guest's crowd, and both banners show the pair" {
  tab = open_puzzle(11)
  expect tallies(tab) == "12 7 8 4 7 0"
  merge(tab, :tigers, :newts)
  expect tallies(tab) == "12 11 8 Guest 7 0" and tab.is_visible("1 made")
  expect tab.texts(css(".merge")) == ["Merge", "with Tigers", "Merge", "with Newts", "Merge"]
  expect drawn_crowds(tab) == [12, 11, 8, 0, 0, 7, 0] and tab.count(css(".cone")) == 0
  rule(tab, "Close Sharks")
  expect drawn_crowds(tab) == [12, 19, 0, 0, 0, 7, 0] and tab.count(css("dialog .earned")) == 3
}

test "only allowed merges can be picked, and nothing else can be ruled meanwhile" {
  tab = open_puzzle(11)
  expect offers(tab) == "Newts Merge, Sharks Merge, Tigers Merge, Wolves Merge"
  for (guest, expected) in [
    ("Tigers", "Bears Host, Newts Host, Sharks Host, Tigers Cancel, Wolves Host"),
    ("Newts", "Bears Host, Newts Cancel, Sharks Host"),
    ("Wolves", "Bears Host, Sharks Host, Wolves Cancel"),
    ("Sharks", "Bears Host, Sharks Cancel"),
  ] {
    tab.click("Merge {guest}")
    expect offers(tab) == expected
    expect tab.is_disabled("Close Wolves") and tab.is_disabled("Set the minimum to 5")
    tab.click("Cancel merging {guest}")
  }

  merge(tab, :tigers, :newts)
  expect offers(tab) == "Sharks Merge, Wolves Merge"
  tab.click("Merge Wolves")
  expect offers(tab) == "Bears Host, Sharks Host, Wolves Cancel"
}

test "backing out of a merge leaves everything as it was" {
  tab = open_puzzle(11)
  before = tab.screen()
  tab.click("Merge Tigers")
  expect announcement(tab) == "Who will host the Tigers? Pick a bigger corner, or cancel for free."
  if each(false, true) { tab.press("escape") } else { tab.click("Cancel merging Tigers") }
  expect tab.screen() == before and tab.is_visible("0 made")
}

test "a picked guest is forgotten on undoing, starting over or asking for a hint" {
  tab = open_puzzle(11)
  rule(tab, "Set the minimum to 2")
  tab.click("Merge Wolves")
  tab.click(each("Undo", "Start over", "Hint"))
  expect offers(tab) == "Newts Merge, Sharks Merge, Tigers Merge, Wolves Merge"
}

test "the keyboard can merge, with arrows for each host, and keeps its place" {
  tab = open_puzzle(11)
  tab.press_in("Merge Sharks", "enter")
  expect tab.is_focused("Cancel merging Sharks") and tab.count(css(".arrow")) == 0
  for _ in 0..2 { tab.press("shift+tab") }
  expect tab.is_focused("Newts host Sharks") and tab.count(css(".arrow")) == 0
  tab.press("enter")
  for _ in 0..2 { tab.press("shift+tab") }
  expect tab.texts(css(".movers.team-bears")) == ["8"] and tab.is_visible("0 made")
  tab.press("enter")
  wait_for_count()
  expect tallies(tab) == "20 7 Guest 4 7 0" and tab.is_focused("Bears with Sharks")
  tab.focus("Split Sharks")
  expect tab.texts(css(".movers.team-sharks")) == ["8"]
}

test "a finger can merge" {
  tab = open_blank_tab()
  tab.add_touch_screen()
  tab.resize(390, 740)
  tab.visit("/?puzzle=11")
  for button in ["Merge Wolves", "Cancel merging Wolves", "Merge Tigers", "Newts host Tigers"] {
    tab.tap(button)
  }

  expect tallies(tab) == "12 11 8 Guest 7 0" and tab.is_visible("1 made")
}

test "a double click on a host makes one merge, and no guest can be picked during its count" {
  tab = open_puzzle(11)
  tab.click("Merge Tigers")
  tab.double_click(css(".team-newts .merge"))
  expect offers(tab) == "" and tab.is_visible("1 made")
}

test "a guest offers Split and not Close, and dissolves alone if it's too small" {
  tab = open_puzzle(11)
  merge(tab, :tigers, :newts)
  rule(tab, "Set the minimum to 5")
  expect tallies(tab) == "12 11 8 Guest 7 0" and not tab.is_visible("Close Tigers")
  tab.click("Split Tigers")
  expect tallies(tab) == "12 7 8 4 7 0" and tab.texts(css(".doomed h3")) == ["Tigers"]
  wait_for_count()
  expect tallies(tab) == "16 7 8 Dissolved 7 0" and tab.is_visible("3 made")
  tab.click("Undo")
  expect tallies(tab) == "12 11 8 Guest 7 0" and tab.is_visible("Newts with Tigers")
}

test "a pair's banners both dissolve at one count" {
  tab = open_puzzle(11)
  merge(tab, :tigers, :newts)
  merge(tab, :wolves, :sharks)
  tab.click("Set the minimum to 12")
  expect tab.texts(css(".doomed h3")) == ["Newts", "Tigers"]
  wait(2s)
  expect tallies(tab) == "16 Dissolved 22 Dissolved Guest 0"
}

test "a pair's banners both close, and each reopens alone" {
  tab = open_puzzle(11)
  merge(tab, :tigers, :newts)
  rule(tab, "Close Newts")
  expect tallies(tab) == "16 Closed 8 Closed 14 0"
  rule(tab, "Reopen Tigers")
  expect tallies(tab) == "12 Closed 8 4 14 0" and tab.count(css(".partner")) == 0
  expect tab.is_disabled("Merge Bears")
}

test "an underdog that's a guest of the leader hasn't won" {
  tab = open_puzzle(11)
  merge(tab, :newts, :bears)
  expect tallies(tab) == "19 Guest 8 4 7 0" and tab.count(css("dialog")) == 0
  expect tab.count(css(".team-bears .tally svg")) == 1 and tab.count(css(".tally svg")) == 1
  expect tab.is_enabled("Split Newts") and not tab.is_visible("Close Newts")
}
