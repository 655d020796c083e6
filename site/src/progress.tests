import test_tabs { BrowserTab, css, open_tab, wait }

import ./playing { open_puzzle, play, rule, start_opening, take_hint, tallies, wait_for_count }
import ./puzzles/agenda { puzzles, solutions }

with test_tabs

fn stars_on_link(tab: BrowserTab, number: Int) -> Int {
  tab.count(css("nav a:nth-child({number}) .earned"))
}

// The number and the stars of each puzzle that has any.
fn stars_on_links(tab: BrowserTab) -> List<(Int, Int)> {
  List
    .filled_by(puzzles.size, i => (i + 1, stars_on_link(tab, i + 1)))
    .filter(((_, stars)) => stars > 0)
}

test "a win earns stars for its own puzzle, and for no other" {
  set_time_limit(120s)
  number = each(1..=puzzles.size)
  tab = open_puzzle(number)
  play(tab, solutions[number - 1])
  tab.reload()
  expect stars_on_links(tab) == [(number, 3)]
}

test "wins in two tabs are both kept" {
  (one, other) = (open_puzzle(1), open_puzzle(2))
  one.click("Close Sharks")
  other.click("Set the minimum to 8")
  wait_for_count()
  for tab in [one, other] {
    tab.reload()
    expect stars_on_links(tab) == [(1, 3), (2, 3)]
  }
}

test "a puzzle keeps its best score, which a worse one doesn't replace" {
  tab = open_puzzle(1)
  for (detours, earned, kept) in [(2, 1, 1), (0, 3, 3), (1, 2, 3)] {
    if detours == 1 { rule(tab, "Set the minimum to 1") }
    if detours == 2 { play(tab, [:close(:bears), :reopen(:bears)]) }
    rule(tab, "Close Sharks")
    expect tab.count(css("dialog .earned")) == earned and stars_on_link(tab, 1) == kept
    tab.click("Play again")
  }

  tab.reload()
  expect stars_on_link(tab, 1) == 3 and stars_on_link(tab, 2) == 0
}

test "the page opens at the first puzzle that hasn't been won, and stays there through the win" {
  tab = start_opening("/")
  rule(tab, "Close Sharks")
  expect tab.is_visible("The Snails win!")
  tab.reload()
  expect tab.is_visible("Elect the Pigeons")
}

test "the next puzzle starts afresh" {
  tab = open_puzzle(1)
  rule(tab, "Close Sharks")
  tab.click("Next puzzle")
  expect tallies(tab) == "7 4 6 3 14 0"
    and tab.is_visible("0 made")
    and tab.count(css("dialog")) == 0
}

test "leaving in the middle of a winning count keeps the win, for its own puzzle alone" {
  tab = open_puzzle(2)
  tab.click("Set the minimum to 8")
  tab.click(css("nav a:nth-child(1)"))
  wait_for_count()
  expect tallies(tab) == "11 8 4 5 0" and stars_on_links(tab) == [(2, 3)]
}

test "a win is kept if the page is reloaded as soon as the last count shows" {
  tab = open_puzzle(2)
  tab.click("Set the minimum to 8")
  wait(6s)
  expect tallies(tab) == "Dissolved 20 Dissolved Dissolved 14 0"
  tab.reload()
  expect stars_on_link(tab, 2) == 3
}

type Exit = reload | close | other_puzzle | other_school | undo | start_over

// The pauses end before the first recount, between two, after the last and during the cheering.
test "a puzzle has stars just when its winning ruling was made, however and whenever it's left" {
  set_time_limit(5m)
  (minimum, wins) = each((8, true), (7, false))
  tab = open_puzzle(2)
  tab.click("Set the minimum to {minimum}")
  wait(each(0s, 3s, 6s, 7s))
  match each(Exit.all) {
    :reload => tab.reload()
    :close => tab.close()
    :other_puzzle => tab.click(css("nav a:nth-child(1)"))
    :other_school => tab.click("Another school")
    :undo => tab.click("Undo")
    :start_over => tab.click("Start over")
  }

  expect stars_on_links(open_tab("/")) == if wins { [(2, 3)] } else { [] }
}

test "scores that can't be read don't stop the game" {
  tab = open_puzzle(1)
  tab.store(:local, "corners-of-the-gym", "nonsense")
  tab.reload()
  rule(tab, "Close Sharks")
  expect stars_on_link(tab, 1) == 3
}

test "scores from before there was merging count, and with ten won the page opens at the eleventh" {
  tab = open_puzzle(3)
  tab.store(
    :local,
    "corners-of-the-gym",
    `{"best":{"snails":1,"pigeons":2,"sloths":4,"geese":2,"potatoes":3,"pickles":9,`
      + `"moths":3,"axolotls":4,"blobfish":4,"toasters":6}}`,
  )
  tab.visit("/")
  expect stars_on_links(tab)
    == [(1, 3), (2, 2), (3, 1), (4, 3), (5, 2), (6, 1), (7, 3), (8, 2), (9, 3), (10, 2)]
  expect tab.is_visible("Elect the Newts")
}

test "with every puzzle won the page opens at the first" {
  tab = open_puzzle(3)
  scores = puzzles.map(puzzle => "\"{puzzle.underdog.name}\":9").join(",")
  tab.store(:local, "corners-of-the-gym", `{"best":{` + scores + `}}`)
  tab.visit("/")
  expect stars_on_links(tab).size == puzzles.size and tab.is_visible("Elect the Snails")
}

test "puzzle 10 offers no merge, and leads on to one that does" {
  tab = open_puzzle(10)
  expect tab.count(css(".merge")) == 0
  play(tab, solutions[9])
  tab.click("Next puzzle")
  expect tab.is_visible("Elect the Newts") and tab.count(css(".merge")) == 5
}

test "a win at another school earns no stars in the numbered puzzles" {
  tab = open_puzzle(1)
  kind = each("school", "merger")
  tab.visit("/?{kind}=7")
  wait_for_count()
  while tab.count(css("dialog")) == 0 { take_hint(tab) }

  expect tab.count(css("dialog .earned")) == 3 and tab.count(css("nav .earned")) == 0
  tab.click(css("dialog button", text: "Another school"))
  expect tab.address().starts_with("/?{kind}=") and tab.is_visible("0 made")
}
