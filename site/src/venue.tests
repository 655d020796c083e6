// Which puzzle an address shows, and which address the page goes on to.
import test_tabs { css, open_tab }

import ./playing { merge, open_page, open_puzzle, play, take_hint, tallies, wait_for_count }
import ./puzzles/agenda { solutions }

with test_tabs

test "an address with no puzzle says so, and leads to one" {
  tab = open_tab(each("/?puzzle=0", "/?puzzle=15", "/locker-room"))
  expect tab.is_visible("This gym is empty")
  tab.click("Go to the first puzzle")
  expect tab.is_visible("Elect the Snails")
}

test "a school's link that has picked up a full stop doesn't open some other puzzle" {
  tab = open_tab(each("/?school=7.", "/?merger=7."))
  expect tab.is_visible("This gym is empty") and tab.count(css(".banner")) == 0
}

test "an address shows the puzzle that it names, or says that there's none" {
  set_time_limit(120s)
  (name, title) = each(
    ("puzzle", "Toward the light"),
    ("school", "Elm Falls High"),
    ("merger", "Maple Falls High"),
  )
  value = each("7", "007", "", "7)", "7%20", "%207", "7.5", "-", "seven", "77777777777777777777")
  tab = open_tab("/?{name}={value}{each("", "&from=chat")}")
  is_seven = value == "7" or value == "007"
  expect tab.texts(css("hgroup p, .empty h2"))
    == [if is_seven { title } else { "This gym is empty" }]
  expect tab.count(css("nav [aria-current]")) == if is_seven and name == "puzzle" { 1 } else { 0 }
}

test "a puzzle's address gives the page its title" {
  expect open_tab("/?puzzle=3").title() == "Elect the Sloths · Corners of the Gym"
}

test "an address that names both a school and a puzzle goes by the school, even a damaged one" {
  (address, heading) = each(
    ("/?puzzle=3&school=7", "Elm Falls High"),
    ("/?puzzle=3&merger=7", "Maple Falls High"),
    ("/?merger=x&puzzle=3", "This gym is empty"),
  )
  tab = open_tab(address)
  expect tab.texts(css("hgroup p, .empty h2")) == [heading]
  expect tab.count(css("nav [aria-current]")) == 0
}

test "another school is a new puzzle, which its address brings back" {
  tab = open_puzzle(1)
  tab.click("Another school")
  wait_for_count()
  expect tab.address().starts_with("/?school=") and tab.count(css(".banner")) == 6
  (address, cliques) = (tab.address(), tab.texts(css("tbody tr")))

  tab.click("Another school")
  wait_for_count()
  expect tab.texts(css("tbody tr")) != cliques
  tab.visit(address)
  wait_for_count()
  expect tab.texts(css("tbody tr")) == cliques
}

// These go through the address and the browser's own arithmetic, which schools.tests doesn't.
test "a link that was sent to a friend shows the school that it always has" {
  (number, title, underdog, crowds) = each(
    ("7", "Elm Falls High", "Pickles", "11 8 5 4 7 3 0"),
    ("-1", "Hazel Hill High", "Pickles", "Dissolved 7 6 9 6 20 0"),
    ("9223372036854775807", "Alder Park High", "Axolotls", "5 7 5 4 12 13 0"),
    ("-9223372036854775808", "Cedar Hill High", "Toasters", "12 5 8 10 6 5 0"),
  )

  tab = open_page("/?school={number}")
  expect tab.texts(css(".brief hgroup")) == ["{title} Elect the {underdog}"]
  expect tallies(tab) == crowds
}

test "another school allows merging just if the puzzle before it did" {
  set_time_limit(120s)
  (address, kind) = each(
    ("/?puzzle=10", "school"),
    ("/?school=7", "school"),
    ("/?school=7&merger=7", "school"),
    ("/?merger=7&school=7", "school"),
    ("/?puzzle=11", "merger"),
    ("/?merger=7", "merger"),
  )

  tab = open_tab(address)
  is_merger = kind == "merger"
  expect (tab.count(css(".merge")) > 0) == is_merger
  tab.click("Another school")
  expect tab.address().starts_with("/?{kind}=")
  expect tab.count(css(".merge")) == if is_merger { 6 } else { 0 }
}

test "the last puzzle leads on to a merger school" {
  set_time_limit(120s)
  tab = open_puzzle(14)
  play(tab, solutions[13])
  tab.click(css("dialog button", text: "Another school"))
  expect tab.address().starts_with("/?merger=")
}

test "a merger school is the same on every visit, and starts over on a reload" {
  tab = open_puzzle(1)
  tab.visit("/?merger=7")
  expect tallies(tab) == "4 11 5 7 16 3 0"
  merge(tab, :wolves, :axolotls)
  expect tallies(tab) == "7 11 5 7 16 Guest 0"
  tab.reload()
  expect tallies(tab) == "4 11 5 7 16 3 0" and tab.is_visible("0 made")
}

test "from an empty gym, another school is a plain one" {
  tab = open_tab("/?merger=x")
  tab.click("Another school")
  expect tab.address().starts_with("/?school=")
}
