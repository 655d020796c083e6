import test_tabs { css, open_blank_tab, open_tab }

import ./playing {
  drawn_crowds, merge, open_page, open_puzzle, play, rule, take_hint, tallies, wait_for_count,
}
import ./puzzles/agenda { solutions }

with test_tabs

test "the gym shows every student, in the color of their first choice" {
  tab = open_tab("/")
  expect tab.count(css(".student")) == 28
  expect tab.count(css(".student .team-bears")) == 11
    and tab.count(css(".student .team-snails")) == 4
}

test "an address with no puzzle says so, and leads to one" {
  tab = open_tab(each("/?puzzle=0", "/?puzzle=15", "/locker-room"))
  expect tab.is_visible("This gym is empty")
  tab.click("Go to the first puzzle")
  expect tab.is_visible("Elect the Snails")
}

test "a school's link that has picked up a full stop doesn't open some other puzzle" {
  tab = open_tab(each("/?school=7.", "/?merger=7."))
  expect tab.is_visible("This gym is empty") and tab.count(css(".banner")) == 0
}

test "an address shows the puzzle that it names, or says that there's none" {
  set_time_limit(120s)
  (name, title) = each(
    ("puzzle", "Toward the light"),
    ("school", "Elm Falls High"),
    ("merger", "Maple Falls High"),
  )
  value = each("7", "007", "", "7)", "7%20", "%207", "7.5", "-", "seven", "77777777777777777777")
  tab = open_tab("/?{name}={value}{each("", "&from=chat")}")
  is_seven = value == "7" or value == "007"
  expect tab.texts(css("hgroup p, .empty h2"))
    == [if is_seven { title } else { "This gym is empty" }]
  expect tab.count(css("nav [aria-current]")) == if is_seven and name == "puzzle" { 1 } else { 0 }
}

test "a puzzle's address gives the page its title" {
  expect open_tab("/?puzzle=3").title() == "Elect the Sloths · Corners of the Gym"
}

test "an address that names both a school and a puzzle goes by the school, even a damaged one" {
  (address, heading) = each(
    ("/?puzzle=3&school=7", "Elm Falls High"),
    ("/?puzzle=3&merger=7", "Maple Falls High"),
    ("/?merger=x&puzzle=3", "This gym is empty"),
  )
  tab = open_tab(address)
  expect tab.texts(css("hgroup p, .empty h2")) == [heading]
  expect tab.count(css("nav [aria-current]")) == 0
}

// The page's paper is cream on any device, so words in a dark device's colors can't be read on it.
test "an unknown address has dark words on a device in dark mode" {
  tab = open_blank_tab()
  tab.set_dark_mode(true)
  tab.visit("/locker-room")
  expect tab.texts(css(".light h2")) == ["This gym is empty"]
}

test "every screen and dialog is drawn in light colors" {
  tab = open_tab(
    each("/", "/?puzzle=15", "/?school=7", "/?school=x", "/locker-room", "/a/b?puzzle=1")
  )
  if tab.is_visible("How to play") { tab.click("How to play") }
  for part in ["h2", "p", "a", "button"] {
    expect tab.count(css(".light {part}")) == tab.count(css(part))
  }
}

test "another school is a new puzzle, which its address brings back" {
  tab = open_puzzle(1)
  tab.click("Another school")
  wait_for_count()
  expect tab.address().starts_with("/?school=") and tab.count(css(".banner")) == 6
  (address, cliques) = (tab.address(), tab.texts(css("tbody tr")))

  tab.click("Another school")
  wait_for_count()
  expect tab.texts(css("tbody tr")) != cliques
  tab.visit(address)
  wait_for_count()
  expect tab.texts(css("tbody tr")) == cliques
}

// These go through the address and the browser's own arithmetic, which schools.tests doesn't.
test "a link that was sent to a friend shows the school that it always has" {
  (number, title, underdog, crowds) = each(
    ("7", "Elm Falls High", "Pickles", "11 8 5 4 7 3 0"),
    ("-1", "Hazel Hill High", "Pickles", "Dissolved 7 6 9 6 20 0"),
    ("9223372036854775807", "Alder Park High", "Axolotls", "5 7 5 4 12 13 0"),
    ("-9223372036854775808", "Cedar Hill High", "Toasters", "12 5 8 10 6 5 0"),
  )

  tab = open_page("/?school={number}")
  expect tab.texts(css(".brief hgroup")) == ["{title} Elect the {underdog}"]
  expect tallies(tab) == crowds
}

test "a win at another school earns no stars in the numbered puzzles" {
  tab = open_puzzle(1)
  kind = each("school", "merger")
  tab.visit("/?{kind}=7")
  wait_for_count()
  while tab.count(css("dialog")) == 0 { take_hint(tab) }

  expect tab.count(css("dialog .earned")) == 3 and tab.count(css("nav .earned")) == 0
  tab.click(css("dialog button", text: "Another school"))
  expect tab.address().starts_with("/?{kind}=") and tab.is_visible("0 made")
}

test "another school allows merging just if the puzzle before it did" {
  set_time_limit(120s)
  (address, kind) = each(
    ("/?puzzle=10", "school"),
    ("/?school=7", "school"),
    ("/?school=7&merger=7", "school"),
    ("/?puzzle=11", "merger"),
    ("/?merger=7", "merger"),
  )

  tab = open_tab(address)
  is_merger = kind == "merger"
  expect (tab.count(css(".merger")) > 0) == is_merger
  tab.click("Another school")
  expect tab.address().starts_with("/?{kind}=")
  expect tab.count(css(".merger")) == if is_merger { 6 } else { 0 }
}

test "the last puzzle leads on to a merger school" {
  set_time_limit(120s)
  tab = open_puzzle(14)
  play(tab, solutions[13])
  tab.click(css("dialog button", text: "Another school"))
  expect tab.address().starts_with("/?merger=")
}

test "a merger school is the same on every visit, and starts over on a reload" {
  tab = open_puzzle(1)
  tab.visit("/?merger=7")
  expect tallies(tab) == "4 11 5 7 16 3 0"
  merge(tab, :wolves, :axolotls)
  expect tallies(tab) == "7 11 5 7 16 Guest 0"
  tab.reload()
  expect tallies(tab) == "4 11 5 7 16 3 0" and tab.is_visible("0 made")
}

test "reading the rules leaves the meeting as it was" {
  tab = open_puzzle(1)
  rule(tab, "Close Bears")
  tab.click("How to play")
  expect tab.has_text(css("dialog"), "smallest first")
  expect tab.has_text(css("dialog"), "Press Merge") and tab.has_text(css("dialog"), "Split is")
  tab.press("escape")
  expect tab.count(css("dialog")) == 0 and tallies(tab) == "Closed 12 4 12 0"
}

test "whatever a tooltip says, the keyboard can find out too" {
  set_time_limit(120s)
  tab = open_puzzle(8)
  for button in ["Set the minimum to 12", "Close Tigers", "Reopen Axolotls"] { rule(tab, button) }
  for student in 0..44 {
    tip = tab.attribute(css(".threads path:nth-child({student + 1})"), "data-tip")
      else panic("no tip")
    tab.type("Follow a student", tip.cut(' ').0)
    expect tab.texts(css("figcaption [role=status]")) == [tip]
    expect tab.count(css(".followed")) == 1
    expect tab.attribute(css(".followed"), "data-tip") == tip
  }

  // Links and buttons show theirs on focus. The roll has what a student's says, the banners name a
  // list's pictures, and the help explains a heart. Any other needs a way of its own.
  tab.click("Play again")
  tips = tab.count(css("[data-tip]"))
  expect tab.count(css("a[data-tip], button[data-tip], .student, .ranking li, .votes small"))
    == tips
}

test "the page fits a phone, a tablet and a laptop, from the opening to the chart" {
  set_time_limit(120s)
  tab = open_puzzle(6)
  tab.resize(each(340, 800, 1280), 800)
  rule(tab, "Close Dragons")
  expect not tab.overflows_horizontally(css("html"))
  rule(tab, "Set the minimum to 9")
  expect not tab.overflows_horizontally(css("dialog"))
}

test "the links to all fourteen puzzles fit, and so do banners with pairs on them" {
  set_time_limit(120s)
  tab = open_puzzle(12)
  merge(tab, :jellyfish, :dragons)
  for width in [340, 601, 800, 1001, 1101, 1241] {
    tab.resize(width, 800)
    expect tab.count(css("nav a")) == 14 and not tab.overflows_horizontally(css("html"))
    expect not tab.overflows_horizontally(css(".banner.team-dragons"))
  }
}

// The page narrows in a short window, which is where a second row would cost the most.
test "the masthead keeps to one row on a laptop, however short its window" {
  tab = open_puzzle(1)
  for (width, height) in [(1101, 700), (1280, 700), (1366, 650), (1536, 600)] {
    tab.resize(width, height)
    links = tab.bounding_box(css("nav"))
    expect tab.bounding_box(css(".extras")).y < links.y + links.height
  }
}

test "the students find their places again when the window changes shape" {
  tab = open_puzzle(6)
  tab.resize(390, 800)
  rule(tab, "Close Dragons")
  tab.resize(1280, 800)
  wait_for_count()
  expect drawn_crowds(tab) == [7, 0, 7, 13, 8, 5, 4]
}

test "no run of random presses breaks the page" {
  set_time_limit(5m)
  tab = open_puzzle(each(1, 9, 12))
  tab.run_random_steps(80)
}
