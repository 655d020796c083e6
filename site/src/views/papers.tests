import test_tabs { BrowserTab, css, role }

import ../playing { merge, open_puzzle, rule, wait_for_count }

with test_tabs

fn ranking_in(tab: BrowserTab, row: Int) -> List<Text> {
  tab.texts(css("tbody tr:nth-child({row}) .ranking li"))
}

test "the table has each clique's votes, with its followers counted in" {
  tab = open_puzzle(3)
  expect tab.texts(css(".votes b")) == ["8", "4", "5", "3", "6", "7", "3"]
  expect tab.texts(css(".votes small")) == ["2", "3", "1", "6"]
}

test "a ranked list shows what's shut, and where its clique is" {
  tab = open_puzzle(3)
  expect ranking_in(tab, 1) == ["Bears (here)", "Wolves", "Dragons"]
  rule(tab, "Close Bears")
  expect ranking_in(tab, 1) == ["Bears (shut)", "Wolves (here)", "Dragons"]
  expect ranking_in(tab, 2) == ["Bears (shut)", "Bleachers (here)"]
  expect ranking_in(tab, 3) == ["Dragons (here)", "Sloths", "Wolves"]
}

test "sorted by their ranked lists, the cliques follow the crowd into the order of their corners" {
  tab = open_puzzle(1)
  tab.click("Ranked list")
  rule(tab, "Close Bears")
  expect tab.texts(css("tbody tr > :first-child"))
    == ["Wrestlers", "Swim team", "Garden club", "Chess club", "Football team", "Cheer squad"]
}

test "a guest stays on every list, which says whose corner it leads to" {
  tab = open_puzzle(11)
  merge(tab, :wolves, :bears)
  expect ranking_in(tab, 2) == ["Newts (here)", "Wolves (with the Bears)"]
  expect ranking_in(tab, 5) == ["Wolves (here, with the Bears)", "Bears"]
  expect tab.count(css(".ranking .host.team-bears")) == 2
  rule(tab, "Split Wolves")
  expect ranking_in(tab, 5) == ["Wolves (here)", "Bears"] and tab.count(css(".ranking .host")) == 0
}

test "the roll has a guest's people, and their follower, in the host's corner" {
  tab = open_puzzle(11)
  merge(tab, :tigers, :newts)
  tab.click(role(:tab, "Students"))
  rows = tab.texts(css("tbody tr"))
  expect rows[27] == "Bao Cheer squad Tigers (here, with the Newts) Bears Newts"
  expect rows[30] == "Esme with Bao Wolves Newts"
}

test "pointing at a clique picks out its students, and the other way round" {
  tab = open_puzzle(3)
  tab.click("Votes")
  tab.hover(css("tbody tr", showing: "Zoe’s crew"))
  expect tab.count(css(".student.spotlit")) == 7 and tab.count(css(".student.spotlit .heart")) == 6
  tab.hover(css(".student:nth-of-type(9)"))
  expect tab.has_text(css("tr.spotlit"), "Wrestlers") and tab.count(css(".student.spotlit")) == 4
  tab.hover(css("h1"))
  expect tab.count(css(".spotlit")) == 0
}

test "a clique isn't left picked out when its row goes from under the pointer" {
  tab = open_puzzle(3)
  tab.hover(css("tbody tr", showing: "Wrestlers"))
  tab.press_in(role(:tab, "Who wants what"), "right")
  tab.hover(css("h1"))
  expect tab.count(css(".who")) == 36 and tab.count(css(".spotlit")) == 0
}

test "whatever the keyboard does meanwhile, nobody is picked out once the pointer has left" {
  set_time_limit(120s)
  tab = open_puzzle(3)
  (control, key) = each(
    (role(:tab, "Who wants what"), "end"),
    (role(:button, "Votes"), "enter"),
    (role(:button, "Close Bears"), "enter"),
  )
  tab.focus(control)
  tab.hover(each(css("tbody tr", showing: "Wrestlers"), css(".student:nth-of-type(9)")))
  expect tab.count(css(".student.spotlit")) == 4
  tab.press(key)
  wait_for_count()
  tab.hover(css("h1"))
  expect tab.count(css(".spotlit")) == 0
}

test "the minutes record every count, and forget a ruling that's undone" {
  tab = open_puzzle(2)
  rule(tab, "Set the minimum to 4")
  rule(tab, "Close Wolves")
  tab.click("Undo")
  tab.click(role(:tab, "Minutes"))
  expect tab.texts(css(".minutes b")) == [
    "The meeting opens.",
    "You set the minimum to 4.",
    "The Tigers dissolve, with 3 of the 4 they need.",
  ]
}

test "the roll shows that a follower goes with their friend, whatever their own list says" {
  tab = open_puzzle(3)
  rule(tab, "Close Wolves")
  tab.click(role(:tab, "Students"))
  rows = tab.texts(css("tbody tr"))
  expect rows.size == 36
  expect rows[26] == "Zoe Zoe’s crew Wolves (shut) Sloths (here) Tigers Sloths"
  expect rows[27] == "Bao with Zoe Bears Tigers Sloths"
  expect rows[28] == "Cleo with Bao Tigers Dragons Sloths"
}

test "the roll says which clique a student is in, which the pointer shows in the gym" {
  tab = open_puzzle(3)
  tab.press_in(role(:tab, "Who wants what"), "right")
  expect tab.texts(css(".who"))[8] == "Imani Wrestlers"
}

test "a student in the gym says what they want" {
  tab = open_puzzle(3)
  expect tab.attribute(css(".student:nth-of-type(27)"), "data-tip")
    == "Zoe wants Wolves, then Sloths, then Tigers."
  expect tab.attribute(css(".student:nth-of-type(28)"), "data-tip")
    == "Bao wants Bears, then Tigers, but sticks with Zoe."
}
