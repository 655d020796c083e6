import test_tabs { BrowserTab, css, wait }

import ./playing { announcement, make, open_puzzle, rule, start_opening, tallies, wait_for_count }
import ./puzzles/agenda { puzzles }
import ./rules/helpers { Choice, PuzzleIndex }
import ./rules/model { Milestone }

with test_tabs

test "closing a corner sends its crowd on, and reopening it is a second ruling" {
  tab = open_puzzle(1)
  expect tallies(tab) == "11 8 4 5 0"
  rule(tab, "Close Bears")
  expect tallies(tab) == "Closed 12 4 12 0"
  rule(tab, "Reopen Bears")
  expect tallies(tab) == "11 8 4 5 0" and tab.is_visible("2 made")
}

test "the crown goes to the biggest corner, and to nobody in a tie" {
  tab = open_puzzle(1)
  expect tab.count(css(".team-bears .tally svg")) == 1 and tab.count(css(".tally svg")) == 1
  rule(tab, "Close Bears")
  expect tab.count(css(".tally svg")) == 0
}

test "corners are seen to dissolve one at a time, with a warning and a recount for each" {
  tab = open_puzzle(2)
  tab.click("Set the minimum to 7")
  expect tallies(tab) == "7 4 6 3 14 0" and tab.texts(css(".doomed h3")) == ["Tigers"]
  expect tab.texts(css(".minimum")) == ["7"]
  wait(2s)
  expect tallies(tab) == "7 7 6 Dissolved 14 0" and tab.texts(css(".doomed h3")) == ["Sharks"]
  wait_for_count()
  expect tallies(tab) == "7 13 Dissolved Dissolved 14 0" and tab.count(css(".cone")) == 2
}

test "an undersized corner dissolves at the opening, at no cost to the player" {
  tab = open_puzzle(5)
  expect tallies(tab) == "18 7 Dissolved 9 6 0"
  expect tab.is_visible("0 made") and tab.is_disabled("Undo")
}

test "the opening count can be skipped, and starting over doesn't play it again" {
  tab = start_opening("/?puzzle=5")
  expect tab.texts(css(".team-potatoes .tally")) == ["5"]
  tab.click("Skip")
  expect tallies(tab) == "18 7 Dissolved 9 6 0" and tab.is_visible("0 made")
  expect tab.is_enabled("Hint") and tab.is_disabled("Undo")
  rule(tab, "Close Bears")
  tab.click("Start over")
  expect tallies(tab) == "18 7 Dissolved 9 6 0" and not tab.is_visible("Skip")
  expect announcement(tab)
    == "The Potatoes dissolve, with 5 of the 6 they need. Off they go: 5 to the Bears."
}

test "a banner says how its corner was last shut" {
  tab = open_puzzle(4)
  expect tallies(tab) == "9 5 14 Closed 10 0"
  rule(tab, "Set the minimum to 6")
  expect tallies(tab) == "14 Dissolved 14 Closed 10 0"
  rule(tab, "Set the minimum to 1")
  rule(tab, "Reopen Geese")
  rule(tab, "Close Geese")
  expect tallies(tab) == "14 Closed 14 Closed 10 0"
}

test "a double click, or a press during a count, makes no second ruling" {
  tab = open_puzzle(1)
  tab.double_click(css(".team-bears button"))
  expect tab.is_disabled("Close Tigers") and tab.is_disabled("Set the minimum to 5")
  wait_for_count()
  expect tallies(tab) == "Closed 12 4 12 0" and tab.is_visible("1 made")
  expect not tab.is_disabled("Close Tigers")
}

test "undo in the middle of a count takes back the whole ruling" {
  tab = open_puzzle(2)
  tab.click("Set the minimum to 7")
  wait(2s)
  tab.click("Undo")
  wait_for_count()
  expect tallies(tab) == "7 4 6 3 14 0" and tab.texts(css(".minimum")) == ["2"]
  expect tab.is_visible("0 made")
}

test "undo takes back one ruling, and starting over takes back all" {
  tab = open_puzzle(1)
  for corner in ["Snails", "Sharks", "Bears"] { rule(tab, "Close {corner}") }
  expect tallies(tab) == "Closed Closed Closed 14 14"
  tab.click("Undo")
  expect tallies(tab) == "11 Closed Closed 7 10"
  tab.click("Start over")
  expect tallies(tab) == "11 8 4 5 0" and tab.is_visible("0 made")
}

type Stage = opening_count | hinted | counting | won

test "pressing a dimmed button changes nothing, at any stage of a meeting" {
  tab = start_opening("/?puzzle=5")
  stage = each(Stage.all)
  if stage != :opening_count { wait_for_count() }
  match stage {
    :opening_count => {}
    :hinted => tab.click("Hint")
    :counting => tab.click("Set the minimum to 10")
    :won => {
      for button in ["Set the minimum to 10", "Reopen Potatoes"] { rule(tab, button) }
      tab.click("Back to the gym")
    }
  }

  var dimmed = 0
  buttons = ["Hint", "Undo", "Start over", "Set the minimum to 6", css(".team-bears button")]
  for button in buttons {
    if not tab.is_disabled(button) { continue }

    tab.focus(button)
    before = tab.screen()
    tab.press("enter")
    expect tab.screen() == before
    dimmed += 1
  }

  expect dimmed == if stage == :opening_count { 5 } else { 3 }
}

test "the principal's pick can't be closed" {
  tab = open_puzzle(8)
  expect tab.has_text(css(".banner.team-bears"), "Locked")
  expect tab.is_visible("Close Tigers") and not tab.is_visible("Close Bears")
  tab.focus("Locked Bears")
  tab.press("enter")
  expect tab.is_disabled("Locked Bears") and tab.is_visible("0 made")
}

type Step = make(Choice) | make_and_skip(Choice) | make_and_undo_midway(Choice) | undo | start_over

fn expect_to_show(tab: BrowserTab, puzzle: Puzzle, history: [Milestone]) {
  position = history[history.size - 1].position
  corners = position.open.filter(mascot => model.home(position, mascot) == mascot)
  crowds = corners.map(mascot => "{model.votes(puzzle, position, mascot)}")
  expect tab.texts(css(".banner:not(.shut) h3")) == position.open.map(mascot => copy mascot.title)
  expect tab.texts(css(".tally b")) == crowds
  expect tab.count(css(".partner")) == 2 * position.hosts.size
  for (guest, host) in position.hosts { expect tab.is_visible("{guest.title} with {host.title}") }

  expect tab.texts(css(".seated b")) == ["{model.votes(puzzle, position, none)}"]
  expect tab.texts(css(".minimum")) == ["{position.minimum}"]
  expect tab.is_visible("{history[history.size - 1].made} made")
  expect tab.count(css("dialog")) == if model.has_won(puzzle, position) { 1 } else { 0 }
}

fn undo(tab: BrowserTab, edit history: List<Milestone>) {
  expect tab.is_disabled("Undo") == (history.size == 1)
  if history.size == 1 { return }

  tab.click("Undo")
  history.truncate(history.size - 1)
}

test "whatever is pressed, the gym shows what the model says" (
  index: PuzzleIndex,
  steps: [Step; 6],
) {
  set_time_limit(5m)
  puzzle = puzzles[index]
  tab = open_puzzle(index + 1)
  var history: List<Milestone> = [Milestone { position: model.opening(puzzle) }]
  for step in steps {
    rulings = model.fair_rulings(puzzle, history[history.size - 1].position)
    if rulings.is_empty() { return }

    match step {
      :make(choice) | :make_and_skip(choice) => {
        ruling = rulings[choice % rulings.size]
        make(tab, ruling)
        if step is :make_and_skip(_) and tab.is_visible("Skip") { tab.click("Skip") }
        model.press(puzzle, edit history, ruling)
      }
      :make_and_undo_midway(choice) => {
        make(tab, rulings[choice % rulings.size])
        model.press(puzzle, edit history, rulings[choice % rulings.size])
        wait(2s)
        undo(tab, edit history)
      }
      :undo => undo(tab, edit history)
      :start_over => if history.size > 1 {
        tab.click("Start over")
        history.truncate(1)
      }
    }

    wait_for_count()
    expect_to_show(tab, puzzle, history)
  }
}
