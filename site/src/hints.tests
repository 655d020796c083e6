import test_tabs { css }

import ./playing {
  announcement, click_and_wait, merge, open_puzzle, rule, take_hint, wait_for_count,
}
import ./puzzles/agenda { puzzles }
import ./puzzles/schools { school }
import ./rules/gym { Minimum }
import ./rules/helpers { Sketch, small_puzzle }
import ./rules/model { Milestone }
import ./rules/puzzle { Clique, Puzzle }

with test_tabs

test "following the hints wins each puzzle with three stars" {
  set_time_limit(120s)
  number = each(1..=puzzles.size)
  tab = open_puzzle(number)
  for _ in 0..puzzles[number - 1].par { take_hint(tab) }

  expect tab.count(css("dialog .earned")) == 3
}

test "a hint says how far there is to go, and whether three stars are out of reach" {
  tab = open_puzzle(5)
  tab.click("Hint")
  expect announcement(tab) == "Psst. You could set the minimum to 10. You’d need 1 more after that."
  rule(tab, "Reopen Potatoes")
  rule(tab, "Set the minimum to 10")
  tab.click("Hint")
  expect announcement(tab)
    == "Psst. You could reopen the Potatoes. That wins. For three stars, you’ll have to undo first."
}

test "a hint to merge points at the guest, and then at the host" {
  tab = open_puzzle(11)
  tab.click("Hint")
  expect announcement(tab)
    == "Psst. You could merge the Tigers into the Newts. You’d need 1 more after that."
  expect tab.name_of(css(".hinted")) == "Merge Tigers"
  tab.click("Merge Wolves")
  expect tab.count(css(".hinted")) == 0
  tab.press("escape")
  tab.click("Merge Tigers")
  expect tab.name_of(css(".hinted")) == "Newts host Tigers"
}

test "a hint comes back when the player backs out of another merge" {
  tab = open_puzzle(11)
  tab.click("Hint")
  tab.click("Merge Wolves")
  expect announcement(tab).starts_with("Who will host the Wolves?")
  expect tab.count(css(".hinted")) == 0
  tab.click("Cancel merging Wolves")
  expect announcement(tab)
    == "Psst. You could merge the Tigers into the Newts. You’d need 1 more after that."
  expect tab.name_of(css(".hinted")) == "Merge Tigers"
}

test "a hint may be to split" {
  tab = open_puzzle(11)
  merge(tab, :newts, :bears)
  tab.click("Hint")
  expect announcement(tab).starts_with("Psst. You could split the Newts. You’d need 2 more")
  expect tab.name_of(css(".hinted")) == "Split Newts"
}

test "a hint goes as soon as the gym changes, and none is given during a count" {
  tab = open_puzzle(3)
  tab.click("Hint")
  tab.click("Close Bears")
  expect tab.count(css(".hinted")) == 0 and tab.is_disabled("Hint")
  wait_for_count()
  tab.click("Hint")
  expect tab.count(css(".hinted")) == 1
  tab.click("Undo")
  expect tab.count(css(".hinted")) == 0 and announcement(tab).starts_with("The meeting opens.")
}

test "a hint stays when Undo is pressed with nothing to undo" {
  tab = open_puzzle(1)
  tab.click("Hint")
  tab.focus("Undo")
  tab.press("enter")
  expect tab.count(css(".hinted")) == 1
}

test "a hint counts the rulings that are left, and warns just when three stars are lost" {
  var meeting = Meeting(puzzles[9])
  expect hint_for(meeting).advice == "You could close the Bears. You’d need 4 more after that."
  meeting.rule(:set_minimum(2))
  expect hint_for(meeting).advice == "You could set the minimum to 3. You’d need 5 more after that."
  meeting.rule(:close(:bears))
  meeting.rule(:reopen(:bears))
  expect hint_for(meeting).advice
    == "You could close the Bears. You’d need 4 more after that."
      + " For three stars, you’ll have to undo first."
}

test "where nothing can win, the hint points at no ruling" {
  var puzzle = small_puzzle()
  puzzle.cliques.push(Clique("Staff", 14, [:tigers]))
  expect hint_for(Meeting(puzzle)) == Hint { ruling: none, advice: "It’s time to undo." }
}

test "a hint doesn't end a run, and goes on with it for three stars" {
  tab = open_puzzle(2)
  rule(tab, "Set the minimum to 4")
  tab.click("Hint")
  expect announcement(tab) == "Psst. You could set the minimum to 8. That wins."
  click_and_wait(tab, css(".hinted"))
  expect tab.count(css("dialog .earned")) == 3
}

test "a hint puts the minimum back first, if that saves a ruling" {
  tab = open_puzzle(1)
  rule(tab, "Set the minimum to 1")
  tab.click("Hint")
  expect announcement(tab) == "Psst. You could set the minimum to 3. You’d need 1 more after that."
  for _ in 0..2 { take_hint(tab) }
  expect tab.count(css("dialog .earned")) == 3
}

// The fewest rulings that the model can end on, after up to two more presses of the minimum.
fn fewest_by_model(puzzle: Puzzle, history: List<Milestone>) -> Int? {
  var histories = Set.of([history])
  for _ in 0..2 {
    for earlier in copy histories {
      for ruling in model.fair_rulings(puzzle, earlier[earlier.size - 1].position) {
        if ruling is not :set_minimum(_) { continue }

        var later = earlier
        model.press(puzzle, edit later, ruling)
        histories.add(later)
      }
    }
  }

  var totals = List<Int>()
  for milestones in histories {
    last = milestones[milestones.size - 1]
    if model.all_shortest_plans(puzzle, last.position).first() is some(plan) {
      totals.push(last.made + plan.size)
    }
  }

  totals.min()
}

fn expect_best_hints(puzzle: Puzzle, run: [Minimum]) {
  var meeting = Meeting(puzzle)
  var history: List<Milestone> = [Milestone { position: model.opening(puzzle) }]
  for minimum in run {
    if meeting.rule(:set_minimum(minimum)) {
      model.press(puzzle, edit history, :set_minimum(minimum))
    }
  }

  fewest = fewest_by_model(puzzle, history) else {
    expect hint_for(meeting).ruling is none
    return
  }

  var advice = List<Text>()
  while not meeting.is_won() {
    hint = hint_for(meeting)
    expect hint.ruling is some(ruling) and meeting.rule(ruling)
    advice.push(hint.advice)
  }

  expect meeting.rulings_made() == fewest
  for left, words in advice.reversed() {
    expect words.contains(if left == 0 { "That wins." } else { "need {left} more" })
    expect words.contains("undo") == (fewest > puzzle.par)
  }
}

test "from within a run, hints count down to a win in the model's fewest rulings" {
  set_time_limit(120s)
  runs: List<List<Minimum>> = [[1], [5], [7, 1], [12], [12, 3]]
  expect_best_hints(each(puzzles[..11].list() + [school(:plain, 7)]), each(runs))
}

test "so they do in any small puzzle" (sketch: Sketch, run: List<Minimum>) {
  set_time_limit(120s)
  expect_best_hints(Puzzle { ..sketch.puzzle(), par: 2 }, run)
}
