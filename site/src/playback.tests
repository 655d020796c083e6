import ./puzzles/agenda { puzzles }
import ./rules/gym { Minimum }
import ./rules/helpers { Choice, PuzzleIndex, Sketch }
import ./rules/rulings { choices, round_of }

type Press = minimum(Minimum) | any_ruling(Choice)

fn expect_to_show_each_press_alone(take meeting: Meeting, presses: [Press]) {
  for press in presses {
    before = copy meeting.gym()
    rulings = choices(meeting.puzzle, before)
    if rulings.is_empty() { return }

    ruling: Ruling = match press {
      :minimum(minimum) => :set_minimum(minimum)
      :any_ruling(choice) => rulings[choice % rulings.size]
    }

    if not meeting.rule(ruling) { continue }

    alone = round_of(ruling, before).counts
    (shown, recounts) = split_at_ruling(meeting.counts(), alone[0].gym)
    expect shown + recounts == meeting.counts()
    expect shown[shown.size - 1].gym.places == alone[0].gym.places
    expect recounts.map(count => count.cause) == alone[1..].map(count => count.cause)
  }
}

test "even in a run, what's left to show is just what the press sets off" (
  sketch: Sketch,
  presses: List<Press>,
) {
  expect_to_show_each_press_alone(Meeting(sketch.puzzle()), presses)
}

test "so it is in the numbered puzzles" (index: PuzzleIndex, presses: List<Press>) {
  expect_to_show_each_press_alone(Meeting(puzzles[index]), presses)
}
