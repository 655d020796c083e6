import ../puzzles/agenda { puzzles }
import ./gym { Minimum }
import ./helpers { Choice, Sketch, crowds, small_puzzle }
import ./model { Milestone, Position }
import ./rulings { choices }

test "followers who outnumber their clique form a chain" {
  expect small_puzzle().roll().students[16..].map(student => student.friend) == [none, 16, 17]
  expect small_puzzle().clique_numbers()[15..] == [2, 3, 3, 3]
}

// The small puzzle's crowds are those of the Bears, the Sharks, the Snails and the Tigers.
test "closing a corner sends its crowd on, and reopening it brings them back" {
  var meeting = Meeting(small_puzzle())
  meeting.rule(:close(:bears))
  expect crowds(meeting) == [0, 3, 5, 11]
  meeting.rule(:reopen(:bears))
  expect crowds(meeting) == [4, 3, 5, 7] and meeting.rulings_made() == 2
}

test "the win is judged only once the gym has settled" {
  var meeting = Meeting(small_puzzle())
  meeting.rule(:set_minimum(5))

  // The Snails lead when the Sharks have gone, but then the Bears dissolve too.
  expect meeting.counts()[2].gym.is_led_by(:snails)
  expect crowds(meeting) == [0, 0, 8, 11] and not meeting.is_won()
}

test "a dissolved corner stays shut until it's reopened, and dissolves again if it's too small" {
  var meeting = Meeting(small_puzzle())
  meeting.rule(:set_minimum(5))
  meeting.rule(:reopen(:bears))
  expect crowds(meeting) == [0, 0, 8, 11]
  meeting.rule(:set_minimum(1))
  expect crowds(meeting) == [0, 0, 8, 11]
  meeting.rule(:reopen(:bears))
  expect crowds(meeting) == [4, 0, 8, 7] and meeting.is_won()
}

test "only a ruling that's in order is offered or taken" (ruling: Ruling) {
  var meeting = Meeting(small_puzzle())
  is_allowed = match ruling {
    :close(mascot) => mascot is :bears | :sharks | :snails
    :reopen(_) | :merge(_) | :split(_) => false
    :set_minimum(minimum) => minimum != 2
  }

  expect choices(meeting.puzzle, meeting.gym()).has(ruling) == is_allowed
  expect meeting.rule(ruling) == is_allowed
}

test "undo takes back a ruling with its recounts, but never the opening" {
  var meeting = Meeting(small_puzzle())
  meeting.rule(:set_minimum(5))
  meeting.undo()
  meeting.undo()
  expect meeting == Meeting(small_puzzle())
}

// Makes every fair ruling from every position that can be reached, in both the meeting and the
// model.
fn expect_to_match_model(puzzle: Puzzle) {
  var reached = Set.of([model.opening(puzzle)])
  var waiting: List<(Meeting, Position)> = [(Meeting(puzzle), model.opening(puzzle))]
  expect position_of(waiting[0].0) == waiting[0].1
  var next = 0
  while next < waiting.size {
    (meeting, position) = copy waiting[next]
    next += 1
    expect crowds(meeting)
      == model.ballot(puzzle).map(mascot => model.votes(puzzle, position, mascot))
    expect meeting.gym().heads(:bleachers) == model.votes(puzzle, position, none)
    expect meeting.is_won() == model.has_won(puzzle, position)
    (offered, fair) = (choices(puzzle, meeting.gym()), model.fair_rulings(puzzle, position))
    expect offered.size == fair.size and fair.all(ruling => offered.has(ruling))

    // Old hints and schools depend on the order.
    if not puzzle.allows_merging { expect offered == fair }

    for ruling in model.fair_rulings(puzzle, position) {
      var trial = meeting
      expected = model.after(puzzle, position, ruling)
      expect trial.rule(ruling) and position_of(trial) == expected
      if not reached.has(expected) {
        reached.add(expected)
        waiting.push((trial, expected))
      }
    }
  }
}

fn position_of(meeting: Meeting) -> Position {
  Position {
    open: meeting.gym().open.sorted_by(mascot => mascot.title),
    hosts: meeting.gym().pairs
      .map(pair => (pair.guest, pair.host))
      .sorted_by(((guest, _)) => guest.title),
    minimum: meeting.gym().minimum,
  }
}

test "each numbered puzzle matches the model, wherever it can be taken" {
  set_time_limit(120s)
  expect_to_match_model(puzzles[each(0..puzzles.size)])
}

test "any small puzzle matches the model, wherever it can be taken" (sketch: Sketch) {
  set_time_limit(120s)
  expect_to_match_model(sketch.puzzle())
}

type Press = minimum(Minimum) | any_ruling(Choice) | undo

fn expect_to_count_as_model(puzzle: Puzzle, presses: [Press]) {
  var meeting = Meeting(puzzle)
  var history: List<Milestone> = [Milestone { position: model.opening(puzzle) }]
  for press in presses {
    fair = model.fair_rulings(puzzle, history[history.size - 1].position)
    ruling: Ruling? = match press {
      :minimum(minimum) => :set_minimum(minimum)
      :any_ruling(choice) => fair.get(choice % max(1, fair.size))
      :undo => none
    }

    if ruling is some(made) {
      expect meeting.rule(made) == fair.has(made)
      if fair.has(made) { model.press(puzzle, edit history, made) }
    } else {
      meeting.undo()
      history.truncate(max(1, history.size - 1))
    }

    expected = history[history.size - 1]
    expect position_of(meeting) == expected.position and meeting.rulings_made() == expected.made
  }
}

test "runs are counted and undone as in the model, in any small puzzle" (
  sketch: Sketch,
  presses: List<Press>,
) {
  expect_to_count_as_model(sketch.puzzle(), presses)
}

test "every run of three is counted and undone as in the model, in each numbered puzzle" {
  set_time_limit(120s)
  puzzle = puzzles[each(0..puzzles.size)]
  for a in 1..=12 {
    for b in 1..=12 {
      for c in 1..=12 {
        expect_to_count_as_model(puzzle, [:minimum(a), :minimum(b), :minimum(c), :undo])
      }
    }
  }
}

test "raising the minimum in steps is the same as going straight, unless a step wins first" (
  sketch: Sketch,
  earlier: List<Choice>,
  steps: List<Minimum>,
) {
  var start = Meeting(sketch.puzzle())
  for choice in earlier {
    if choices(start.puzzle, start.gym()).get(choice) is some(ruling) { start.rule(ruling) }
  }

  var stepped = copy start
  for step in steps.sorted() {
    if step <= stepped.gym().minimum or stepped.is_won() { continue }

    var straight = copy start
    expect straight.rule(:set_minimum(step)) and stepped.rule(:set_minimum(step))
    expect stepped == straight
  }
}
