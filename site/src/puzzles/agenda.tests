import ../rules/counts { Ruling }
import ../rules/meeting { Meeting }
import ../rules/solver { shortest_plan }

// These were found by a separate program, which shares no code with the page.
pub const solutions: List<List<Ruling>> = [
  [:close(:sharks)],
  [:set_minimum(8)],
  [:close(:dragons), :close(:wolves)],
  [:reopen(:tigers), :close(:wolves)],
  [:set_minimum(10), :reopen(:potatoes)],
  [:close(:dragons), :set_minimum(9)],
  [:reopen(:dragons), :close(:sharks), :set_minimum(9)],
  [:set_minimum(12), :close(:tigers), :reopen(:axolotls)],
  [:set_minimum(12), :reopen(:bears), :close(:dragons), :reopen(:blobfish)],
  [:close(:bears), :set_minimum(12), :reopen(:dragons), :close(:wolves), :reopen(:toasters)],
]

test "each puzzle can be won in par, and no faster" {
  index = each(0..puzzles.size)
  var meeting = Meeting(puzzles[index])
  expect shortest_plan(meeting.puzzle, meeting.gym())?.size == meeting.puzzle.par

  for ruling in solutions[index] { expect meeting.rule(ruling) }
  expect meeting.is_won() and meeting.rulings_made() == meeting.puzzle.par
}

test "every list names only mascots on the ballot, and none of them twice" {
  puzzle = puzzles[each(0..puzzles.size)]
  for student in puzzle.roll().students {
    expect student.ranking.all(mascot => puzzle.corners().has(mascot))
    expect Set.of(student.ranking).size == student.ranking.size
  }
}

test "each puzzle has an underdog of its own, which begins behind at least two rivals" {
  expect Set.of(puzzles.map(puzzle => puzzle.underdog)).size == puzzles.size
  for puzzle in puzzles {
    gym = puzzle.opening_gym()
    expect puzzle.rivals.count(rival => gym.crowd(rival) > gym.crowd(puzzle.underdog)) >= 2
  }
}
