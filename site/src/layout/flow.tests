import ../puzzles/agenda { puzzles }
import ../rules/meeting { Meeting }
import ../rules/rulings { choices }

type PuzzleIndex = Int where 0 <= it < puzzles.size
type Choice = Int where 0 <= it < 32

test "at every count, each thread is in its student's lane and clear of the others" (
  index: PuzzleIndex,
  picks: [Choice; 4],
) {
  var meeting = Meeting(puzzles[index])
  for pick in picks {
    rulings = choices(meeting.puzzle, meeting.gym())
    if not rulings.is_empty() { meeting.rule(rulings[pick % rulings.size]) }
  }

  flow = Flow(meeting.puzzle.corners(), meeting.counts())
  expect flow.columns.size == meeting.counts().size
  for i, count in meeting.counts() {
    for student, y in flow.columns[i] {
      lane = flow.lanes.first_where(
        lane => (y - lane.middle).abs() < F64(lane.capacity) * flow.thread_width / 2.0
      )
      expect lane?.place == count.gym.places[student] and 0.0 < y < flow.height
      expect flow.columns[i][..student].all(other => (other - y).abs() > flow.thread_width - 0.01)
    }
  }
}
