import ../puzzles/agenda { puzzles }
import ../rules/helpers { Choice, PuzzleIndex, played_at_random }

test "at every count, each thread is in its student's lane and clear of the others" (
  index: PuzzleIndex,
  picks: [Choice; 4],
) {
  meeting = played_at_random(puzzles[index], picks)
  flow = Flow(meeting.puzzle.corners(), meeting.counts())
  expect flow.columns.size == meeting.counts().size
  for i, count in meeting.counts() {
    for student, y in flow.columns[i] {
      lane = flow.lanes.first_where(
        lane => (y - lane.middle).abs() < F64(lane.capacity) * flow.thread_width / 2.0
      )
      expect lane?.place == count.gym.places[student] and 0.0 < y < flow.height
      expect flow.columns[i][..student].all(other => (other - y).abs() > flow.thread_width - 0.01)
    }
  }
}
