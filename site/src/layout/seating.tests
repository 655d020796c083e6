import ../puzzles/agenda { puzzles }
import ../rules/helpers { Choice, PuzzleIndex, played_at_random }
import ../rules/meeting { Meeting }
import ../rules/roll { Place }
import ./floor_plan { Berth, most_students }

// The place that a spot is in, going by the picture alone.
fn apparent_place(plan: FloorPlan, spot: Point) -> Place {
  if spot.x > plan.court_width { return :bleachers }

  column = (spot.x * 3.0 / plan.court_width).floor().to_int_clamped(0, 2)
  berth = Berth { column, is_top: spot.y < plan.height / 2.0 }
  :corner(plan.corners.first_where(mascot => plan.berth(mascot) == berth) else panic("no corner"))
}

test "everyone has a spot of their own, which is plainly in their place" (
  index: PuzzleIndex,
  is_narrow: Bool,
  picks: [Choice; 4],
) {
  meeting = played_at_random(puzzles[index], picks)
  plan = FloorPlan(meeting.puzzle.corners(), is_narrow)
  spots = spots_after(plan, meeting.counts())
  expect spots.map(spot => apparent_place(plan, spot)) == meeting.gym().places
  for i, spot in spots {
    expect 0.0 < spot.x < plan.width() and 0.0 < spot.y < plan.height
    expect spots[..i].all(other => other.distance_to(spot) > 30.0)
  }
}

test "only the students whose corner closes move" {
  var meeting = Meeting(puzzles[0])
  plan = FloorPlan(meeting.puzzle.corners(), false)
  before = spots_after(plan, meeting.counts())
  meeting.rule(:close(:tigers))
  after = spots_after(plan, meeting.counts())

  // The five of the cheer squad are last on the roll.
  expect after[..23] == before[..23]
  for student in 23..28 { expect after[student] != before[student] }
}

test "any one place has room for the whole of any school" (is_narrow: Bool) {
  expect puzzles.all(puzzle => puzzle.roll().students.size <= most_students)

  plan = FloorPlan([:bears, :sharks, :snails, :tigers], is_narrow)
  expect plan.spots(:bleachers).size == most_students
  expect plan.spots(:corner(:snails)).size == most_students
}
