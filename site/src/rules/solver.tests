import ./helpers { Choice, Sketch, played_at_random, small_puzzle }
import ./model
import ./puzzle { Clique }

test "the plan for the small puzzle is its one winning ruling" {
  meeting = Meeting(small_puzzle())
  expect shortest_plan(meeting.puzzle, meeting.gym()) == [:close(:sharks)]
}

test "a vote that's already won needs no rulings" {
  var meeting = Meeting(small_puzzle())
  meeting.rule(:close(:sharks))
  expect shortest_plan(meeting.puzzle, meeting.gym()) == []
}

test "there's no plan against a majority that stays in the principal's corner" {
  var puzzle = small_puzzle()
  puzzle.cliques.push(Clique { name: "Staff", size: 14, ranking: [:tigers] })
  expect shortest_plan(puzzle, Meeting(puzzle).gym()) is none
}

// Tries every sequence of rulings, with no memory of where it has been.
fn can_win_within(meeting: Meeting, limit: Int) -> Bool {
  if meeting.is_won() { return true }

  limit > 0 and choices(meeting.puzzle, meeting.gym()).any(ruling => {
    var next = meeting
    next.rule(ruling)
    can_win_within(next, limit - 1)
  })
}

test "from any position, the plan wins and nothing shorter does" (picks: List<Choice>) {
  var meeting = played_at_random(small_puzzle(), picks)
  plan = shortest_plan(meeting.puzzle, meeting.gym()) else panic("this puzzle can always be won")
  if plan.size > 0 { expect not can_win_within(meeting, plan.size - 1) }
  for ruling in plan { expect meeting.rule(ruling) }
  expect meeting.is_won()
}

test "for any small puzzle, the plan is one of the model's shortest" (sketch: Sketch) {
  puzzle = sketch.puzzle()
  shortest = model.all_shortest_plans(puzzle, model.opening(puzzle))
  match opening_plan(puzzle) {
    some(plan) => expect shortest.has(plan)
    none => expect shortest == []
  }
}

test "a limit leaves a plan that's within it as it was, and gives none otherwise" (sketch: Sketch) {
  plan = opening_plan(sketch.puzzle())
  for limit in 0..4 {
    is_within = plan is some(rulings) and rulings.size <= limit
    expect opening_plan(sketch.puzzle(), limit: limit) == if is_within { plan } else { none }
  }
}

test "from several starts, the route is from the earliest that has a shortest plan" (
  sketch: Sketch,
) {
  puzzle = sketch.puzzle()
  meeting = Meeting(puzzle)
  starts = choices(puzzle, meeting.gym())
      .map(ruling => copy round_of(ruling, meeting.gym()).outcome())
    + [meeting.gym()]
  var best: Route? = none
  for from, start in starts {
    plan = shortest_plan(puzzle, start) else continue
    if best is some(route) and route.plan.size <= plan.size { continue }

    best = Route { from, plan }
  }

  expect shortest_route(puzzle, starts, none) == best
}
