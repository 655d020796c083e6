test "any school fits the gym, and can be won in its par" {
  set_time_limit(120s)
  for number in List.filled_by(30, i => i + 1) + [0, -1, Int.max_value(), Int.min_value()] {
    var meeting = Meeting(school(number))
    expect meeting.gym().places.size <= most_students and not meeting.is_won()

    plan = shortest_plan(meeting.puzzle, meeting.gym()) else []
    for ruling in plan { expect meeting.rule(ruling) }
    expect meeting.is_won() and meeting.puzzle.par == plan.size
  }
}

test "a number always gives the same school, and its neighbor gives another" {
  expect school(7) == school(7) and school(7).cliques != school(8).cliques
}
