// The steps that tie plans to meetings.
part of plans

pub proof fn alike_gyms_step_alike(
  puzzle: Puzzle,
  one: Gym,
  other: Gym,
  ruling: Ruling,
  after: Gym,
) {
  require is_alike(one, other) and is_step(puzzle, other, ruling, after)

  claim is_step(puzzle, one, ruling, after)

  alike_gyms_allow_alike(puzzle, one, other, ruling)
}

proof fn alike_gyms_allow_alike(puzzle: Puzzle, one: Gym, other: Gym, ruling: Ruling) {
  require is_alike(one, other)

  claim is_out_of_order(puzzle, one, ruling) == is_out_of_order(puzzle, other, ruling)

  alike_gyms_elect_alike(puzzle, one, other)
  alike_gyms_place_alike(one, other)
  if ruling is :merge(pair) {
    prove may_merge(puzzle, one, pair) == may_merge(puzzle, other, pair)
  }
}

pub proof fn alike_gyms_elect_alike(puzzle: Puzzle, one: Gym, other: Gym) {
  require is_alike(one, other)

  claim is_elected(puzzle, one) == is_elected(puzzle, other)

  alike_gyms_place_alike(one, other)
}

proof fn the_rest_leads_on(puzzle: Puzzle, start: Gym, plan: [Ruling], round: Round, end: Gym) {
  require plan.size > 0
    and leads_to(puzzle, start, plan, end)
    and is_round_of(plan[0], start, round)
  decreases plan.size

  claim not is_out_of_order(puzzle, start, plan[0])
  claim leads_to(puzzle, round.outcome(), plan[1..], end)

  last = plan[plan.size - 1]
  prove every before: Gym {
    if leads_to(puzzle, start, plan[..plan.size - 1], before)
        and is_step(puzzle, before, last, end) {
      not is_out_of_order(puzzle, start, plan[0])
        and leads_to(puzzle, round.outcome(), plan[1..], end)
    }
  } by {
    if plan.size > 1 {
      the_rest_leads_on(puzzle, start, plan[..plan.size - 1], round, before)
    } else {
      alike_gyms_step_alike(puzzle, start, before, last, end)
      prove every other: Round {
        if is_round_of(last, start, other) { is_alike(round.outcome(), other.outcome()) }
      } by {
        alike_rounds_go_alike(round, other)
      }
    }
  }
}

proof fn cliques_have_one_roll(cliques: [Clique], one: [Student], other: [Student], done: Int) {
  require is_roll_of(cliques, one) and is_roll_of(cliques, other) and 0 <= done <= cliques.size
  decreases done

  claim total_heads(cliques[..done]) <= one.size
  claim every i in 0..total_heads(cliques[..done]) { identical(one[i], other[i]) }

  if done > 0 { cliques_have_one_roll(cliques, one, other, done - 1) }
}

spec fn differ_only_in_par(one: Puzzle, other: Puzzle) -> Bool {
  identical(one, Puzzle { ..other, par: one.par })
}

proof fn routes_carry_over(
  puzzle: Puzzle,
  other: Puzzle,
  start: Gym,
  other_start: Gym,
  plan: [Ruling],
  end: Gym,
) {
  require differ_only_in_par(puzzle, other) and is_alike(start, other_start)
  require leads_to(puzzle, start, plan, end)
  decreases plan.size

  claim leads_to(other, other_start, plan, end)

  last = plan.last() else return
  prove every before: Gym {
    if leads_to(puzzle, start, plan[..plan.size - 1], before)
        and is_step(puzzle, before, last, end) {
      leads_to(other, other_start, plan, end)
    }
  } by {
    routes_carry_over(puzzle, other, start, other_start, plan[..plan.size - 1], before)
  }
}

proof fn wins_carry_over(
  puzzle: Puzzle,
  other: Puzzle,
  start: Gym,
  other_start: Gym,
  plan: [Ruling],
) {
  require differ_only_in_par(puzzle, other) and is_alike(start, other_start)
  require wins(puzzle, start, plan)

  claim wins(other, other_start, plan)

  prove every end: Gym {
    if leads_to(puzzle, start, plan, end) { leads_to(other, other_start, plan, end) }
  } by {
    routes_carry_over(puzzle, other, start, other_start, plan, end)
  }
}

proof fn meetings_open_alike(one: Meeting, other: Meeting) {
  require differ_only_in_par(one.puzzle, other.puzzle)

  claim is_alike(one.rounds[0].outcome(), other.rounds[0].outcome())

  (first, second) = (one.rounds[0].counts[0].gym.roll, other.rounds[0].counts[0].gym.roll)
  cliques_have_one_roll(
    one.puzzle.cliques, first.students, second.students, one.puzzle.cliques.size,
  )
  alike_rounds_go_alike(one.rounds[0], other.rounds[0])
}

spec fn rulings_of(meeting: Meeting, made: Int) -> [Ruling] {
  claim if 0 <= made < meeting.rounds.size { result.size == made }

  if made <= 0 or made >= meeting.rounds.size { return [] }
  ruling = if meeting.rounds[made].counts[0].cause is :ruled(ruled) {
    ruled
  } else {
    :set_minimum(1)
  }

  rulings_of(meeting, made - 1) + [ruling]
}

// Each of the meeting's rulings would be in order in this puzzle, which may not be its own.
spec fn would_allow(puzzle: Puzzle, meeting: Meeting) -> Bool {
  every i in 1..meeting.rounds.size {
    if meeting.rounds[i].counts[0].cause is :ruled(ruling) {
      not is_out_of_order(puzzle, meeting.rounds[i - 1].outcome(), ruling)
    }
  }
}

proof fn a_meeting_is_a_plan(puzzle: Puzzle, meeting: Meeting, made: Int) {
  require 0 <= made < meeting.rounds.size and would_allow(puzzle, meeting)
  decreases made

  claim leads_to(
    puzzle,
    meeting.rounds[0].outcome(),
    rulings_of(meeting, made),
    meeting.rounds[made].outcome(),
  )

  if made == 0 { return }
  a_meeting_is_a_plan(puzzle, meeting, made - 1)

  // The last round is one step on from the plan so far.
  (earlier, round) = (meeting.rounds[made - 1], meeting.rounds[made])
  if round.counts[0].cause is :ruled(ruling) {
    prove is_step(puzzle, earlier.outcome(), ruling, round.outcome())
  }
}

// A meeting with no merge in it would have gone the same way if merging weren't allowed.
pub proof fn unmerged_wins_take_longer(fresh: Meeting, unmerged: Puzzle) {
  require fresh.rounds.size == 1
  require identical(unmerged, Puzzle { ..fresh.puzzle, allows_merging: false })
  require needs_at_least(unmerged, fresh.gym(), fresh.puzzle.par + 1)

  claim par_takes_a_merge(fresh.puzzle)

  prove every played: Meeting {
    if identical(played.puzzle, fresh.puzzle)
        and played.is_won()
        and every round in played.rounds { round.counts[0].cause is not :ruled(:merge(_)) } {
      played.rulings_made() > fresh.puzzle.par
    }
  } by {
    meetings_open_alike(fresh, played)
    made = played.rulings_made()
    a_meeting_is_a_plan(unmerged, played, made)
    wins_carry_over(
      unmerged,
      unmerged,
      played.rounds[0].outcome(),
      fresh.gym(),
      rulings_of(played, made),
    )
  }
}
