// What it means for a list of rulings to win. These say what the solver has to find, and use none
// of its code.
import ./counts { Round, Ruling, alike_rounds_go_alike }
import ./gym { Gym, alike_gyms_place_alike, is_alike }
import ./meeting { Meeting }
import ./puzzle { Clique, Puzzle, is_roll_of, total_heads }
import ./roll { Student }
import ./rulings { is_elected, is_out_of_order, is_round_of, may_merge }

part proofs/plans

// The ruling is in order, and `after` is the gym once it has settled.
pub spec fn is_step(puzzle: Puzzle, before: Gym, ruling: Ruling, after: Gym) -> Bool {
  not is_out_of_order(puzzle, before, ruling) and any round: Round {
    is_round_of(ruling, before, round) and is_alike(round.outcome(), after)
  }
}

pub spec fn leads_to(puzzle: Puzzle, start: Gym, plan: [Ruling], end: Gym) -> Bool {
  last = plan.last() else return is_alike(start, end)
  any before: Gym {
    leads_to(puzzle, start, plan[..plan.size - 1], before) and is_step(puzzle, before, last, end)
  }
}

pub spec fn wins(puzzle: Puzzle, start: Gym, plan: [Ruling]) -> Bool {
  any end: Gym {
    leads_to(puzzle, start, plan, end) and is_elected(puzzle, end)
  }
}

pub spec fn needs_at_least(puzzle: Puzzle, start: Gym, rulings: Int) -> Bool {
  every plan: List<Ruling> { plan.size >= rulings or not wins(puzzle, start, plan) }
}

pub spec fn is_hopeless(puzzle: Puzzle, start: Gym) -> Bool {
  every plan: List<Ruling> { not wins(puzzle, start, plan) }
}

pub spec fn is_shortest_plan(puzzle: Puzzle, start: Gym, plan: [Ruling]) -> Bool {
  wins(puzzle, start, plan) and needs_at_least(puzzle, start, plan.size)
}

// Every meeting about this puzzle could be won in par from its opening, and none is won in fewer.
pub spec fn has_true_par(puzzle: Puzzle) -> Bool {
  every meeting: Meeting {
    if identical(meeting.puzzle, puzzle) {
      (not meeting.is_won() or meeting.rulings_made() >= puzzle.par) and any plan: List<Ruling> {
        plan.size == puzzle.par and wins(puzzle, meeting.rounds[0].outcome(), plan)
      }
    }
  }
}

// Any meeting about this puzzle that's won in par has had a merge.
pub spec fn par_takes_a_merge(puzzle: Puzzle) -> Bool {
  every meeting: Meeting {
    if identical(meeting.puzzle, puzzle)
        and meeting.is_won()
        and meeting.rulings_made() <= puzzle.par {
      any round in meeting.rounds { round.counts[0].cause is :ruled(:merge(_)) }
    }
  }
}

// What's proved of plans holds for the meetings that are really played.
pub proof fn a_shortest_plan_sets_par(fresh: Meeting, plan: List<Ruling>) {
  require fresh.rounds.size == 1 and is_shortest_plan(fresh.puzzle, fresh.gym(), plan)

  claim has_true_par(Puzzle { ..fresh.puzzle, par: plan.size })

  rated = Puzzle { ..fresh.puzzle, par: plan.size }
  prove every played: Meeting {
    if identical(played.puzzle, rated) {
      wins(rated, played.rounds[0].outcome(), plan)
        and (not played.is_won() or played.rulings_made() >= plan.size)
    }
  } by {
    meetings_open_alike(fresh, played)
    if played.is_won() {
      made = played.rulings_made()
      a_meeting_is_a_plan(rated, played, made)
      wins_carry_over(
        rated,
        fresh.puzzle,
        played.rounds[0].outcome(),
        fresh.gym(),
        rulings_of(played, made),
      )
    }
  }
}

// A winning plan's first ruling is accepted, and the rest of the plan wins from where it leads.
pub proof fn a_plan_can_be_followed(puzzle: Puzzle, start: Gym, plan: [Ruling], round: Round) {
  require plan.size > 0 and wins(puzzle, start, plan) and is_round_of(plan[0], start, round)

  claim not is_out_of_order(puzzle, start, plan[0])
  claim wins(puzzle, round.outcome(), plan[1..])
  claim if plan.size == 1 { is_elected(puzzle, round.outcome()) }

  prove every end: Gym {
    if leads_to(puzzle, start, plan, end) {
      not is_out_of_order(puzzle, start, plan[0])
        and leads_to(puzzle, round.outcome(), plan[1..], end)
    }
  } by {
    the_rest_leads_on(puzzle, start, plan, round, end)
  }

  prove every end: Gym {
    if is_alike(round.outcome(), end) and is_elected(puzzle, end) {
      is_elected(puzzle, round.outcome())
    }
  } by {
    alike_gyms_elect_alike(puzzle, round.outcome(), end)
  }
}
