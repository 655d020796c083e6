// What it means for a list of rulings to win. These say what the solver has to find, and use none
// of its code.
import ./counts { Round, Ruling }
import ./gym { Gym, is_alike }
import ./puzzle { Puzzle }
import ./rulings { is_elected, is_out_of_order, is_round_of }

// The ruling is in order, and `after` is the gym once it has settled.
pub spec fn is_step(puzzle: Puzzle, before: Gym, ruling: Ruling, after: Gym) -> Bool {
  not is_out_of_order(puzzle, before, ruling) and any round: Round {
    is_round_of(ruling, before, round) and is_alike(round.outcome(), after)
  }
}

pub spec fn leads_to(puzzle: Puzzle, start: Gym, plan: [Ruling], end: Gym) -> Bool {
  last = plan.last() else return is_alike(start, end)
  any before: Gym {
    leads_to(puzzle, start, plan[..plan.size - 1], before) and is_step(puzzle, before, last, end)
  }
}

pub spec fn wins(puzzle: Puzzle, start: Gym, plan: [Ruling]) -> Bool {
  any end: Gym {
    leads_to(puzzle, start, plan, end) and is_elected(puzzle, end)
  }
}

pub spec fn needs_at_least(puzzle: Puzzle, start: Gym, rulings: Int) -> Bool {
  every plan: List<Ruling> { plan.size >= rulings or not wins(puzzle, start, plan) }
}

pub spec fn is_hopeless(puzzle: Puzzle, start: Gym) -> Bool {
  every plan: List<Ruling> { not wins(puzzle, start, plan) }
}
