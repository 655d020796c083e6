// What the chair may rule, and what a ruling does.
import ./counts { Count, Round, Ruling }
import ./gym { Gym, highest_minimum }
import ./mascots { Mascot }
import ./puzzle { Puzzle, is_on_ballot, keeps_to_ballot }

// The underdog's corner is open, and has more people than each of the others.
pub spec fn is_elected(puzzle: Puzzle, gym: Gym) -> Bool {
  gym.open.has(puzzle.underdog) and every rival in gym.open {
    rival == puzzle.underdog or gym.crowd(rival) < gym.crowd(puzzle.underdog)
  }
}

// These are the only reasons for which a ruling may be refused.
pub spec fn is_out_of_order(puzzle: Puzzle, gym: Gym, ruling: Ruling) -> Bool {
  is_elected(puzzle, gym)
    or changes_nothing(gym, ruling)
    or (ruling is :close(closing) and puzzle.principals_pick == closing)
    or (ruling is :reopen(opening) and not is_on_ballot(puzzle, opening))
}

pub spec fn changes_nothing(gym: Gym, ruling: Ruling) -> Bool {
  match ruling {
    :close(mascot) => not gym.open.has(mascot)
    :reopen(mascot) => gym.open.has(mascot)
    :set_minimum(minimum) => minimum == gym.minimum
  }
}

// A ruling has to change something, and none can be made once the underdog has won.
pub fn is_in_order(puzzle: Puzzle, gym: Gym, ruling: Ruling) -> Bool {
  claim result == not is_out_of_order(puzzle, gym, ruling)

  if gym.is_led_by(puzzle.underdog) { return false }

  match ruling {
    :close(mascot) => gym.open.has(mascot) and puzzle.principals_pick != mascot
    :reopen(mascot) => {
      not gym.open.has(mascot) and (mascot == puzzle.underdog or puzzle.rivals.has(mascot))
    }
    :set_minimum(minimum) => minimum != gym.minimum
  }
}

// Every ruling that's in order.
pub fn choices(puzzle: Puzzle, gym: Gym) -> List<Ruling> {
  claim every ruling in result { not is_out_of_order(puzzle, gym, ruling) }
  claim if keeps_to_ballot(puzzle, gym) {
    every ruling: Ruling { result.has(ruling) or is_out_of_order(puzzle, gym, ruling) }
  }

  var rulings = List<Ruling>()
  corners = puzzle.corners()
  for done, mascot in corners {
    invariant every listed in corners[..done] {
      rulings.has(:close(listed)) and rulings.has(:reopen(listed))
    }

    rulings.extend([:close(mascot), :reopen(mascot)])
  }

  for minimum in 1..=highest_minimum { rulings.push(:set_minimum(minimum)) }

  prove every ruling: Ruling {
    if keeps_to_ballot(puzzle, gym) { rulings.has(ruling) or is_out_of_order(puzzle, gym, ruling) }
  }

  rulings.filter(ruling => is_in_order(puzzle, gym, ruling))
}

// The ruling has made its one change, and no other.
pub spec fn is_carried_out(ruling: Ruling, before: Gym, after: Gym) -> Bool {
  minimum = if ruling is :set_minimum(chosen) { chosen } else { before.minimum }
  identical(after.roll, before.roll) and after.minimum == minimum and every mascot: Mascot {
    after.open.has(mascot)
      == (ruling == :reopen(mascot) or (before.open.has(mascot) and ruling != :close(mascot)))
  }
}

// The gym just after a ruling, before any corner has dissolved.
pub fn carry_out(ruling: Ruling, gym: Gym) -> Gym {
  claim is_carried_out(ruling, gym, result)

  match ruling {
    :close(mascot) => gym.without(mascot)
    :reopen(mascot) => Gym(gym.roll, gym.open + [mascot], gym.minimum)
    :set_minimum(minimum) => Gym(gym.roll, gym.open, minimum)
  }
}

// The round begins with this ruling, made on this gym.
pub spec fn is_round_of(ruling: Ruling, before: Gym, round: Round) -> Bool {
  round.counts[0].cause == :ruled(ruling) and is_carried_out(ruling, before, round.counts[0].gym)
}

// Carries out a ruling, and lets the gym settle.
pub fn round_of(ruling: Ruling, gym: Gym) -> Round {
  claim is_round_of(ruling, gym, result)

  Round(Count { cause: :ruled(ruling), gym: carry_out(ruling, gym) })
}
