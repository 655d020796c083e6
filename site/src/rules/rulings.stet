// What the chair may rule, and what a ruling does.
import ./counts { Ruling }
import ./gym { Gym, highest_minimum }
import ./mascots { Mascot }
import ./puzzle { Puzzle }

// A ruling has to change something, and none can be made once the underdog has won.
pub fn is_in_order(puzzle: Puzzle, gym: Gym, ruling: Ruling) -> Bool {
  if gym.is_led_by(puzzle.underdog) { return false }

  match ruling {
    :close(mascot) => gym.open.has(mascot) and puzzle.principals_pick != mascot
    :reopen(mascot) => {
      not gym.open.has(mascot) and (mascot == puzzle.underdog or puzzle.rivals.has(mascot))
    }
    :set_minimum(minimum) => minimum != gym.minimum
  }
}

// Every ruling that's in order.
pub fn choices(puzzle: Puzzle, gym: Gym) -> List<Ruling> {
  var rulings = List<Ruling>()
  for mascot in puzzle.corners() { rulings.extend([:close(mascot), :reopen(mascot)]) }
  for minimum in 1..=highest_minimum { rulings.push(:set_minimum(minimum)) }
  rulings.filter(ruling => is_in_order(puzzle, gym, ruling))
}

// The ruling has made its one change, and no other.
pub spec fn is_carried_out(ruling: Ruling, before: Gym, after: Gym) -> Bool {
  minimum = if ruling is :set_minimum(chosen) { chosen } else { before.minimum }
  identical(after.roll, before.roll) and after.minimum == minimum and every mascot: Mascot {
    after.open.has(mascot)
      == (ruling == :reopen(mascot) or (before.open.has(mascot) and ruling != :close(mascot)))
  }
}

// The gym just after a ruling, before any corner has dissolved.
pub fn carry_out(ruling: Ruling, gym: Gym) -> Gym {
  claim is_carried_out(ruling, gym, result)

  match ruling {
    :close(mascot) => gym.without(mascot)
    :reopen(mascot) => Gym(gym.roll, gym.open + [mascot], gym.minimum)
    :set_minimum(minimum) => Gym(gym.roll, gym.open, minimum)
  }
}
