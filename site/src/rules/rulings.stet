// What the chair may rule, and what a ruling does.
import ./counts { Count, Round, Ruling, is_settled }
import ./gym { Gym, Minimum, has_shut, highest_minimum }
import ./mascots { Mascot }
import ./pairs { Pair }
import ./puzzle { Puzzle, is_on_ballot, keeps_to_ballot }

// The underdog's corner is open, and has more people than each of the others.
pub spec fn is_elected(puzzle: Puzzle, gym: Gym) -> Bool {
  gym.open.has(puzzle.underdog) and every rival in gym.open {
    rival == puzzle.underdog or gym.crowd(rival) < gym.crowd(puzzle.underdog)
  }
}

// These are the only reasons for which a ruling may be refused.
pub spec fn is_out_of_order(puzzle: Puzzle, gym: Gym, ruling: Ruling) -> Bool {
  is_elected(puzzle, gym)
    or changes_nothing(gym, ruling)
    or (ruling is :close(closing) and (puzzle.principals_pick == closing or gym.is_guest(closing)))
    or (ruling is :reopen(opening) and not is_on_ballot(puzzle, opening))
    or (ruling is :merge(pair) and not may_merge(puzzle, gym, pair))
}

// Both are open and neither is in a pair. The guest is the smaller, and isn't the principal's pick.
pub spec fn may_merge(puzzle: Puzzle, gym: Gym, pair: Pair) -> Bool {
  puzzle.allows_merging
    and gym.open.has(pair.guest)
    and gym.open.has(pair.host)
    and every other in gym.pairs { not other.has(pair.guest) and not other.has(pair.host) }
    and gym.crowd(pair.guest) < gym.crowd(pair.host)
    and puzzle.principals_pick != pair.guest
}

pub spec fn changes_nothing(gym: Gym, ruling: Ruling) -> Bool {
  match ruling {
    :close(mascot) => not gym.open.has(mascot)
    :reopen(mascot) => gym.open.has(mascot)
    :set_minimum(minimum) => minimum == gym.minimum
    :merge(pair) => gym.pairs.has(pair)
    :split(guest) => not gym.is_guest(guest)
  }
}

// A ruling has to change something, and none can be made once the underdog has won.
pub fn is_in_order(puzzle: Puzzle, gym: Gym, ruling: Ruling) -> Bool {
  claim result == not is_out_of_order(puzzle, gym, ruling)

  not gym.is_led_by(puzzle.underdog) and is_fair(puzzle, gym, ruling)
}

// Whether the ruling is in order, given that the vote is still on.
fn is_fair(puzzle: Puzzle, gym: Gym, ruling: Ruling) -> Bool {
  match ruling {
    :close(mascot) => {
      gym.open.has(mascot) and not gym.is_guest(mascot) and puzzle.principals_pick != mascot
    }
    :reopen(mascot) => {
      not gym.open.has(mascot) and (mascot == puzzle.underdog or puzzle.rivals.has(mascot))
    }
    :set_minimum(minimum) => minimum != gym.minimum
    :merge(pair) => {
      puzzle.allows_merging
        and puzzle.principals_pick != pair.guest
        and gym.is_single(pair.guest)
        and gym.is_single(pair.host)
        and gym.crowd(pair.guest) < gym.crowd(pair.host)
    }
    :split(guest) => gym.is_guest(guest)
  }
}

// Every ruling that's in order. Their order decides which hint is given and which school is drawn.
pub fn choices(puzzle: Puzzle, gym: Gym) -> List<Ruling> {
  claim every ruling in result { not is_out_of_order(puzzle, gym, ruling) }
  claim if keeps_to_ballot(puzzle, gym) {
    every ruling: Ruling { result.has(ruling) or is_out_of_order(puzzle, gym, ruling) }
  }

  if gym.is_led_by(puzzle.underdog) { return [] }

  var rulings = plain_rulings(puzzle.corners())
  if puzzle.allows_merging or not gym.pairs.is_empty() { rulings.append(pair_rulings(gym.open)) }

  prove every pair: Pair {
    rulings.has(:merge(pair)) or not is_fair(puzzle, gym, :merge(pair))
  }

  prove every guest: Mascot { rulings.has(:split(guest)) or not gym.is_guest(guest) }
  prove every minimum: Minimum { rulings.has(:set_minimum(minimum)) }
  prove every mascot in puzzle.corners() {
    rulings.has(:close(mascot)) and rulings.has(:reopen(mascot))
  }

  prove every ruling: Ruling {
    if keeps_to_ballot(puzzle, gym) { rulings.has(ruling) or not is_fair(puzzle, gym, ruling) }
  }

  rulings.filter(ruling => is_fair(puzzle, gym, ruling))
}

fn plain_rulings(corners: [Mascot]) -> List<Ruling> {
  claim every mascot in corners { result.has(:close(mascot)) and result.has(:reopen(mascot)) }
  claim every minimum: Minimum { result.has(:set_minimum(minimum)) }

  var rulings = List<Ruling>()
  for mascot in corners { rulings.extend([:close(mascot), :reopen(mascot)]) }
  for minimum in 1..=highest_minimum { rulings.push(:set_minimum(minimum)) }
  rulings
}

fn pair_rulings(mascots: [Mascot]) -> List<Ruling> {
  claim every guest in mascots {
    result.has(:split(guest)) and every host in mascots { result.has(:merge(Pair { guest, host })) }
  }

  mascots.map(guest => Ruling.split(guest))
    + mascots.flat_map(guest => mascots.map(host => Ruling.merge(Pair { guest, host })))
}

// The ruling has made its one change, and no other.
pub spec fn is_carried_out(ruling: Ruling, before: Gym, after: Gym) -> Bool {
  if ruling is :close(closing) { return has_shut(closing, before, after) }

  minimum = if ruling is :set_minimum(chosen) { chosen } else { before.minimum }
  identical(after.roll, before.roll)
    and after.minimum == minimum
    and every mascot: Mascot {
      after.open.has(mascot) == (ruling == :reopen(mascot) or before.open.has(mascot))
    }
    and every pair: Pair {
      after.pairs.has(pair)
        == (ruling == :merge(pair) or (before.pairs.has(pair) and ruling != :split(pair.guest)))
    }
}

// The gym just after a ruling, before any corner has dissolved.
pub fn carry_out(ruling: Ruling, gym: Gym) -> Gym {
  claim is_carried_out(ruling, gym, result)

  match ruling {
    :close(mascot) => gym.without(mascot)
    :reopen(mascot) => Gym(gym.roll, gym.open + [mascot], gym.minimum, pairs: gym.pairs)
    :set_minimum(minimum) => Gym(gym.roll, gym.open, minimum, pairs: gym.pairs)
    :merge(pair) => gym.with_pair(pair)
    :split(guest) => {
      Gym(gym.roll, gym.open, gym.minimum, pairs: gym.pairs.filter(pair => pair.guest != guest))
    }
  }
}

// The round begins with this ruling, made on this gym.
pub spec fn is_round_of(ruling: Ruling, before: Gym, round: Round) -> Bool {
  round.counts[0].cause == :ruled(ruling) and is_carried_out(ruling, before, round.counts[0].gym)
}

// Carries out a ruling, and lets the gym settle.
pub fn round_of(ruling: Ruling, gym: Gym) -> Round {
  claim is_round_of(ruling, gym, result)

  Round(Count { cause: :ruled(ruling), gym: carry_out(ruling, gym) })
}

// A merge moves the guest's whole crowd to the host's corner. Nobody else moves, and nothing
// dissolves because of it.
pub proof fn a_merge_moves_just_the_guests(puzzle: Puzzle, before: Gym, pair: Pair, round: Round) {
  require is_settled(before) and not is_out_of_order(puzzle, before, :merge(pair))
  require is_round_of(:merge(pair), before, round)

  claim round.counts.size == 1 and round.outcome().places.size == before.places.size
  claim every student, place in before.places {
    round.outcome().places[student]
      == if place == :corner(pair.guest) { :corner(pair.host) } else { place }
  }

  // Everyone picks as before, so the host grows and the other corners keep their crowds.
  merged = round.counts[0].gym
  prove every student in 0..before.picks.size { merged.picks[student] == before.picks[student] }
  prove every student, place in before.places {
    merged.places[student] == if place == :corner(pair.guest) { :corner(pair.host) } else { place }
  }

  prove every mascot: Mascot {
    mascot == pair.guest or merged.crowd(mascot) >= before.crowd(mascot)
  }

  prove is_settled(merged)
}
