// Why the search misses nothing. Once every attempt of fewer than n rulings has been followed, any
// gym that n rulings can lead to is among the attempts, and none of those has won.
part of solver

spec fn is_key_of(key: Key, gym: Gym) -> Bool {
  key.minimum == gym.minimum
    and every mascot: Mascot { key.open.has(mascot) == gym.open.has(mascot) }
    and every pair: Pair { key.pairs.has(pair) == gym.pairs.has(pair) }
}

// Each attempt's plan leads to its gym, where the underdog hasn't won.
spec fn are_sound(puzzle: Puzzle, starts: [Gym], attempts: [Attempt]) -> Bool {
  every start in starts { is_reached(attempts, start, 0) }
    and every attempt in attempts { is_sound(puzzle, starts, attempt) }
}

spec fn is_sound(puzzle: Puzzle, starts: [Gym], attempt: Attempt) -> Bool {
  0 <= attempt.from < starts.size
    and leads_to(puzzle, starts[attempt.from], attempt.plan, attempt.gym)
    and not is_elected(puzzle, attempt.gym)
    and identical(attempt.gym.roll, starts[0].roll)
    and keeps_to_ballot(puzzle, attempt.gym)
}

spec fn are_seen(attempts: [Attempt], seen: Set<Key>) -> Bool {
  every key in seen {
    any attempt in attempts { is_key_of(key, attempt.gym) }
  }
}

// A round that begins with one of these keys ends where some attempt has been.
spec fn are_settled(start: Gym, attempts: [Attempt], begun: Set<Key>) -> Bool {
  every key in begun { is_settled_among(start, attempts, key) }
}

spec fn is_settled_among(start: Gym, attempts: [Attempt], key: Key) -> Bool {
  every round: Round {
    if is_key_of(key, round.counts[0].gym) and identical(round.counts[0].gym.roll, start.roll) {
      any attempt in attempts { is_alike(attempt.gym, round.outcome()) }
    }
  }
}

spec fn are_in_order(attempts: [Attempt], longest: Int) -> Bool {
  every later in 0..attempts.size {
    attempts[later].plan.size <= longest
      and every earlier in 0..later { attempts[earlier].plan.size <= attempts[later].plan.size }
  }
}

spec fn is_reached(attempts: [Attempt], gym: Gym, rulings: Int) -> Bool {
  any attempt in attempts { is_alike(attempt.gym, gym) and attempt.plan.size <= rulings }
}

// Wherever this ruling takes the attempt has been reached, and by no longer a way.
spec fn is_tried(puzzle: Puzzle, attempts: [Attempt], attempt: Attempt, ruling: Ruling) -> Bool {
  every after: Gym {
    if is_step(puzzle, attempt.gym, ruling, after) {
      is_reached(attempts, after, attempt.plan.size + 1)
    }
  }
}

spec fn are_followed(puzzle: Puzzle, attempts: [Attempt], next: Int) -> Bool {
  0 <= next <= attempts.size and every i in 0..next {
    every ruling: Ruling { is_tried(puzzle, attempts, attempts[i], ruling) }
  }
}

proof fn one_step_on(
  puzzle: Puzzle,
  starts: [Gym],
  attempt: Attempt,
  ruling: Ruling,
  round: Round,
) {
  require is_sound(puzzle, starts, attempt)
  require not is_out_of_order(puzzle, attempt.gym, ruling)
  require is_round_of(ruling, attempt.gym, round)

  claim leads_to(puzzle, starts[attempt.from], attempt.plan + [ruling], round.outcome())
  claim identical(round.outcome().roll, starts[0].roll) and keeps_to_ballot(puzzle, round.outcome())

  prove is_step(puzzle, attempt.gym, ruling, round.outcome())
}

proof fn seen_is_reached(
  puzzle: Puzzle,
  starts: [Gym],
  attempts: [Attempt],
  seen: Set<Key>,
  key: Key,
  gym: Gym,
  depth: Int,
) {
  require are_sound(puzzle, starts, attempts) and are_in_order(attempts, depth)
  require are_seen(attempts, seen) and seen.has(key)
  require is_key_of(key, gym) and starts.size > 0 and identical(gym.roll, starts[0].roll)

  claim is_reached(attempts, gym, depth)
}

// A ruling has only one outcome, so it's enough to have reached that.
proof fn outcome_settles_ruling(
  puzzle: Puzzle,
  attempts: [Attempt],
  attempt: Attempt,
  ruling: Ruling,
  round: Round,
) {
  require is_round_of(ruling, attempt.gym, round)
  require is_reached(attempts, round.outcome(), attempt.plan.size + 1)

  claim is_tried(puzzle, attempts, attempt, ruling)

  prove every other: Round {
    if is_round_of(ruling, attempt.gym, other) { is_alike(round.outcome(), other.outcome()) }
  } by {
    alike_rounds_go_alike(round, other)
  }
}

// Rounds that begin with one key all end alike.
proof fn outcome_settles_key(start: Gym, attempts: [Attempt], key: Key, round: Round) {
  require is_key_of(key, round.counts[0].gym) and identical(round.counts[0].gym.roll, start.roll)
  require any attempt in attempts { is_alike(attempt.gym, round.outcome()) }

  claim is_settled_among(start, attempts, key)

  prove every other: Round {
    if is_key_of(key, other.counts[0].gym) and identical(other.counts[0].gym.roll, start.roll) {
      is_alike(round.outcome(), other.outcome())
    }
  } by {
    alike_rounds_go_alike(round, other)
  }
}

proof fn begun_is_tried(
  puzzle: Puzzle,
  start: Gym,
  attempts: [Attempt],
  attempt: Attempt,
  ruling: Ruling,
  key: Key,
) {
  require identical(attempt.gym.roll, start.roll) and are_in_order(attempts, attempt.plan.size + 1)
  require is_settled_among(start, attempts, key)
  require every after: Gym {
    if is_carried_out(ruling, attempt.gym, after) { is_key_of(key, after) }
  }

  claim is_tried(puzzle, attempts, attempt, ruling)
}

proof fn keys_stay_settled(start: Gym, earlier: [Attempt], later: [Attempt]) {
  require earlier.size <= later.size and identical(earlier, later[..earlier.size])

  claim every key: Key {
    if is_settled_among(start, earlier, key) { is_settled_among(start, later, key) }
  }
}

// Every attempt with fewer rulings than this has been followed.
spec fn is_searched_to(attempts: [Attempt], next: Int, rulings: Int) -> Bool {
  0 <= next and every i in next..attempts.size { rulings <= attempts[i].plan.size }
}

proof fn every_short_plan_is_reached(
  puzzle: Puzzle,
  start: Gym,
  attempts: [Attempt],
  next: Int,
  plan: [Ruling],
  end: Gym,
) {
  require is_reached(attempts, start, 0) and are_followed(puzzle, attempts, next)
  require is_searched_to(attempts, next, plan.size) and leads_to(puzzle, start, plan, end)
  decreases plan.size

  claim is_reached(attempts, end, plan.size)

  last = plan.last() else return
  prove every before: Gym {
    if leads_to(puzzle, start, plan[..plan.size - 1], before)
        and is_step(puzzle, before, last, end) {
      is_reached(attempts, end, plan.size)
    }
  } by {
    every_short_plan_is_reached(puzzle, start, attempts, next, plan[..plan.size - 1], before)
    prove every i, attempt in attempts {
      if is_alike(attempt.gym, before) and attempt.plan.size < plan.size {
        is_reached(attempts, end, plan.size)
      }
    } by {
      alike_gyms_step_alike(puzzle, attempt.gym, before, last, end)
    }
  }
}

proof fn no_shorter_plan_wins(puzzle: Puzzle, starts: [Gym], attempts: [Attempt], next: Int) {
  require are_sound(puzzle, starts, attempts) and are_followed(puzzle, attempts, next)

  claim every start in starts { has_no_searched_win(puzzle, start, attempts, next) }

  prove every start in starts { has_no_searched_win(puzzle, start, attempts, next) } by {
    no_shorter_plan_wins_from(puzzle, start, attempts, next)
  }
}

spec fn has_no_searched_win(puzzle: Puzzle, start: Gym, attempts: [Attempt], next: Int) -> Bool {
  every plan: List<Ruling> {
    if is_searched_to(attempts, next, plan.size) { not wins(puzzle, start, plan) }
  }
}

proof fn no_shorter_plan_wins_from(puzzle: Puzzle, start: Gym, attempts: [Attempt], next: Int) {
  require is_reached(attempts, start, 0) and are_followed(puzzle, attempts, next)
  require every attempt in attempts { not is_elected(puzzle, attempt.gym) }

  claim has_no_searched_win(puzzle, start, attempts, next)

  prove every plan: List<Ruling> {
    every end: Gym {
      if is_searched_to(attempts, next, plan.size) and leads_to(puzzle, start, plan, end) {
        not is_elected(puzzle, end)
      }
    }
  } by {
    every_short_plan_is_reached(puzzle, start, attempts, next, plan, end)
    prove every attempt in attempts {
      if is_alike(attempt.gym, end) { not is_elected(puzzle, end) }
    } by {
      alike_gyms_elect_alike(puzzle, attempt.gym, end)
    }
  }
}
