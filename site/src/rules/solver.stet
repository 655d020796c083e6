// Finds the fewest rulings that elect the underdog, by a breadth-first search.
import ./counts { Round, Ruling, alike_rounds_go_alike }
import ./gym { Gym, is_alike }
import ./mascots { Mascot }
import ./meeting { Meeting }
import ./pairs { Pair }
import ./plans {
  alike_gyms_elect_alike, alike_gyms_step_alike, is_hopeless, is_step, leads_to, is_shortest_plan,
  a_shortest_plan_sets_par, has_true_par, needs_at_least, par_takes_a_merge,
  unmerged_wins_take_longer, wins,
}
import ./puzzle { Puzzle, keeps_to_ballot }
import ./rulings { choices, is_carried_out, is_elected, is_out_of_order, is_round_of, round_of }

part proofs/solver

// `from` says which of the search's starts the plan is for.
pub data Route { from: Int, plan: List<Ruling> }

data Attempt { gym: Gym, from: Int, plan: List<Ruling> }

// These decide everything else about a gym. The lists are sorted, so that alike gyms have one key.
data Key { open: List<Mascot>, pairs: List<Pair>, minimum: Int }

fn key_of(gym: Gym) -> Key {
  claim is_key_of(result, gym)

  Key { open: sorted_mascots(gym.open), pairs: sorted_pairs(gym.pairs), minimum: gym.minimum }
}

fn sorted_mascots(mascots: [Mascot]) -> List<Mascot> { mascots.sorted_by(mascot => Int(mascot)) }

fn sorted_pairs(pairs: [Pair]) -> List<Pair> { pairs.sorted_by(pair => Int(pair.guest)) }

// The key just after a ruling, before any corner dissolves. It takes no counting of students.
fn Key.after(self, ruling: Ruling) -> Key {
  claim every before: Gym {
    every after: Gym {
      if is_key_of(self, before) and is_carried_out(ruling, before, after) {
        is_key_of(result, after)
      }
    }
  }

  match ruling {
    :close(host) => Key {
      open: @open.filter(guest => guest != host and not @pairs.has(Pair { guest, host })),
      pairs: @pairs.filter(pair => not pair.has(host)),
      minimum: @minimum,
    }
    :reopen(mascot) => Key { ..self, open: sorted_mascots(@open + [mascot]) }
    :set_minimum(minimum) => Key { ..self, minimum }
    :merge(pair) => Key { ..self, pairs: sorted_pairs(@pairs + [pair]) }
    :split(guest) => Key { ..self, pairs: @pairs.filter(pair => pair.guest != guest) }
  }
}

// Returns none if no rulings at all can win from here. With a `limit`, it gives up once it knows
// that so many aren't enough.
pub fn shortest_plan(puzzle: Puzzle, start: Gym, limit: Int? = none) -> List<Ruling>? {
  proved require keeps_to_ballot(puzzle, start)

  claim if result is some(plan) { is_shortest_plan(puzzle, start, plan) }
  claim if result is some(plan) { plan.is_empty() == is_elected(puzzle, start) }
  claim if result is none and limit is none { is_hopeless(puzzle, start) }
  claim if result is none and limit is some(most) { needs_at_least(puzzle, start, most + 1) }

  shortest_route(puzzle, [start], limit)?.plan
}

// The same, for a chair who may start from any of these gyms. In a tie, it's the earliest of them.
pub fn shortest_route(puzzle: Puzzle, starts: [Gym], limit: Int?) -> Route? {
  proved require starts.size > 0 and every gym in starts {
    keeps_to_ballot(puzzle, gym) and identical(gym.roll, starts[0].roll)
  }

  claim if result is some(route) {
    0 <= route.from < starts.size
      and wins(puzzle, starts[route.from], route.plan)
      and route.plan.is_empty() == is_elected(puzzle, starts[route.from])
  }

  claim if result is some(route) and limit is some(most) { route.plan.size <= max(0, most) }
  claim every gym in starts {
    if result is some(route) {
      needs_at_least(puzzle, gym, route.plan.size)
    } else if limit is some(most) {
      needs_at_least(puzzle, gym, most + 1)
    } else {
      is_hopeless(puzzle, gym)
    }
  }

  if starts.find_where(gym => gym.is_led_by(puzzle.underdog)) is some(from) {
    return Route { from, plan: [] }
  }

  spec start = starts[0]
  var seen = Set.of(starts.map(key_of))

  // Many rulings begin the same round, which only has to be counted once.
  var begun = Set<Key>()

  // These are in the order that they were found, and those from `next` on have yet to be followed.
  var attempts = List.filled_by(starts.size, from => Attempt { gym: starts[from], from, plan: [] })
  var next = 0
  while next < attempts.size {
    invariant are_sound(puzzle, starts, attempts) and are_seen(attempts, seen)
    invariant are_settled(start, attempts, begun)
    invariant next == attempts.size or are_in_order(attempts, attempts[next].plan.size + 1)

    // Every ruling has been tried on each earlier attempt, which is why no shorter plan is missed.
    invariant are_followed(puzzle, attempts, next)

    attempt = attempts[next]
    spec depth = attempt.plan.size + 1
    proof no_shorter_plan_wins(puzzle, starts, attempts, next)
    if limit is some(most) and attempt.plan.size >= most { return none }

    rulings = choices(puzzle, attempt.gym)
    current = key_of(attempt.gym)
    for tried, ruling in rulings {
      invariant are_sound(puzzle, starts, attempts) and are_seen(attempts, seen)
      invariant are_settled(start, attempts, begun) and are_in_order(attempts, depth)
      invariant every earlier in rulings[..tried] { is_tried(puzzle, attempts, attempt, earlier) }

      beginning = current.after(ruling)
      if begun.has(beginning) {
        proof begun_is_tried(puzzle, start, attempts, attempt, ruling, beginning)
        continue
      }

      begun.add(beginning)
      round = round_of(ruling, attempt.gym)
      gym = round.outcome()
      proof one_step_on(puzzle, starts, attempt, ruling, round)
      key = key_of(gym)
      if seen.has(key) {
        proof seen_is_reached(puzzle, starts, attempts, seen, key, gym, depth)
        proof outcome_settles_ruling(puzzle, attempts, attempt, ruling, round)
        proof outcome_settles_key(start, attempts, beginning, round)
        continue
      }

      plan = attempt.plan + [ruling]
      if gym.is_led_by(puzzle.underdog) { return Route { from: attempt.from, plan } }

      spec (earlier_attempts, earlier_seen) = (attempts, seen)
      seen.add(key)
      attempts.push(Attempt { gym, from: attempt.from, plan })
      proof keys_stay_settled(start, earlier_attempts, attempts)
      prove is_alike(attempts[attempts.size - 1].gym, gym)
      proof outcome_settles_ruling(puzzle, attempts, attempt, ruling, round)
      proof outcome_settles_key(start, attempts, beginning, round)
    }

    prove every ruling: Ruling { is_tried(puzzle, attempts, attempt, ruling) }
    next += 1
  }

  proof no_shorter_plan_wins(puzzle, starts, attempts, next)
  none
}

// A shortest plan from the puzzle's opening. Its size is the puzzle's par.
pub fn opening_plan(puzzle: Puzzle, limit: Int? = none) -> List<Ruling>? {
  claim if result is some(plan) { has_true_par(Puzzle { ..puzzle, par: plan.size }) }

  fresh = Meeting(puzzle)
  plan = try shortest_plan(puzzle, fresh.gym(), limit: limit)
  proof a_shortest_plan_sets_par(fresh, plan)
  plan
}

// Whether every way to win in par has a merge in it.
pub fn needs_merging(puzzle: Puzzle) -> Bool {
  claim if result { par_takes_a_merge(puzzle) }

  unmerged = Puzzle { ..puzzle, allows_merging: false }
  fresh = Meeting(puzzle)
  if shortest_plan(unmerged, fresh.gym(), limit: puzzle.par) is not none { return false }

  proof unmerged_wins_take_longer(fresh, unmerged)
  true
}
