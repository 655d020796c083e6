// Why a run of changes to the minimum can be kept as one ruling. The order in which corners
// dissolve doesn't depend on the minimum, which only says where to stop.
part of meeting

spec fn is_at(gym: Gym, corners: Gym, minimum: Minimum) -> Bool {
  has_same_corners(gym, corners) and gym.minimum == minimum
}

spec fn has_none_short(gym: Gym, minimum: Minimum) -> Bool {
  every mascot in gym.open { gym.is_guest(mascot) or gym.crowd(mascot) >= minimum }
}

// At this minimum, the corners of `earlier` dissolve by way of those of `later`.
spec fn passes_through(earlier: Gym, minimum: Minimum, later: Gym) -> Bool {
  (has_same_corners(earlier, later) or not has_none_short(earlier, minimum))
    and every round: Round {
      every from in 0..round.counts.size {
        if is_at(round.counts[from].gym, earlier, minimum) { reaches(round, later, minimum) }
      }
    }
}

spec fn reaches(round: Round, corners: Gym, minimum: Minimum) -> Bool {
  any at in 0..round.counts.size { is_at(round.counts[at].gym, corners, minimum) }
}

// Going straight to the new minimum retraces any step whose corners would still dissolve.
proof fn a_step_can_be_skipped(before: Gym, step: Round, minimum: Minimum, stood: Gym) {
  require has_same_corners(before, step.counts[0].gym) and step.would_still_dissolve_at(minimum)
  require passes_through(step.outcome(), minimum, stood)

  claim passes_through(before, minimum, stood)

  last = step.counts.size - 1
  if last > 0 {
    alike_gyms_place_alike(before, step.counts[0].gym)
    prove is_fair_recount(step.counts[0].gym, step.counts[1])
    prove not has_none_short(before, minimum)
  } else {
    alike_gyms_place_alike(before, step.outcome())
  }

  prove every round: Round {
    every from in 0..round.counts.size {
      if is_at(round.counts[from].gym, before, minimum) { reaches(round, stood, minimum) }
    }
  } by {
    retraces_step(step, round, from, minimum, last)
  }
}

proof fn retraces_step(step: Round, round: Round, from: Int, minimum: Minimum, i: Int) {
  require 0 <= from < round.counts.size and 0 <= i < step.counts.size
  require is_at(round.counts[from].gym, step.counts[0].gym, minimum)
  require step.would_still_dissolve_at(minimum)

  claim from + i < round.counts.size
  claim is_at(round.counts[from + i].gym, step.counts[i].gym, minimum)

  if i == 0 { return }
  retraces_step(step, round, from, minimum, i - 1)
  (one, other) = (step.counts[i - 1].gym, round.counts[from + i - 1].gym)
  alike_gyms_place_alike(one, other)
  prove is_fair_recount(one, step.counts[i])

  // The corner that the step dissolves next is short here too, so this round can't have ended.
  prove not is_settled(other)
  alike_recounts(one, step.counts[i], other, round.counts[from + i])
}

// So it ends just as setting that minimum from where the gym stood would.
proof fn going_straight_ends_alike(start: Gym, minimum: Minimum, stood: Gym, straight: Round) {
  require passes_through(start, minimum, stood)
  require is_round_of(:set_minimum(minimum), start, straight)

  claim settles_as(:set_minimum(minimum), stood, straight.outcome())

  prove every at in 0..straight.counts.size {
    every rest: Round {
      if is_at(straight.counts[at].gym, stood, minimum)
          and is_round_of(:set_minimum(minimum), stood, rest) {
        is_alike(rest.outcome(), straight.outcome())
      }
    }
  } by {
    alike_rounds_end_alike(straight, at, rest)
  }
}

// A run that's dropped for having come back has left the gym as it found it.
proof fn coming_back_ends_alike(start: Gym, stood: Gym) {
  require is_settled(start) and passes_through(start, start.minimum, stood)

  claim settles_as(:set_minimum(start.minimum), stood, start)

  prove every round: Round {
    if is_round_of(:set_minimum(start.minimum), stood, round) { round.counts.size == 1 }
  } by {
    alike_gyms_place_alike(start, round.counts[0].gym)
    if round.counts.size > 1 { prove is_fair_recount(round.counts[0].gym, round.counts[1]) }
  }
}
