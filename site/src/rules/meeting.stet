// One attempt at a puzzle: the opening count, and a round for each ruling since.
import ./counts {
  Count, Round, Ruling, alike_recounts, alike_rounds_end_alike, is_fair_recount, is_settled,
}
import ./gym {
  Gym, Minimum, alike_gyms_place_alike, everyone_is_counted_once, has_same_corners, is_alike,
}
import ./puzzle { Puzzle, is_opening_gym, keeps_to_ballot }
import ./roll { Roll }
import ./rulings { is_carried_out, is_in_order, is_out_of_order, is_round_of, round_of }

part runs, proofs/runs

pub type Meeting { pub readonly puzzle: Puzzle, pub readonly rounds: List<Round> }
  claim @rounds.size >= 1
  claim @rounds[0].counts[0].cause == :opening
  claim is_opening_gym(@puzzle, @rounds[0].counts[0].gym)
  claim every i in 1..@rounds.size { follows(@puzzle, @rounds[i - 1], @rounds[i]) }

  // Whatever the chair rules, no student is added, lost or changed.
  claim every round in @rounds {
    keeps_to_puzzle(@puzzle, @rounds[0].counts[0].gym.roll, round)
  }

// No stray corner opens, corners only merge where that's allowed, and the principal's pick is never
// a guest.
spec fn keeps_to_puzzle(puzzle: Puzzle, roll: Frozen<Roll>, round: Round) -> Bool {
  every count in round.counts {
    identical(count.gym.roll, roll)
      and keeps_to_ballot(puzzle, count.gym)
      and every pair in count.gym.pairs {
        puzzle.allows_merging and puzzle.principals_pick != pair.guest
      }
  }
}

proof fn rulings_keep_to_puzzle(puzzle: Puzzle, roll: Frozen<Roll>, earlier: Round, later: Round) {
  require keeps_to_puzzle(puzzle, roll, earlier) and follows(puzzle, earlier, later)

  claim keeps_to_puzzle(puzzle, roll, later)
}

// A round begins with a ruling that was in order, made on the gym that the round before it left.
spec fn follows(puzzle: Puzzle, earlier: Round, later: Round) -> Bool {
  first = later.counts[0]
  :ruled(ruling) = first.cause else return false

  not is_out_of_order(puzzle, earlier.outcome(), ruling)
    and is_carried_out(ruling, earlier.outcome(), first.gym)
}

pub fn Meeting.new(take puzzle: Puzzle) -> Meeting {
  claim identical(result.puzzle, old puzzle) and result.rounds.size == 1

  opening = Round(Count { cause: :opening, gym: puzzle.opening_gym() })
  Meeting { puzzle, rounds: [opening] }
}

pub fn Meeting.gym(self) -> read Gym { @rounds[@rounds.size - 1].outcome() }

pub fn Meeting.rulings_made(self) -> Int {
  claim result == @rounds.count(round => round.counts[0].cause is :ruled(_))

  @rounds.size - 1
}

// One corner has dissolved fairly since `before`, or it had settled and one ruling was carried out.
spec fn is_next_count(before: Gym, after: Count) -> Bool {
  is_fair_recount(before, after)
    or (is_settled(before)
      and after.cause is :ruled(ruling)
      and is_carried_out(ruling, before, after.gym))
}

// The gym, the minutes and the chart are all drawn from this.
pub fn Meeting.counts(self) -> List<Count> {
  claim result.size >= 1 and identical(result[0], @rounds[0].counts[0])
  claim every i in 1..result.size { is_next_count(result[i - 1].gym, result[i]) }
  claim identical(result[result.size - 1].gym, @gym())
  claim result.count(count => count.cause is :ruled(_)) == @rulings_made()

  var counts = List<Count>()
  for done, round in @rounds {
    invariant (done == 0) == counts.is_empty()
    invariant done == 0 or identical(counts[0], @rounds[0].counts[0])
    invariant done == 0 or identical(counts[counts.size - 1].gym, @rounds[done - 1].outcome())
    invariant counts.count(count => count.cause is :ruled(_)) == max(0, done - 1)

    // Within a round each count is a recount, and the next round begins where it settled.
    invariant every i in 1..counts.size { is_next_count(counts[i - 1].gym, counts[i]) }

    prove round.counts[1..].count(count => count.cause is :ruled(_)) == 0
    counts.extend(round.counts)
  }

  counts
}

pub fn Meeting.allows(self, ruling: Ruling) -> Bool { is_in_order(@puzzle, @gym(), ruling) }

pub fn Meeting.is_won(self) -> Bool {
  spec gym = @gym()
  spec underdog = @puzzle.underdog
  spec is_biggest = every rival in gym.open {
    rival == underdog or gym.crowd(rival) < gym.crowd(underdog)
  }

  claim result == (gym.open.has(underdog) and is_biggest)

  // The underdog never wins with a corner that should have dissolved, or as somebody's guest.
  claim if result {
    gym.crowd(underdog) >= gym.minimum and not gym.is_guest(underdog)
  }

  proof everyone_is_counted_once(gym)
  @gym().is_led_by(@puzzle.underdog)
}

// The ruling has cost one, and has its own round after all the earlier ones.
spec fn adds_one_round(before: Meeting, ruling: Ruling, after: Meeting) -> Bool {
  after.rulings_made() == before.rulings_made() + 1
    and identical(after.rounds[..after.rounds.size - 1], before.rounds[..])
    and after.rounds[after.rounds.size - 1].counts[0].cause == :ruled(ruling)
}

// Returns false, and costs nothing, if the ruling is out of order.
pub fn Meeting.rule(edit self, ruling: Ruling) -> ignorable Bool {
  claim result == old @allows(ruling)
  claim result == not is_out_of_order(@puzzle, old @gym(), ruling)
  claim if not result { identical(self, old self) }
  claim identical(@puzzle, old @puzzle)
  claim if result and not (ruling is :set_minimum(_) and old @is_in_run()) {
    adds_one_round(old self, ruling, self)
  }

  claim if old @is_won() { not result }
  claim if ruling is :close(mascot) and @puzzle.principals_pick == mascot { not result }

  // runs.stet spells out these three.
  claim replaces_only_a_run(old self, ruling, self)
  claim if result and ruling is :set_minimum(_) { settles_as(ruling, old @gym(), @gym()) }
  claim if result and ruling is :set_minimum(chosen) and old @is_in_run() {
    is_run_rightly_counted(old self, chosen, self)
  }

  if not @allows(ruling) { return false }

  if ruling is :set_minimum(minimum) { @change_minimum(minimum) } else { @add_round(ruling) }
  true
}

fn Meeting.add_round(edit self, ruling: Ruling) {
  proved require not is_out_of_order(@puzzle, @gym(), ruling)

  round = round_of(ruling, @gym())
  proof rulings_keep_to_puzzle(
    @puzzle,
    @rounds[0].counts[0].gym.roll,
    @rounds[@rounds.size - 1],
    round,
  )
  @rounds.push(round)
}

// Takes back the last ruling, if there is one, or the whole of a run, with everything that it set
// off.
pub fn Meeting.undo(edit self) {
  claim @rounds.size <= old @rounds.size and identical(@rounds[..], (old @rounds)[..@rounds.size])
  claim identical(@puzzle, old @puzzle)
  claim if old @is_in_run() {
    not @is_in_run() and every round in (old @rounds)[@rounds.size..] { round.sets_minimum() }
  } else {
    @rounds.size == max(1, old @rounds.size - 1)
  }

  if @is_in_run() {
    while @is_in_run() { @rounds.truncate(@rounds.size - 1) }
  } else if @rounds.size > 1 {
    @rounds.truncate(@rounds.size - 1)
  }
}
