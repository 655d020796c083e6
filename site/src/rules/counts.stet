// How the gym settles: corners that are too small dissolve one at a time, with a recount after
// each.
import ./gym {
  Gym, Minimum, alike_gyms_place_alike, has_same_corners, has_shut, is_alike, is_smallest,
}
import ./mascots { Mascot }
import ./pairs { Pair }

// A split names the guest.
pub type Ruling =
  | close(Mascot)
  | reopen(Mascot)
  | set_minimum(Minimum)
  | merge(Pair)
  | split(Mascot)

// Why the gym was counted.
pub type Cause = opening | ruled(Ruling) | dissolved(Mascot)

pub data Count { cause: Cause, gym: Gym }

pub spec fn is_settled(gym: Gym) -> Bool {
  every mascot in gym.open { gym.is_guest(mascot) or gym.crowd(mascot) >= gym.minimum }
}

// Exactly one corner has gone since `before`. It was under the minimum, and it was the smallest.
pub spec fn is_fair_recount(before: Gym, after: Count) -> Bool {
  :dissolved(mascot) = after.cause else return false

  before.open.has(mascot)
    and before.crowd(mascot) < before.minimum
    and is_smallest(before, mascot)
    and has_shut(mascot, before, after.gym)
}

// The opening or one ruling, and then each recount that it sets off.
pub type Round { pub readonly counts: List<Count> }
  claim @counts.size >= 1
  claim every i in 1..@counts.size { is_fair_recount(@counts[i - 1].gym, @counts[i]) }
  claim is_settled(@counts[@counts.size - 1].gym)

  // Dissolving never changes a student or the minimum, opens a corner or makes a pair.
  claim every count in @counts {
    identical(count.gym.roll, @counts[0].gym.roll)
      and count.gym.minimum == @counts[0].gym.minimum
      and every mascot in count.gym.open { @counts[0].gym.open.has(mascot) }
      and every pair in count.gym.pairs { @counts[0].gym.pairs.has(pair) }
  }

pub fn Round.new(take first: Count) -> Round {
  claim identical(result.counts[0], old first)
  claim terminates

  var gym = first.gym
  var counts: List<Count> = [first]
  while gym.smallest() is some(mascot) and gym.crowd(mascot) < gym.minimum {
    invariant identical(counts[counts.size - 1].gym, gym)

    // Every recount so far was fair, and each leaves one corner fewer.
    invariant every i in 1..counts.size { is_fair_recount(counts[i - 1].gym, counts[i]) }
    decreases gym.open.size

    gym = gym.without(mascot)
    counts.push(Count { cause: :dissolved(mascot), gym })
  }

  Round { counts }
}

// The gym when nothing is left to dissolve.
pub fn Round.outcome(self) -> read Gym {
  claim is_settled(result)

  @counts[@counts.size - 1].gym
}

pub fn Round.sets_minimum(self) -> Bool { @counts[0].cause is :ruled(:set_minimum(_)) }

// Whether each corner that dissolved in this round would have dissolved at this minimum too.
pub fn Round.would_still_dissolve_at(self, minimum: Minimum) -> Bool {
  claim result == every i in 1..@counts.size {
    if @counts[i].cause is :dissolved(mascot) { @counts[i - 1].gym.crowd(mascot) < minimum }
  }

  for i in 1..@counts.size {
    if @counts[i].cause is :dissolved(mascot) and @counts[i - 1].gym.crowd(mascot) >= minimum {
      return false
    }
  }

  true
}

// The rules leave no choice: rounds that begin alike are alike at every count.
pub proof fn alike_rounds_go_alike(one: Round, other: Round) {
  require is_alike(one.counts[0].gym, other.counts[0].gym)

  claim one.counts.size == other.counts.size
  claim every i in 0..one.counts.size { is_alike(one.counts[i].gym, other.counts[i].gym) }

  alike_rounds_end_alike(one, 0, other)
}

// The same holds if the other round begins like this one's count at `from`.
pub proof fn alike_rounds_end_alike(one: Round, from: Int, other: Round) {
  require 0 <= from < one.counts.size and is_alike(one.counts[from].gym, other.counts[0].gym)

  claim one.counts.size == from + other.counts.size
  claim every i in 0..other.counts.size { is_alike(one.counts[from + i].gym, other.counts[i].gym) }

  shared = min(one.counts.size - from, other.counts.size)
  prove every i in 0..shared { is_alike(one.counts[from + i].gym, other.counts[i].gym) } by {
    alike_at(one, from, other, i)
  }

  (last, other_last) = (one.counts[from + shared - 1].gym, other.counts[shared - 1].gym)
  alike_gyms_place_alike(last, other_last)

  // Where one round ends the other has settled too, and so has no further recount.
  prove is_settled(last) and is_settled(other_last)
  if one.counts.size > from + shared { prove is_fair_recount(last, one.counts[from + shared]) }
  if other.counts.size > shared { prove is_fair_recount(other_last, other.counts[shared]) }
}

proof fn alike_at(one: Round, from: Int, other: Round, i: Int) {
  require 0 <= from and 0 <= i < min(one.counts.size - from, other.counts.size)
  require is_alike(one.counts[from].gym, other.counts[0].gym)

  claim is_alike(one.counts[from + i].gym, other.counts[i].gym)

  if i > 0 {
    alike_at(one, from, other, i - 1)
    at = from + i
    alike_recounts(one.counts[at - 1].gym, one.counts[at], other.counts[i - 1].gym, other.counts[i])
  }
}

pub proof fn alike_recounts(one: Gym, after_one: Count, other: Gym, after_other: Count) {
  require has_same_corners(one, other)
  require is_fair_recount(one, after_one) and is_fair_recount(other, after_other)

  claim has_same_corners(after_one.gym, after_other.gym)
  claim if is_alike(one, other) { is_alike(after_one.gym, after_other.gym) }

  alike_gyms_place_alike(one, other)
}

// The name of the corner that this mascot was in as the count at `at` began.
fn corner_before(counts: [Count], at: Size, mascot: Mascot) -> Mascot {
  claim if 1 <= at <= counts.size and counts[at - 1].gym.is_guest(mascot) {
    counts[at - 1].gym.pairs.has(Pair { guest: mascot, host: result })
  } else {
    result == mascot
  }

  previous = counts.get(at - 1) else return mascot
  previous.gym.host_of(mascot) else mascot
}

// Whether a mascot that's shut got that way by dissolving, and not by being closed. A guest goes
// the way of its host.
pub fn was_dissolved(counts: [Count], mascot: Mascot) -> Bool {
  claim result == any at, count in counts {
    count.cause == :dissolved(corner_before(counts, at, mascot))
      and every later in at..counts.size {
        counts[later].cause != :ruled(:close(corner_before(counts, later, mascot)))
      }
  }

  for at, count in reverse counts {
    corner = corner_before(counts, at, mascot)
    if count.cause == :dissolved(corner) { return true }
    if count.cause == :ruled(:close(corner)) { return false }
  }

  false
}
