// The way to win that leaves a meeting with the fewest rulings made. During a run that may not be
// the shortest plan, since another change to the minimum can be free, or even save a ruling.
import ./counts { Ruling }
import ./gym { Gym, Minimum, highest_minimum }
import ./meeting { Meeting }
import ./plans { is_hopeless, needs_at_least, wins }
import ./puzzle { Puzzle, keeps_to_ballot }
import ./rulings { is_elected }
import ./solver { shortest_route }

// Where a meeting stands, and how many rulings it has made, once its minimum is this.
pub data Footing { minimum: Minimum, gym: Gym, made: Int }

fn footing_at(meeting: Meeting, minimum: Minimum) -> Footing {
  claim result.minimum == minimum and fits(meeting, result)

  var trial = copy meeting
  trial.rule(:set_minimum(minimum))
  Footing { minimum, gym: trial.gym(), made: trial.rulings_made() }
}

// What the search needs to know of a footing. Outside a run, any change costs a ruling.
spec fn fits(meeting: Meeting, footing: Footing) -> Bool {
  footing.made >= 0
    and keeps_to_ballot(meeting.puzzle, footing.gym)
    and identical(footing.gym.roll, meeting.gym().roll)
    and if footing.minimum == meeting.gym().minimum {
      identical(footing.gym, meeting.gym()) and footing.made == meeting.rulings_made()
    } else {
      meeting.is_in_run() or meeting.is_won() or footing.made > meeting.rulings_made()
    }
}

spec fn is_footing_of(meeting: Meeting, footing: Footing) -> Bool {
  identical(footing, footing_at(meeting, footing.minimum)) and fits(meeting, footing)
}

// The chair sets the footing's minimum, unless it's set already, and then follows the plan.
pub data Finish { footing: Footing, plan: List<Ruling> }

spec fn total_of(finish: Finish) -> Int { finish.footing.made + finish.plan.size }

pub fn Finish.total(self) -> Int {
  claim result == total_of(self)

  @footing.made + @plan.size
}

spec fn is_finish_of(meeting: Meeting, finish: Finish) -> Bool {
  is_footing_of(meeting, finish.footing)
    and finish.footing.made <= meeting.rulings_made()
    and wins(meeting.puzzle, finish.footing.gym, finish.plan)
    and finish.plan.is_empty() == is_elected(meeting.puzzle, finish.footing.gym)
}

// The finish wins, and no plan ends on fewer rulings, whether it starts at once or after a change
// to the minimum that adds none.
pub spec fn is_cheapest_finish(meeting: Meeting, finish: Finish) -> Bool {
  is_finish_of(meeting, finish)
    and needs_at_least(meeting.puzzle, meeting.gym(), total_of(finish) - meeting.rulings_made())
    and every minimum: Minimum {
      other = footing_at(meeting, minimum)
      other.made > meeting.rulings_made()
        or needs_at_least(meeting.puzzle, other.gym, total_of(finish) - other.made)
    }
}

spec fn cannot_beat(puzzle: Puzzle, footing: Footing, best: Finish?) -> Bool {
  match best {
    some(finish) => needs_at_least(puzzle, footing.gym, total_of(finish) - footing.made)
    none => is_hopeless(puzzle, footing.gym)
  }
}

pub fn cheapest_finish(meeting: Meeting) -> Finish? {
  claim if result is some(finish) {
    is_cheapest_finish(meeting, finish)
  } else {
    is_hopeless(meeting.puzzle, meeting.gym())
  }

  // A tie goes to the footing that's tried first, so the minimum is only changed if that helps.
  var footings: List<Footing> = [footing_at(meeting, meeting.gym().minimum)]
  for minimum in 1..=highest_minimum {
    invariant footings.size == minimum and footings[0].minimum == meeting.gym().minimum
    invariant every footing in footings { is_footing_of(meeting, footing) }

    footings.push(footing_at(meeting, minimum))
  }

  // Footings that have made as many rulings share one search.
  var best: Finish? = none
  for made in reverse 0..=meeting.rulings_made() {
    invariant if best is some(finish) {
      is_finish_of(meeting, finish) and made < finish.footing.made
    }

    invariant every footing in footings {
      if made < footing.made <= meeting.rulings_made() {
        cannot_beat(meeting.puzzle, footing, best)
      }
    }

    peers = footings.filter(footing => footing.made == made)
    if cheaper_finish(meeting, peers, made, best) is some(finish) { best = finish }
  }

  prove cannot_beat(meeting.puzzle, footings[0], best)
  prove every minimum: Minimum { identical(footings[minimum], footing_at(meeting, minimum)) }
  best
}

// The best finish from these footings, if it beats the best so far.
fn cheaper_finish(meeting: Meeting, peers: [Footing], made: Int, best: Finish?) -> Finish? {
  proved require made <= meeting.rulings_made()
  proved require if best is some(beaten) { made < beaten.footing.made }
  proved require every peer in peers { is_footing_of(meeting, peer) and peer.made == made }

  claim if result is some(finish) {
    is_finish_of(meeting, finish)
      and every peer in peers { cannot_beat(meeting.puzzle, peer, result) }
      and if best is some(beaten) { total_of(finish) < total_of(beaten) }
  } else {
    every peer in peers { cannot_beat(meeting.puzzle, peer, best) }
  }

  if peers.is_empty() { return none }

  gyms = peers.map(peer => peer.gym)
  route = try shortest_route(meeting.puzzle, gyms, best.map(finish => finish.total() - made - 1))
  Finish { footing: peers[route.from], plan: route.plan }
}
