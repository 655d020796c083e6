// The way to win that leaves a meeting with the fewest rulings made. During a run that may not be
// the shortest plan, since another change to the minimum can be free, or even save a ruling.
import ./counts { Ruling }
import ./gym { Gym, Minimum, highest_minimum }
import ./meeting { Meeting }
import ./plans { is_hopeless, needs_at_least, wins }
import ./rulings { is_elected }
import ./solver { shortest_route }

// Where a meeting stands, and how many rulings it has made, once its minimum is this.
pub data Footing { minimum: Minimum, gym: Gym, made: Int }

pub fn footing_at(meeting: Meeting, minimum: Minimum) -> Footing {
  var trial = copy meeting
  trial.rule(:set_minimum(minimum))
  Footing { minimum, gym: trial.gym(), made: trial.rulings_made() }
}

// The chair sets the footing's minimum, unless it's set already, and then follows the plan.
pub data Finish { footing: Footing, plan: List<Ruling> }

pub fn Finish.total(self) -> Int { @footing.made + @plan.size }

// The finish wins, and no plan ends on fewer rulings, whether it starts at once or after a change
// to the minimum that adds none.
pub spec fn is_cheapest_finish(meeting: Meeting, finish: Finish) -> Bool {
  identical(finish.footing, footing_at(meeting, finish.footing.minimum))
    and finish.footing.made <= meeting.rulings_made()
    and wins(meeting.puzzle, finish.footing.gym, finish.plan)
    and needs_at_least(meeting.puzzle, meeting.gym(), finish.total() - meeting.rulings_made())
    and every minimum: Minimum {
      other = footing_at(meeting, minimum)
      other.made > meeting.rulings_made()
        or needs_at_least(meeting.puzzle, other.gym, finish.total() - other.made)
    }
}

pub fn cheapest_finish(meeting: Meeting) -> Finish? {
  claim if result is some(finish) {
    is_cheapest_finish(meeting, finish)
      and finish.plan.is_empty() == is_elected(meeting.puzzle, finish.footing.gym)
  } else {
    is_hopeless(meeting.puzzle, meeting.gym())
  }

  var footings: List<Footing> = [footing_at(meeting, meeting.gym().minimum)]
  for minimum in 1..=highest_minimum { footings.push(footing_at(meeting, minimum)) }

  // A tie goes to the first that's found, which takes the fewest presses.
  var best: Finish? = none
  for made in reverse 0..=meeting.rulings_made() {
    peers = footings.filter(footing => footing.made == made)
    if peers.is_empty() { continue }

    limit = best.map(finish => finish.total() - made - 1)
    if shortest_route(meeting.puzzle, peers.map(footing => footing.gym), limit) is some(route) {
      best = Finish { footing: peers[route.from], plan: route.plan }
    }
  }

  best
}
