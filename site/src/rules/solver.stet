// Finds the fewest rulings that elect the underdog, by a breadth-first search.
import ./counts { Ruling }
import ./gym { Gym }
import ./mascots { Mascot }
import ./puzzle { Puzzle }
import ./rulings { choices, round_of }

data Attempt { gym: Gym, plan: List<Ruling> }

// The open corners and the minimum decide everything else about a gym.
fn key_of(gym: Gym) -> (List<Mascot>, Int) {
  (gym.open.sorted_by(mascot => Int(mascot)), gym.minimum)
}

// Returns none if no rulings at all can win from here.
pub fn shortest_plan(puzzle: Puzzle, start: Gym) -> List<Ruling>? {
  if start.is_led_by(puzzle.underdog) { return [] }

  var seen = Set.of([key_of(start)])
  var waiting = Deque<Attempt>()
  waiting.push_back(Attempt { gym: start, plan: [] })
  while waiting.pop_front() is some(attempt) {
    for ruling in choices(puzzle, attempt.gym) {
      round = round_of(ruling, attempt.gym)
      gym = round.outcome()
      if seen.has(key_of(gym)) { continue }

      plan = attempt.plan + [ruling]
      if gym.is_led_by(puzzle.underdog) { return plan }
      seen.add(key_of(gym))
      waiting.push_back(Attempt { gym, plan })
    }
  }

  none
}
