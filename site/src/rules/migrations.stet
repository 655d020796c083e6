// Who moves where between two counts.
import ./counts { Count, Round, Ruling }
import ./gym { Gym }
import ./roll { Place }
import ./rulings { carry_out }

pub data Migration { from: Place, to: Place, students: Int }

// Each pair of places that someone has moved between, with the biggest migration first.
pub fn migrations(before: Gym, after: Gym) -> List<Migration> {
  var movers = Map<(Place, Place), Int>()
  for student, from in before.places {
    to = after.places[student]
    if from != to { movers.get_or_insert((from, to), 0) += 1 }
  }

  movers
    .map(((from, to), students) => Migration { from, to, students })
    .sorted_by(migration => -migration.students)
}

// The first students that a ruling would move. What follows is left for the player to work out.
pub fn first_wave(gym: Gym, ruling: Ruling) -> List<Migration> {
  round = Round(Count { cause: :ruled(ruling), gym: carry_out(ruling, gym) })
  for count in round.counts {
    if count.gym.places != gym.places { return migrations(gym, count.gym) }
  }

  []
}
