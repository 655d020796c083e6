// Who moves where between two counts.
import ./gym { Gym }
import ./roll { Place }

pub data Migration { from: Place, to: Place, students: Int }

// Each pair of places that someone has moved between, with the biggest migration first.
pub fn migrations(before: Gym, after: Gym) -> List<Migration> {
  var movers = Map<(Place, Place), Int>()
  for student, from in before.places {
    to = after.places[student]
    if from != to { movers.get_or_insert((from, to), 0) += 1 }
  }

  movers
    .map(((from, to), students) => Migration { from, to, students })
    .sorted_by(migration => -migration.students)
}
