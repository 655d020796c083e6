// Who moves where between two counts.
import ./counts { Round, Ruling, alike_rounds_go_alike }
import ./gym { Gym, alike_gyms_place_alike }
import ./roll { Place }
import ./rulings { is_round_of, round_of }

pub data Migration { from: Place, to: Place, students: Int }

// How many of the first `among` students have gone from the one place to the other.
pub spec fn movers_among(
  among: Int,
  before: [Place],
  after: [Place],
  from: Place,
  to: Place,
) -> Int {
  range_list(0, among).count(student => before[student] == from and after[student] == to)
}

// Each pair of places that someone has moved between is listed once, with how many did, and nothing
// else is listed. The biggest migration comes first.
pub spec fn are_migrations(before: [Place], after: [Place], moves: [Migration]) -> Bool {
  before.size == after.size
    and every move in moves {
      move.from != move.to
        and move.students > 0
        and move.students == movers_among(before.size, before, after, move.from, move.to)
    }
    and every student, from in before {
      from == after[student]
        or any move in moves { move.from == from and move.to == after[student] }
    }
    and every later in 0..moves.size {
      every earlier in 0..later {
        moves[earlier].students >= moves[later].students
          and (moves[earlier].from != moves[later].from or moves[earlier].to != moves[later].to)
      }
    }
}

pub fn migrations(before: Gym, after: Gym) -> List<Migration> {
  require before.places.size == after.places.size

  claim are_migrations(before.places, after.places, result)

  var movers = Map<(Place, Place), Int>()
  for student, from in before.places {
    invariant every pair, count in movers { pair.0 != pair.1 and count > 0 }
    invariant every pair: (Place, Place) {
      pair.0 == pair.1
        or (movers.get(pair) else 0)
          == movers_among(student, before.places, after.places, pair.0, pair.1)
    }

    invariant every done in 0..student {
      before.places[done] == after.places[done]
        or movers.has((before.places[done], after.places[done]))
    }

    to = after.places[student]
    if from != to { movers.get_or_insert((from, to), 0) += 1 }
  }

  movers
    .map(((from, to), students) => Migration { from, to, students })
    .sorted_by(migration => -migration.students)
}

// The moves are those up to the round's first count at which anyone has moved, if it has one.
pub spec fn is_first_wave(before: Gym, round: Round, moves: [Migration]) -> Bool {
  match round.counts.first_where(count => count.gym.places != before.places) {
    some(count) => are_migrations(before.places, count.gym.places, moves)
    none => moves.is_empty()
  }
}

// The first students that a ruling would move. What follows is left for the player to work out.
pub fn first_wave(gym: Gym, ruling: Ruling) -> List<Migration> {
  // The forecast is what happens if the ruling is made.
  claim every made: Round {
    if is_round_of(ruling, gym, made) { is_first_wave(gym, made, result) }
  }

  round = round_of(ruling, gym)
  prove every made: Round {
    if is_round_of(ruling, gym, made) {
      made.counts.size == round.counts.size and every i, count in made.counts {
        identical(count.gym.places, round.counts[i].gym.places)
      }
    }
  } by {
    alike_rounds_go_alike(made, round)
    prove every i, count in made.counts {
      identical(count.gym.places, round.counts[i].gym.places)
    } by {
      alike_gyms_place_alike(count.gym, round.counts[i].gym)
    }
  }

  for count in round.counts {
    if count.gym.places != gym.places { return migrations(gym, count.gym) }
  }

  []
}
