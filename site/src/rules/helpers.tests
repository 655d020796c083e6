import ./mascots { Mascot }
import ./roll { Roll, Student }

// A roll of independent students, from pairs of how many there are and the list that they share.
pub fn roll_of(ballots: [(Int, List<Mascot>)]) -> Frozen<Roll> {
  var roll = Roll()
  for (size, ranking) in ballots {
    for _ in 0..size { roll.enroll(Student { ranking }) }
  }

  Frozen.of(roll)
}
