import ./helpers { roll_of }
import ./gym { Minimum }
import ./mascots { Mascot }

fn gym_with(open: List<Mascot>, minimum: Minimum) -> Gym {
  ballots: List<(Int, List<Mascot>)> = [
    (1, [:bears]),
    (2, [:bears, :snails]),
    (4, [:tigers, :snails]),
    (3, [:bears, :snails, :tigers]),
    (9, [:snails]),
  ]

  Gym(roll_of(ballots), open, minimum)
}

const to_snails = Migration { from: :corner(:bears), to: :corner(:snails), students: 5 }
const to_bleachers = Migration { from: :corner(:bears), to: :bleachers, students: 1 }

test "cliques that go the same way make one migration, and the biggest comes first" {
  gym = gym_with([:bears, :snails, :tigers], 1)
  expect migrations(gym, gym.without(:bears)) == [to_snails, to_bleachers]
  expect migrations(gym, gym) == []
}

test "the first wave looks past an empty corner that dissolves, and no further than the next" {
  gym = gym_with([:bears, :snails, :wolves], 1)
  expect first_wave(gym, :set_minimum(12)) == [to_snails, to_bleachers]
  expect first_wave(gym, :set_minimum(6)) == []
}
