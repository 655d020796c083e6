import ./helpers { roll_of }

const corners: List<Mascot> = [:wolves, :tigers, :snails, :bears]

fn settle(ballots: [(Int, List<Mascot>)], minimum: Minimum, pairs: List<Pair> = []) -> Round {
  Round(Count { cause: :opening, gym: Gym(roll_of(ballots), corners, minimum, pairs: pairs) })
}

fn causes(round: Round) -> List<Cause> { round.counts.map(count => count.cause) }

test "the recount saves a small corner that gains from a smaller one" {
  round = settle([(6, [:tigers]), (4, [:bears]), (3, [:snails]), (2, [:wolves, :snails])], 4)
  expect causes(round) == [:opening, :dissolved(:wolves)]
  expect corners.map(mascot => round.outcome().crowd(mascot)) == [0, 6, 5, 4]
}

test "of two corners that tie for smallest, the first in the alphabet dissolves" {
  round =
    settle([(6, [:tigers]), (6, [:snails]), (2, [:bears, :wolves]), (2, [:wolves, :bears])], 3)
  expect causes(round) == [:opening, :dissolved(:bears)]
  expect round.outcome().crowd(:wolves) == 4
}

test "empty corners dissolve one at a time too" {
  round = settle([(1, [:snails])], 1)
  expect causes(round) == [:opening, :dissolved(:bears), :dissolved(:tigers), :dissolved(:wolves)]
}

test "even the last corner dissolves, which leaves everyone on the bleachers and nobody ahead" {
  round = settle([(3, [:tigers, :snails]), (4, [:snails])], 8)
  expect round.outcome().open == [] and round.outcome().heads(:bleachers) == 7
  expect not round.outcome().is_led_by(:snails)
}

test "a tie for biggest isn't a lead, and the bleachers aren't a rival" {
  expect not settle([(3, [:tigers]), (3, [:snails])], 1).outcome().is_led_by(:snails)
  expect settle([(2, [:tigers]), (3, [:snails]), (9, [])], 1).outcome().is_led_by(:snails)
}

const bears_with_wolves = Pair { guest: :bears, host: :wolves }

test "a pair meets the minimum together, and gains whoever comes to pick its guest" {
  ballots: List<(Int, List<Mascot>)> = [
    (2, [:bears]),
    (3, [:wolves]),
    (4, [:tigers, :bears, :snails]),
    (8, [:snails]),
  ]
  round = settle(ballots, 5, pairs: [bears_with_wolves])
  expect causes(round) == [:opening, :dissolved(:tigers)]
  expect corners.map(mascot => round.outcome().crowd(mascot)) == [9, 0, 8, 0]
  expect round.outcome().is_led_by(:wolves) and not round.outcome().is_led_by(:bears)
}

test "a pair ties for smallest under its host's name, and dissolves at one count" {
  ballots: List<(Int, List<Mascot>)> = [
    (1, [:bears]),
    (3, [:wolves]),
    (4, [:tigers]),
    (8, [:snails]),
  ]
  round = settle(ballots, 5, pairs: [bears_with_wolves])
  expect causes(round) == [:opening, :dissolved(:tigers), :dissolved(:wolves)]
  expect round.outcome().open == [:snails] and round.outcome().pairs == []
  expect was_dissolved(round.counts, :bears) and not was_dissolved(round.counts[..2], :bears)
}
