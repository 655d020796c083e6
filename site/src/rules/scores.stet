// The player's best results.
import json { Json }

// The fewest rulings that each puzzle has been won in, by the name of its underdog.
pub data Scores { best: Map<Text, Int> = Map() }
pub Scores is Json

pub fn Scores.record(edit self, puzzle: Str, rulings: Int) {
  claim @best.get(puzzle) == min(rulings, (old @best).get(puzzle) else rulings)

  // Every other puzzle keeps its score, or stays without one.
  claim every other: Text {
    other == puzzle or @best.get(other) == (old @best).get(other)
  }

  @best[puzzle] = min(rulings, @best.get(puzzle) else rulings)
}

pub const most_stars = 3

pub fn stars_for(rulings: Int, par: Int) -> Int {
  claim 1 <= result <= 3
  claim (result == 3) == (rulings <= par)
  claim (result == 2) == (rulings - par == 1)

  if rulings <= par { most_stars } else if rulings == par + 1 { 2 } else { 1 }
}

expect [3, 4, 5, 9].map(rulings => stars_for(rulings, 3)) == [3, 2, 1, 1]
