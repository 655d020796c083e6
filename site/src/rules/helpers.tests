import ./mascots { Mascot }
import ./puzzle { Clique, Puzzle }
import ./roll { Roll, Student }

// A roll of independent students, from pairs of how many there are and the list that they share.
pub fn roll_of(ballots: [(Int, List<Mascot>)]) -> Frozen<Roll> {
  var roll = Roll()
  for (size, ranking) in ballots {
    for _ in 0..size { roll.enroll(Student { ranking }) }
  }

  Frozen.of(roll)
}

// It opens with Bears 4, Sharks 3, Snails 5, Tigers 7 and nobody on the bleachers. Two of those in
// the Sharks' corner are followers who'd rather be Tigers.
pub fn small_puzzle() -> Puzzle {
  Puzzle {
    title: "A small vote",
    story: "",
    underdog: :snails,
    rivals: [:tigers, :bears, :sharks],
    principals_pick: :tigers,
    minimum: 2,
    par: 1,
    cliques: [
      Clique { name: "Band", size: 7, ranking: [:tigers, :bears] },
      Clique { name: "Choir", size: 5, ranking: [:snails] },
      Clique { name: "Chess club", size: 4, ranking: [:bears, :tigers] },
      Clique {
        name: "Zed",
        size: 1,
        ranking: [:sharks, :snails],
        followers: [[:tigers], [:tigers]],
      },
    ],
  }
}
