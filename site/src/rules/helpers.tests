// Puzzles, meetings and generated inputs that the tests share. Page tests also have playing.tests.
import ../puzzles/agenda { puzzles }
import ./counts { Ruling }
import ./gym { Minimum }
import ./mascots { Mascot }
import ./meeting { Meeting }
import ./pairs { Pair }
import ./puzzle { Clique, Puzzle }
import ./roll { Roll, Student }
import ./rulings { choices }

pub type PuzzleIndex = Int where 0 <= it < puzzles.size

// A generated number that picks one of the rulings that are in order.
pub type Choice = Int where 0 <= it < 32

pub fn merge(guest: Mascot, host: Mascot) -> Ruling { :merge(Pair { guest, host }) }

// The meeting after these rulings, each of which has to be taken.
pub fn played(puzzle: Puzzle, plan: [Ruling]) -> Meeting {
  var meeting = Meeting(puzzle)
  for ruling in plan { expect meeting.rule(ruling) }
  meeting
}

// The meeting after a ruling for each pick, or fewer if the vote is won first.
pub fn played_at_random(puzzle: Puzzle, picks: [Choice]) -> Meeting {
  var meeting = Meeting(puzzle)
  for pick in picks {
    rulings = choices(puzzle, meeting.gym())
    if not rulings.is_empty() { expect meeting.rule(rulings[pick % rulings.size]) }
  }

  meeting
}

// The crowd of each mascot on the ballot, in alphabetical order.
pub fn crowds(meeting: Meeting) -> List<Int> {
  meeting.puzzle.corners().map(mascot => meeting.gym().crowd(mascot))
}

// A roll of independent students, from pairs of how many there are and the list that they share.
pub fn roll_of(ballots: [(Int, List<Mascot>)]) -> Frozen<Roll> {
  var roll = Roll()
  for (size, ranking) in ballots {
    for _ in 0..size { roll.enroll(Student { ranking }) }
  }

  Frozen.of(roll)
}

// It opens with Bears 4, Sharks 3, Snails 5, Tigers 7 and nobody on the bleachers. Two of those in
// the Sharks' corner are followers who'd rather be Tigers.
pub fn small_puzzle() -> Puzzle {
  Puzzle {
    title: "A small vote",
    story: "",
    underdog: :snails,
    rivals: [:tigers, :bears, :sharks],
    principals_pick: :tigers,
    minimum: 2,
    par: 1,
    cliques: [
      Clique { name: "Band", size: 7, ranking: [:tigers, :bears] },
      Clique { name: "Choir", size: 5, ranking: [:snails] },
      Clique { name: "Chess club", size: 4, ranking: [:bears, :tigers] },
      Clique {
        name: "Zed",
        size: 1,
        ranking: [:sharks, :snails],
        followers: [[:tigers], [:tigers]],
      },
    ],
  }
}

type Corner = Int where 0 <= it < 4
type Shortlist = List<Corner> where it.size <= 4
type Few = Int where 0 <= it <= 3

pub data CliqueSketch { extra_members: Few, followers: Few, ranking: Shortlist }

// The makings of a small puzzle, for a test to generate. It may have no students, empty lists, a
// mascot listed twice, ties, no open corner, or an underdog that's the principal's pick.
pub data Sketch {
  cliques: List<CliqueSketch>,
  underdog: Corner,
  closed: Shortlist,
  principals_pick: Corner?,
  allows_merging: Bool,
  minimum: Minimum,
}

pub fn Sketch.puzzle(self) -> Puzzle {
  corners: List<Mascot> = [:wolves, :bears, :snails, :geese]
  Puzzle {
    title: "A sketch",
    story: "",
    underdog: corners[@underdog],
    rivals: corners.filter(mascot => mascot != corners[@underdog]),
    closed: @closed.map(corner => corners[corner]),
    principals_pick: @principals_pick.map(corner => corners[corner]),
    allows_merging: @allows_merging,
    minimum: @minimum,
    par: 0,
    cliques: @cliques.map(clique => Clique {
      name: "A clique",
      size: 1 + clique.extra_members,
      ranking: clique.ranking.map(corner => corners[corner]),
      followers: List.filled(clique.followers, corners),
    }),
  }
}
