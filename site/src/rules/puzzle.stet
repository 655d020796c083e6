// What a puzzle is made of, and how its cliques become a roll of students.
import ./gym { Gym, Minimum }
import ./mascots { Mascot }
import ./roll { Roll, Student }

// `size` independent students who share a list, and the followers who tag along with them. Each
// follower has a list of their own, though they never act on it.
pub data Clique { name: Text, size: Int, ranking: List<Mascot>, followers: List<List<Mascot>> = [] }
  where size >= 1

pub fn Clique.new(
  name: Str,
  size: Int,
  take ranking: List<Mascot>,
  take followers: List<List<Mascot>> = [],
) -> Clique {
  Clique { name, size, ranking, followers }
}

pub fn Clique.headcount(self) -> Int { @size + @followers.size }

pub data Puzzle {
  title: Text,
  story: Text,
  underdog: Mascot,
  rivals: List<Mascot>,
  // These corners are already closed when the meeting opens.
  closed: List<Mascot> = [],
  // The chair can't close this corner, though it dissolves like any other.
  principals_pick: Mascot? = none,
  minimum: Minimum,
  // The fewest rulings that can elect the underdog.
  par: Int,
  cliques: List<Clique>,
}

pub spec fn is_on_ballot(puzzle: Puzzle, mascot: Mascot) -> Bool {
  mascot == puzzle.underdog or puzzle.rivals.has(mascot)
}

pub spec fn keeps_to_ballot(puzzle: Puzzle, gym: Gym) -> Bool {
  every mascot in gym.open { is_on_ballot(puzzle, mascot) }
}

// The mascots on the ballot, in alphabetical order.
pub fn Puzzle.corners(self) -> List<Mascot> {
  claim every mascot: Mascot { result.has(mascot) == is_on_ballot(self, mascot) }

  Mascot.all.filter(mascot => mascot == @underdog or @rivals.has(mascot))
}

// The roll has each clique in turn, with its followers last. They pair off with its members, and
// any who are left over follow the followers.
pub fn Puzzle.roll(self) -> Roll {
  var roll = Roll()
  for clique in @cliques {
    for _ in 0..clique.size { roll.enroll(Student { ranking: clique.ranking }) }
    for ranking in clique.followers {
      roll.enroll(Student { ranking, friend: roll.students.size - clique.size })
    }
  }

  roll
}

// The position in `cliques` of each student's clique, in the order of the roll.
pub fn Puzzle.clique_numbers(self) -> List<Int> {
  var numbers = List<Int>()
  for number, clique in @cliques { numbers.grow_by(clique.headcount(), number) }
  numbers
}

pub fn Puzzle.opening_gym(self) -> Gym {
  Gym(Frozen.of(@roll()), @corners().filter(mascot => not @closed.has(mascot)), @minimum)
}
