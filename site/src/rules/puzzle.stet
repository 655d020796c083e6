// What a puzzle is made of, and how its cliques become a roll of students.
import ./gym { Gym, Minimum }
import ./mascots { Mascot }
import ./roll { Roll, Student }

// `size` independent students who share a list, and the followers who tag along with them. Each
// follower has a list of their own, though they never act on it.
pub data Clique { name: Text, size: Int, ranking: List<Mascot>, followers: List<List<Mascot>> = [] }
  where size >= 1

pub fn Clique.new(
  name: Str,
  size: Int,
  take ranking: List<Mascot>,
  take followers: List<List<Mascot>> = [],
) -> Clique {
  Clique { name, size, ranking, followers }
}

pub fn Clique.headcount(self) -> Int { @size + @followers.size }

pub data Puzzle {
  title: Text,
  story: Text,
  underdog: Mascot,
  rivals: List<Mascot>,
  // These corners are already closed when the meeting opens.
  closed: List<Mascot> = [],
  // The chair can't close this corner, though it dissolves like any other.
  principals_pick: Mascot? = none,
  allows_merging: Bool = false,
  minimum: Minimum,
  // The fewest rulings that can elect the underdog.
  par: Int,
  cliques: List<Clique>,
}

pub spec fn is_on_ballot(puzzle: Puzzle, mascot: Mascot) -> Bool {
  mascot == puzzle.underdog or puzzle.rivals.has(mascot)
}

pub spec fn keeps_to_ballot(puzzle: Puzzle, gym: Gym) -> Bool {
  every mascot in gym.open { is_on_ballot(puzzle, mascot) }
}

// The mascots on the ballot, in alphabetical order.
pub fn Puzzle.corners(self) -> List<Mascot> {
  claim every mascot: Mascot { result.has(mascot) == is_on_ballot(self, mascot) }

  Mascot.all.filter(mascot => mascot == @underdog or @rivals.has(mascot))
}

pub spec fn total_heads(cliques: [Clique]) -> Int {
  cliques.sum(clique => clique.size + clique.followers.size)
}

// From `first` on, the roll has the clique's members and then its followers. The followers pair off
// with the members, and any who are left over follow the followers.
pub spec fn is_enrolled(clique: Clique, students: [Student], first: Int) -> Bool {
  followers_from = first + clique.size
  0 <= first
    and followers_from + clique.followers.size <= students.size
    and every i in first..followers_from {
      students[i].ranking == clique.ranking and students[i].friend is none
    }
    and every i, ranking in clique.followers {
      follower = students[followers_from + i]
      follower.ranking == ranking and follower.friend is some(friend) and friend == first + i
    }
}

// The roll has each clique in turn, and nobody else.
pub spec fn is_roll_of(cliques: [Clique], students: [Student]) -> Bool {
  students.size == total_heads(cliques) and every number, clique in cliques {
    is_enrolled(clique, students, total_heads(cliques[..number]))
  }
}

pub fn Puzzle.roll(self) -> Roll {
  claim is_roll_of(@cliques, result.students)

  var roll = Roll()
  for clique in @cliques { enroll_clique(edit roll, clique) }

  roll
}

fn enroll_clique(edit roll: Roll, clique: Clique) {
  spec first = old roll.students.size
  claim roll.students.size == first + clique.size + clique.followers.size
  claim identical(roll.students[..first], (old roll.students)[..])
  claim is_enrolled(clique, roll.students, first)

  for _ in 0..clique.size { roll.enroll(Student { ranking: clique.ranking }) }
  for ranking in clique.followers {
    roll.enroll(Student { ranking, friend: roll.students.size - clique.size })
  }
}

// The position in `cliques` of each student's clique, in the order of the roll.
pub fn Puzzle.clique_numbers(self) -> List<Int> {
  claim result.size == total_heads(@cliques)
  claim every student, number in result {
    0 <= number < @cliques.size
      and total_heads(@cliques[..number]) <= student < total_heads(@cliques[..number + 1])
  }

  var numbers = List<Int>()
  for number, clique in @cliques { numbers.grow_by(clique.headcount(), number) }
  numbers
}

// The gym has the puzzle's students and minimum, and all of its corners but the closed ones.
// None has merged.
pub spec fn is_opening_gym(puzzle: Puzzle, gym: Gym) -> Bool {
  is_roll_of(puzzle.cliques, gym.roll.students)
    and gym.minimum == puzzle.minimum
    and gym.pairs.is_empty()
    and every mascot: Mascot {
      gym.open.has(mascot) == (is_on_ballot(puzzle, mascot) and not puzzle.closed.has(mascot))
    }
}

pub fn Puzzle.opening_gym(self) -> Gym {
  claim is_opening_gym(self, result)

  Gym(Frozen.of(@roll()), @corners().filter(mascot => not @closed.has(mascot)), @minimum)
}

// Whichever corners are open, a clique and its followers all stand in one place.
pub proof fn a_clique_stands_together(clique: Clique, gym: Gym, first: Int) {
  require is_enrolled(clique, gym.roll.students, first)

  claim every student in first..first + clique.size + clique.followers.size {
    gym.places[student] == gym.places[first]
  }
}
