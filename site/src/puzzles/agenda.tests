import ../names { name_of }
import ../rules/counts { Ruling }
import ../rules/helpers { merge, played }
import ../rules/mascots { Mascot }
import ../rules/meeting { Meeting }
import ../rules/model
import ../rules/solver { shortest_plan }

// These were found by a separate program, which shares no code with the page.
pub const solutions: List<List<Ruling>> = [
  [:close(:sharks)],
  [:set_minimum(8)],
  [:close(:dragons), :close(:wolves)],
  [:reopen(:tigers), :close(:wolves)],
  [:set_minimum(10), :reopen(:potatoes)],
  [:close(:dragons), :set_minimum(9)],
  [:reopen(:dragons), :close(:sharks), :set_minimum(9)],
  [:set_minimum(12), :close(:tigers), :reopen(:axolotls)],
  [:set_minimum(12), :reopen(:bears), :close(:dragons), :reopen(:blobfish)],
  [:close(:bears), :set_minimum(12), :reopen(:dragons), :close(:wolves), :reopen(:toasters)],
  [merge(:tigers, :newts), :close(:sharks)],
  [merge(:sharks, :jellyfish), merge(:wolves, :tigers), :set_minimum(10)],
  [merge(:crabs, :tigers), :set_minimum(11), :split(:crabs), :close(:dragons)],
  [
    merge(:socks, :bears), merge(:wolves, :dragons), :set_minimum(12), :split(:socks),
    merge(:tigers, :socks),
  ],
]

test "each puzzle can be won in par, and no faster" {
  index = each(0..puzzles.size)
  var meeting = Meeting(puzzles[index])
  expect shortest_plan(meeting.puzzle, meeting.gym())?.size == meeting.puzzle.par

  for ruling in solutions[index] { expect meeting.rule(ruling) }
  expect meeting.is_won() and meeting.rulings_made() == meeting.puzzle.par
}

test "every list names only mascots on the ballot, and none of them twice" {
  puzzle = puzzles[each(0..puzzles.size)]
  for student in puzzle.roll().students {
    expect student.ranking.all(mascot => puzzle.corners().has(mascot))
    expect Set.of(student.ranking).size == student.ranking.size
  }
}

test "each puzzle has an underdog of its own, which begins behind at least two rivals" {
  expect Set.of(puzzles.map(puzzle => puzzle.underdog)).size == puzzles.size
  for puzzle in puzzles {
    gym = puzzle.opening_gym()
    expect puzzle.rivals.count(rival => gym.crowd(rival) > gym.crowd(puzzle.underdog)) >= 2
  }
}

fn best_plans(puzzle: Puzzle) -> List<List<Ruling>> {
  model.all_shortest_plans(puzzle, model.opening(puzzle))
}

test "the model agrees with each par, and with each known solution" {
  index = each(0..puzzles.size)
  expect best_plans(puzzles[index]).has(solutions[index])
  expect solutions[index].size == puzzles[index].par
}

test "just the last four puzzles allow merging, and their pars are 2, 3, 4 and 5" {
  expect puzzles.map(puzzle => puzzle.allows_merging) == List.filled_by(14, i => i >= 10)
  expect puzzles[10..].map(puzzle => puzzle.par) == [2, 3, 4, 5]
}

test "where merging is allowed, every best plan merges, and none reopens the underdog" {
  puzzle = puzzles[each(10..puzzles.size)]
  expect every_best_plan(puzzle, plan => {
    plan.any(ruling => ruling is :merge(_)) and not plan.has(:reopen(puzzle.underdog))
  })
}

// The rest check what the stories say. Each finds its puzzle by the words that it checks, so a
// story can't be reworded without a look at its test.
fn puzzle_that_says(words: Str) -> Puzzle {
  [puzzle] = puzzles.filter(puzzle => puzzle.story.contains(words))
    else panic("just one story has those words")
  puzzle
}

// Whether the puzzle can be won, and all of its shortest plans fit.
fn every_best_plan(puzzle: Puzzle, fits: fn([Ruling]) -> Bool) -> Bool {
  plans = best_plans(puzzle)
  not plans.is_empty() and plans.all(plan => fits(plan))
}

fn dissolves(meeting: Meeting, mascot: Mascot) -> Bool {
  meeting.counts().any(count => count.cause == :dissolved(mascot))
}

test "the Snails' story: one closing wins, of the corner whose next choice they are" {
  puzzle = puzzle_that_says("Whose next choice is the Snails?")
  expect best_plans(puzzle) == [[:close(:sharks)]]
  expect puzzle.cliques.all(clique => clique.ranking[0] != :sharks or clique.ranking[1] == :snails)
}

test "the Pigeons' story: every best plan raises the minimum, and topples several corners" {
  puzzle = puzzle_that_says("Raise the minimum, and let the small corners topple")
  expect every_best_plan(puzzle, plan => {
    plan is [:set_minimum(_)] and played(puzzle, plan).gym().open.size <= puzzle.corners().size - 2
  })
}

test "the Sloths' story: Zoe is on her own, with six followers" {
  puzzle = puzzle_that_says("Zoe has only one vote, but six people go wherever she does")
  numbers = puzzle.clique_numbers()
  zoe = List.filled_by(numbers.size, i => name_of(i)).find("Zoe") else panic("Zoe is on the roll")
  crew = puzzle.cliques[numbers[zoe]]
  expect crew.name == "Zoe’s crew" and crew.size == 1 and crew.followers.size == 6
  expect puzzle.roll().students[zoe].friend is none
}

test "the Geese's story: the Tigers begin closed, and every best plan reopens them" {
  puzzle = puzzle_that_says("The Tigers were thrown out")
  expect puzzle.closed == [:tigers] and every_best_plan(puzzle, plan => plan.has(:reopen(:tigers)))
}

test "the Potatoes' story: they're one short, and dissolve again if they're reopened at once" {
  puzzle =
    puzzle_that_says("The Potatoes fall one short at the opening count. Reopen them too soon")
  expect puzzle.opening_gym().crowd(:potatoes) == puzzle.minimum - 1
  expect not played(puzzle, [:reopen(:potatoes)]).gym().open.has(:potatoes)
}

test "the Pickles' story: every best plan puts people on the bleachers" {
  puzzle = puzzle_that_says("if enough people sit down")
  expect every_best_plan(puzzle, plan => played(puzzle, plan).gym().heads(:bleachers) > 0)
}

test "the Moths' story: every best plan has one ruling of each kind" {
  expect every_best_plan(puzzle_that_says("You’ll need one ruling of each kind"), plan => {
    plan.count(ruling => ruling is :close(_)) == 1
      and plan.count(ruling => ruling is :reopen(_)) == 1
      and plan.count(ruling => ruling is :set_minimum(_)) == 1
  })
}

test "the Axolotls' story: the Bears are locked, and in every best plan the Axolotls grow back" {
  puzzle = puzzle_that_says("the Bears costume, so you can’t close that corner")
  expect puzzle.principals_pick == :bears
  expect every_best_plan(puzzle, plan => plan.has(:reopen(:axolotls)))
}

test "the Blobfish's story: they have three fans, and every best plan dissolves the locked Sharks" {
  puzzle = puzzle_that_says(
    "Three students believe in the Blobfish, and the principal believes in the Sharks"
  )
  expect puzzle.roll().students.count(student => student.ranking[0] == :blobfish) == 3
  expect puzzle.principals_pick == :sharks
  expect every_best_plan(puzzle, plan => dissolves(played(puzzle, plan), :sharks))
}

test "the Toasters' story: the Sharks are locked, and just one plan wins in five" {
  puzzle = puzzle_that_says("there’s just one way to do this in five")
  expect puzzle.principals_pick == :sharks and puzzle.story.contains("guard over the Sharks")
  expect best_plans(puzzle).map(plan => plan.size) == [5]
}

test "the Newts' story: every best plan has them take in a guest" {
  puzzle = puzzle_that_says("Who should the Newts take in?")
  expect best_plans(puzzle) == [[merge(:tigers, :newts), :close(:sharks)]]
}

test "the Jellyfish's story: every best plan merges two rivals" {
  expect every_best_plan(
    puzzle_that_says("Some rivals do less harm propping each other up"),
    plan => {
      plan.any(ruling => ruling is :merge(pair) and not pair.has(:jellyfish))
    },
  )
}

test "the Crabs' story: in every best plan they're guests while the minimum rises, and then split" {
  expect every_best_plan(
    puzzle_that_says("wait out a high tide in somebody else’s corner"),
    plan => {
      plan is [:merge(pair), :set_minimum(_), :split(:crabs), _] and pair.guest == :crabs
    },
  )
}

test "the Socks' story: in every best plan they're both a guest and a host" {
  expect every_best_plan(puzzle_that_says("they’ll have been both a guest and a host"), plan => {
    plan.any(ruling => ruling is :merge(pair) and pair.guest == :socks)
      and plan.any(ruling => ruling is :merge(pair) and pair.host == :socks)
  })
}
