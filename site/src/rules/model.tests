// A plain version of the vote, written from the rules in README.md. It reads a puzzle's fields and
// calls none of the page's code, so keep it apart from that even where they look alike.
import ./counts { Ruling }
import ./mascots { Mascot }
import ./puzzle { Puzzle }

// `open` is in alphabetical order.
pub data Position { open: List<Mascot>, minimum: Int }

pub fn ballot(puzzle: Puzzle) -> List<Mascot> {
  (puzzle.rivals + [puzzle.underdog]).sorted_by(mascot => mascot.title)
}

// Followers go with their friends, so a clique votes as one. None is the bleachers.
pub fn votes(puzzle: Puzzle, position: Position, corner: Mascot?) -> Int {
  var total = 0
  for clique in puzzle.cliques {
    if clique.ranking.first_where(mascot => position.open.has(mascot)) == corner {
      total += clique.size + clique.followers.size
    }
  }

  total
}

fn settled(puzzle: Puzzle, take position: Position) -> Position {
  for size in 0..position.minimum {
    if position.open.find_where(mascot => votes(puzzle, position, mascot) == size) is some(at) {
      position.open.remove(at)
      return settled(puzzle, position)
    }
  }

  position
}

pub fn opening(puzzle: Puzzle) -> Position {
  open = ballot(puzzle).filter(mascot => not puzzle.closed.has(mascot))
  settled(puzzle, Position { open, minimum: puzzle.minimum })
}

pub fn has_won(puzzle: Puzzle, position: Position) -> Bool {
  own = votes(puzzle, position, puzzle.underdog)
  position.open.filter(mascot => votes(puzzle, position, mascot) >= own) == [puzzle.underdog]
}

pub fn fair_rulings(puzzle: Puzzle, position: Position) -> List<Ruling> {
  var rulings = List<Ruling>()
  if has_won(puzzle, position) { return rulings }

  for mascot in ballot(puzzle) {
    if not position.open.has(mascot) {
      rulings.push(:reopen(mascot))
    } else if puzzle.principals_pick != mascot {
      rulings.push(:close(mascot))
    }
  }

  for minimum in 1..=12 {
    if minimum != position.minimum { rulings.push(:set_minimum(minimum)) }
  }

  rulings
}

pub fn after(puzzle: Puzzle, position: Position, ruling: Ruling) -> Position {
  var next = position
  match ruling {
    :close(mascot) => next.open.retain(other => other != mascot)
    :reopen(mascot) => next.open = (next.open + [mascot]).sorted_by(other => other.title)
    :set_minimum(minimum) => next.minimum = minimum
  }

  settled(puzzle, next)
}

// Every plan that wins in the fewest rulings, or no plans if the underdog can't win.
pub fn all_shortest_plans(puzzle: Puzzle, start: Position) -> List<List<Ruling>> {
  var passed = Set<Position>()
  var level = Map<Position, List<List<Ruling>>>()
  level[start] = [[]]
  while not level.is_empty() {
    var winners = List<List<Ruling>>()
    for position, plans in level {
      passed.add(position)
      if has_won(puzzle, position) { winners.extend(plans) }
    }

    if not winners.is_empty() { return winners }

    var further = Map<Position, List<List<Ruling>>>()
    for position, plans in level {
      for ruling in fair_rulings(puzzle, position) {
        next = after(puzzle, position, ruling)
        if passed.has(next) { continue }
        further.get_or_insert(next, []).extend(plans.map(plan => plan + [ruling]))
      }
    }

    level = further
  }

  []
}
