// A plain version of the vote, written from the rules in README.md. It reads a puzzle's fields and
// calls none of the page's code, so keep it apart from that even where they look alike.
import ./counts { Ruling }
import ./mascots { Mascot }
import ./pairs { Pair }
import ./puzzle { Puzzle }

// `open` is in alphabetical order. So is `hosts`, which has each guest and then its host.
pub data Position { open: List<Mascot>, hosts: List<(Mascot, Mascot)> = [], minimum: Int }

// The corner where those who choose this mascot stand.
pub fn home(position: Position, mascot: Mascot) -> Mascot {
  for (guest, host) in position.hosts {
    if guest == mascot { return host }
  }

  mascot
}

// The open mascots whose people stand in this corner.
fn residents(position: Position, corner: Mascot) -> List<Mascot> {
  position.open.filter(mascot => home(position, mascot) == corner)
}

fn shut(position: Position, corner: Mascot) -> Position {
  Position {
    open: position.open.filter(mascot => home(position, mascot) != corner),
    hosts: position.hosts.filter(((_, host)) => host != corner),
    minimum: position.minimum,
  }
}

pub fn ballot(puzzle: Puzzle) -> List<Mascot> {
  (puzzle.rivals + [puzzle.underdog]).sorted_by(mascot => mascot.title)
}

// Followers go with their friends, so a clique votes as one. None is the bleachers.
pub fn votes(puzzle: Puzzle, position: Position, corner: Mascot?) -> Int {
  var total = 0
  for clique in puzzle.cliques {
    choice = clique.ranking.first_where(mascot => position.open.has(mascot))
    if choice.map(mascot => home(position, mascot)) == corner {
      total += clique.size + clique.followers.size
    }
  }

  total
}

fn settled(puzzle: Puzzle, take position: Position) -> Position {
  corners = position.open.filter(mascot => home(position, mascot) == mascot)
  sizes = corners.map(corner => votes(puzzle, position, corner))
  for size in 0..position.minimum {
    if sizes.find(size) is some(at) { return settled(puzzle, shut(position, corners[at])) }
  }

  position
}

pub fn opening(puzzle: Puzzle) -> Position {
  open = ballot(puzzle).filter(mascot => not puzzle.closed.has(mascot))
  settled(puzzle, Position { open, minimum: puzzle.minimum })
}

pub fn has_won(puzzle: Puzzle, position: Position) -> Bool {
  own = votes(puzzle, position, puzzle.underdog)
  position.open.filter(mascot => votes(puzzle, position, mascot) >= own) == [puzzle.underdog]
}

pub fn fair_rulings(puzzle: Puzzle, position: Position) -> List<Ruling> {
  var rulings = List<Ruling>()
  if has_won(puzzle, position) { return rulings }

  for mascot in ballot(puzzle) {
    if not position.open.has(mascot) {
      rulings.push(:reopen(mascot))
    } else if home(position, mascot) != mascot {
      rulings.push(:split(mascot))
    } else if puzzle.principals_pick != mascot {
      rulings.push(:close(mascot))
    }
  }

  for minimum in 1..=12 {
    if minimum != position.minimum { rulings.push(:set_minimum(minimum)) }
  }

  if not puzzle.allows_merging { return rulings }

  alone = position.open.filter(mascot => residents(position, mascot) == [mascot])
  for guest in alone {
    for host in alone {
      is_smaller = votes(puzzle, position, guest) < votes(puzzle, position, host)
      if is_smaller and puzzle.principals_pick != guest {
        rulings.push(:merge(Pair { guest, host }))
      }
    }
  }

  rulings
}

pub fn after(puzzle: Puzzle, position: Position, ruling: Ruling) -> Position {
  var next = position
  match ruling {
    :close(mascot) => next = shut(position, mascot)
    :reopen(mascot) => next.open = (next.open + [mascot]).sorted_by(other => other.title)
    :set_minimum(minimum) => next.minimum = minimum
    :merge(pair) => {
      next.hosts = (next.hosts + [(pair.guest, pair.host)]).sorted_by(((guest, _)) => guest.title)
    }
    :split(mascot) => next.hosts.retain(((guest, _)) => guest != mascot)
  }

  settled(puzzle, next)
}

// Where things stand after the opening, one ruling or a whole run. Undo drops the last of these.
pub data Milestone { position: Position, made: Int = 0, is_run: Bool = false }

pub fn press(puzzle: Puzzle, edit history: List<Milestone>, ruling: Ruling) {
  last = copy history[history.size - 1]
  position = after(puzzle, last.position, ruling)
  is_run = ruling is :set_minimum(_)
  if is_run and last.is_run { history.truncate(history.size - 1) }

  start = copy history[history.size - 1]
  if is_run and position == start.position { return }

  cost = if position == after(puzzle, start.position, ruling) { 1 } else { 2 }
  history.push(Milestone { position, made: start.made + cost, is_run })
}

// Every plan that wins in the fewest rulings, or no plans if the underdog can't win.
pub fn all_shortest_plans(puzzle: Puzzle, start: Position) -> List<List<Ruling>> {
  var passed = Set<Position>()
  var level = Map<Position, List<List<Ruling>>>()
  level[start] = [[]]
  while not level.is_empty() {
    var winners = List<List<Ruling>>()
    for position, plans in level {
      passed.add(position)
      if has_won(puzzle, position) { winners.extend(plans) }
    }

    if not winners.is_empty() { return winners }

    var further = Map<Position, List<List<Ruling>>>()
    for position, plans in level {
      for ruling in fair_rulings(puzzle, position) {
        next = after(puzzle, position, ruling)
        if passed.has(next) { continue }
        further.get_or_insert(next, []).extend(plans.map(plan => plan + [ruling]))
      }
    }

    level = further
  }

  []
}
