// Makes up a puzzle for any school number. The same number always gives the same puzzle, and links
// that have been shared rely on that, so keep these lists and the order of the draws as they are.
import random { Rng }

import ../layout/floor_plan { most_students }
import ../rules/mascots { Mascot }
import ../rules/plans { has_true_par, par_takes_a_merge }
import ../rules/puzzle { Clique, Puzzle, total_heads }
import ../rules/solver { needs_merging, opening_plan }

// In a merger school the chair may merge, and has to if it's to be won in par.
pub type SchoolKind = plain | merger

const favorites: List<Mascot> = [:bears, :dragons, :sharks, :tigers, :wolves]
const clique_count = 9

// This is its own list so that the numbered puzzles can be reordered, or added to.
const underdogs: List<Mascot> = [
  :snails, :pigeons, :sloths, :geese, :potatoes, :pickles, :moths, :axolotls, :blobfish, :toasters,
]

const merger_underdogs: List<Mascot> = underdogs + [:newts, :jellyfish, :crabs, :socks]

const clique_names: List<Text> = [
  "Anime club", "Art club", "Chess club", "Cheer squad", "Choir", "Debate team", "Drama club",
  "Football team", "Goths", "Marching band", "Mathletes", "Robotics", "Skaters", "Swim team",
  "Track team", "Yearbook",
]

const towns: List<Text> = ["Alder", "Birch", "Cedar", "Elm", "Hazel", "Juniper", "Maple", "Willow"]
const landmarks: List<Text> = ["Creek", "Falls", "Grove", "Harbor", "Hill", "Park", "Valley"]

// Draws schools until one makes a good puzzle, which takes a handful of tries.
pub fn school(kind: SchoolKind, number: Int) -> Puzzle {
  claim has_true_par(result) and 2 <= result.par <= 4
  claim total_heads(result.cliques) <= most_students
  claim result.allows_merging == (kind == :merger)
  claim if kind == :merger { par_takes_a_merge(result) }

  // With the same seed, a merger school would often be the plain one over again.
  var rng = random.new(if kind == :merger { ~number } else { number })
  loop {
    if rated_if_good(kind, draw_school(edit rng, kind)) is some(puzzle) { return puzzle }
  }
}

// Gives the puzzle its par, if it has a true underdog and takes a few rulings. A plain school's win
// has to do more than close corners, and a merger school's has to merge.
fn rated_if_good(kind: SchoolKind, drawn: Puzzle) -> Puzzle? {
  if not is_promising(drawn) { return none }

  // Without a limit, a school that can't be won would take too long to rule out.
  plan = try opening_plan(drawn, limit: 4)
  if not (2 <= plan.size <= 4) { return none }

  rated = Puzzle { ..drawn, par: plan.size }
  is_good = match kind {
    :plain => plan.any(ruling => ruling is not :close(_))
    :merger => needs_merging(rated)
  }

  if is_good { rated } else { none }
}

// The school fits the gym, and its underdog starts behind at least three rivals.
fn is_promising(puzzle: Puzzle) -> Bool {
  if puzzle.roll().students.size > most_students { return false }

  gym = puzzle.opening_gym()
  favorites.count(rival => gym.crowd(rival) > gym.crowd(puzzle.underdog)) >= 3
}

fn draw_school(edit rng: Rng, kind: SchoolKind) -> Puzzle {
  underdog = pick(edit rng, if kind == :merger { merger_underdogs } else { underdogs })
  corners = favorites + [underdog]
  principals_pick = if rng.below(2) == 0 { some(pick(edit rng, favorites)) } else { none }

  // Every corner is some clique's first choice.
  var cliques = List<Clique>()
  for i, name in rng.sample(clique_names, clique_count) {
    first = corners.get(i) else pick(edit rng, favorites)
    cliques.push(draw_clique(edit rng, name, first, corners))
  }

  Puzzle {
    title: "{pick(edit rng, towns)} {pick(edit rng, landmarks)} High",
    story: story_for(kind, underdog, principals_pick),
    underdog,
    rivals: favorites,
    principals_pick,
    allows_merging: kind == :merger,
    minimum: 2 + rng.below(3),
    par: 0,
    cliques: cliques.sorted_by(clique => Int(clique.ranking[0])),
  }
}

fn draw_clique(edit rng: Rng, name: Str, first: Mascot, corners: [Mascot]) -> Clique {
  others = corners.filter(mascot => mascot != first)
  fallbacks = 1 + rng.below(3)
  ranking = [first] + rng.sample(others, fallbacks)

  var followers = List<List<Mascot>>()
  for _ in 0..rng.below(3) { followers.push(rng.sample(others, 2)) }
  Clique(name, 2 + rng.below(5), ranking, followers: followers)
}

fn story_for(kind: SchoolKind, underdog: Mascot, principals_pick: Mascot?) -> Text {
  var story =
    "Word of your talents has spread. This school’s {underdog.title} could use a guest chair."
  if principals_pick is some(favorite) {
    story.add(" The principal won’t let you close the {favorite.title}.")
  }

  if kind == :merger { story.add(" Here, corners may merge.") }
  story
}

fn pick<T: Copy>(edit rng: Rng, items: [T]) -> T { items[rng.below(items.size)] }
