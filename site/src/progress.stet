// The scores for the numbered puzzles, which are kept in the browser.
import storage

import ./puzzles/agenda { puzzles }
import ./rules/puzzle { Puzzle }
import ./rules/scores { Scores, stars_for }

live saved = storage.slot("corners-of-the-gym", Scores {})

// This is 0 for a puzzle that hasn't been won.
pub fn stars(puzzle: Puzzle) -> Int {
  @saved.value.best.get(puzzle.underdog.name).map(rulings => stars_for(rulings, puzzle.par)) else 0
}

pub fn record_win(puzzle: Puzzle, rulings: Int) {
  name = puzzle.underdog.name
  @saved.change(scores => scores.record(name, rulings))
}

// Puzzles are numbered from 1. Once they've all been won, this is the first again.
pub fn first_unwon() -> Int {
  (puzzles.find_where(puzzle => stars(puzzle) == 0) else 0) + 1
}
