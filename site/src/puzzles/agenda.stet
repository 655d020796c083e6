// The numbered puzzles, in the order that they're played.
import ../rules/puzzle { Puzzle }
import ./combinations
import ./lessons
import ./merging

pub const puzzles: List<Puzzle> = lessons.puzzles + combinations.puzzles + merging.puzzles
