// The numbered puzzles, in the order that they're played.
import ../rules/puzzle { Puzzle }
import ./finals
import ./lessons
import ./mergers

pub const puzzles: List<Puzzle> = lessons.puzzles + finals.puzzles + mergers.puzzles
