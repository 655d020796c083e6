// The puzzles that allow merging. None of them can be won in par without it.
import ../rules/puzzle { Clique, Puzzle }

pub const puzzles: List<Puzzle> = [newts]

pub const newts = Puzzle {
  title: "Room for one more",
  story: "New business: you may now merge a corner into a bigger one. The guests stay on "
    + "everyone’s list, but count for their hosts. Who should the Newts take in?",
  underdog: :newts,
  rivals: [:bears, :sharks, :tigers, :wolves],
  principals_pick: :bears,
  allows_merging: true,
  minimum: 3,
  par: 2,
  cliques: [
    Clique("Football team", 12, [:bears]),
    Clique("Science club", 7, [:newts, :wolves]),
    Clique("Swim team", 8, [:sharks, :tigers]),
    Clique("Cheer squad", 3, [:tigers, :bears], followers: [[:wolves]]),
    Clique("Goths", 7, [:wolves, :bears]),
  ],
}
