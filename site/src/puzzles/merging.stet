// The puzzles that allow merging. None of them can be won in par without it.
import ../rules/puzzle { Clique, Puzzle }

pub const puzzles: List<Puzzle> = [newts, jellyfish, crabs, socks]

pub const newts = Puzzle {
  title: "Room for one more",
  story: "New business: you may now merge a corner into a bigger one. The guests stay on "
    + "everyone’s list, but count for their hosts. Who should the Newts take in?",
  underdog: :newts,
  rivals: [:bears, :sharks, :tigers, :wolves],
  principals_pick: :bears,
  allows_merging: true,
  minimum: 3,
  par: 2,
  cliques: [
    Clique("Football team", 12, [:bears]),
    Clique("Science club", 7, [:newts, :wolves]),
    Clique("Swim team", 8, [:sharks, :tigers]),
    Clique("Cheer squad", 3, [:tigers, :bears], followers: [[:wolves]]),
    Clique("Goths", 7, [:wolves, :bears]),
  ],
}

const jellyfish = Puzzle {
  title: "Strange bedfellows",
  story: "The Jellyfish have no spine for a fight, so they drift along and play matchmaker. "
    + "Some rivals do less harm propping each other up than falling over.",
  underdog: :jellyfish,
  rivals: [:bears, :dragons, :sharks, :tigers, :wolves],
  principals_pick: :bears,
  allows_merging: true,
  minimum: 3,
  par: 3,
  cliques: [
    Clique("Football team", 4, [:bears, :sharks, :jellyfish, :tigers], followers: [
      [:tigers, :wolves],
      [:dragons, :sharks],
    ]),
    Clique("Wrestlers", 3, [:bears, :tigers, :wolves, :jellyfish]),
    Clique("Dice club", 6, [:dragons, :bears, :sharks], followers: [
      [:wolves, :bears],
      [:sharks, :tigers],
    ]),
    Clique("Anime club", 4, [:dragons, :wolves, :sharks]),
    Clique("Biology club", 6, [:jellyfish]),
    Clique("Swim team", 4, [:sharks, :bears], followers: [[:dragons, :tigers]]),
    Clique("Cheer squad", 6, [:tigers, :bears, :sharks, :wolves], followers: [
      [:bears, :dragons],
      [:wolves, :sharks],
    ]),
    Clique("Goths", 5, [:wolves, :dragons]),
  ],
}

const crabs = Puzzle {
  title: "A borrowed shell",
  story: "These are hermit Crabs, who are happy to wait out a high tide in somebody else’s "
    + "corner. But a guest can’t win, so they’ll have to know when to split.",
  underdog: :crabs,
  rivals: [:bears, :dragons, :sharks, :tigers, :wolves],
  principals_pick: :wolves,
  allows_merging: true,
  minimum: 3,
  par: 4,
  cliques: [
    Clique("Football team", 4, [:bears, :sharks], followers: [[:tigers, :dragons]]),
    Clique("Surf club", 5, [:crabs, :bears, :wolves, :tigers]),
    Clique("Dice club", 6, [:dragons, :wolves, :tigers], followers: [
      [:bears, :sharks],
      [:sharks, :wolves],
    ]),
    Clique("Anime club", 6, [:dragons, :tigers, :bears], followers: [[:wolves, :tigers]]),
    Clique("Swim team", 5, [:sharks, :bears]),
    Clique("Cheer squad", 5, [:tigers, :wolves], followers: [
      [:bears, :dragons],
      [:sharks, :bears],
      [:dragons, :wolves],
    ]),
    Clique("Track team", 5, [:wolves, :crabs], followers: [[:tigers, :sharks]]),
    Clique("Goths", 4, [:wolves]),
  ],
}

const socks = Puzzle {
  title: "Lost and found",
  story: "The lost property box has nominated its odd Socks, and all that they want is to be in "
    + "a pair. Before the day is out, they’ll have been both a guest and a host.",
  underdog: :socks,
  rivals: [:bears, :dragons, :sharks, :tigers, :wolves],
  principals_pick: :sharks,
  allows_merging: true,
  minimum: 3,
  par: 5,
  cliques: [
    Clique("Football team", 4, [:bears, :wolves, :dragons, :sharks], followers: [
      [:tigers, :sharks],
    ]),
    Clique("Wrestlers", 3, [:bears, :tigers, :sharks]),
    Clique("Dice club", 4, [:dragons, :sharks, :socks], followers: [
      [:wolves, :bears],
      [:bears, :tigers],
    ]),
    Clique("Swim team", 5, [:sharks], followers: [[:dragons, :wolves]]),
    Clique("Surf club", 4, [:sharks, :socks, :bears]),
    Clique("Knitting club", 3, [:socks, :sharks]),
    Clique("Cheer squad", 4, [:tigers, :dragons, :wolves], followers: [[:sharks, :bears]]),
    Clique("Skaters", 5, [:tigers, :sharks, :bears, :wolves]),
    Clique("Art club", 2, [:tigers, :bears, :wolves]),
    Clique("Goths", 4, [:wolves, :bears, :sharks], followers: [[:dragons, :tigers]]),
  ],
}
