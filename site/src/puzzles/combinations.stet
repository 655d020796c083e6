// Puzzles 7 to 10, which need several ideas at once.
import ../rules/puzzle { Clique, Puzzle }

pub const puzzles: List<Puzzle> = [moths, axolotls, blobfish, toasters]

const moths = Puzzle {
  title: "Toward the light",
  story: "The stage crew has its heart set on the Moths. You’ll need one ruling of each kind, "
    + "and a careful look at who is smallest.",
  underdog: :moths,
  rivals: [:bears, :dragons, :sharks, :tigers, :wolves],
  closed: [:dragons],
  minimum: 4,
  par: 3,
  cliques: [
    Clique("Football team", 6, [:bears, :wolves, :moths], followers: [
      [:sharks, :wolves],
      [:wolves, :tigers],
    ]),
    Clique("Dice club", 3, [:dragons, :wolves, :sharks, :tigers], followers: [
      [:tigers, :wolves],
      [:sharks, :wolves],
    ]),
    Clique("Anime club", 4, [:dragons, :tigers, :sharks]),
    Clique("Robotics", 3, [:dragons, :wolves]),
    Clique("Stage crew", 4, [:moths, :wolves, :tigers, :dragons]),
    Clique("Swim team", 4, [:sharks, :moths, :bears, :dragons], followers: [
      [:bears, :wolves],
      [:dragons, :wolves],
      [:dragons, :bears],
    ]),
    Clique("Surf club", 3, [:sharks]),
    Clique("Cheer squad", 4, [:tigers, :sharks, :dragons, :bears], followers: [[:sharks, :bears]]),
    Clique("Skaters", 3, [:tigers, :bears, :wolves, :sharks], followers: [[:sharks, :dragons]]),
    Clique("Goths", 4, [:wolves, :dragons, :sharks, :tigers]),
  ],
}

const axolotls = Puzzle {
  title: "The principal’s pick",
  story: "The principal has already ordered the Bears costume, so you can’t close that corner. "
    + "Luckily, an axolotl can lose almost anything and grow it back.",
  underdog: :axolotls,
  rivals: [:bears, :dragons, :sharks, :tigers, :wolves],
  principals_pick: :bears,
  minimum: 3,
  par: 3,
  cliques: [
    Clique("Biology club", 4, [:axolotls, :bears, :wolves, :sharks], followers: [
      [:bears, :wolves],
    ]),
    Clique("Football team", 4, [:bears, :tigers, :wolves], followers: [
      [:tigers, :wolves],
      [:dragons, :sharks],
    ]),
    Clique("Wrestlers", 4, [:bears, :tigers, :dragons]),
    Clique("Dice club", 3, [:dragons, :wolves, :sharks, :tigers]),
    Clique("Swim team", 4, [:sharks, :dragons, :tigers, :axolotls], followers: [[:tigers, :bears]]),
    Clique("Surf club", 3, [:sharks, :axolotls, :bears, :wolves]),
    Clique("Cheer squad", 4, [:tigers, :sharks, :wolves, :axolotls], followers: [
      [:sharks, :dragons],
      [:sharks, :bears],
    ]),
    Clique("Art club", 3, [:tigers, :axolotls], followers: [[:wolves, :sharks]]),
    Clique("Marching band", 6, [:wolves, :sharks, :bears, :dragons], followers: [
      [:bears, :dragons],
      [:dragons, :tigers],
    ]),
  ],
}

const blobfish = Puzzle {
  title: "Under pressure",
  story: "Three students believe in the Blobfish, and the principal believes in the Sharks. "
    + "You can’t close that corner, but nobody said that it can’t dissolve.",
  underdog: :blobfish,
  rivals: [:bears, :dragons, :sharks, :tigers, :wolves],
  principals_pick: :sharks,
  minimum: 6,
  par: 4,
  cliques: [
    Clique("Football team", 4, [:bears, :sharks, :dragons, :wolves], followers: [
      [:tigers, :dragons],
      [:tigers, :sharks],
    ]),
    Clique("Wrestlers", 3, [:bears, :dragons, :tigers, :wolves]),
    Clique("Biology club", 3, [:blobfish, :tigers, :wolves, :bears]),
    Clique("Dice club", 5, [:dragons, :tigers, :blobfish], followers: [
      [:sharks, :wolves],
      [:bears, :sharks],
    ]),
    Clique("Anime club", 2, [:dragons, :sharks]),
    Clique("Swim team", 3, [:sharks, :blobfish, :tigers], followers: [
      [:bears, :dragons],
      [:dragons, :wolves],
    ]),
    Clique("Surf club", 3, [:sharks, :dragons, :wolves, :blobfish], followers: [
      [:tigers, :dragons],
    ]),
    Clique("Debate team", 2, [:sharks, :bears]),
    Clique("Cheer squad", 5, [:tigers, :dragons, :wolves, :bears], followers: [
      [:bears, :dragons],
      [:dragons, :wolves],
      [:dragons, :bears],
    ]),
    Clique("Goths", 5, [:wolves, :dragons, :blobfish], followers: [[:bears, :tigers]]),
  ],
}

const toasters = Puzzle {
  title: "Any other business",
  story: "It isn’t even an animal. The principal is standing guard over the Sharks, the buses "
    + "are waiting, and there’s just one way to do this in five.",
  underdog: :toasters,
  rivals: [:bears, :dragons, :sharks, :tigers, :wolves],
  principals_pick: :sharks,
  minimum: 3,
  par: 5,
  cliques: [
    Clique("Football team", 4, [:bears, :wolves, :toasters], followers: [
      [:dragons, :tigers],
      [:sharks, :tigers],
    ]),
    Clique("Wrestlers", 4, [:bears, :wolves, :sharks, :toasters]),
    Clique("Dice club", 4, [:dragons, :wolves, :bears], followers: [[:sharks, :tigers]]),
    Clique("Anime club", 2, [:dragons, :sharks, :tigers]),
    Clique("Swim team", 5, [:sharks, :dragons], followers: [
      [:bears, :tigers],
      [:wolves, :tigers],
      [:dragons, :wolves],
    ]),
    Clique("Surf club", 3, [:sharks, :wolves, :tigers, :bears]),
    Clique("Cheer squad", 3, [:tigers, :bears, :toasters, :dragons], followers: [
      [:bears, :wolves],
      [:sharks, :dragons],
    ]),
    Clique("Skaters", 4, [:tigers, :wolves, :sharks, :toasters], followers: [[:dragons, :wolves]]),
    Clique("Robotics", 5, [:toasters, :bears], followers: [[:dragons, :wolves]]),
    Clique("Goths", 4, [:wolves, :sharks, :toasters]),
  ],
}
