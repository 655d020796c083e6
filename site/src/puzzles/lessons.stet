// The first six puzzles, each of which teaches one idea.
import ../rules/puzzle { Clique, Puzzle }

pub const puzzles: List<Puzzle> = [snails, pigeons, sloths, geese, potatoes, pickles]

const snails = Puzzle {
  title: "First order of business",
  story: "You’re chairing the vote for a school mascot, and you secretly love snails. Close a "
    + "corner, and its crowd walks to their next choice. Whose next choice is the Snails?",
  underdog: :snails,
  rivals: [:bears, :sharks, :tigers],
  minimum: 3,
  par: 1,
  cliques: [
    Clique("Football team", 7, [:bears, :tigers, :snails]),
    Clique("Wrestlers", 4, [:bears, :sharks, :snails]),
    Clique("Swim team", 8, [:sharks, :snails]),
    Clique("Garden club", 2, [:snails, :sharks]),
    Clique("Chess club", 2, [:snails, :tigers, :sharks]),
    Clique("Cheer squad", 5, [:tigers, :sharks, :bears]),
  ],
}

const pigeons = Puzzle {
  title: "Raising the bar",
  story: "Hardly anyone loves the Pigeons, but plenty of people don’t mind them. Raise the "
    + "minimum, and let the small corners topple like dominoes.",
  underdog: :pigeons,
  rivals: [:dragons, :sharks, :tigers, :wolves],
  minimum: 2,
  par: 1,
  cliques: [
    Clique("Dice club", 7, [:dragons, :pigeons, :sharks, :tigers]),
    Clique("Birdwatchers", 4, [:pigeons, :wolves, :dragons]),
    Clique("Swim team", 6, [:sharks, :pigeons, :tigers, :wolves]),
    Clique("Cheer squad", 3, [:tigers, :pigeons, :dragons]),
    Clique("Marching band", 8, [:wolves, :dragons, :sharks, :pigeons]),
    Clique("Track team", 4, [:wolves, :sharks, :tigers, :pigeons]),
    Clique("Goths", 2, [:wolves, :sharks, :pigeons]),
  ],
}

const sloths = Puzzle {
  title: "Wherever Zoe goes",
  story: "Students with a heart ignore their own lists and stick with a friend. Zoe has only "
    + "one vote, but six people go wherever she does.",
  underdog: :sloths,
  rivals: [:bears, :dragons, :tigers, :wolves],
  minimum: 3,
  par: 2,
  cliques: [
    Clique("Football team", 6, [:bears, :wolves, :dragons], followers: [
      [:dragons, :tigers],
      [:dragons, :tigers],
    ]),
    Clique("Wrestlers", 4, [:bears]),
    Clique("Dice club", 2, [:dragons, :sloths, :wolves], followers: [
      [:tigers, :bears],
      [:bears, :wolves],
      [:bears, :tigers],
    ]),
    Clique("Nap club", 3, [:sloths, :bears, :wolves]),
    Clique("Cheer squad", 5, [:tigers, :bears, :wolves, :sloths], followers: [[:wolves, :dragons]]),
    Clique("Zoe’s crew", 1, [:wolves, :sloths, :tigers], followers: [
      [:bears, :tigers],
      [:tigers, :dragons],
      [:dragons, :bears],
      [:bears, :dragons],
      [:bears, :tigers],
      [:tigers, :dragons],
    ]),
    Clique("Goths", 3, [:wolves, :dragons]),
  ],
}

const geese = Puzzle {
  title: "The spoiler",
  story: "The Tigers were thrown out over a glitter incident, and their fans have padded the "
    + "other corners. A forgiving chair might reopen the matter.",
  underdog: :geese,
  rivals: [:bears, :sharks, :tigers, :wolves],
  closed: [:tigers],
  minimum: 3,
  par: 2,
  cliques: [
    Clique("Football team", 5, [:bears, :tigers, :sharks], followers: [[:tigers, :sharks]]),
    Clique("Brass section", 5, [:geese, :tigers, :bears]),
    Clique("Swim team", 3, [:sharks, :tigers, :bears], followers: [
      [:bears, :tigers],
      [:tigers, :wolves],
    ]),
    Clique("Surf club", 3, [:sharks, :bears]),
    Clique("Cheer squad", 4, [:tigers, :sharks], followers: [
      [:bears, :sharks],
      [:wolves, :sharks],
    ]),
    Clique("Art club", 3, [:tigers, :bears, :wolves]),
    Clique("Drama club", 5, [:wolves, :geese, :bears], followers: [
      [:tigers, :bears],
      [:bears, :tigers],
    ]),
    Clique("Goths", 3, [:wolves]),
  ],
}

const potatoes = Puzzle {
  title: "Back from the compost",
  story: "The Potatoes fall one short at the opening count. Reopen them too soon, and they’ll "
    + "only dissolve again. First, find them some friends.",
  underdog: :potatoes,
  rivals: [:bears, :dragons, :sharks, :wolves],
  minimum: 6,
  par: 2,
  cliques: [
    Clique("Football team", 5, [:bears, :sharks, :potatoes], followers: [
      [:sharks, :wolves],
      [:dragons, :sharks],
    ]),
    Clique("Cooking club", 6, [:bears, :potatoes, :sharks]),
    Clique("Dice club", 3, [:dragons, :sharks, :potatoes], followers: [[:bears, :sharks]]),
    Clique("Anime club", 3, [:dragons]),
    Clique("Garden club", 4, [:potatoes, :bears], followers: [[:sharks, :wolves]]),
    Clique("Swim team", 5, [:sharks, :potatoes, :bears], followers: [
      [:bears, :dragons],
      [:dragons, :wolves],
    ]),
    Clique("Surf club", 2, [:sharks, :wolves, :dragons, :potatoes]),
    Clique("Track team", 4, [:wolves, :potatoes, :dragons], followers: [
      [:dragons, :sharks],
      [:bears, :sharks],
    ]),
  ],
}

const pickles = Puzzle {
  title: "Take a seat",
  story: "Students whose lists run out go and sulk on the bleachers, where they count for "
    + "nobody. The Pickles don’t need to be popular, if enough people sit down.",
  underdog: :pickles,
  rivals: [:bears, :dragons, :sharks, :tigers, :wolves],
  minimum: 4,
  par: 2,
  cliques: [
    Clique("Football team", 5, [:bears, :dragons], followers: [
      [:tigers, :sharks],
      [:dragons, :wolves],
    ]),
    Clique("Anime club", 4, [:dragons]),
    Clique("Dice club", 2, [:dragons, :pickles, :sharks], followers: [[:bears, :sharks]]),
    Clique("Cooking club", 4, [:pickles]),
    Clique("Swim team", 5, [:sharks, :dragons, :wolves], followers: [
      [:tigers, :wolves],
      [:wolves, :tigers],
    ]),
    Clique("Marching band", 5, [:sharks, :bears, :dragons, :wolves], followers: [
      [:tigers, :bears],
    ]),
    Clique("Skaters", 3, [:tigers, :pickles], followers: [[:dragons, :bears], [:wolves, :bears]]),
    Clique("Cheer squad", 3, [:tigers]),
    Clique("Goths", 4, [:wolves, :dragons, :pickles, :sharks], followers: [[:tigers, :dragons]]),
  ],
}
