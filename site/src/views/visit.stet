import icons { Icon }
import router

import ../puzzles/schools { SchoolKind }
import ../venue { Venue }

const school_count = 999_999

// Goes to a school that's picked at random. Its address can be sent to a friend.
pub view VisitButton(kind: SchoolKind, ...button) {
  fn visit() {
    number = 1 + Random.below(school_count)
    router.push(Venue.school(kind, number).address())
  }

  <button on.click={visit()} ...>
    <Icon name={icons.bus}/>
    <span>"Another school"</span>
  </button>
}
