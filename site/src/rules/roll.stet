// The students, and where each of them goes when some of the corners are open.
import ./mascots { Mascot }

pub type Place = corner(Mascot) | bleachers

// A follower's `friend` is a position on the roll. An independent student has none.
pub data Student { ranking: List<Mascot>, friend: Int? = none }

// A friend always comes earlier on the roll, so no ring of friends can be left waiting for each
// other.
pub type Roll { pub readonly students: List<Student> = [] }
  claim every i, student in @students {
    if student.friend is some(friend) { 0 <= friend < i }
  }

pub fn Roll.new() -> Roll { Roll {} }

pub fn Roll.enroll(edit self, take student: Student) {
  require if student.friend is some(friend) { 0 <= friend < @students.size }

  @students.push(student)
}

// The place is an open corner with no open corner ranked above it, or else it's the bleachers and
// nothing on the list is open.
pub spec fn is_top_choice(ranking: [Mascot], open: [Mascot], place: Place) -> Bool {
  match place {
    :corner(mascot) => open.has(mascot) and any rank in 0..ranking.size {
      ranking[rank] == mascot and every higher in 0..rank { not open.has(ranking[higher]) }
    }
    :bleachers => every mascot in ranking { not open.has(mascot) }
  }
}

// Each student has exactly one place. It's a follower's friend's, or anyone else's top choice.
pub spec fn is_rightly_placed(students: [Student], open: [Mascot], places: [Place]) -> Bool {
  places.size == students.size and every i, student in students {
    match student.friend {
      some(friend) => 0 <= friend < i and places[i] == places[friend]
      none => is_top_choice(student.ranking, open, places[i])
    }
  }
}

pub spec fn avoids_shut_corners(open: [Mascot], places: [Place]) -> Bool {
  every place in places {
    if place is :corner(mascot) { open.has(mascot) }
  }
}

fn top_choice(ranking: [Mascot], open: [Mascot]) -> Place {
  claim is_top_choice(ranking, open, result)

  for mascot in ranking {
    if open.has(mascot) { return :corner(mascot) }
  }

  :bleachers
}

// Where everyone stands, in the order of the roll.
pub fn Roll.places(self, open: [Mascot]) -> List<Place> {
  claim is_rightly_placed(@students, open, result)
  claim avoids_shut_corners(open, result)

  var places = List<Place>()
  for student in @students {
    place = match student.friend {
      some(friend) => places[friend]
      none => top_choice(student.ranking, open)
    }

    places.push(place)
  }

  places
}
