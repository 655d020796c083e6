import ../rules/mascots { Mascot }
import ../rules/roll { Place, Student }

// A mascot's picture. It has no words of its own, so put the mascot's name near it.
pub view Portrait(mascot: Mascot, ...img) {
  <img src="/mascots/{mascot.name}.svg" alt="" draggable="false" .../>
}

// The end of the `team-` class that gives a place its color.
pub fn team_of(place: Place) -> Literal {
  if place is :corner(mascot) { mascot.name } else { "none" }
}

// A student wears the color of their own first choice, wherever they end up.
pub fn shirt_of(student: Student) -> Literal {
  if student.ranking.first() is some(mascot) { mascot.name } else { "none" }
}
