import ../rules/mascots { Mascot }
import ../rules/roll { Place }

// A mascot's picture. It has no words of its own, so put the mascot's name near it.
pub view Portrait(mascot: Mascot, ...img) {
  <img src="/mascots/{mascot.name}.svg" alt="" draggable="false" .../>
}

// The end of the `team-` class that gives a place its color.
pub fn team_of(place: Place) -> Literal {
  if place is :corner(mascot) { mascot.name } else { "none" }
}
