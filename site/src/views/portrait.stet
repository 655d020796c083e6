import ../rules/mascots { Mascot }

// A mascot's picture. It has no words of its own, so put the mascot's name near it.
pub view Portrait(mascot: Mascot, ...img) {
  <img src="/mascots/{mascot.name}.svg" alt="" draggable="false" .../>
}
