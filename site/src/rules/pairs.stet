// Mascots that share a corner. The guest is still an option, but its people stand with the host's.
import ./mascots { Mascot }
import ./roll { Place }

pub data Pair { guest: Mascot, host: Mascot }

pub fn Pair.has(self, mascot: Mascot) -> Bool { mascot == @guest or mascot == @host }

// A pair is two open mascots, and neither is in any other pair.
pub spec fn are_proper_pairs(open: [Mascot], pairs: [Pair]) -> Bool {
  every pair in pairs {
    pair.guest != pair.host
      and open.has(pair.guest)
      and open.has(pair.host)
      and every other in pairs {
        other == pair or not (other.has(pair.guest) or other.has(pair.host))
      }
  }
}

// Whoever picks a guest stands in its host's corner, and anyone else stands where they picked.
pub spec fn is_place_for(pairs: [Pair], pick: Place, place: Place) -> Bool {
  if any pair in pairs { pick == :corner(pair.guest) } {
    any pair in pairs { pick == :corner(pair.guest) and place == :corner(pair.host) }
  } else {
    place == pick
  }
}

pub fn place_for(pairs: [Pair], pick: Place) -> Place {
  claim is_place_for(pairs, pick, result)

  :corner(mascot) = pick else return pick
  for pair in pairs {
    if pair.guest == mascot { return :corner(pair.host) }
  }

  pick
}
