// The gym at one count: which corners are open, and where everyone stands.
import ./mascots { Mascot }
import ./roll { Place, Roll, avoids_shut_corners, is_rightly_placed }

pub const highest_minimum = 12

pub type Minimum = Int where 1 <= it <= highest_minimum

pub type Gym {
  pub readonly roll: Frozen<Roll>,
  pub readonly open: List<Mascot>,
  pub readonly minimum: Minimum,
  pub readonly places: List<Place>,
}
  claim is_rightly_placed(@roll.students, @open, @places)
  claim avoids_shut_corners(@open, @places)

// Sends everyone to their place. The corners that are too small haven't dissolved yet.
pub fn Gym.new(roll: Frozen<Roll>, take open: List<Mascot>, minimum: Minimum) -> Gym {
  Gym { places: roll.places(open), roll, open, minimum }
}

pub fn Gym.heads(self, place: Place) -> Int { @places.count(other => other == place) }

pub fn Gym.crowd(self, mascot: Mascot) -> Int {
  // Most other claims count with this, so it has a claim of its own.
  claim result == @places.count(place => place is :corner(chosen) and chosen == mascot)

  @heads(:corner(mascot))
}

// The gym once this corner has shut and everyone has been counted again.
pub fn Gym.without(self, mascot: Mascot) -> Gym {
  claim identical(result.roll, @roll) and result.minimum == @minimum
  claim every other: Mascot {
    result.open.has(other) == (@open.has(other) and other != mascot)
  }

  Gym(@roll, @open.filter(other => other != mascot), @minimum)
}

// The open corner that has the fewest people. In a tie, it's the first in the alphabet.
pub fn Gym.smallest(self) -> Mascot? {
  claim (result is none) == @open.is_empty()
  claim if result is some(mascot) { @open.has(mascot) and is_smallest(self, mascot) }

  @open.min_by(mascot => (@crowd(mascot), Int(mascot)))
}

pub spec fn is_smallest(gym: Gym, mascot: Mascot) -> Bool {
  every other in gym.open {
    gym.crowd(mascot) < gym.crowd(other)
      or (gym.crowd(mascot) == gym.crowd(other) and Int(mascot) <= Int(other))
  }
}

// A mascot leads if its corner is open and has more people than any other. A tie isn't a lead.
pub fn Gym.is_led_by(self, mascot: Mascot) -> Bool {
  claim result
    == (@open.has(mascot)
      and every other in @open { other == mascot or @crowd(other) < @crowd(mascot) })

  own = @crowd(mascot)
  @open.has(mascot) and @open.all(other => other == mascot or @crowd(other) < own)
}

// Nobody is lost or counted twice, and a corner that isn't open counts nobody.
pub proof fn everyone_is_counted_once(gym: Gym) {
  claim Mascot.all.sum(mascot => gym.crowd(mascot)) + gym.heads(:bleachers)
    == gym.roll.students.size
  claim every mascot: Mascot { gym.open.has(mascot) or gym.crowd(mascot) == 0 }
}

// The two gyms have the same students, minimum and open corners, though they may list those corners
// in different orders.
pub spec fn is_alike(one: Gym, other: Gym) -> Bool {
  identical(one.roll, other.roll)
    and one.minimum == other.minimum
    and every mascot: Mascot { one.open.has(mascot) == other.open.has(mascot) }
}

// Where people stand depends on which corners are open, and not on how that came about.
pub proof fn alike_gyms_place_alike(one: Gym, other: Gym) {
  require is_alike(one, other)

  claim identical(one.places, other.places)

  prove every student in 0..one.places.size { one.places[student] == other.places[student] }
}
