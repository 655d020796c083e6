// The gym at one count: which corners are open, which have merged, and where everyone stands.
import ./mascots { Mascot }
import ./pairs { Pair, are_proper_pairs, is_place_for, place_for }
import ./roll { Place, Roll, avoids_shut_corners, is_rightly_placed }

pub const highest_minimum = 12

pub type Minimum = Int where 1 <= it <= highest_minimum

// `picks` has the option that each student has taken, and `places` has where that puts them. The
// two differ just for those who have picked a guest.
pub type Gym {
  pub readonly roll: Frozen<Roll>,
  pub readonly open: List<Mascot>,
  pub readonly pairs: List<Pair>,
  pub readonly minimum: Minimum,
  pub readonly picks: List<Place>,
  pub readonly places: List<Place>,
}
  claim are_proper_pairs(@open, @pairs)
  claim is_rightly_placed(@roll.students, @open, @picks)
  claim @places.size == @picks.size
  claim every i, pick in @picks { is_place_for(@pairs, pick, @places[i]) }
  claim avoids_shut_corners(@open, @places)

// Sends everyone to their place. The corners that are too small haven't dissolved yet.
pub fn Gym.new(
  roll: Frozen<Roll>,
  take open: List<Mascot>,
  minimum: Minimum,
  take pairs: List<Pair> = [],
) -> Gym {
  proved require are_proper_pairs(open, pairs)

  picks = roll.places(open)
  places = picks.map(pick => place_for(pairs, pick))
  Gym { roll, open, pairs, minimum, picks, places }
}

pub fn Gym.host_of(self, guest: Mascot) -> Mascot? {
  claim every host: Mascot { (result == host) == @pairs.has(Pair { guest, host }) }

  @pairs.first_where(pair => pair.guest == guest)?.host
}

pub fn Gym.guest_of(self, host: Mascot) -> Mascot? {
  claim every guest: Mascot { (result == guest) == @pairs.has(Pair { guest, host }) }

  @pairs.first_where(pair => pair.host == host)?.guest
}

pub fn Gym.is_guest(self, mascot: Mascot) -> Bool {
  claim result == (@host_of(mascot) is not none)

  @pairs.any(pair => pair.guest == mascot)
}

// It's open, and has a corner to itself.
pub fn Gym.is_single(self, mascot: Mascot) -> Bool {
  @open.has(mascot) and not @pairs.any(pair => pair.has(mascot))
}

// The corners that are in use. A pair has one, under its host's name.
pub fn Gym.corners(self) -> List<Mascot> {
  claim every mascot: Mascot {
    result.has(mascot) == (@open.has(mascot) and not @is_guest(mascot))
  }

  @open.filter(mascot => not @is_guest(mascot))
}

pub fn Gym.heads(self, place: Place) -> Int { @places.count(other => other == place) }

pub fn Gym.crowd(self, mascot: Mascot) -> Int {
  // Most other claims count with this, so it has a claim of its own.
  claim result == @places.count(place => place is :corner(chosen) and chosen == mascot)

  @heads(:corner(mascot))
}

// This mascot has shut, and so has any guest that it had. Nothing else has changed.
pub spec fn has_shut(mascot: Mascot, before: Gym, after: Gym) -> Bool {
  identical(after.roll, before.roll)
    and after.minimum == before.minimum
    and every other: Mascot {
      after.open.has(other)
        == (before.open.has(other)
          and other != mascot
          and not before.pairs.has(Pair { guest: other, host: mascot }))
    }
    and every pair: Pair {
      after.pairs.has(pair) == (before.pairs.has(pair) and not pair.has(mascot))
    }
}

// The gym once this corner has shut and everyone has been counted again.
pub fn Gym.without(self, mascot: Mascot) -> Gym {
  claim has_shut(mascot, self, result)

  guest = @guest_of(mascot)
  open = @open.filter(other => other != mascot and guest != other)
  Gym(@roll, open, @minimum, pairs: @pairs.filter(pair => not pair.has(mascot)))
}

// The gym once the guest has moved in with the host.
pub fn Gym.with_pair(self, pair: Pair) -> Gym {
  require pair.guest != pair.host and @is_single(pair.guest) and @is_single(pair.host)

  Gym(@roll, @open, @minimum, pairs: @pairs + [pair])
}

// The corner in use that has the fewest people. In a tie, it's the first in the alphabet.
pub fn Gym.smallest(self) -> Mascot? {
  claim (result is none) == @open.is_empty()
  claim if result is some(mascot) { @open.has(mascot) and is_smallest(self, mascot) }

  @corners().min_by(mascot => (@crowd(mascot), Int(mascot)))
}

pub spec fn is_smallest(gym: Gym, mascot: Mascot) -> Bool {
  not gym.is_guest(mascot) and every other in gym.open {
    gym.is_guest(other)
      or gym.crowd(mascot) < gym.crowd(other)
      or (gym.crowd(mascot) == gym.crowd(other) and Int(mascot) <= Int(other))
  }
}

// A mascot leads if its corner is open and has more people than any other. A tie isn't a lead.
pub fn Gym.is_led_by(self, mascot: Mascot) -> Bool {
  claim result
    == (@open.has(mascot)
      and every other in @open { other == mascot or @crowd(other) < @crowd(mascot) })

  own = @crowd(mascot)
  @open.has(mascot) and @open.all(other => other == mascot or @crowd(other) < own)
}

// Nobody is lost or counted twice, and nobody counts for a guest or a corner that isn't open.
pub proof fn everyone_is_counted_once(gym: Gym) {
  claim Mascot.all.sum(mascot => gym.crowd(mascot)) + gym.heads(:bleachers)
    == gym.roll.students.size
  claim every mascot: Mascot { gym.open.has(mascot) or gym.crowd(mascot) == 0 }
  claim every pair in gym.pairs { gym.crowd(pair.guest) == 0 }
}

// A corner never holds more than two mascots: of any three students in it, two have picked the
// same.
pub proof fn no_corner_holds_three(gym: Gym, a: Int, b: Int, c: Int) {
  require 0 <= a < b < c < gym.places.size
  require gym.places[a] == gym.places[b] and gym.places[b] == gym.places[c]

  claim gym.picks[a] == gym.picks[b] or gym.picks[b] == gym.picks[c] or gym.picks[a] == gym.picks[c]
}

// Merging never parts a follower from their friend.
pub proof fn followers_stand_with_friends(gym: Gym) {
  claim every i, student in gym.roll.students {
    if student.friend is some(friend) { gym.places[i] == gym.places[friend] }
  }
}

pub spec fn is_alike(one: Gym, other: Gym) -> Bool {
  one.minimum == other.minimum and has_same_corners(one, other)
}

// The two gyms have the same students, open corners and pairs, though they may list those in
// different orders.
pub spec fn has_same_corners(one: Gym, other: Gym) -> Bool {
  identical(one.roll, other.roll)
    and every mascot: Mascot { one.open.has(mascot) == other.open.has(mascot) }
    and every pair: Pair { one.pairs.has(pair) == other.pairs.has(pair) }
}

// Where people stand depends on which corners are open or merged, and not on how that came about.
pub proof fn alike_gyms_place_alike(one: Gym, other: Gym) {
  require has_same_corners(one, other)

  claim identical(one.places, other.places)
  claim every mascot: Mascot {
    one.crowd(mascot) == other.crowd(mascot) and one.is_guest(mascot) == other.is_guest(mascot)
  }

  prove every student in 0..one.picks.size { one.picks[student] == other.picks[student] }
}
