import ../rules/mascots { Mascot }

// Every way to pick some of these, in every order.
fn arrangements(moves: [Migration]) -> List<List<Migration>> {
  var found: List<List<Migration>> = [[]]
  for first in moves {
    for rest in arrangements(moves.filter(move => move != first)) { found.push([first] + rest) }
  }

  found
}

// Closing a corner sends arrows out from one place, and reopening it brings them in.
test "no arrow's number is in the center circle or on another, on any floor" {
  corners = Mascot.all[..each(4, 5, 6)].list()
  plan = FloorPlan(corners, each(false, true))
  places = corners.map(mascot => Place.corner(mascot)) + [Place.bleachers]
  is_closing = each(false, true)
  for hub in places {
    fan = places.filter(place => place != hub).map(place => {
      (from, to) = if is_closing { (hub, place) } else { (place, hub) }
      Migration { from, to, students: 1 }
    })

    for moves in arrangements(fan) {
      badges = arrows_for(plan, moves).map(arrow => arrow.badge)

      // With their outlines, the circle has a radius of 52 and a badge has one of 21.
      for i, badge in badges {
        expect badge.distance_to(plan.center()) > 73.0
        expect badges[..i].all(other => other.distance_to(badge) > 42.0)
      }
    }
  }
}
