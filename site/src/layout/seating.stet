// Gives each student a spot of their own, within the place where the rules have put them.
import ../rules/counts { Count }
import ../rules/gym { Gym }
import ./floor_plan { FloorPlan }
import ./point { Point }

// Everyone's spot at the last of these counts, in the order of the roll. Students keep their spot
// for as long as they keep their place, so only those whose vote moves are seen to move.
pub fn spots_after(plan: FloorPlan, counts: [Count]) -> List<Point> {
  var spots = List<Point>()
  for i, count in counts {
    kept = List.filled_by(count.gym.places.size, student => {
      has_stayed = i > 0 and counts[i - 1].gym.places[student] == count.gym.places[student]
      if has_stayed { some(spots[student]) } else { none }
    })

    spots = seat_newcomers(plan, count.gym, kept)
  }

  spots
}

fn seat_newcomers(plan: FloorPlan, gym: Gym, kept: [Point?]) -> List<Point> {
  var taken = kept.filter_map(spot => spot)
  var spots = List<Point>()
  for student, place in gym.places {
    if kept[student] is some(spot) {
      spots.push(spot)
      continue
    }

    anchor = plan.anchor(place)
    friend = gym.roll.students[student].friend.map(position => spots[position])
    spot = best_free_spot(plan.spots(place), taken, anchor, friend else anchor)
    taken.push(spot)
    spots.push(spot)
  }

  spots
}

// A student wants to be near the corner, and a follower wants to be near their friend as well.
fn best_free_spot(spots: [Point], taken: [Point], anchor: Point, friend: Point) -> Point {
  spots
      .filter(spot => not taken.has(spot))
      .min_by(spot => spot.distance_to(anchor) + 0.6 * spot.distance_to(friend))
    else panic("the gym has room for everyone")
}
