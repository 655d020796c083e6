// Where the students are while they cross the gym.
import math

import ../rules/roll { Student }
import ./point { Point }

const hop_height = 5.0
const stride = 46.0

// The last student sets off when this share of the walk's time has gone.
const latest_start = 0.4

// `progress` runs from 0 to 1. The paths bend toward `center`, which keeps them off the walls and
// out of the crowds that are standing still.
pub fn spots_between(
  students: [Student],
  from: [Point],
  to: [Point],
  center: Point,
  progress: F64,
) -> List<Point> {
  starts = start_times(students)
  List.filled_by(students.size, i => {
    on_the_way(from[i], to[i], center, (progress - starts[i]) / (1.0 - latest_start))
  })
}

// Independent students set off a few at a time, and a follower is one step behind their friend.
fn start_times(students: [Student]) -> List<F64> {
  var starts = List<F64>()
  for i, student in students {
    start = if student.friend is some(friend) { starts[friend] + 0.04 } else { F64(i % 7) * 0.03 }
    starts.push(min(start, latest_start))
  }

  starts
}

fn on_the_way(from: Point, to: Point, center: Point, progress: F64) -> Point {
  if progress <= 0.0 { return from }
  if progress >= 1.0 or from == to { return to }

  eased = progress * progress * (3.0 - 2.0 * progress)
  bend = from.toward(to, 0.5).toward(center, 0.6)
  ground = from.toward(bend, eased).toward(bend.toward(to, eased), eased)
  hops = (from.distance_to(to) / stride / 2.0).ceil()
  Point { ..ground, y: ground.y - hop_height * (math.pi * hops * progress).sin().abs() }
}
