// Where the students are while they cross the gym.
import math

import ./point { Point }

const hop_height = 5.0
const stride = 46.0

// The last student sets off when this share of the walk's time has gone.
const latest_start = 0.3

// `progress` runs from 0 to 1. The paths bend toward `center`, which keeps them off the walls and
// out of the crowds that are standing still.
pub fn spots_between(from: [Point], to: [Point], center: Point, progress: F64) -> List<Point> {
  List.filled_by(to.size, student => {
    start = latest_start * F64(student % 9) / 8.0
    on_the_way(from[student], to[student], center, (progress - start) / (1.0 - latest_start))
  })
}

fn on_the_way(from: Point, to: Point, center: Point, progress: F64) -> Point {
  if progress <= 0.0 { return from }
  if progress >= 1.0 or from == to { return to }

  eased = progress * progress * (3.0 - 2.0 * progress)
  bend = from.toward(to, 0.5).toward(center, 0.6)
  ground = from.toward(bend, eased).toward(bend.toward(to, eased), eased)
  hops = (from.distance_to(to) / stride / 2.0).ceil()
  Point { ..ground, y: ground.y - hop_height * (math.pi * hops * progress).sin().abs() }
}

test "a walk begins and ends on its spots, and whoever isn't moving stays still" {
  (left, right) = (Point { x: 0.0, y: 0.0 }, Point { x: 400.0, y: 0.0 })
  center = Point { x: 200.0, y: 200.0 }
  (from, to) = (List.filled(9, left) + [right], List.filled(10, right))
  expect spots_between(from, to, center, 0.0) == from
  expect spots_between(from, to, center, 1.0) == to

  halfway = spots_between(from, to, center, 0.5)
  expect halfway[..9].all(spot => 0.0 < spot.x < 400.0 and spot.y > 0.0) and halfway[9] == right
}
