const left = Point { x: 0.0, y: 0.0 }
const right = Point { x: 400.0, y: 0.0 }
const center = Point { x: 200.0, y: 200.0 }

// A leader, a chain of twelve followers, and one student who is already there.
fn walk_at(progress: F64) -> List<Point> {
  students = List.filled_by(14, i => Student {
    ranking: [],
    friend: if 1 <= i <= 12 { some(i - 1) } else { none },
  })

  spots_between(students, List.filled(13, left) + [right], List.filled(14, right), center, progress)
}

test "a walk begins and ends on its spots, and whoever isn't moving stays still" {
  expect walk_at(0.0) == List.filled(13, left) + [right]
  expect walk_at(1.0) == List.filled(14, right)

  halfway = walk_at(0.5)
  expect halfway[..13].all(spot => 0.0 < spot.x < 400.0 and spot.y > 0.0) and halfway[13] == right
}

test "followers trail their friend" {
  halfway = walk_at(0.5)
  expect halfway[0].x > halfway[1].x > halfway[2].x
}
