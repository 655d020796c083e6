// The second student follows the first, and the third follows the second.
fn three_friends() -> Roll {
  var roll = Roll()
  roll.enroll(Student { ranking: [:tigers, :snails, :bears] })
  roll.enroll(Student { ranking: [:sharks], friend: 0 })
  roll.enroll(Student { ranking: [:bears], friend: 1 })
  roll
}

test "an independent student takes the highest open corner on the list" {
  expect three_friends().places([:bears, :snails, :tigers])[0] == :corner(:tigers)
  expect three_friends().places([:bears, :snails, :sharks])[0] == :corner(:snails)
}

test "a chain of followers stays together, though their own favorites are open" {
  expect three_friends().places([:bears, :sharks, :tigers]) == List.filled(3, Place.corner(:tigers))
}

test "followers go to the bleachers with a friend whose list has run out" {
  expect three_friends().places([:sharks]) == List.filled(3, Place.bleachers)
}

test "a student with an empty list sits on the bleachers" {
  var roll = Roll()
  roll.enroll(Student { ranking: [] })
  expect roll.places([:bears]) == [:bleachers]
}
