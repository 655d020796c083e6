import ./layout/floor_plan { most_students }

// The Students table finds its rows by name.
test "everyone in a full gym has a name of their own" {
  expect Set.of(List.filled_by(most_students, position => name_of(position))).size == most_students
}
