import ./helpers { small_puzzle }
import ./rulings { choices }

// The crowds of the Bears, the Sharks, the Snails and the Tigers.
fn crowds(meeting: Meeting) -> List<Int> {
  meeting.puzzle.corners().map(mascot => meeting.gym().crowd(mascot))
}

test "followers who outnumber their clique form a chain" {
  expect small_puzzle().roll().students[16..].map(student => student.friend) == [none, 16, 17]
  expect small_puzzle().clique_numbers()[15..] == [2, 3, 3, 3]
}

test "closing a corner sends its crowd on, and reopening it brings them back" {
  var meeting = Meeting(small_puzzle())
  meeting.rule(:close(:bears))
  expect crowds(meeting) == [0, 3, 5, 11]
  meeting.rule(:reopen(:bears))
  expect crowds(meeting) == [4, 3, 5, 7] and meeting.rulings_made() == 2
}

test "the win is judged only once the gym has settled" {
  var meeting = Meeting(small_puzzle())
  meeting.rule(:set_minimum(5))

  // The Snails lead when the Sharks have gone, but then the Bears dissolve too.
  expect meeting.counts()[2].gym.is_led_by(:snails)
  expect crowds(meeting) == [0, 0, 8, 11] and not meeting.is_won()
}

test "a dissolved corner stays shut until it's reopened, and dissolves again if it's too small" {
  var meeting = Meeting(small_puzzle())
  meeting.rule(:set_minimum(5))
  meeting.rule(:reopen(:bears))
  expect crowds(meeting) == [0, 0, 8, 11]
  meeting.rule(:set_minimum(1))
  expect crowds(meeting) == [0, 0, 8, 11]
  meeting.rule(:reopen(:bears))
  expect crowds(meeting) == [4, 0, 8, 7] and meeting.is_won()
}

test "only a ruling that's in order is offered or taken" (ruling: Ruling) {
  var meeting = Meeting(small_puzzle())
  is_allowed = match ruling {
    :close(mascot) => mascot is :bears | :sharks | :snails
    :reopen(_) => false
    :set_minimum(minimum) => minimum != 2
  }

  expect choices(meeting.puzzle, meeting.gym()).has(ruling) == is_allowed
  expect meeting.rule(ruling) == is_allowed
}

test "undo takes back a ruling with its recounts, but never the opening" {
  var meeting = Meeting(small_puzzle())
  meeting.rule(:set_minimum(5))
  meeting.undo()
  meeting.undo()
  expect meeting == Meeting(small_puzzle())
}
