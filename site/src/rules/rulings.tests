// These play the Newts' puzzle, whose crowds are the Bears, Newts, Sharks, Tigers and Wolves.
import ../puzzles/merging { newts }
import ./counts { was_dissolved }
import ./helpers { crowds, merge, played }
import ./meeting { Meeting }

fn merges(meeting: Meeting) -> List<Ruling> {
  choices(meeting.puzzle, meeting.gym()).filter(ruling => ruling is :merge(_))
}

test "a guest's crowd counts for its host, and so does whoever chooses it later" {
  expect crowds(played(newts, [])) == [12, 7, 8, 4, 7]
  expect crowds(played(newts, [merge(:tigers, :newts)])) == [12, 11, 8, 0, 7]
  meeting = played(newts, [merge(:tigers, :newts), :close(:sharks)])
  expect crowds(meeting) == [12, 19, 0, 0, 7] and meeting.is_won()
}

test "a guest is smaller than its host, isn't the principal's pick, and neither is in a pair" {
  expect merges(played(newts, [])) == [
    merge(:newts, :bears), merge(:newts, :sharks), merge(:sharks, :bears), merge(:tigers, :bears),
    merge(:tigers, :newts), merge(:tigers, :sharks), merge(:tigers, :wolves),
    merge(:wolves, :bears), merge(:wolves, :sharks),
  ]
  expect merges(played(newts, [merge(:tigers, :newts)]))
    == [merge(:sharks, :bears), merge(:wolves, :bears), merge(:wolves, :sharks)]
  expect merges(Meeting(Puzzle { ..newts, allows_merging: false })) == []
}

test "a pair stands while bigger corners than its guest dissolve, and a tie is no win" {
  meeting = played(newts, [merge(:tigers, :newts), :set_minimum(9)])
  expect meeting.counts()[3..].map(count => count.cause)
    == [:dissolved(:wolves), :dissolved(:sharks)]
  expect crowds(meeting) == [19, 19, 0, 0, 0] and not meeting.is_won()
}

test "a guest that's split off has to meet the minimum alone" {
  var meeting = played(newts, [merge(:tigers, :newts), :set_minimum(5), :split(:tigers)])
  expect meeting.counts().map(count => count.gym.crowd(:tigers)) == [4, 0, 0, 4, 0]
  expect crowds(meeting) == [16, 7, 8, 0, 7] and meeting.rulings_made() == 3
  meeting.undo()
  expect crowds(meeting) == [12, 11, 8, 0, 7]
}

test "a pair dissolves at one count, and its people may go to another pair" {
  meeting = played(newts, [merge(:tigers, :newts), merge(:wolves, :sharks), :set_minimum(12)])
  expect meeting.counts()[4..].map(count => count.cause) == [:dissolved(:newts)]
  expect crowds(meeting) == [16, 0, 22, 0, 0] and was_dissolved(meeting.counts(), :tigers)
}

test "a guest closes with its host, and is reopened alone" {
  var meeting = played(newts, [merge(:tigers, :newts), :close(:newts)])
  expect crowds(meeting) == [16, 0, 8, 0, 14]
  meeting.rule(:reopen(:tigers))
  expect crowds(meeting) == [12, 0, 8, 4, 14] and meeting.gym().pairs == []
  expect not meeting.gym().open.has(:newts) and not meeting.allows(merge(:bears, :wolves))
}

test "a guest that once dissolved counts as closed when its host is closed" {
  meeting = played(newts, [
    :set_minimum(5), :set_minimum(3), :reopen(:tigers), merge(:tigers, :newts), :close(:newts),
  ])
  expect was_dissolved(meeting.counts()[..3], :tigers)
    and not was_dissolved(meeting.counts(), :tigers)
}

test "an underdog can't win or be closed while it's a guest" {
  meeting = played(newts, [merge(:newts, :bears)])
  expect crowds(meeting) == [19, 0, 8, 4, 7] and not meeting.is_won()
  expect meeting.allows(:split(:newts)) and not meeting.allows(:close(:newts))
}
