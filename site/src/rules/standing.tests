import ../puzzles/merging { newts }
import ./helpers { merge, played }

test "a mascot has a head count, is a guest, or is shut in the way that its host was" {
  meeting = played(newts, [merge(:tigers, :newts), merge(:wolves, :sharks), :set_minimum(12)])
  expect newts.corners().map(mascot => standing_of(meeting.counts(), mascot))
    == [:counted(16), :shut(:dissolved), :counted(22), :shut(:dissolved), :guest(:sharks)]
  expect standing_of(meeting.counts()[..2], :tigers) == :guest(:newts)

  closing = played(newts, [merge(:tigers, :newts), :close(:newts)])
  expect standing_of(closing.counts(), :tigers) == :shut(:closed)
}
