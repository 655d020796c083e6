// Bits of wording that the minutes, the hints, the tables and a screen reader's sentences share.
import ./rules/counts { Ruling }
import ./rules/roll { Place }

pub fn ruling_words(ruling: Ruling) -> Text {
  match ruling {
    :close(mascot) => "close the {mascot.title}"
    :reopen(mascot) => "reopen the {mascot.title}"
    :set_minimum(minimum) => "set the minimum to {minimum}"
    :merge(pair) => "merge the {pair.guest.title} into the {pair.host.title}"
    :split(guest) => "split the {guest.title}"
  }
}

pub fn place_title(place: Place) -> Text {
  if place is :corner(mascot) { mascot.title } else { "Bleachers" }
}

pub fn place_words(place: Place) -> Text {
  if place is :corner(mascot) { "the {mascot.title}" } else { "the bleachers" }
}

pub fn listed(parts: [Text]) -> Text {
  if parts.size < 2 { return parts.join("") }

  "{parts[..parts.size - 1].join(", ")} and {parts[parts.size - 1]}"
}
