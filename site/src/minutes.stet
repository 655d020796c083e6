// Puts each count into words.
import ./phrases { listed, place_words, ruling_words }
import ./rules/counts { Count }
import ./rules/gym { Gym }
import ./rules/mascots { Mascot }
import ./rules/migrations { Migration, migrations }

// What happened at a count, and what came of it.
pub data Minute { event: Text, effect: Text, is_ruling: Bool = false }

pub fn minutes_of(counts: [Count]) -> List<Minute> {
  List.filled_by(counts.size, i => minute_at(counts, i))
}

pub fn latest_minute(counts: [Count]) -> Minute { minute_at(counts, counts.size - 1) }

fn minute_at(counts: [Count], at: Int) -> Minute {
  minute_of(counts[max(0, at - 1)].gym, counts[at])
}

pub fn minute_of(before: Gym, count: Count) -> Minute {
  moves = migrations(before, count.gym)
  match count.cause {
    :opening => Minute {
      event: "The meeting opens.",
      effect: "{before.places.size} students pick their corners, and a corner needs {before.minimum}.",
    }
    :ruled(ruling) => Minute {
      event: "You {ruling_words(ruling)}.",
      effect: match ruling {
        :close(mascot) => guests_too(before, mascot, "close") + departures(moves)
        :merge(_) => departures(moves)
        :reopen(_) | :split(_) => arrivals(moves)
        :set_minimum(_) => shortfall(count.gym)
      },
      is_ruling: true,
    }
    :dissolved(mascot) => Minute {
      event: dissolving(before, mascot),
      effect: guests_too(before, mascot, "dissolve") + departures(moves),
    }
  }
}

fn dissolving(gym: Gym, mascot: Mascot) -> Text {
  crowd = gym.crowd(mascot)
  is_tied = gym.corners().count(other => gym.crowd(other) == crowd) > 1
  tie_break = if is_tied { " Ties go in alphabetical order." } else { "" }
  "The {mascot.title} dissolve, with {crowd} of the {gym.minimum} they need.{tie_break}"
}

fn guests_too(gym: Gym, host: Mascot, verb: Str) -> Text {
  guest = gym.guest_of(host) else return ""
  "Their guests, the {guest.title}, {verb} too. "
}

fn shortfall(gym: Gym) -> Text {
  short = gym.corners().count(mascot => gym.crowd(mascot) < gym.minimum)
  if short == 0 { return "No open corner is short." }

  "That leaves {short.with_noun("corner", "corners")} short."
}

fn departures(moves: [Migration]) -> Text {
  if moves.is_empty() { return "Nobody moves." }

  "Off they go: {listed(moves.map(move => "{move.students} to {place_words(move.to)}"))}."
}

fn arrivals(moves: [Migration]) -> Text {
  if moves.is_empty() { return "Nobody comes." }

  "Here they come: {listed(moves.map(move => "{move.students} from {place_words(move.from)}"))}."
}
