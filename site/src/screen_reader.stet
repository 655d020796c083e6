// The sentences that a screen reader is given in place of what a picture alone shows.
import ./minutes { minutes_of }
import ./names { name_of }
import ./phrases { listed, place_title, place_words }
import ./rules/counts { Count }
import ./rules/gym { Gym }
import ./rules/mascots { Mascot }
import ./rules/migrations { Migration }
import ./rules/puzzle { Clique }
import ./rules/standing { standing_of }

// What the crown shows.
pub fn lead_words(gym: Gym) -> Text {
  leader =
    gym.open.first_where(mascot => gym.is_led_by(mascot)) else return "Nobody is in the lead."
  "The {leader.title} are in the lead, with {gym.crowd(leader)}."
}

// What the heart beside a clique's votes shows.
pub fn votes_words(clique: Clique) -> Text {
  votes = clique.headcount().with_noun("vote", "votes")
  match clique.followers.size {
    0 => votes
    1 => "{votes}, of which 1 is a follower"
    followers => "{votes}, of which {followers} are followers"
  }
}

// What a ruling button's glow and its arrows show.
pub fn button_words(is_hinted: Bool, forecast: [Migration]) -> Text? {
  var sentences = List<Text>()
  if is_hinted { sentences.push("The hint points here.") }
  if not forecast.is_empty() { sentences.push(forecast_words(forecast)) }
  if sentences.is_empty() { none } else { sentences.join(" ") }
}

fn forecast_words(moves: [Migration]) -> Text {
  parts =
    moves.map(move => "{move.students} from {place_words(move.from)} to {place_words(move.to)}")
  "This would first send {listed(parts)}."
}

// What the chart shows at each count, for the mascots on this ballot.
pub fn chart_words(ballot: [Mascot], counts: [Count]) -> List<Text> {
  minutes = minutes_of(counts)
  List.filled_by(counts.size, at => {
    "{minutes[at].event} {minutes[at].effect} {head_count_words(ballot, counts[at..=at])}"
  })
}

// The head counts at the last of these counts. A shut mascot is left out, so the earlier ones,
// which only say how it shut, needn't be given.
fn head_count_words(ballot: [Mascot], counts: [Count]) -> Text {
  var parts = List<Text>()
  for mascot in ballot {
    match standing_of(counts, mascot) {
      :counted(heads) => parts.push("{mascot.title} {heads}")
      :guest(host) => parts.push("{mascot.title} with {host.title}")
      :shut(_) => {}
    }
  }

  seated = counts[counts.size - 1].gym.heads(:bleachers)
  if seated > 0 { parts.push("Bleachers {seated}") }
  "{parts.join(", ")}."
}

// What a student's thread in the chart shows.
pub fn thread_words(counts: [Count], student: Int) -> Text {
  places = counts.map(count => place_title(count.gym.places[student]))
  "{name_of(student)}’s place at each count: {places.join(", ")}."
}
