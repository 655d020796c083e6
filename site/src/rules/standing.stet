// How a mascot stands at a count, which is what every head count on the page is drawn from.
import ./counts { Count, was_dissolved }
import ./mascots { Mascot }
import ./pairs { Pair }

pub table Shutting | title: Str {
  closed           | "Closed"
  dissolved        | "Dissolved"
}

pub type Standing = counted(heads: Int) | guest(host: Mascot) | shut(Shutting)

// The mascot's standing at the last of these counts.
pub fn standing_of(counts: [Count], mascot: Mascot) -> Standing {
  require counts.size >= 1

  spec latest = counts[counts.size - 1].gym
  claim match result {
    :counted(heads) => {
      latest.open.has(mascot) and not latest.is_guest(mascot) and heads == latest.crowd(mascot)
    }
    :guest(host) => latest.pairs.has(Pair { guest: mascot, host })
    :shut(how) =>
      not latest.open.has(mascot) and (how == :dissolved) == was_dissolved(counts, mascot)
  }

  gym = counts[counts.size - 1].gym
  if gym.host_of(mascot) is some(host) { return :guest(host) }
  if gym.open.has(mascot) { return :counted(gym.crowd(mascot)) }

  :shut(if was_dissolved(counts, mascot) { :dissolved } else { :closed })
}
