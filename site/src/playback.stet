// A meeting settles a ruling all at once. This shows its counts one after another, so that the
// player can follow them.
import ./minutes { latest_minute, minute_of }
import ./rules/counts { Count, Round, Ruling }
import ./rules/gym { Gym }
import ./rules/meeting { Meeting }
import ./rules/rulings { carry_out }

pub const walking_time = 1200ms
const warning_time = 600ms

// Parts a meeting's counts into those up to its latest ruling, which left the gym as `ruled`, and
// the recounts after it. A run rewrites its earlier counts, so the ruling can't be found by its
// cause. But each recount shuts a corner, so it's at the last count that has as many open.
fn split_at_ruling(counts: [Count], ruled: Gym) -> (List<Count>, List<Count>) {
  at = counts.find_last_where(count => count.gym.open.size == ruled.open.size)
    else panic("a meeting passes through the gym that its latest ruling left")
  (counts[..=at].list(), counts[at + 1..].list())
}

pub helper playback(opening: Round) {
  // The counts that have been shown, and the recounts that are still to come.
  pub var counts = opening.counts[..1].list()
  var recounts = opening.counts[1..].list()

  // What has just happened. A press in a run is news, though the minutes have no line for it.
  pub var news = latest_minute(@counts)

  pub live gym = @counts[@counts.size - 1].gym
  pub live is_counting = show_recounts.running

  // The corner that dissolves at the next count.
  pub live doomed = if @recounts.first()?.cause is some(:dissolved(mascot)) {
    some(mascot)
  } else {
    none
  }

  task show_opening {
    if not @recounts.is_empty() { show_recounts() }
  }

  action show_recounts() {
    restart if running

    await sleep(walking_time)
    while not @recounts.is_empty() {
      await sleep(warning_time)
      @counts.push(@recounts.remove(0))
      @news = latest_minute(@counts)
      await sleep(walking_time)
    }
  }

  // Shows a ruling that the meeting has just taken, and then whatever it set off.
  pub fn show_ruling(ruling: Ruling, meeting: Meeting) {
    ruled = Count { cause: :ruled(ruling), gym: carry_out(ruling, @gym) }
    @news = minute_of(@gym, ruled)
    (@counts, @recounts) = split_at_ruling(meeting.counts(), ruled.gym)

    // Any other ruling moves someone or dissolves a corner, which the player has to see first.
    is_uneventful = ruling is :set_minimum(_) and @recounts.is_empty()
    if not is_uneventful { show_recounts() }
  }

  // Shows the meeting as it stands, with no wait.
  pub fn show_outcome(meeting: Meeting) {
    show_recounts.stop()
    (@counts, @recounts) = (meeting.counts(), [])
    @news = latest_minute(@counts)
  }
}
