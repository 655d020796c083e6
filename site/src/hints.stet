// Advice for a chair who is stuck.
import ./phrases { ruling_words }
import ./rules/counts { Ruling }
import ./rules/finish { Finish, cheapest_finish, is_cheapest_finish }
import ./rules/meeting { Meeting }
import ./rules/plans { is_hopeless, is_shortest_plan }

pub data Hint { ruling: Ruling?, advice: Text }

const dead_end = Hint { ruling: none, advice: "It’s time to undo." }

// Suggests the next press on the way to winning with the fewest rulings made.
pub fn hint_for(meeting: Meeting) -> Hint {
  claim if result.ruling is some(suggested) {
    any best: Finish {
      is_cheapest_finish(meeting, best)
        and if best.footing.minimum == meeting.gym().minimum {
          best.plan.first() == suggested
        } else {
          suggested == :set_minimum(best.footing.minimum)
        }
    }
  }

  claim if result.ruling is some(suggested) and not meeting.is_in_run() {
    any plan: List<Ruling> {
      is_shortest_plan(meeting.puzzle, meeting.gym(), plan) and plan.first() == suggested
    }
  }

  // The chair is only told to undo when nothing else will do.
  claim if result.ruling is none {
    meeting.is_won() or is_hopeless(meeting.puzzle, meeting.gym())
  }

  if meeting.is_won() { return dead_end }

  finish = cheapest_finish(meeting) else return dead_end
  var presses = List<Ruling>()
  if finish.footing.minimum != meeting.gym().minimum {
    presses.push(:set_minimum(finish.footing.minimum))
  }

  presses.extend(finish.plan)
  ruling = presses.first() else return dead_end

  var advice = "You could {ruling_words(ruling)}. "
  advice.add(
    if presses.size == 1 { "That wins." } else { "You’d need {presses.size - 1} more after that." }
  )
  if finish.total() > meeting.puzzle.par {
    advice.add(" For three stars, you’ll have to undo first.")
  }

  Hint { ruling, advice }
}
