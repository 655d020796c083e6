// Advice for a chair who is stuck.
import ./minutes { ruling_words }
import ./rules/counts { Ruling }
import ./rules/meeting { Meeting }
import ./rules/plans { is_hopeless, is_shortest_plan }
import ./rules/solver { shortest_plan }

pub data Hint { ruling: Ruling?, advice: Text }

// Suggests the first ruling of a shortest way to win from where the meeting stands.
pub fn hint_for(meeting: Meeting) -> Hint {
  claim if result.ruling is some(suggested) {
    any plan: List<Ruling> {
      is_shortest_plan(meeting.puzzle, meeting.gym(), plan) and plan.first() == suggested
    }
  }

  // The chair is only told to undo when nothing else will do.
  claim if result.ruling is none {
    meeting.is_won() or is_hopeless(meeting.puzzle, meeting.gym())
  }

  plan = shortest_plan(meeting.puzzle, meeting.gym()) else []
  ruling = plan.first() else return Hint { ruling: none, advice: "It’s time to undo." }

  var advice = "You could {ruling_words(ruling)}. "
  advice.add(
    if plan.size == 1 { "That wins." } else { "You’d need {plan.size - 1} more after that." }
  )
  if meeting.rulings_made() + plan.size > meeting.puzzle.par {
    advice.add(" For three stars, you’ll have to undo first.")
  }

  Hint { ruling, advice }
}
