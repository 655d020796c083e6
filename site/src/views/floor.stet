// The gym from above.
import ../layout/floor_plan { FloorPlan }
import ../layout/seating { spots_after }
import ../rules/meeting { Meeting }
import ./court { Court }
import ./crowd { Crowd }

pub view Floor(meeting: Meeting, plan: FloorPlan) {
  live spots = spots_after(plan, meeting.counts())

  <svg
    class="floor"
    viewBox="0 0 {plan.width()} {plan.height}"
    role="img"
    aria-label="The gym floor"
  >
    <Court plan={plan} gym={meeting.gym()}/>
    <Crowd students={meeting.gym().roll.students} spots={@spots}/>
  </svg>
}
