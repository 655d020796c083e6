// The gym from above, with its banners on the walls.
import ../device
import ../game { game }
import ../layout/floor_plan { FloorPlan, bleachers_width }
import ../layout/seating { spots_after }
import ../screen_reader { lead_words }
import ../walk { walk }
import ./banners { Wall }
import ./court { Court }
import ./crowd { Crowd }
import ./forecast { Forecast }

pub view Floor(game: game) {
  live plan = FloorPlan(game.meeting.puzzle.corners(), device.is_narrow)
  live crowd = walk(@plan, game.gym.roll.students, spots_after(@plan, game.shown.counts))
  live forecast = game.pointer.considered.map(control => game.buttons.forecast_of(control)) else []

  <div class="gym">
    <p class="sr-only" role="status">{lead_words(game.gym)}</p>
    <Wall game={game} plan={@plan} is_top={true}/>
    <p class="seated" style.width="{100.0 * bleachers_width / @plan.width()}%">
      <small>"Bleachers"</small>
      <b>"{game.gym.heads(:bleachers)}"</b>
    </p>
    <svg viewBox="0 0 {@plan.width()} {@plan.height}" role="img" aria-label="The gym floor">
      <Court plan={@plan} gym={game.gym}/>
      <g><Crowd game={game} spots={@crowd.spots}/></g>
      <Forecast plan={@plan} migrations={@forecast}/>
    </svg>
    <Wall game={game} plan={@plan} is_top={false}/>
  </div>
}
