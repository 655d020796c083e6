// Arrows across the floor, which show where a ruling would send people first.
import ../layout/floor_plan { FloorPlan }
import ../layout/point { Point }
import ../rules/migrations { Migration }
import ../rules/roll { Place }
import ./portrait { team_of }

pub view Forecast(plan: FloorPlan, migrations: [Migration]) {
  for migration in migrations key (migration.from, migration.to) {
    <Arrow plan={plan} migration={migration}/>
  }
}

// The edge of a crowd that faces the middle of the court.
fn doorstep(plan: FloorPlan, place: Place) -> Point {
  plan.anchor(place).toward(plan.center(), 0.3)
}

view Arrow(plan: FloorPlan, migration: Migration) {
  live tail = doorstep(plan, migration.from)
  live target = doorstep(plan, migration.to)
  live bend = @tail.toward(@target, 0.5).toward(plan.center(), 0.45)

  // Arrows that share a target stop short of it, so that their heads don't pile up.
  live tip = @target.toward(@bend, min(0.5, 45.0 / @target.distance_to(@bend)))
  live heading = (@tip.y - @bend.y).atan2(@tip.x - @bend.x).to_degrees()
  live middle = @tail.toward(@bend, 0.5).toward(@bend.toward(@tip, 0.5), 0.5)
  live width = 5.0 + F64(migration.students)

  <g class="arrow team-{team_of(migration.to)}">
    <path class="shaft" d="M{@tail.svg()}Q{@bend.svg()} {@tip.svg()}" stroke-width={@width}/>
    <path
      d="M0 -1L1.3 0L0 1z"
      transform="translate({@tip.svg()}) rotate({@heading}) scale({@width / 2.0 + 10.0})"
    />
    <circle cx={@middle.x} cy={@middle.y} r="19"/>
    <text x={@middle.x} y={@middle.y + 7.0}>"{migration.students}"</text>
  </g>
}
