// Arrows across the floor, which show where a ruling would send people first.
import ../layout/arrows { Arrow, arrows_for, badge_radius }
import ../layout/floor_plan { FloorPlan, center_circle_radius }
import ../rules/migrations { Migration }
import ./portrait { team_of }

// The arrows pass under the center circle and under each other's numbers, so that all can be read.
pub view Forecast(plan: FloorPlan, migrations: [Migration]) {
  live arrows = arrows_for(plan, migrations)

  <mask id="around-center" maskUnits="userSpaceOnUse">
    <rect width={plan.width()} height={plan.height} fill="white"/>
    <circle cx={plan.center().x} cy={plan.center().y} r={center_circle_radius} fill="black"/>
  </mask>
  <g mask="url(#around-center)">
    for i, arrow in @arrows key i { <Shaft arrow={arrow}/> }
    for i, arrow in @arrows key i { <Badge arrow={arrow}/> }
  </g>
}

view Shaft(arrow: Arrow) {
  live curve = arrow.curve
  live heading = (@curve.tip.y - @curve.bend.y).atan2(@curve.tip.x - @curve.bend.x).to_degrees()
  live width = 5.0 + F64(arrow.migration.students)

  <g class="arrow team-{team_of(arrow.migration.to)}">
    <path
      class="shaft"
      d="M{@curve.tail.svg()}Q{@curve.bend.svg()} {@curve.tip.svg()}"
      stroke-width={@width}
    />
    <path
      d="M0 -1L1.3 0L0 1z"
      transform="translate({@curve.tip.svg()}) rotate({@heading}) scale({@width / 2.0 + 10.0})"
    />
  </g>
}

view Badge(arrow: Arrow) {
  <g class="movers team-{team_of(arrow.migration.to)}">
    <circle cx={arrow.badge.x} cy={arrow.badge.y} r={badge_radius}/>
    <text x={arrow.badge.x} y={arrow.badge.y + 7.0}>"{arrow.migration.students}"</text>
  </g>
}
