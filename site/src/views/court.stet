// The gym's fittings: the floorboards, the painted lines, the corners and the bleachers.
import ../layout/floor_plan { Berth, FloorPlan, bench_count, bleachers_width, center_circle_radius }
import ../rules/gym { Gym }
import ../rules/mascots { Mascot }

pub view Court(plan: FloorPlan, gym: Gym) {
  <Floorboards plan={plan}/>
  <Markings plan={plan} minimum={gym.minimum}/>
  for mascot in plan.corners {
    <Mat plan={plan} mascot={mascot} gym={gym}/>
  }
  <Bleachers plan={plan}/>
}

view Floorboards(plan: FloorPlan) {
  <defs>
    <pattern id="boards" width="360" height="54" patternUnits="userSpaceOnUse">
      <rect width="360" height="54" fill="#f2d29f"/>
      <path d="M0 0h150v18H0zM240 18h120v18H240zM70 36h190v18H70z" fill="#efcb93"/>
      <path d="M150 0h130v18H150zM0 18h110v18H0z" fill="#f5d9ab"/>
      <path d="M0 0h360M0 18h360M0 36h360" stroke="#e2b97c"/>
    </pattern>
  </defs>
  <rect width={plan.court_width} height={plan.height} fill="url(#boards)"/>
}

view Markings(plan: FloorPlan, minimum: Int) {
  live key = "M0 -52h120v104H0M120 -52a52 52 0 0 1 0 104M0 -175h45a175 175 0 0 1 0 350H0"

  <g class="markings" transform="translate({plan.center().svg()})">
    <path d="M0 {-plan.height / 2.0}v{plan.height}"/>
    <path d={@key} transform="translate({-plan.court_width / 2.0})"/>
    <path d={@key} transform="scale(-1 1) translate({-plan.court_width / 2.0})"/>
    <circle r={center_circle_radius}/>
    <text class="caption" y="-16">"MINIMUM"</text>
    <text class="minimum" y="29">"{minimum}"</text>
  </g>
}

// The patch of floor where a mascot's crowd gathers. A cone stands on it while it's shut, and
// it's only outlined while the mascot is a guest elsewhere.
view Mat(plan: FloorPlan, mascot: Mascot, gym: Gym) {
  live is_open = gym.open.has(mascot)
  live berth = plan.berth(mascot)
  live anchor = plan.anchor(:corner(mascot))
  live cone = @anchor.toward(plan.center(), if @berth.column == 1 { 0.26 } else { 0.17 })

  <g class="mat team-{mascot.name}" class.shut={not @is_open} class.away={gym.is_guest(mascot)}>
    <circle cx={@anchor.x} cy={@anchor.y} r={mat_radius(gym.crowd(mascot), @berth)}/>
    if not @is_open {
      <g class="cone" transform="translate({@cone.svg()})">
        <path d="M-4 -22h8l11 38h-30z"/>
        <path d="M-7.5 -9h15l2.8 10h-20.6z" fill="#fff"/>
        <rect x="-20" y="16" width="40" height="6" rx="2"/>
      </g>
    }
  </g>
}

// A mat grows to hold a big crowd. It's a half circle in the middle of a wall, and a quarter at the
// end.
fn mat_radius(crowd: Int, berth: Berth) -> F64 {
  (if berth.column == 1 { 36.0 } else { 48.0 }) * F64(max(crowd, 13)).sqrt()
}

view Bleachers(plan: FloorPlan) {
  <rect class="bleachers" x={plan.court_width} width={bleachers_width} height={plan.height}/>
  for bench in 0..bench_count {
    <rect
      class="bench"
      x={plan.bench_x(bench) - 11.0}
      y="8"
      width="22"
      height={plan.height - 16.0}
      rx="3"
    />
  }
}
