import ./device
import ./layout/floor_plan { FloorPlan }
import ./puzzles/agenda { puzzles }
import ./rules/meeting { Meeting }
import ./views/floor { Floor }

view Page() {
  var meeting = Meeting(puzzles[0])
  live plan = FloorPlan(@meeting.puzzle.corners(), device.is_narrow)

  <main class="light">
    <h1>"Corners of the Gym"</h1>
    <Floor meeting={@meeting} plan={@plan}/>
  </main>
}
