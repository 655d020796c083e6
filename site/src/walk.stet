import ./device
import ./layout/floor_plan { FloorPlan }
import ./layout/point { Point }
import ./layout/walking { spots_between }
import ./playback { walking_time }
import ./rules/roll { Student }

// Moves the students to their spots, frame by frame. They begin on the bleachers, and if their
// spots change on the way, they turn around from wherever they are.
pub helper walk(plan: FloorPlan, students: List<Student>, destinations: List<Point>) {
  pub var spots = plan.spots(:bleachers)[..destinations.size].list()

  task cross_the_gym {
    restart on destinations

    if not device.prefers_stillness() {
      from = @spots
      started = await Window.next_frame()
      var progress = 0.0
      while progress < 1.0 {
        @spots = spots_between(students, from, destinations, plan.center(), progress)
        progress = (await Window.next_frame() - started) / F64(walking_time.ms())
      }
    }

    @spots = destinations
  }
}
