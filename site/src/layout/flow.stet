// The shape of the chart of migrations. Each place has a lane, each count has a column, and each
// student is one thread that runs from the first column to the last.
import ../rules/counts { Count }
import ../rules/gym { Gym }
import ../rules/mascots { Mascot }
import ../rules/roll { Place }

// This leaves room above each lane for its head counts.
const lane_gap = 20.0

// The threads of all the lanes share about this much height.
const thread_room = 290.0

// `capacity` is the most students that the place ever holds.
pub data Lane { place: Place, middle: F64, capacity: Int }

// `columns` has the height of every student's thread at each count, in the order of the roll.
pub data Flow { lanes: List<Lane>, columns: List<List<F64>>, thread_width: F64, height: F64 }

pub fn Flow.new(corners: [Mascot], counts: [Count]) -> Flow {
  places = corners.map(mascot => Place.corner(mascot)) + [Place.bleachers]
  capacities = places.map(place => counts.map(count => count.gym.heads(place)).max() else 0)
  thread_width = (thread_room / F64(capacities.sum())).clamp(2.0, 7.0)

  var lanes = List<Lane>(), height = 0.0
  for i, place in places {
    if place == :bleachers and capacities[i] == 0 { continue }

    lane_height = F64(capacities[i]) * thread_width
    lanes.push(Lane {
      place,
      middle: height + lane_gap + lane_height / 2.0,
      capacity: capacities[i],
    })

    height += lane_gap + lane_height
  }

  var columns = List<List<F64>>()
  for count in counts {
    columns.push(
      column_for(count.gym, lanes, thread_width, columns.last() else shirt_order(count.gym))
    )
  }

  Flow { lanes, columns, thread_width, height: height + lane_gap / 2.0 }
}

// At the first count, threads of one color lie together.
fn shirt_order(gym: Gym) -> List<F64> {
  gym.roll.students.map(student => student.ranking.first().map(mascot => F64(Int(mascot))) else 0.0)
}

// A lane keeps its threads in the order that they had in the last column, so that few of them
// cross.
fn column_for(gym: Gym, lanes: [Lane], thread_width: F64, previous: [F64]) -> List<F64> {
  in_order = List
    .filled_by(previous.size, student => student)
    .sorted_by(student => previous[student].sort_key())

  var heights = List.filled(previous.size, 0.0)
  for lane in lanes {
    members = in_order.filter(student => gym.places[student] == lane.place)
    for rank, student in members {
      heights[student] = lane.middle + (F64(rank) - F64(members.size - 1) / 2.0) * thread_width
    }
  }

  heights
}

// A student's thread as an SVG path, for columns that are `step` apart.
pub fn Flow.thread(self, student: Int, step: F64) -> Text {
  var path = "M0 {@columns[0][student].to_fixed(1)}"
  for i in 1..@columns.size {
    (from, to) = (@columns[i - 1][student].to_fixed(1), @columns[i][student].to_fixed(1))
    (halfway, x) = (((F64(i) - 0.5) * step).to_fixed(1), (F64(i) * step).to_fixed(1))
    path.add(" C{halfway} {from} {halfway} {to} {x} {to}")
  }

  path
}
