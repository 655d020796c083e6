// The shape of the gym: a court with up to six corners along its walls, and bleachers at one end.
import ../rules/mascots { Mascot }
import ../rules/roll { Place }
import ./point { Point }

// The minimum is painted in this circle.
pub const center_circle_radius = 50.0

pub const bleachers_width = 124.0
pub const bench_count = 4
const seats_per_bench = 12

// The bleachers have room for this many, and so has each corner.
pub const most_students = bench_count * seats_per_bench

pub data FloorPlan { court_width: F64, height: F64, crowd_rows: Int, corners: List<Mascot> }

// A narrow screen gets a squarer gym, so that the students aren't drawn too small to see.
pub fn FloorPlan.new(take corners: List<Mascot>, is_narrow: Bool) -> FloorPlan {
  if is_narrow {
    return FloorPlan { court_width: 690.0, height: 620.0, crowd_rows: 8, corners }
  }

  FloorPlan { court_width: 900.0, height: 470.0, crowd_rows: 6, corners }
}

pub fn FloorPlan.width(self) -> F64 { @court_width + bleachers_width }

pub fn FloorPlan.center(self) -> Point { Point { x: @court_width / 2.0, y: @height / 2.0 } }

// A place along the walls, which has three columns. The middle one is only used when the four true
// corners aren't enough.
pub data Berth { column: Int, is_top: Bool }

pub fn FloorPlan.berth(self, mascot: Mascot) -> Berth {
  index = @corners.find(mascot) else panic("that mascot isn't on the ballot")
  along_top = @corners.size.ceil_div(2)
  is_top = index < along_top
  (position, along_wall) = if is_top {
    (index, along_top)
  } else {
    (index - along_top, @corners.size - along_top)
  }

  Berth { column: if along_wall == 3 { position } else { position * 2 }, is_top }
}

// The point on the wall that a crowd gathers around.
pub fn FloorPlan.anchor(self, place: Place) -> Point {
  :corner(mascot) = place else return Point { x: @width(), y: @height / 2.0 }

  berth = @berth(mascot)
  Point { x: F64(berth.column) * @court_width / 2.0, y: if berth.is_top { 0.0 } else { @height } }
}

// The spots that someone in this place could take.
pub fn FloorPlan.spots(self, place: Place) -> List<Point> {
  match place {
    :corner(mascot) => @standing_room(@berth(mascot))
    :bleachers => @seats()
  }
}

pub fn FloorPlan.bench_x(self, bench: Int) -> F64 {
  @court_width + bleachers_width * (F64(bench) + 0.5) / F64(bench_count)
}

fn FloorPlan.seats(self) -> List<Point> {
  var seats = List<Point>()
  for bench in 0..bench_count {
    for y in spread(24.0, @height - 24.0, seats_per_bench) {
      seats.push(Point { x: @bench_x(bench), y })
    }
  }

  seats
}

// Each corner has a sixth of the court, so that two crowds never mingle. Every other row is shifted
// by half a step, which looks more like a crowd than a grid does.
fn FloorPlan.standing_room(self, berth: Berth) -> List<Point> {
  third = @court_width / 3.0

  var spots = List<Point>()
  for row, depth in spread(28.0, @height / 2.0 - 22.0, @crowd_rows) {
    y = if berth.is_top { depth } else { @height - depth }
    left = F64(berth.column) * third + F64(row % 2) * 16.0
    for x in spread(left + 24.0, left + third - 40.0, most_students / @crowd_rows) {
      spots.push(Point { x, y })
    }
  }

  spots
}

fn spread(first: F64, last: F64, count: Int) -> List<F64> {
  List.filled_by(count, i => first + (last - first) * F64(i) / F64(count - 1))
}
