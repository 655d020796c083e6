// The shape of the arrows that forecast a ruling.
import ../rules/migrations { Migration }
import ../rules/roll { Place }
import ./floor_plan { FloorPlan, center_circle_radius }
import ./point { Point }

// The radius of the badge that has an arrow's number.
pub const badge_radius = 19.0

// This leaves room for the outlines of two circles, and a little floor between them.
const clearance = 8.0

// How far along its arrow a badge may go, with the best place first.
const badge_stops: List<F64> = [0.5, 0.58, 0.42, 0.66, 0.34, 0.74, 0.26, 0.82, 0.18]

// It runs from `tail` to `tip`, and is pulled toward `bend`.
pub data Curve { tail: Point, bend: Point, tip: Point }

pub data Arrow { migration: Migration, curve: Curve, badge: Point }

// A badge keeps out of the center circle, where it would pass for the minimum. It keeps off the
// other badges too, which there's always room for when the arrows share one end, as a forecast's
// do.
pub fn arrows_for(plan: FloorPlan, migrations: [Migration]) -> List<Arrow> {
  var arrows = List<Arrow>()
  for migration in migrations {
    curve = curve_between(plan, migration.from, migration.to)
    badge = badge_stops
        .map(share => curve.at(share))
        .filter(spot => {
          spot.distance_to(plan.center()) >= center_circle_radius + badge_radius + clearance
        })
        .min_by(spot => arrows.count(other => {
          other.badge.distance_to(spot) < 2.0 * badge_radius + clearance
        }))
      else panic("every arrow reaches well beyond the center circle")
    arrows.push(Arrow { migration, curve, badge })
  }

  arrows
}

fn curve_between(plan: FloorPlan, from: Place, to: Place) -> Curve {
  (tail, target) = (doorstep(plan, from), doorstep(plan, to))
  bend = tail.toward(target, 0.5).toward(plan.center(), 0.45)

  // Arrows that share a target stop short of it, so that their heads don't pile up.
  Curve { tail, bend, tip: target.toward(bend, min(0.5, 45.0 / target.distance_to(bend))) }
}

// The edge of a crowd that faces the middle of the court.
fn doorstep(plan: FloorPlan, place: Place) -> Point {
  plan.anchor(place).toward(plan.center(), 0.3)
}

fn Curve.at(self, share: F64) -> Point {
  @tail.toward(@bend, share).toward(@bend.toward(@tip, share), share)
}
