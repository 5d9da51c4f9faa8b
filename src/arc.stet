// Arcs around a vertical axis. An arc that changes Z is a helix.
//
// Floating point only proposes the corners of an arc's chords. Its ends, and the checks against the
// travel and the clamps, are exact.
import math { tau }
import ./course { Course }
import ./path { Chain, Path }
import ./space { Coordinate, Point }
import ./spiral { Spiral }

// Rounding an arc's ends and its center to whole steps can make its radii differ by 2√2 steps.
const max_radius_mismatch = 3.0

// How far a chord may stray from the arc, in steps. With rounding, the stage stays within a step.
const chord_tolerance = 0.125

// As seen from above.
pub type Turn = clockwise | counterclockwise

// If it ends at the X and Y where it starts, it's a full circle.
pub data Arc { turn: Turn, to: Point, center_x: Coordinate, center_y: Coordinate }

pub type ArcError = not_a_circle | too_large

pub fn Arc.course_from(self, from: Point) -> Course fails ArcError {
  claim if succeeds { result.path.start() == from and result.path.end() == @to }

  spiral = @spiral_from(from)
  chords = (spiral.bend() / (8.0 * chord_tolerance)).sqrt().ceil().to_int()
    else panic("an arc's bend is finite")
  chain = Chain { from, to: @to, spiral, segment_count: chords }

  Course {
    path: Path.along(chain, spiral.length()) else fail :too_large,
    entry: spiral.heading(0.0),
    exit: spiral.heading(1.0),
    bend_radius: spiral.length().powi(2) / spiral.bend(),
    slant: spiral.slant(),
  }
}

// Whether its ends lie on one circle.
pub fn Arc.can_start_at(self, from: Point) -> Bool {
  _ = @spiral_from(from) catch _ { return false }
  true
}

fn Arc.spiral_from(self, from: Point) -> Spiral fails ArcError {
  (from_x, from_y) = (from.x - @center_x, from.y - @center_y)
  (to_x, to_y) = (@to.x - @center_x, @to.y - @center_y)
  radius = F64(from_x).hypot(F64(from_y))
  end_radius = F64(to_x).hypot(F64(to_y))
  growth = end_radius - radius
  if radius == 0.0 or end_radius == 0.0 or growth.abs() > max_radius_mismatch { fail :not_a_circle }

  shortest = F64(from_x * to_y - from_y * to_x).atan2(F64(from_x * to_x + from_y * to_y))

  // Two different points on one spoke could mean no turn or a whole one, and a guess cuts metal.
  if shortest == 0.0 and (from_x, from_y) != (to_x, to_y) { fail :not_a_circle }

  Spiral {
    center: Point { x: @center_x, y: @center_y, z: from.z },
    angle: F64(from_y).atan2(F64(from_x)),
    sweep: match @turn {
      :counterclockwise => if shortest > 0.0 { shortest } else { shortest + tau }
      :clockwise => if shortest < 0.0 { shortest } else { shortest - tau }
    },
    radius,
    growth,
    rise: F64(@to.z - from.z),
  }
}
