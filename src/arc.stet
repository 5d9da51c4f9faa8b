// Arcs around a vertical axis. An arc that changes Z is a helix.
//
// Floating point only proposes the corners of an arc's chords. Its ends, and the checks against the
// travel and the clamps, are exact.
import math { tau }
import ./course { Course, Heading, Slant }
import ./path { Path }
import ./segment { Vertex }
import ./space { Coordinate, Point }

// Rounding an arc's ends and its center to whole steps can make its radii differ by 2√2 steps.
const max_radius_mismatch = 3.0

// How far a chord may stray from the arc, in steps. With rounding, the stage stays within a step.
const chord_tolerance = 0.125

// As seen from above.
pub type Turn = clockwise | counterclockwise

// If it ends at the X and Y where it starts, it's a full circle.
pub data Arc { turn: Turn, to: Point, center_x: Coordinate, center_y: Coordinate }

pub type ArcError = not_a_circle | too_large

pub fn Arc.course_from(self, from: Point) -> Course fails ArcError {
  claim if succeeds { result.path.start() == from and result.path.end() == @to }

  spiral = @spiral_from(from)
  chords = (spiral.bend() / (8.0 * chord_tolerance)).sqrt().ceil().to_int()
    else panic("an arc's bend is finite")
  var middle = List<Vertex>()
  for chord in 1..chords {
    middle.push(spiral.vertex(F64(chord) / F64(chords)) else fail :too_large)
  }

  Course {
    path: Frozen.of(Path(from, middle, @to, spiral.length())),
    entry: spiral.heading(0.0),
    exit: spiral.heading(1.0),
    bend_radius: spiral.length().powi(2) / spiral.bend(),
    slant: spiral.slant(),
  }
}

// An arc whose angle, radius and height each change evenly as `t` goes from 0 to 1. That spreads
// any mismatch of its radii along its whole length.
data Spiral {
  center: Point,  // level with the start
  angle: F64,
  sweep: F64,
  radius: F64,
  growth: F64,
  rise: F64,
}

fn Arc.spiral_from(self, from: Point) -> Spiral fails ArcError {
  (from_x, from_y) = (from.x - @center_x, from.y - @center_y)
  (to_x, to_y) = (@to.x - @center_x, @to.y - @center_y)
  radius = F64(from_x).hypot(F64(from_y))
  end_radius = F64(to_x).hypot(F64(to_y))
  growth = end_radius - radius
  if radius == 0.0 or end_radius == 0.0 or growth.abs() > max_radius_mismatch { fail :not_a_circle }

  shortest = F64(from_x * to_y - from_y * to_x).atan2(F64(from_x * to_x + from_y * to_y))

  // Two different points on one spoke could mean no turn or a whole one, and a guess cuts metal.
  if shortest == 0.0 and (from_x, from_y) != (to_x, to_y) { fail :not_a_circle }

  Spiral {
    center: Point { x: @center_x, y: @center_y, z: from.z },
    angle: F64(from_y).atan2(F64(from_x)),
    sweep: match @turn {
      :counterclockwise => if shortest > 0.0 { shortest } else { shortest + tau }
      :clockwise => if shortest < 0.0 { shortest } else { shortest - tau }
    },
    radius,
    growth,
    rise: F64(@to.z - from.z),
  }
}

fn Spiral.widest(self) -> F64 { max(@radius, @radius + @growth) }

// It's measured at the wider end, so that the stage is nowhere faster than planned.
fn Spiral.length(self) -> F64 { (@widest() * @sweep).hypot(@growth).hypot(@rise) }

// The greatest size of the position's second derivative by `t`.
fn Spiral.bend(self) -> F64 { (@widest() * @sweep * @sweep).hypot(2.0 * @growth * @sweep) }

// The cosine of the angle between the first and second derivatives, at the wider end. It's 1/3 at
// most.
fn Spiral.slant(self) -> Slant {
  @growth.abs() * @widest() * @sweep * @sweep / (@length() * @bend())
}

fn Spiral.polar(self, t: F64) -> (F64, F64) { (@radius + @growth * t, @angle + @sweep * t) }

fn Spiral.vertex(self, t: F64) -> Vertex? {
  (radius, angle) = @polar(t)
  Vertex.nearest(
    F64(@center.x) + radius * angle.cos(),
    F64(@center.y) + radius * angle.sin(),
    F64(@center.z) + @rise * t,
  )
}

fn Spiral.heading(self, t: F64) -> Heading {
  (radius, angle) = @polar(t)
  Heading {
    x: (@growth * angle.cos() - radius * @sweep * angle.sin()) / @length(),
    y: (@growth * angle.sin() + radius * @sweep * angle.cos()) / @length(),
    z: @rise / @length(),
  }
}
