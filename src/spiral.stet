// The curve that an arc follows, in floating point.
import ./course { Heading, Slant }
import ./segment { Vertex }
import ./space { Point }

// An arc whose angle, radius and height each change evenly as `t` goes from 0 to 1. That spreads
// any mismatch of its radii along its whole length.
pub data Spiral {
  center: Point,  // level with the start
  angle: F64,
  sweep: F64,
  radius: F64,
  growth: F64,
  rise: F64,
}

fn Spiral.widest(self) -> F64 { max(@radius, @radius + @growth) }

// It's measured at the wider end, so that the stage is nowhere faster than planned.
pub fn Spiral.length(self) -> F64 { (@widest() * @sweep).hypot(@growth).hypot(@rise) }

// The greatest size of the position's second derivative by `t`.
pub fn Spiral.bend(self) -> F64 { (@widest() * @sweep * @sweep).hypot(2.0 * @growth * @sweep) }

// The cosine of the angle between the first and second derivatives, at the wider end. It's 1/3 at
// most.
pub fn Spiral.slant(self) -> Slant {
  @growth.abs() * @widest() * @sweep * @sweep / (@length() * @bend())
}

fn Spiral.polar(self, t: F64) -> (F64, F64) { (@radius + @growth * t, @angle + @sweep * t) }

pub fn Spiral.vertex(self, t: F64) -> Vertex? {
  (radius, angle) = @polar(t)
  Vertex.nearest(
    F64(@center.x) + radius * angle.cos(),
    F64(@center.y) + radius * angle.sin(),
    F64(@center.z) + @rise * t,
  )
}

pub fn Spiral.heading(self, t: F64) -> Heading {
  (radius, angle) = @polar(t)
  Heading {
    x: (@growth * angle.cos() - radius * @sweep * angle.sin()) / @length(),
    y: (@growth * angle.sin() + radius * @sweep * angle.cos()) / @length(),
    z: @rise / @length(),
  }
}
