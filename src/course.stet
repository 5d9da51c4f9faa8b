// A path together with what decides how fast it can be taken: where it points, and how it bends.
import ./path { Path }
import ./space { Point }

// How far each axis goes for each step along the path. It's all zeros if the path goes nowhere.
pub data Heading { x: F64 = 0.0, y: F64 = 0.0, z: F64 = 0.0 }

// The change of velocity in turning to `next` at a speed of 1. It's 2 for a reversal.
pub fn Heading.change_to(self, next: Heading) -> F64 {
  (next.x - @x).hypot(next.y - @y).hypot(next.z - @z)
}

// The share of a bend's acceleration that acts along the path. It's 0 on a circle or a helix.
pub type Slant = F64 where 0.0 <= it <= 1.0

pub data Course {
  path: Path,
  entry: Heading,
  exit: Heading,
  bend_radius: F64,  // in steps, where the path is tightest
  slant: Slant = 0.0,
}

pub fn Course.line(from: Point, to: Point) -> Course {
  claim result.path.start() == from and result.path.end() == to

  straight = path.line(from, to)
  steps = straight.steps()
  heading = Heading {
    x: F64(to.x - from.x) / steps,
    y: F64(to.y - from.y) / steps,
    z: F64(to.z - from.z) / steps,
  }

  Course { path: straight, entry: heading, exit: heading, bend_radius: F64.infinity() }
}
