// Straight pieces of a path, and the exact test of one against a region. Their ends lie on a grid
// that's finer than the motors' steps, so that an arc's chords can follow it closely.
import ./space { Coordinate, max_coordinate, Point, Region }

// Step n covers the fine coordinates from 16n up to 16(n + 1).
const fine_per_step = 16
const half_step = fine_per_step / 2

type Fine = Int where -max_coordinate * fine_per_step <= it < (max_coordinate + 1) * fine_per_step

pub data Vertex { x: Fine, y: Fine, z: Fine }

// Returns the vertex in the middle of a step.
pub fn Vertex.at(point: Point) -> Vertex {
  claim result.step() == point

  Vertex {
    x: point.x * fine_per_step + half_step,
    y: point.y * fine_per_step + half_step,
    z: point.z * fine_per_step + half_step,
  }
}

// Returns the vertex that's nearest to a place given in steps, or none if that's off the grid.
pub fn Vertex.nearest(x: F64, y: F64, z: F64) -> Vertex? {
  Vertex { x: try nearest_fine(x), y: try nearest_fine(y), z: try nearest_fine(z) }
}

fn nearest_fine(steps: F64) -> Fine? {
  Fine.of(try ((steps + 0.5) * F64(fine_per_step)).round().to_int())
}

pub fn Vertex.step(self) -> Point {
  Point {
    x: @x.floor_div(fine_per_step),
    y: @y.floor_div(fine_per_step),
    z: @z.floor_div(fine_per_step),
  }
}

pub data Segment { from: Vertex, to: Vertex }
pub data Fraction { part: Int, whole: Int } where 0 <= part <= whole, whole > 0

// Returns the step that the stage is on when it has come this far along the segment.
pub fn Segment.step_at(self, fraction: Fraction) -> Point {
  claim if fraction.part == 0 { result == @from.step() }
  claim if fraction.part == fraction.whole { result == @to.step() }

  Vertex {
    x: interpolate(@from.x, @to.x, fraction),
    y: interpolate(@from.y, @to.y, fraction),
    z: interpolate(@from.z, @to.z, fraction),
  }.step()
}

fn interpolate(from: Fine, to: Fine, fraction: Fraction) -> Fine {
  claim never panics
  claim min(from, to) <= result <= max(from, to)
  claim (result - from) * fraction.whole <= (to - from) * fraction.part
  claim (to - from) * fraction.part < (result - from + 1) * fraction.whole

  from + Int((i128(to - from) * fraction.part).floor_div(fraction.whole))
}

// Whether `step` is within half a step, on each axis, of the place `part / whole` of the way along.
pub spec fn is_nearest(step: Point, from: Point, to: Point, part: Int, whole: Int) -> Bool {
  rounds_to(step.x - from.x, (to.x - from.x) * part, whole)
    and rounds_to(step.y - from.y, (to.y - from.y) * part, whole)
    and rounds_to(step.z - from.z, (to.z - from.z) * part, whole)
}

spec fn rounds_to(steps: Int, numerator: Int, denominator: Int) -> Bool {
  -denominator <= 2 * (steps * denominator - numerator) <= denominator
}

pub proof fn steps_are_nearest(from: Point, to: Point, fraction: Fraction) {
  spec step = Segment { from: Vertex.at(from), to: Vertex.at(to) }.step_at(fraction)
  claim is_nearest(step, from, to, fraction.part, fraction.whole)

  axis_is_nearest(from.x, to.x, step.x, fraction)
  axis_is_nearest(from.y, to.y, step.y, fraction)
  axis_is_nearest(from.z, to.z, step.z, fraction)
}

proof fn axis_is_nearest(from: Coordinate, to: Coordinate, step: Int, fraction: Fraction) {
  spec fine =
    interpolate(from * fine_per_step + half_step, to * fine_per_step + half_step, fraction)

  require step == fine.floor_div(fine_per_step)

  claim rounds_to(step - from, (to - from) * fraction.part, fraction.whole)
}

// The part of a segment that's level with a region on one axis. It lasts from `enter / run` of the
// way along to `leave / run`.
data Overlap { enter: Int, leave: Int, run: Int }

fn overlap(from: Fine, to: Fine, low: Coordinate, high: Coordinate) -> Overlap {
  low_face = low * fine_per_step
  high_face = (high + 1) * fine_per_step
  if from <= to {
    Overlap { enter: low_face - from, leave: high_face - from, run: to - from }
  } else {
    Overlap { enter: from - high_face, leave: from - low_face, run: from - to }
  }
}

fn Overlap.is_on_segment(self) -> Bool { @enter <= @run and @leave >= 0 }

fn Overlap.meets(self, other: Overlap) -> Bool {
  @enter * other.run <= other.leave * @run and other.enter * @run <= @leave * other.run
}

// Returns whether the segment comes within half a step of the region, on all axes at once.
pub fn Segment.touches(self, region: Region) -> Bool {
  x = overlap(@from.x, @to.x, region.low.x, region.high.x)
  y = overlap(@from.y, @to.y, region.low.y, region.high.y)
  z = overlap(@from.z, @to.z, region.low.z, region.high.z)
  x.is_on_segment()
    and y.is_on_segment()
    and z.is_on_segment()
    and x.meets(y)
    and x.meets(z)
    and y.meets(z)
}

// A box around some vertices, and so around the segments between them.
pub data Bounds { low: Vertex, high: Vertex }

pub fn Bounds.at(vertex: Vertex) -> Bounds { Bounds { low: vertex, high: vertex } }

pub fn Bounds.including(self, vertex: Vertex) -> Bounds {
  Bounds {
    low: Vertex { x: min(@low.x, vertex.x), y: min(@low.y, vertex.y), z: min(@low.z, vertex.z) },
    high: Vertex {
      x: max(@high.x, vertex.x),
      y: max(@high.y, vertex.y),
      z: max(@high.z, vertex.z),
    },
  }
}

pub spec fn Bounds.holds(self, vertex: Vertex) -> Bool {
  @low.x <= vertex.x <= @high.x and @low.y <= vertex.y <= @high.y and @low.z <= vertex.z <= @high.z
}

pub spec fn Bounds.surrounds(self, segment: Segment) -> Bool {
  @holds(segment.from) and @holds(segment.to)
}

pub fn Bounds.is_inside(self, region: Region) -> Bool {
  region.contains(@low.step()) and region.contains(@high.step())
}

// If this is false, no segment in the box touches the region.
pub fn Bounds.is_near(self, region: Region) -> Bool {
  overlap(@low.x, @high.x, region.low.x, region.high.x).is_on_segment()
    and overlap(@low.y, @high.y, region.low.y, region.high.y).is_on_segment()
    and overlap(@low.z, @high.z, region.low.z, region.high.z).is_on_segment()
}

pub proof fn is_near_if_touched(segment: Segment, bounds: Bounds, region: Region) {
  claim if bounds.surrounds(segment) and segment.touches(region) { bounds.is_near(region) }
}

// `touches` misses no step that the stage could be on.
pub proof fn touches_if_entered(segment: Segment, region: Region, fraction: Fraction) {
  require region.contains(segment.step_at(fraction))
  claim segment.touches(region)

  Segment { from, to } = segment
  overlap_covers(from.x, to.x, region.low.x, region.high.x, fraction)
  overlap_covers(from.y, to.y, region.low.y, region.high.y, fraction)
  overlap_covers(from.z, to.z, region.low.z, region.high.z, fraction)

  // All three overlaps cover the same fraction, so each pair of them meets.
  x = overlap(from.x, to.x, region.low.x, region.high.x)
  y = overlap(from.y, to.y, region.low.y, region.high.y)
  z = overlap(from.z, to.z, region.low.z, region.high.z)
  overlaps_meet(x, y, fraction)
  overlaps_meet(x, z, fraction)
  overlaps_meet(y, z, fraction)
}

spec fn Overlap.covers(self, fraction: Fraction) -> Bool {
  @run >= 0 and @enter * fraction.whole <= @run * fraction.part <= @leave * fraction.whole
}

proof fn overlap_covers(
  from: Fine,
  to: Fine,
  low: Coordinate,
  high: Coordinate,
  fraction: Fraction,
) {
  require low <= interpolate(from, to, fraction).floor_div(fine_per_step) <= high
  claim overlap(from, to, low, high).covers(fraction)
  claim overlap(from, to, low, high).is_on_segment()
}

proof fn overlaps_meet(a: Overlap, b: Overlap, fraction: Fraction) {
  require a.covers(fraction) and b.covers(fraction)
  claim a.enter * b.run <= b.leave * a.run and b.enter * a.run <= a.leave * b.run
}
