// The way that one move takes: a chain of segments that each cover an equal share of its length.
// The stage follows the same segments that are checked against the clamps.
import ./segment { Fraction, Segment, Vertex }
import ./space { Point, Region }

// Distances along a path are in millionths of a step.
pub const units_per_step = 1_000_000
const max_length = 1_000_000_000 * units_per_step

pub type Length = Int where 1 <= it <= max_length
pub type Path { vertices: List<Vertex>, pub readonly length: Length } where vertices.size >= 2

// Returns a path that's `steps` long. Only its middle comes from floating-point arithmetic.
pub fn Path.new(from: Point, middle: [Vertex], to: Point, steps: F64) -> Path {
  claim result.start() == from and result.end() == to
  claim result.vertices == [Vertex.at(from)] + middle + [Vertex.at(to)]
  claim if 0.0 <= steps <= 1e9 { steps <= 1.000001 * result.steps() }

  units = (steps * F64(units_per_step)).ceil().to_int(0, max_length)
    else panic("no path between two points is that long")

  // Even a move that goes nowhere has a length, so that it takes its turn in the queue.
  Path { vertices: [Vertex.at(from)] + middle + [Vertex.at(to)], length: max(units, 1) }
}

pub fn line(from: Point, to: Point) -> Path {
  claim result.start() == from and result.end() == to
  claim result.is_one_segment() and result.is_straight()
  claim result.spans_its_ends()

  (x, y, z) = (F64(to.x - from.x), F64(to.y - from.y), F64(to.z - from.z))
  straight = Path(from, [], to, (x * x + y * y + z * z).sqrt())
  proof one_segment_is_straight(straight, from, to)
  straight
}

pub fn Path.steps(self) -> F64 { F64(@length) / F64(units_per_step) }
pub fn Path.start(self) -> Point { @vertices[0].step() }
pub fn Path.end(self) -> Point { @vertices[@vertices.size - 1].step() }

fn Path.segment_count(self) -> Int { @vertices.size - 1 }

fn Path.segment(self, index: Int) -> Segment {
  require 0 <= index < @segment_count()

  Segment { from: @vertices[index], to: @vertices[index + 1] }
}

// Returns the segment that `distance` falls in, and how far along it.
fn Path.locate(self, distance: Int) -> (Int, Fraction) {
  require 0 <= distance <= @length
  claim never panics
  claim 0 <= result.0 < @segment_count()
  claim if distance == 0 { result.0 == 0 and result.1.part == 0 }
  claim if distance == @length {
    result.0 == @segment_count() - 1 and result.1.part == result.1.whole
  }

  if distance == @length {
    return (@segment_count() - 1, Fraction { part: 1, whole: 1 })
  }

  scaled = i128(distance) * @segment_count()
  (Int(scaled / @length), Fraction { part: Int(scaled % @length), whole: @length })
}

// Returns the step that the stage is on when it has come this far.
pub fn Path.step_at(self, distance: Int) -> Point {
  require 0 <= distance <= @length
  claim never panics
  claim if distance == 0 { result == @start() }
  claim if distance == @length { result == @end() }

  (index, fraction) = @locate(distance)
  @segment(index).step_at(fraction)
}

pub spec fn Path.is_one_segment(self) -> Bool {
  @vertices == [Vertex.at(@start()), Vertex.at(@end())]
}

// All the way, the stage is on the step that's nearest to an even journey between the ends.
pub spec fn Path.is_straight(self) -> Bool {
  every distance in 0..=@length {
    segment.is_nearest(@step_at(distance), @start(), @end(), distance, @length)
  }
}

// Whether its length, which sets the stage's pace, covers the distance between its ends.
pub spec fn Path.spans_its_ends(self) -> Bool {
  (from, to) = (@start(), @end())
  (x, y, z) = (F64(to.x - from.x), F64(to.y - from.y), F64(to.z - from.z))
  (x * x + y * y + z * z).sqrt() <= 1.000001 * @steps()
}

pub spec fn Path.never_enters(self, region: Region) -> Bool {
  every distance in 0..=@length { not region.contains(@step_at(distance)) }
}

pub spec fn Path.never_leaves(self, region: Region) -> Bool {
  every distance in 0..=@length { region.contains(@step_at(distance)) }
}

// Returns whether the path comes within half a step of the region.
pub fn Path.touches(self, region: Region) -> Bool {
  claim result or @never_enters(region)
  claim if @is_one_segment() and region.is_clear_of_box(@start(), @end()) { not result }

  for index in 0..@segment_count() {
    if @segment(index).touches(region) { return true }
  }

  prove every distance in 0..=@length { not region.contains(@step_at(distance)) } by {
    (index, fraction) = @locate(distance)
    if region.contains(@step_at(distance)) {
      segment.touches_if_entered(@segment(index), region, fraction)
    }
  }

  false
}

pub fn Path.is_inside(self, region: Region) -> Bool {
  claim if result { @never_leaves(region) }
  claim if @is_one_segment() and region.contains(@start()) and region.contains(@end()) { result }

  @vertices.all(vertex => region.contains(vertex.step()))
}

proof fn one_segment_is_straight(path: Path, from: Point, to: Point) {
  require path.vertices == [Vertex.at(from), Vertex.at(to)]
  claim path.is_straight()

  prove every distance in 0..=path.length {
    segment.is_nearest(path.step_at(distance), from, to, distance, path.length)
  } by {
    (index, fraction) = path.locate(distance)
    segment.steps_are_nearest(from, to, fraction)
    prove if distance < path.length { fraction.part == distance and fraction.whole == path.length }
  }
}
