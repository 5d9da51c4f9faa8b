// The way that one move takes: a chain of segments that each cover an equal share of its length.
// The stage follows the same segments that are checked against the clamps.
import ./segment { Bounds, Fraction, Segment, Vertex }
import ./space { Point, Region }
import ./spiral { Spiral }

// Distances along a path are in millionths of a step.
pub const units_per_step = 1_000_000
const max_length = 1_000_000_000 * units_per_step

pub type Length = Int where 1 <= it <= max_length

// The segments from one step to another. A large arc has thousands, and a job can queue 50,000
// arcs, so each vertex is worked out when it's needed. Only an arc has any between its ends.
pub data Chain { from: Point, to: Point, spiral: Spiral? = none, segment_count: Size = 1 }
  where segment_count >= 1

// Returns none if it's off the grid. Only the middle comes from floating-point arithmetic.
fn Chain.vertex(self, index: Int) -> Vertex? {
  if index == 0 { return Vertex.at(@from) }
  if index == @segment_count { return Vertex.at(@to) }
  (try @spiral).vertex(F64(index) / F64(@segment_count))
}

// A path keeps the bounds of each stretch of this many segments, so that a check only has to work
// out the stretches that come near a clamp.
const segments_per_stretch = 128

fn Chain.stretch_count(self) -> Int { @segment_count.ceil_div(segments_per_stretch) }

// The indexes of the stretch's first and last vertices.
fn Chain.ends_of(self, stretch: Int) -> (Int, Int) {
  (stretch * segments_per_stretch, min((stretch + 1) * segments_per_stretch, @segment_count))
}

fn Chain.bounds_of(self, stretch: Int) -> Bounds? {
  require 0 <= stretch < @stretch_count()
  claim if result is some(bounds) { @is_bounded_by(bounds, stretch) }
  claim if @segment_count == 1 {
    result == Bounds.at(Vertex.at(@from)).including(Vertex.at(@to))
  }

  (first, last) = @ends_of(stretch)
  var bounds = Bounds.at(try @vertex(first))
  for index in first + 1..last + 1 { bounds = bounds.including(try @vertex(index)) }
  bounds
}

spec fn Chain.is_bounded_by(self, bounds: Bounds, stretch: Int) -> Bool {
  every index in 0..=@segment_count {
    if stretch * segments_per_stretch <= index <= (stretch + 1) * segments_per_stretch {
      @vertex(index) is some(vertex) and bounds.holds(vertex)
    }
  }
}

pub type Path { chain: Chain, stretches: List<Bounds>, pub readonly length: Length }
  claim @stretches.size == @chain.stretch_count()
  claim every stretch, bounds in @stretches { @chain.is_bounded_by(bounds, stretch) }

// Returns a path that's `steps` long, or none if the chain goes off the grid.
pub fn Path.along(chain: Chain, steps: F64) -> Path? {
  claim if result is some(path) { identical(path.chain, chain) }
  claim if chain.segment_count == 1 { result is some(path) and path.is_one_segment() }
  claim if result is some(path) and 0.0 <= steps <= 1e9 { steps <= 1.000001 * path.steps() }

  units = (steps * F64(units_per_step)).ceil().to_int(0, max_length)
    else panic("no path between two points is that long")

  var stretches = List<Bounds>()
  stretches.reserve(chain.stretch_count())
  for stretch in 0..chain.stretch_count() { stretches.push(try chain.bounds_of(stretch)) }

  // Even a move that goes nowhere has a length, so that it takes its turn in the queue.
  Path { chain, stretches, length: max(units, 1) }
}

pub fn line(from: Point, to: Point) -> Path {
  claim result.start() == from and result.end() == to
  claim result.is_one_segment() and result.is_straight()
  claim result.spans_its_ends()

  (x, y, z) = (F64(to.x - from.x), F64(to.y - from.y), F64(to.z - from.z))
  straight = Path.along(Chain { from, to }, (x * x + y * y + z * z).sqrt())
    else panic("every step is on the grid")
  proof one_segment_is_straight(straight, from, to)
  straight
}

pub fn Path.steps(self) -> F64 { F64(@length) / F64(units_per_step) }
pub fn Path.start(self) -> Point { @chain.from }
pub fn Path.end(self) -> Point { @chain.to }

fn Path.segment_count(self) -> Int { @chain.segment_count }

fn Path.vertex(self, index: Int) -> Vertex {
  require 0 <= index <= @segment_count()
  claim never panics
  claim @chain.vertex(index) == result

  // The stretch that it's in has bounds, so all of that stretch is on the grid.
  spec stretch = min(index, @segment_count() - 1) / segments_per_stretch
  prove @chain.is_bounded_by(@stretches[stretch], stretch)
  @chain.vertex(index) else panic("a path is only made from a chain that's on the grid")
}

fn Path.segment(self, index: Int) -> Segment {
  require 0 <= index < @segment_count()

  Segment { from: @vertex(index), to: @vertex(index + 1) }
}

// Returns the segment that `distance` falls in, and how far along it.
fn Path.locate(self, distance: Int) -> (Int, Fraction) {
  require 0 <= distance <= @length
  claim never panics
  claim 0 <= result.0 < @segment_count()
  claim if distance == 0 { result.0 == 0 and result.1.part == 0 }
  claim if distance == @length {
    result.0 == @segment_count() - 1 and result.1.part == result.1.whole
  }

  if distance == @length {
    return (@segment_count() - 1, Fraction { part: 1, whole: 1 })
  }

  scaled = i128(distance) * @segment_count()
  (Int(scaled / @length), Fraction { part: Int(scaled % @length), whole: @length })
}

// Returns the step that the stage is on when it has come this far.
pub fn Path.step_at(self, distance: Int) -> Point {
  require 0 <= distance <= @length
  claim never panics
  claim if distance == 0 { result == @start() }
  claim if distance == @length { result == @end() }

  (index, fraction) = @locate(distance)
  @segment(index).step_at(fraction)
}

pub spec fn Path.is_one_segment(self) -> Bool {
  @segment_count() == 1
    and @stretches == [Bounds.at(Vertex.at(@start())).including(Vertex.at(@end()))]
}

// All the way, the stage is on the step that's nearest to an even journey between the ends.
pub spec fn Path.is_straight(self) -> Bool {
  every distance in 0..=@length {
    segment.is_nearest(@step_at(distance), @start(), @end(), distance, @length)
  }
}

// Whether its length, which sets the stage's pace, covers the distance between its ends.
pub spec fn Path.spans_its_ends(self) -> Bool {
  (from, to) = (@start(), @end())
  (x, y, z) = (F64(to.x - from.x), F64(to.y - from.y), F64(to.z - from.z))
  (x * x + y * y + z * z).sqrt() <= 1.000001 * @steps()
}

pub spec fn Path.never_enters(self, region: Region) -> Bool {
  every distance in 0..=@length { not region.contains(@step_at(distance)) }
}

pub spec fn Path.never_leaves(self, region: Region) -> Bool {
  every distance in 0..=@length { region.contains(@step_at(distance)) }
}

// Returns whether the path comes within half a step of the region.
pub fn Path.touches(self, region: Region) -> Bool {
  claim result or @never_enters(region)
  claim if @is_one_segment() and region.is_clear_of_box(@start(), @end()) { not result }

  for stretch, bounds in @stretches {
    invariant every index in 0..@segment_count() {
      index >= stretch * segments_per_stretch or not @segment(index).touches(region)
    }

    if bounds.is_near(region) and @stretch_touches(stretch, region) { return true }

    // Skipping a stretch that isn't near the region misses nothing.
    prove every index in 0..@segment_count() {
      index / segments_per_stretch != stretch or not @segment(index).touches(region)
    } by {
      segment_is_bounded(self, index)
      segment.is_near_if_touched(@segment(index), bounds, region)
    }
  }

  prove every distance in 0..=@length { not region.contains(@step_at(distance)) } by {
    (index, fraction) = @locate(distance)
    if region.contains(@step_at(distance)) {
      segment.touches_if_entered(@segment(index), region, fraction)
    }
  }

  false
}

fn Path.stretch_touches(self, stretch: Int, region: Region) -> Bool {
  require 0 <= stretch < @chain.stretch_count()
  claim result == any index in 0..@segment_count() {
    index / segments_per_stretch == stretch and @segment(index).touches(region)
  }

  (first, last) = @chain.ends_of(stretch)
  var from = @vertex(first)
  for index in first..last {
    invariant from == @vertex(index)
    invariant every earlier in first..index { not @segment(earlier).touches(region) }

    to = @vertex(index + 1)
    prove @segment(index) == Segment { from, to }
    if (Segment { from, to }).touches(region) { return true }
    from = to
  }

  false
}

pub fn Path.is_inside(self, region: Region) -> Bool {
  claim if result { @never_leaves(region) }
  claim if @is_one_segment() and region.contains(@start()) and region.contains(@end()) { result }

  if not @stretches.all(bounds => bounds.is_inside(region)) { return false }
  prove every distance in 0..=@length { region.contains(@step_at(distance)) } by {
    segment_is_bounded(self, @locate(distance).0)
  }

  true
}

proof fn segment_is_bounded(path: Path, index: Int) {
  require 0 <= index < path.segment_count()

  spec stretch = index / segments_per_stretch
  claim stretch < path.stretches.size and path.stretches[stretch].surrounds(path.segment(index))
}

proof fn one_segment_is_straight(path: Path, from: Point, to: Point) {
  require path.segment_count() == 1 and path.start() == from and path.end() == to
  claim path.is_straight()

  prove every distance in 0..=path.length {
    segment.is_nearest(path.step_at(distance), from, to, distance, path.length)
  } by {
    (index, fraction) = path.locate(distance)
    segment.steps_are_nearest(from, to, fraction)
    prove if distance < path.length { fraction.part == distance and fraction.whole == path.length }
  }
}
