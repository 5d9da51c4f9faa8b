// Places on the stage, in whole motor steps. Z points up, away from the table.

pub const max_coordinate = 10_000_000

pub type Coordinate = Int where -max_coordinate <= it <= max_coordinate
pub data Point { x: Coordinate, y: Coordinate, z: Coordinate }

pub fn read_coordinate(text: Str) -> Coordinate? { Coordinate.of(try text.to_int()) }

// Returns none if the sum is too far out to be a Point.
pub fn Point.plus(self, offset: Point) -> Point? {
  claim if result is some(sum) {
    sum.x == @x + offset.x and sum.y == @y + offset.y and sum.z == @z + offset.z
  }

  Point {
    x: try Coordinate.of(@x + offset.x),
    y: try Coordinate.of(@y + offset.y),
    z: try Coordinate.of(@z + offset.z),
  }
}

// Whether this is where `step` is, as measured from `origin`.
pub spec fn Point.is_measured_from(self, origin: Point, step: Point) -> Bool {
  step.x == origin.x + @x and step.y == origin.y + @y and step.z == origin.z + @z
}

pub Point is Shown {
  fn text(self) -> Text { "{@x},{@y},{@z}" }
}

pub Point is FromText {
  misfit = "must be X,Y,Z in steps"

  fn read(text: Str) -> Point? {
    [x, y, z] = text.split(',').list() else return none
    Point { x: try read_coordinate(x), y: try read_coordinate(y), z: try read_coordinate(z) }
  }
}

// A box whose sides follow the axes. Its faces are part of it.
pub data Region { low: Point, high: Point } where low.x <= high.x, low.y <= high.y, low.z <= high.z

// Returns the region that has `a` and `b` at opposite corners.
pub fn Region.spanning(a: Point, b: Point) -> Region {
  claim result.contains(a) and result.contains(b)

  Region {
    low: Point { x: min(a.x, b.x), y: min(a.y, b.y), z: min(a.z, b.z) },
    high: Point { x: max(a.x, b.x), y: max(a.y, b.y), z: max(a.z, b.z) },
  }
}

pub fn Region.contains(self, point: Point) -> Bool {
  @low.x <= point.x <= @high.x and @low.y <= point.y <= @high.y and @low.z <= point.z <= @high.z
}

// Whether the region shares no step with the box that has `a` and `b` at opposite corners.
pub spec fn Region.is_clear_of_box(self, a: Point, b: Point) -> Bool {
  max(a.x, b.x) < @low.x
    or max(a.y, b.y) < @low.y
    or max(a.z, b.z) < @low.z
    or min(a.x, b.x) > @high.x
    or min(a.y, b.y) > @high.y
    or min(a.z, b.z) > @high.z
}
