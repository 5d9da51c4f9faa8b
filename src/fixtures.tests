// Helpers that the tests share.
import ./space { Coordinate, Point, Region }

pub fn at(x: Coordinate, y: Coordinate, z: Coordinate) -> Point { Point { x, y, z } }

// A point in a space that's small enough for generated paths and clamps to meet often.
pub data NearPoint { x: Near, y: Near, z: Near }
pub type Near = Int where 0 <= it <= 12

pub fn NearPoint.point(self) -> Point { at(@x, @y, @z) }
