// Works out shapes for the tests to order, as a caller would.
import math { tau }
import ../arc { Arc }
import ../fixtures { at }
import ../order { Order, Shape }
import ../space { Point }

pub fn turning(turn: arc.Turn, to: Point, center: Point) -> Shape {
  :arc(Arc { turn, to, center_x: center.x, center_y: center.y })
}

// The step that's nearest to the place `distance` away at that angle, as seen from above.
pub fn step_toward(from: Point, angle: F64, distance: F64) -> Point {
  x = (distance * angle.cos()).round().to_int() else panic("it's finite")
  y = (distance * angle.sin()).round().to_int() else panic("it's finite")
  at(from.x + x, from.y + y, from.z)
}

// The arc that turns left by about `sweep` radians between two steps, or right if that's negative.
pub fn bowed(from: Point, to: Point, sweep: F64) -> Shape {
  (x, y) = (F64(to.x - from.x), F64(to.y - from.y))
  radius = x.hypot(y) / 2.0 / (sweep / 2.0).sin()
  center = step_toward(from, y.atan2(x) + tau / 4.0 - sweep / 2.0, radius)
  turning(if sweep > 0.0 { :counterclockwise } else { :clockwise }, to, center)
}

// The order that a caller would work out by hand, for a copy that's `by` away.
pub fn shifted(order: Order, by: Point) -> Order {
  shape: Shape = match order.shape {
    :jog(offset) => :jog(offset)
    :line(to) => :line(at(to.x + by.x, to.y + by.y, to.z + by.z))
    :arc(Arc { turn, to, center_x, center_y }) => turning(
      turn,
      at(to.x + by.x, to.y + by.y, to.z + by.z),
      at(center_x + by.x, center_y + by.y, 0),
    )
  }

  Order { shape, speed: order.speed }
}
