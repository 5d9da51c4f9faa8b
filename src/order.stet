// A move as a caller asks for it, before anything has been checked.
import ./arc { Arc }
import ./course { Course }
import ./machine { Machine }
import ./refusal { Refusal }
import ./space { Point }

pub type Shape = line(to: Point) | jog(offset: Point) | arc(Arc)

pub data Order {
  shape: Shape,
  speed: Int,           // in steps a second
  from: Point? = none,  // where the caller expects the move to start
}

// Checks the parts of an order that aren't its shape.
pub fn Order.check_terms(self, start: Point, machine: Machine) fails Refusal {
  if not (1 <= @speed <= machine.max_speed) { fail :bad_speed }
  if @from is some(expected) and expected != start { fail :wrong_start }
}

pub spec fn Shape.leads(self, start: Point, end: Point) -> Bool {
  match self {
    :line(to) => end == to
    :jog(by) => end.x - start.x == by.x and end.y - start.y == by.y and end.z - start.z == by.z
    :arc(curve) => end == curve.to
  }
}

pub spec fn Shape.is_followed_by(self, course: Course, start: Point) -> Bool {
  match self {
    :line(_) | :jog(_) => course.path.is_straight()
      and course.path.spans_its_ends()
      and identical(course, Course.line(start, course.path.end()))
    :arc(curve) => curve.course_from(start) returns curved and identical(course, curved)
  }
}

pub fn Shape.course_from(self, start: Point) -> Course fails Refusal {
  claim every to: Point {
    if self is not :arc(_) and @leads(start, to) { succeeds and result.path.is_one_segment() }
  }

  claim if succeeds { @is_followed_by(result, start) }
  claim if succeeds {
    result.path.start() == start and @leads(start, result.path.end())
  }

  match self {
    :line(to) => Course.line(start, to)
    :jog(offset) => Course.line(start, start.plus(offset) else fail :out_of_travel)
    :arc(curve) => curve.course_from(start) catch problem {
      match problem {
        :not_a_circle => fail :bad_arc
        :too_large => fail :out_of_travel
      }
    }
  }
}
