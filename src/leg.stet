// Turns an order into a move for the planner: it checks the path, and works out its speeds.
import ./clearance { check_path, Clamp, is_safe }
import ./course { Course }
import ./machine { any_corner_allows_a_crawl, Machine, StepsPerSecond }
import ./order { Order }
import ./planner { Move }
import ./refusal { Refusal }
import ./space { Point }

// A move that's ready to be queued.
pub data Leg { course: Frozen<Course>, speed: StepsPerSecond }

// Checks an order whose move would begin on `start`. Single moves and a job's moves both come here,
// so they get the same verdicts.
pub fn Leg.for_order(order: Order, start: Point, machine: Machine, clamps: [Clamp]) -> Leg
    fails Refusal {
  claim if succeeds {
    result.is_allowed(machine, clamps)
      and result.speed == order.speed
      and result.course.path.start() == start
      and order.shape.leads(start, result.course.path.end())
      and order.shape.is_followed_by(result.course, start)
  }

  order.check_terms(start, machine)
  course = order.shape.course_from(start)
  check_path(course.path, machine, clamps)
  Leg { course: Frozen.of(course), speed: order.speed }
}

pub spec fn Leg.is_allowed(self, machine: Machine, clamps: [Clamp]) -> Bool {
  @speed <= machine.max_speed and is_safe(@course.path, machine, clamps)
}

// Whether the legs are allowed, and lead on from `start` without a gap.
pub spec fn can_take(legs: [Leg], start: Point, machine: Machine, clamps: [Clamp]) -> Bool {
  every i, leg in legs {
    leg.is_allowed(machine, clamps)
      and leg.course.path.start() == if i == 0 { start } else { legs[i - 1].course.path.end() }
  }
}

pub fn Leg.as_move(self, id: Int?, before: Frozen<Course>?, machine: Machine) -> Move {
  claim result.id == id and result.top_speed <= @speed * 1000
  claim identical(result.course, @course)
  claim suits_path(result, machine)
  claim if before is some(previous) { suits_corner(previous, result, machine) }

  // The planner may take a corner at a crawl, even if that's above its speed.
  proof if before is some(previous) { any_corner_allows_a_crawl(machine, previous, @course) }

  Move {
    id,
    course: @course,
    top_speed: machine.top_speed(@course, @speed),
    corner_speed: if before is some(previous) {
      machine.corner_speed(previous, @course)
    } else {
      0
    },
  }
}

// Any speed that the planner may choose suits the move's own path, and its corner with the move
// before it.
pub spec fn suits_motors(moves: [Move], machine: Machine) -> Bool {
  every i, move in moves {
    suits_path(move, machine) and (i == 0 or suits_corner(moves[i - 1].course, move, machine))
  }
}

pub spec fn suits_path(move: Move, machine: Machine) -> Bool {
  opaque

  every speed in 0..=move.top_speed { machine.can_follow(move.course, speed) }
}

pub spec fn suits_corner(before: Course, move: Move, machine: Machine) -> Bool {
  opaque

  every speed in 0..=max(move.corner_speed, machine.acceleration) {
    machine.can_turn(before, move.course, speed)
  }
}
