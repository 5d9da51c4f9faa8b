import math { pi }
import ./course { Heading }
import ./fixtures { at }

fn around_origin(turn: Turn, from: Point, to: Point) -> Course {
  Arc { turn, to, center_x: 0, center_y: 0 }.course_from(from)
}

fn halfway(course: Course) -> Point { course.path.step_at(course.path.length / 2) }

test "the turn chooses which way round an arc goes" {
  short = around_origin(:counterclockwise, at(1000, 0, 0), at(0, 1000, 0))
  expect halfway(short) == at(707, 707, 0)
  expect short.path.steps().is_near(500.0 * pi, 1e-5)
  expect short.entry.change_to(Heading { y: 1.0 }) < 1e-9
  expect short.exit.change_to(Heading { x: -1.0 }) < 1e-9

  long = around_origin(:clockwise, at(1000, 0, 0), at(0, 1000, 0))
  expect halfway(long) == at(-707, -707, 0)
  expect long.entry.change_to(Heading { y: -1.0 }) < 1e-9
  expect long.bend_radius.is_near(1000.0, 1e-6)
}

test "an arc that ends above its start is one turn of a helix" {
  expect halfway(around_origin(each(Turn.all), at(30, 40, 0), at(30, 40, 80))) == at(-30, -40, 40)
}

test "an arc's ends have to lie on one circle" {
  to = each(at(0, 104, 0), at(0, 96, 0), at(101, 0, 0))
  expect around_origin(:clockwise, at(100, 0, 0), to) fails :not_a_circle
  expect around_origin(:clockwise, at(0, 0, 0), at(1, 0, 0)) fails :not_a_circle
  expect around_origin(:clockwise, at(1, 0, 0), at(0, 0, 0)) fails :not_a_circle
  expect around_origin(:clockwise, at(100, 0, 0), at(0, 103, 0)).path.end() == at(0, 103, 0)
}

test "the largest circle is too large, but a piece of it isn't" {
  far = space.max_coordinate
  circle = Arc { turn: :clockwise, to: at(0, 0, 0), center_x: far, center_y: -far }
  expect circle.course_from(at(0, 0, 0)) fails :too_large
  expect circle.course_from(at(-1, -1, 0)).path.steps().is_near(1.414, 0.001)
}

type Offset = Int where -1_000_000 <= it <= 1_000_000

test "the stage stays within a step of a true circle" (x: Offset, y: Offset) {
  if (x, y) == (0, 0) { return }
  circle = around_origin(:counterclockwise, at(x, y, 0), at(x, y, 0)).path
  for sample in 0..=97 {
    angle = tau * F64(sample) / 97.0
    step = circle.step_at(circle.length * sample / 97)
    error_x = F64(step.x) - (F64(x) * angle.cos() - F64(y) * angle.sin())
    error_y = F64(step.y) - (F64(x) * angle.sin() + F64(y) * angle.cos())
    expect error_x.hypot(error_y) < 1.0
  }
}

test "a helix's headings climb as it does" {
  helix = around_origin(:counterclockwise, at(1000, 0, 0), at(-1000, 0, 3142))
  part = F64(0.5).sqrt()
  expect helix.entry.change_to(Heading { y: part, z: part }) < 0.001
  expect helix.exit.change_to(Heading { y: -part, z: part }) < 0.001
}

test "a short arc whose radii differ heads for its end, and not along the circle" {
  short = around_origin(:clockwise, at(60_000, 80_000, 0), at(60_003, 80_000, 0))
  expect short.entry.change_to(Heading { x: 1.0 }) < 0.001
}

test "an arc whose radii differ spreads that along its length, and bends more for it" {
  spiral = around_origin(:counterclockwise, at(100, 0, 0), at(0, 103, 0))
  expect halfway(spiral) == at(72, 72, 0)  // 101.5 / √2

  // At its wide end, its velocity is (2π, 3) and its acceleration is (3π, -π²).
  tight = around_origin(:counterclockwise, at(1, 0, 0), at(0, 4, 0))
  expect tight.bend_radius.is_near(3.552, 0.001) and tight.slant.is_near(0.312, 0.001)
}
