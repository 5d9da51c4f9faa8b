import random
import ./arc { Arc, Turn }
import ./fixtures { at, NearPoint }

test "a line is as long as the distance between its ends" {
  path = line(at(1, 1, 1), at(3, 4, 7))
  expect path.length == 7 * units_per_step
  expect line(at(0, 0, 0), at(30, 40, 0)).step_at(10 * units_per_step) == at(6, 8, 0)
}

test "a line that goes nowhere stays on its step" {
  path = line(at(5, 6, 7), at(5, 6, 7))
  expect path.step_at(each(0..=path.length)) == at(5, 6, 7)
}

test "a line can run one step beside a clamp, but not through its corner" {
  clamp = Region.spanning(at(10, 10, 0), at(20, 20, 5))
  expect not line(at(0, 9, 0), at(30, 9, 0)).touches(clamp)
  expect not line(at(0, 15, 6), at(30, 15, 6)).touches(clamp)
  expect line(at(0, 20, 0), at(20, 0, 0)).touches(clamp)
}

test "a line is inside a region if its ends are" (a: NearPoint, b: NearPoint) {
  region = Region.spanning(at(0, 0, 0), at(9, 9, 9))
  expect line(a.point(), b.point()).is_inside(region)
    == (region.contains(a.point()) and region.contains(b.point()))
}

// The regions are within a few steps of a vertex, and often of one where two stretches meet.
test "the bounds of its stretches change no verdict on an arc" (seed: u32) {
  var rng = random.new(seed)
  radius = 1 + rng.below([20, 2000, 90_000][rng.below(3)])
  to = [at(radius, 0, 0), at(0, radius, 0), at(-radius, 0, 500)][rng.below(3)]
  curve = Arc { turn: Turn.all[rng.below(2)], to, center_x: 0, center_y: 0 }
  path = curve.course_from(at(radius, 0, 0)).path
  count = path.segment_count()
  segments = List.filled_by(count, index => path.segment(index))
  for _ in 0..40 {
    spacing = [1, segments_per_stretch][rng.below(2)]
    Point { x, y, z } = path.vertex(rng.below(count + 1) / spacing * spacing).step()
    near = at(x + rng.below(3) - 1, y + rng.below(3) - 1, z + rng.below(3) - 1)
    pin = Region.spanning(near, near)
    expect path.touches(pin) == segments.any(segment => segment.touches(pin))

    edge = Region.spanning(
      at(-radius + rng.below(2), -radius, 0),
      at(radius, radius - rng.below(2), 500),
    )
    expect path.is_inside(edge) == segments.all(segment => edge.contains(segment.to.step()))
  }
}
