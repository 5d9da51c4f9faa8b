import ./fixtures { at }

// In steps a second, between a long line along X that ends at 0,0,0 and one from there to `to`.
fn speed_turning_to(to: Point) -> Int {
  corner = at(0, 0, 0)
  standard.corner_speed(Course.line(at(-50_000, 0, 0), corner), Course.line(corner, to))
    / step_per_second
}

test "the sharper the corner, the slower it's taken" {
  expect speed_turning_to(at(50_000, 0, 0)) == 100_000
  expect speed_turning_to(at(50_000, 1_000, 0)) == 100_000
  expect speed_turning_to(at(50_000, 50_000, 0)) == 6_532  // 5000 / (2 sin 22.5°)
  expect speed_turning_to(each(at(0, 50_000, 0), at(0, 0, -50_000))) == 3_535  // 5000 / √2
  expect speed_turning_to(at(-50_000, 0, 0)) == 2_500
}

test "a slight corner onto a short line is taken as a curve" {
  // It turns by 1/100 of a radian in 100 steps, as a circle of radius 10,000 does.
  expect speed_turning_to(at(100, 1, 0)) / 100 == 547
}

test "a slight corner off a short line is taken as a curve" {
  corner = at(0, 0, 0)
  (short, long) = (Course.line(at(-100, -1, 0), corner), Course.line(corner, at(50_000, 0, 0)))
  expect standard.corner_speed(short, long) / step_per_second / 100 == 547
}

test "a slight corner shares turning's acceleration with the bend on either side of it" {
  corner = at(0, 0, 0)
  (short, long) = (Course.line(at(-100, -1, 0), corner), Course.line(corner, at(50_000, 0, 0)))
  (before, after) = each(
    (Course { ..short, bend_radius: 10_000.0 }, long),
    (short, Course { ..long, bend_radius: 10_000.0 }),
  )

  // Together they turn as a circle of radius 5,000 does.
  expect standard.corner_speed(before, after) / step_per_second / 100 == 387
}

test "a move that goes nowhere can't hide a corner" { expect speed_turning_to(at(0, 0, 0)) == 0 }

test "a line runs at the speed that was asked for" {
  expect standard.top_speed(Course.line(at(0, 0, 0), at(1, 2, 3)), 777) == 777 * step_per_second

  sluggish = Machine { max_speed: 1_000_000, acceleration: 10 }
  expect sluggish.top_speed(Course.line(at(0, 0, 0), at(1, 2, 3)), 1_000_000) == 1_000_000_000
}

test "a curve is slowed further only if it would turn a long way in one tick" {
  machine = Machine { acceleration: 100_000_000, corner_jump: 200_000 }
  expect machine.curve_speed(15.0).is_near(30_000.0 / F64(2.0).sqrt(), 0.01)
  expect machine.curve_speed(15_000.0) > 0.999 * machine.turning_speed(15_000.0)
}
