import ./fixtures { at, NearPoint }

test "a line is as long as the distance between its ends" {
  path = line(at(1, 1, 1), at(3, 4, 7))
  expect path.length == 7 * units_per_step
  expect line(at(0, 0, 0), at(30, 40, 0)).step_at(10 * units_per_step) == at(6, 8, 0)
}

test "a line that goes nowhere stays on its step" {
  path = line(at(5, 6, 7), at(5, 6, 7))
  expect path.step_at(each(0..=path.length)) == at(5, 6, 7)
}

test "a line can run one step beside a clamp, but not through its corner" {
  clamp = Region.spanning(at(10, 10, 0), at(20, 20, 5))
  expect not line(at(0, 9, 0), at(30, 9, 0)).touches(clamp)
  expect not line(at(0, 15, 6), at(30, 15, 6)).touches(clamp)
  expect line(at(0, 20, 0), at(20, 0, 0)).touches(clamp)
}

test "a line is inside a region if its ends are" (a: NearPoint, b: NearPoint) {
  region = Region.spanning(at(0, 0, 0), at(9, 9, 9))
  expect line(a.point(), b.point()).is_inside(region)
    == (region.contains(a.point()) and region.contains(b.point()))
}
