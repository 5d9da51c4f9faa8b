test "the braking distance adds up the ticks that it takes to stop" {
  expect braking_distance(35, 10) == 25 + 15 + 5
  expect braking_distance(each(0, 1, 10), 10) == 0
  expect braking_distance(1_000_000_000, 1) == 499_999_999_500_000_000
}

test "the stage speeds up, cruises and brakes as its room allows" {
  expect next_speed(30, wanted: 100, room: 1000, acceleration: 10) == 40
  expect next_speed(30, wanted: 33, room: 1000, acceleration: 10) == 33
  expect next_speed(30, wanted: 100, room: 45, acceleration: 10) == 25
  expect next_speed(30, wanted: 0, room: 1000, acceleration: 10) == 20
}

test "the last tick covers exactly what's left" {
  left = each(0..=10)
  expect next_speed(7, wanted: 100, room: left, acceleration: 10) == left
}
