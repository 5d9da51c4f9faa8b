// The motion: that it wastes no time, and keeps to the acceleration limit as the observer sees it.
import math { tau }
import random
import ../arc
import ../fixtures { at, NearPoint }
import ../observer { Observer, runs_dry_smoothly }
import ../order { Shape }
import ./draws { any_number }
import ./machines { machines, scaled, strict_machine, swiftest }
import ./shapes { bowed, step_toward, turning }

test "a square is cut without stopping at its corners" {
  var stage = homed_at(at(0, 0, 0)), corner_speeds = List<Int>()
  for to in [at(9000, 0, 0), at(9000, 9000, 0), at(0, 9000, 0), at(0, 0, 0)] { stage.go(:line(to)) }
  while not stage.is_at_rest() {
    if not stage.tick().is_empty() { corner_speeds.push(stage.planner.speed / 1000) }
  }

  expect corner_speeds[..3].all(speed => 3_100 <= speed <= 3_535)
  expect corner_speeds[3] <= 400
}

test "a rounded corner is taken as fast as its radius allows" {
  var stage = homed_at(at(0, 0, 0)), speeds = List<Int>()
  stage.go(:line(at(50_000, 0, 0)))
  stage.go(turning(:counterclockwise, at(53_000, 3_000, 0), at(50_000, 3_000, 0)))
  stage.go(:line(at(53_000, 50_000, 0)))
  while not stage.is_at_rest() {
    _ = stage.tick()
    if stage.planner.moves().size == 2 { speeds.push(stage.planner.speed / 1000) }
  }

  // That's the square root of 3/5 × 500,000 × 3,000, less at most one tick's braking.
  expect speeds.size > 150 and speeds.all(speed => 29_600 <= speed <= 30_000)
}

test "a line in many pieces takes no longer than its limits call for" {
  machine = each(machines)
  piece = max(scaled(2000, machine), 1)
  var stage = homed_at(machine.home(), machine), ticks = 0
  for _ in 0..80 { stage.go(:jog(at(piece, 0, 0))) }
  while not stage.planner.moves().is_empty() {
    _ = stage.tick()
    ticks += 1
  }

  (steps, acceleration) = (F64(80 * piece), 0.8 * F64(machine.acceleration))
  peak = min(F64(machine.max_speed), (steps * acceleration).sqrt())
  expect F64(ticks).is_near(1000.0 * (steps / peak + peak / acceleration), 2.0)
}

test "a corner changes the velocity by one jump at most" (to: NearPoint) {
  machine = each(machines)
  unit = scaled(4000, machine)
  var stage = homed_at(at(0, 8 * unit, machine.travel.z - 6 * unit), machine)
  stage.go(:jog(at(8 * unit, 0, 0)))
  stage.go(:jog(at(unit * (to.x - 6), unit * (to.y - 6), unit * (to.z - 6))))
  expect runs_dry_smoothly(edit stage, has_corner: true)
}

test "braking on a curve keeps to the acceleration limit" {
  machine = each(machines)
  radius = max(scaled(each(5, 500, 9_000, 33_000, 90_000), machine), 1)
  start = at(0, radius, machine.travel.z)
  var stage = homed_at(start, machine)
  stage.go(turning(:clockwise, at(0, radius, each(start.z, 0)), at(radius, radius, 0)))
  expect runs_dry_smoothly(edit stage)
}

// The first circle decides where in a tick the second one ends. Radii of 1, 14 and 198 once broke
// the limit, since the stage sped up while its turn still pointed partly along the path.
test "leaving a tight circle for a wider one keeps to the acceleration limit" {
  start = at(1000, 1000, swiftest.travel.z)
  var stage = homed_at(start, swiftest)
  for radius in [each(1..=4), each(6, 14, 16, 26), each(198, 218, 238)] {
    stage.go(turning(:counterclockwise, start, at(1000, 1000 + radius, 0)))
  }

  expect runs_dry_smoothly(edit stage)
}

test "braking on an arc whose radii differ keeps to the acceleration limit" {
  var stage = homed_at(at(79, 114, 50_000), Machine { acceleration: 1000 })
  stage.go(:line(at(100, 104, 50_000)))
  stage.go(turning(:clockwise, at(101, 100, 50_000), at(100, 100, 0)))
  while stage.tick().is_empty() {}
  stage.pause()

  // The arc is a quarter of a turn, in which its radius falls from 4 to 1.
  var xs = List<F64>(), ys = List<F64>()
  for _ in 0..3 {
    t = F64(stage.planner.progress) / F64(stage.planner.moves()[0].course.path.length)
    xs.push((4.0 - 3.0 * t) * (t * tau / 4.0).sin())
    ys.push((4.0 - 3.0 * t) * (t * tau / 4.0).cos())
    _ = stage.tick()
  }

  expect 1e6 * (xs[0] - 2.0 * xs[1] + xs[2]).hypot(ys[0] - 2.0 * ys[1] + ys[2]) <= 1000.0
}

// Half of its turning is on the arcs, and half is at the slight corners between them.
test "a circle that's made of short, flatter arcs keeps to the acceleration limit" {
  center = at(20_000, 20_000, 0)
  var stage = homed_at(step_toward(center, 0.0, 10_000.0))
  for side in 1..=200 {
    to = step_toward(center, tau * F64(side) / 200.0, 10_000.0)
    stage.go(bowed(stage.planner.destination(), to, tau / 400.0))
  }

  expect runs_dry_smoothly(edit stage)
}

test "a circle that's made of short lines keeps to the acceleration limit" {
  machine = each(machines)
  radius = scaled(10_000, machine)
  center = at(radius, radius, machine.travel.z)
  var stage = homed_at(step_toward(center, 0.0, F64(radius)), machine)
  for side in 1..=200 {
    stage.go(:line(step_toward(center, tau * F64(side) / 200.0, F64(radius))))
  }

  expect runs_dry_smoothly(edit stage)
}

// A corner's allowance would hide a small excess, so these paths have none.
test "lines and arcs that join smoothly keep to the acceleration limit" (seed: u32) {
  machine = each(machines.filter(machine => machine.travel.y >= 200_000))
  var rng = random.new(seed), east = 1, north = 0
  var stage = homed_at(at(machine.travel.x / 2, machine.travel.y / 2, machine.travel.z), machine)
  var observer = Observer(stage, has_corners: false)
  for _ in 0..12 {
    Point { x, y, z } = stage.planner.destination()
    size = any_number(edit rng, 1, 4000)
    speed = any_number(edit rng, machine.max_speed / 20, machine.max_speed)
    (ahead_x, ahead_y) = (x + size * east, y + size * north)
    left = rng.below(3) - 1
    shape: Shape = if left == 0 {
      :line(at(ahead_x, ahead_y, z))
    } else {
      (east, north) = (-left * north, left * east)
      end = at(ahead_x + size * east, ahead_y + size * north, z)
      center = at(x + size * east, y + size * north, z)
      turning(if left > 0 { :counterclockwise } else { :clockwise }, end, center)
    }

    observer.send(edit stage, Order { shape, speed })
  }

  expect observer.promises.size == 12
  observer.watch_to_the_end(edit stage)
}

test "a curve keeps to the acceleration limit, however it's cut into lines and arcs" (seed: u32) {
  set_time_limit(120s)
  var rng = random.new(seed)
  machine = strict_machine(any_number(edit rng, 20_000, 100_000_000))
  center = at(150_000, 100_000, machine.travel.z)
  radius = F64(any_number(edit rng, 10_000, 60_000))
  sides = any_number(edit rng, each(5, 200), 600)
  turn = tau / F64(sides) * [1.0, -1.0][rng.below(2)]

  // The arcs may be flatter than the curve or tighter, or bow inward. The corners do the rest.
  sweep = turn * each(-0.5, 0.3, 0.5, 0.7, 1.0, 1.5)
  (lines_in_ten, descent) = ([0, 0, 0, 2, 5, 10][rng.below(6)], [0, 0, 3, 80][rng.below(4)])

  var stage = homed_at(step_toward(center, 0.0, radius), machine)
  var observer = Observer(stage)
  for piece in 1..=sides {
    to = step_toward(Point { ..center, z: center.z - descent * piece }, turn * F64(piece), radius)
    is_line = rng.below(10) < lines_in_ten
    shape: Shape = if is_line { :line(to) } else { bowed(observer.destination(), to, sweep) }
    observer.send(edit stage, Order { shape, speed: machine.max_speed })
    expect observer.destination() == to
  }

  observer.watch_to_the_end(edit stage)
}

// With no other move, there's no corner whose allowance could hide an excess.
test "any arc keeps to the acceleration limit, wherever it's paused" (seed: u32) {
  var rng = random.new(seed)
  machine = strict_machine(any_number(edit rng, 10, each(1000, 100_000_000)))
  center = at(400, 400, machine.travel.z)
  radius = F64(any_number(edit rng, 1, each(8, 300)))
  var stage = homed_at(step_toward(center, tau * rng.float(), radius), machine)
  var observer = Observer(stage, has_corners: false)

  below = Point { ..center, z: center.z - each(0, any_number(edit rng, 1, 5000)) }
  to = step_toward(below, tau * rng.float(), radius + F64(each(-3..=3)))
  shape = turning(arc.Turn.all[rng.below(2)], to, center)
  observer.send(edit stage, Order { shape, speed: machine.max_speed })
  while not observer.promises.is_empty() {
    if rng.below(20) == 0 { stage.pause() } else { stage.resume() }
    observer.watch_tick(edit stage)
  }

  observer.watch_to_the_end(edit stage)
}
