import math { tau }
import random
import ./arc { Arc }
import ./fixtures { at, NearPoint }
import ./jobs { JobStore }
import ./machine { standard }
import ./observer { Observer, runs_dry_smoothly, step_passed_over }
import ./order { Shape }
import ./protocol { refusal_reply }

fn Stage.run(edit self) -> List<Report> {
  var reports = List<Report>()
  while not @is_at_rest() { reports.append(@tick()) }
  reports
}

fn Stage.go(edit self, shape: Shape, speed: Int? = none) -> ignorable Int {
  @queue(Order { shape, speed: speed else @machine.max_speed })
}

// Homing and getting there are moves 1 and 2.
fn homed_at(point: Point, machine: Machine = standard) -> Stage {
  var stage = Stage(machine, machine.home())
  _ = stage.home()
  _ = stage.run()
  stage.go(:line(point))
  _ = stage.run()
  stage
}

test "homing lifts Z before it moves sideways, and moves have to wait for it" {
  var stage = Stage(standard, at(700, 800, 49_000))
  expect stage.go(:line(at(0, 0, 0))) fails :not_homed
  expect stage.home() == 1
  expect stage.home() fails :busy

  var reports = List<Report>()
  while reports.is_empty() {
    expect stage.go(:line(at(0, 0, 0))) fails :not_homed
    reports = stage.tick()
    Point { x, y, z } = stage.planner.position()
    expect z == 50_000 or (x, y) == (700, 800)
  }

  expect reports == [:done(1, at(0, 0, 50_000))]
  expect stage.go(:line(at(0, 0, 0))) == 2
}

test "homing waits out a pause, and runs at half of the top speed" {
  var stage = Stage(standard, standard.travel)
  stage.pause()
  expect stage.home() == 1 and stage.run() == []
  stage.resume()
  stage.run_for(1000)
  expect stage.planner.speed == 50_000_000
}

test "a move has to keep to the machine's travel and speed" {
  var stage = homed_at(at(5, 5, 5))
  expect stage.go(
    :line(
      each(
        at(-1, 0, 0),
        at(0, -1, 0),
        at(0, 0, -1),
        at(300_001, 0, 0),
        at(0, 200_001, 0),
        at(0, 0, 50_001),
      )
    )
  ) fails :out_of_travel
  expect stage.go(:jog(at(space.max_coordinate, 0, 0))) fails :out_of_travel
  expect stage.go(:line(at(0, 0, 0)), each(0, -1, 100_001, Int.max_value())) fails :bad_speed
  expect stage.go(:line(standard.travel)) == 3
}

test "a move that names its start is refused if the queue ends somewhere else" {
  var stage = homed_at(at(0, 0, 0))
  stage.go(:line(at(10, 0, 0)))
  expect stage.queue(Order {
    shape: :line(at(9, 9, 0)),
    speed: 9,
    from: at(0, 0, 0),
  }) fails :wrong_start

  expect stage.queue(Order { shape: :line(at(9, 9, 0)), speed: 9, from: at(10, 0, 0) }) == 4
}

test "a full queue is refused after a wrong speed or start, and before a wrong path" {
  var stage = homed_at(at(0, 0, 0))
  for _ in 0..max_queued_moves { stage.go(:jog(at(1, 0, 0))) }
  outside: Shape = :line(at(-1, 0, 0))
  expect stage.go(outside, 0) fails :bad_speed
  expect stage.queue(Order { shape: outside, speed: 1, from: at(0, 0, 0) }) fails :wrong_start
  expect stage.go(outside) fails :queue_full
}

test "ten full queues of relative moves leave no drift" {
  var stage = homed_at(at(0, 0, 0))
  for _ in 0..10 {
    for _ in 0..max_queued_moves { stage.go(:jog(at(7, 3, 1))) }
    expect stage.go(:jog(at(7, 3, 1))) fails :queue_full
    expect stage.run().size == max_queued_moves
  }

  expect stage.planner.position() == at(70_000, 30_000, 10_000)
}

test "a square is cut without stopping at its corners" {
  var stage = homed_at(at(0, 0, 0)), corner_speeds = List<Int>()
  for to in [at(9000, 0, 0), at(9000, 9000, 0), at(0, 9000, 0), at(0, 0, 0)] { stage.go(:line(to)) }
  while not stage.is_at_rest() {
    if not stage.tick().is_empty() { corner_speeds.push(stage.planner.speed / 1000) }
  }

  expect corner_speeds[..3].all(speed => 3_100 <= speed <= 3_535)
  expect corner_speeds[3] <= 400
}

fn Stage.clamp(edit self, name: Str, a: Point, b: Point) {
  @add_clamp(Clamp { name, region: Region.spanning(a, b) })
}

test "a line through a clamp is refused, and one over it is accepted" {
  var stage = homed_at(at(0, 500, 0))
  stage.clamp("foil", at(400, 0, 0), at(400, 1000, 90))
  expect stage.go(:line(at(900, 500, 0))) fails :crosses_clamp("foil")
  expect stage.is_at_rest()

  // Each move is checked from where the one before it ends.
  stage.go(:line(at(0, 500, 91)))
  stage.go(:line(at(900, 500, 91)))
  expect stage.go(:line(at(0, 500, 0))) fails :crosses_clamp("foil")
  stage.remove_clamp("foil")
  stage.go(:line(at(0, 500, 0)))
}

test "homing is refused if either of its legs crosses a clamp" {
  var stage = Stage(standard, at(800, 800, 0))
  spot = each(at(800, 800, 70), at(300, 300, 50_000))
  stage.clamp("arm", spot, spot)
  expect stage.home() fails :crosses_clamp("arm")
  expect stage.is_at_rest() and stage.homing is :unhomed
}

test "a clamp can't be put on the stage, or across a queued move" {
  var stage = homed_at(at(0, 0, 0))
  expect stage.clamp("a", at(-5, -5, -5), at(0, 0, 0)) fails :in_the_way
  stage.go(:line(at(100, 0, 0)))
  stage.go(:line(at(100, 100, 0)))
  expect stage.clamp("a", at(90, 50, 0), at(110, 60, 9)) fails :in_the_way
  _ = stage.run()
  stage.clamp("a", at(90, 50, 0), at(110, 60, 9))
}

test "the last clamp that fits still counts" {
  var stage = homed_at(at(0, 0, 0))
  for x in reverse 0..max_clamps { stage.clamp("c{x}", at(x, 9, 0), at(x, 9, 0)) }
  expect stage.clamp("extra", at(9, 99, 0), at(9, 99, 0)) fails :too_many_clamps
  expect stage.go(:line(at(0, 20, 0))) fails :crosses_clamp("c0")
}

fn turning(turn: arc.Turn, to: Point, center: Point) -> Shape {
  :arc(Arc { turn, to, center_x: center.x, center_y: center.y })
}

test "an arc is checked along its curve, and not its chord" {
  var stage = homed_at(at(1000, 2000, 0))
  stage.clamp("boss", at(1500, 1500, 0), at(2500, 2500, 9))
  stage.clamp("pin", at(2000, 3000, 0), at(2000, 3000, 0))
  expect stage.go(turning(:clockwise, at(3000, 2000, 0), at(2000, 2000, 0))) fails :crosses_clamp(
    "pin"
  )
  stage.go(turning(:counterclockwise, at(3000, 2000, 0), at(2000, 2000, 0)))
  expect stage.run() == [:done(3, at(3000, 2000, 0))]
}

test "a circle may touch the end of the travel, but not bulge past it" {
  var stage = homed_at(at(2000, 1500, 0))
  expect stage.go(turning(:clockwise, at(2000, 1500, 0), at(999, 1500, 0))) fails :out_of_travel
  stage.go(turning(:clockwise, at(2000, 1500, 0), at(1000, 1500, 0)))
}

test "a rounded corner is taken as fast as its radius allows" {
  var stage = homed_at(at(0, 0, 0)), speeds = List<Int>()
  stage.go(:line(at(50_000, 0, 0)))
  stage.go(turning(:counterclockwise, at(53_000, 3_000, 0), at(50_000, 3_000, 0)))
  stage.go(:line(at(53_000, 50_000, 0)))
  while not stage.is_at_rest() {
    _ = stage.tick()
    if stage.planner.moves().size == 2 { speeds.push(stage.planner.speed / 1000) }
  }

  // That's the square root of 3/5 × 500,000 × 3,000, less at most one tick's braking.
  expect speeds.size > 150 and speeds.all(speed => 29_600 <= speed <= 30_000)
}

fn Stage.run_for(edit self, ticks: Int) {
  for _ in 0..ticks { _ = @tick() }
}

test "a pause halts on the arc, and resuming finishes it" {
  var stage = homed_at(at(0, 9000, 0))
  stage.go(turning(:clockwise, at(18_000, 9000, 0), at(9000, 9000, 0)))
  stage.run_for(200)
  stage.pause()
  expect stage.run() == []
  Point { x, y, .. } = stage.planner.position()
  expect y > 12_000 and F64(x - 9000).hypot(F64(y - 9000)).is_near(9000.0, 1.0)

  stage.go(:jog(at(1, 1, 1)))
  expect stage.is_at_rest()
  stage.resume()
  expect stage.run() == [:done(3, at(18_000, 9000, 0)), :done(4, at(18_001, 9001, 1))]
}

test "a stop finishes the moves that it brakes through, and cancels the rest" {
  var stage = homed_at(at(0, 0, 0))
  for x in [3000, 9000, 20_000] { stage.go(:line(at(x, 0, 0))) }
  stage.run_for(100)  // It has gone about 2,000 steps, and needs as many to stop.
  stage.stop()
  stage.pause()
  expect stage.resume() fails :busy
  expect stage.run() == [:done(3, at(3000, 0, 0)), :canceled(4), :canceled(5)]
  expect stage.go(:jog(at(1, 0, 0))) fails :stopped
  expect stage.home() fails :stopped

  stage.resume()
  stage.go(:jog(at(1, 0, 0)))
  expect stage.run() == [:done(6, at(4001, 0, 0))]
}

test "a stage whose homing is stopped isn't homed" {
  var stage = homed_at(at(0, 0, 0))
  _ = stage.home()
  stage.run_for(each(0, 100))
  stage.stop()
  expect stage.run() == [:canceled(3)]
  stage.resume()
  expect stage.go(:jog(at(1, 0, 0))) fails :not_homed
}

// The tests below judge the stage from outside, on machines at the ends of the options' ranges.

const widest = at(2_000_000, 2_000_000, 2_000_000)

// Its crawl is 80,000 steps a second.
const swiftest = Machine {
  travel: widest,
  max_speed: 1_000_000,
  acceleration: 100_000_000,
  corner_jump: 200_000,
}

const machines: List<Machine> = [
  standard,
  swiftest,
  // It can't go as fast as its crawl.
  Machine { max_speed: 20_000, acceleration: 100_000_000, corner_jump: 1_000_000 },
  // It never has the room to reach its top speed.
  Machine { max_speed: 1_000_000, acceleration: 50_000, corner_jump: 100 },
  Machine { travel: at(90, 90, 20), max_speed: 30, acceleration: 10, corner_jump: 1 },
]

// Scales a distance on the standard machine to one that takes about as long on this one.
fn scaled(steps: Int, machine: Machine) -> Int {
  steps * max(min(machine.max_speed, machine.acceleration / 5), 25) / 100_000
}

test "braking on a curve keeps to the acceleration limit" {
  machine = each(machines)
  radius = max(scaled(each(5, 500, 9_000, 33_000, 90_000), machine), 1)
  start = at(0, radius, machine.travel.z)
  var stage = homed_at(start, machine)
  stage.go(turning(:clockwise, at(0, radius, each(start.z, 0)), at(radius, radius, 0)))
  expect runs_dry_smoothly(edit stage)
}

// The first circle decides where in a tick the second one ends. Radii of 1, 14 and 198 once broke
// the limit, since the stage sped up while its turn still pointed partly along the path.
test "leaving a tight circle for a wider one keeps to the acceleration limit" {
  start = at(1000, 1000, swiftest.travel.z)
  var stage = homed_at(start, swiftest)
  for radius in [each(1..=4), each(6, 14, 16, 26), each(198, 218, 238)] {
    stage.go(turning(:counterclockwise, start, at(1000, 1000 + radius, 0)))
  }

  expect runs_dry_smoothly(edit stage)
}

test "braking on an arc whose radii differ keeps to the acceleration limit" {
  var stage = homed_at(at(79, 114, 50_000), Machine { acceleration: 1000 })
  stage.go(:line(at(100, 104, 50_000)))
  stage.go(turning(:clockwise, at(101, 100, 50_000), at(100, 100, 0)))
  while stage.tick().is_empty() {}
  stage.pause()

  // The arc is a quarter of a turn, in which its radius falls from 4 to 1.
  var xs = List<F64>(), ys = List<F64>()
  for _ in 0..3 {
    t = F64(stage.planner.progress) / F64(stage.planner.moves()[0].course.path.length)
    xs.push((4.0 - 3.0 * t) * (t * tau / 4.0).sin())
    ys.push((4.0 - 3.0 * t) * (t * tau / 4.0).cos())
    _ = stage.tick()
  }

  expect 1e6 * (xs[0] - 2.0 * xs[1] + xs[2]).hypot(ys[0] - 2.0 * ys[1] + ys[2]) <= 1000.0
}

// The step that's nearest to the place `distance` away at that angle, as seen from above.
fn step_toward(from: Point, angle: F64, distance: F64) -> Point {
  x = (distance * angle.cos()).round().to_int() else panic("it's finite")
  y = (distance * angle.sin()).round().to_int() else panic("it's finite")
  at(from.x + x, from.y + y, from.z)
}

// The arc that turns left by about `sweep` radians between two steps, or right if that's negative.
fn bowed(from: Point, to: Point, sweep: F64) -> Shape {
  (x, y) = (F64(to.x - from.x), F64(to.y - from.y))
  radius = x.hypot(y) / 2.0 / (sweep / 2.0).sin()
  center = step_toward(from, y.atan2(x) + tau / 4.0 - sweep / 2.0, radius)
  turning(if sweep > 0.0 { :counterclockwise } else { :clockwise }, to, center)
}

// Half of its turning is on the arcs, and half is at the slight corners between them.
test "a circle that's made of short, flatter arcs keeps to the acceleration limit" {
  center = at(20_000, 20_000, 0)
  var stage = homed_at(step_toward(center, 0.0, 10_000.0))
  for side in 1..=200 {
    to = step_toward(center, tau * F64(side) / 200.0, 10_000.0)
    stage.go(bowed(stage.planner.destination(), to, tau / 400.0))
  }

  expect runs_dry_smoothly(edit stage)
}

test "a circle that's made of short lines keeps to the acceleration limit" {
  machine = each(machines)
  radius = scaled(10_000, machine)
  var stage = homed_at(at(2 * radius, radius, machine.travel.z), machine)
  for side in 1..=200 {
    angle = tau * F64(side) / 200.0
    x = (F64(radius) * (1.0 + angle.cos())).round().to_int() else panic("it's finite")
    y = (F64(radius) * (1.0 + angle.sin())).round().to_int() else panic("it's finite")
    stage.go(:line(at(x, y, machine.travel.z)))
  }

  expect runs_dry_smoothly(edit stage)
}

test "a corner changes the velocity by one jump at most" (to: NearPoint) {
  machine = each(machines)
  unit = scaled(4000, machine)
  var stage = homed_at(at(0, 8 * unit, machine.travel.z - 6 * unit), machine)
  stage.go(:jog(at(8 * unit, 0, 0)))
  stage.go(:jog(at(unit * (to.x - 6), unit * (to.y - 6), unit * (to.z - 6))))
  expect runs_dry_smoothly(edit stage, has_corner: true)
}

test "homing keeps to the acceleration limit" {
  machine = each(machines)
  far = scaled(40_000, machine)
  var stage = Stage(machine, at(far, far, machine.travel.z - far))
  _ = stage.home()
  expect runs_dry_smoothly(edit stage, has_corner: true)
  expect stage.homing is :homed and stage.planner.position() == at(0, 0, machine.travel.z)
}

// Each power of ten is as likely as the others.
fn any_number(edit rng: random.Rng, low: Int, high: Int) -> Int {
  (F64(low) * (F64(high + 1) / F64(low)).pow(rng.float())).to_int_clamped(low, high)
}

// A corner's allowance would hide a small excess, so these paths have none.
test "lines and arcs that join smoothly keep to the acceleration limit" (seed: u32) {
  machine = each(machines.filter(machine => machine.travel.y >= 200_000))
  var rng = random.new(seed), east = 1, north = 0
  var stage = homed_at(at(machine.travel.x / 2, machine.travel.y / 2, machine.travel.z), machine)
  var observer = Observer(stage, has_corners: false)
  for _ in 0..12 {
    Point { x, y, z } = stage.planner.destination()
    size = any_number(edit rng, 1, 4000)
    speed = any_number(edit rng, machine.max_speed / 20, machine.max_speed)
    (ahead_x, ahead_y) = (x + size * east, y + size * north)
    left = rng.below(3) - 1
    shape: Shape = if left == 0 {
      :line(at(ahead_x, ahead_y, z))
    } else {
      (east, north) = (-left * north, left * east)
      end = at(ahead_x + size * east, ahead_y + size * north, z)
      center = at(x + size * east, y + size * north, z)
      turning(if left > 0 { :counterclockwise } else { :clockwise }, end, center)
    }

    observer.send(edit stage, Order { shape, speed })
  }

  expect observer.promises.size == 12
  observer.watch_to_the_end(edit stage)
}

// Neither its top speed nor its allowance for a corner can hide a curve that's taken too fast.
fn strict_machine(acceleration: Int) -> Machine {
  Machine { max_speed: 1_000_000, acceleration, corner_jump: acceleration.ceil_div(500) }
}

test "a curve keeps to the acceleration limit, however it's cut into lines and arcs" (seed: u32) {
  set_time_limit(120s)
  var rng = random.new(seed)
  machine = strict_machine(any_number(edit rng, 20_000, 100_000_000))
  center = at(150_000, 100_000, machine.travel.z)
  radius = F64(any_number(edit rng, 10_000, 60_000))
  sides = any_number(edit rng, each(5, 200), 600)
  turn = tau / F64(sides) * [1.0, -1.0][rng.below(2)]

  // The arcs may be flatter than the curve or tighter, or bow inward. The corners do the rest.
  sweep = turn * each(-0.5, 0.3, 0.5, 0.7, 1.0, 1.5)
  (lines_in_ten, descent) = ([0, 0, 0, 2, 5, 10][rng.below(6)], [0, 0, 3, 80][rng.below(4)])

  var stage = homed_at(step_toward(center, 0.0, radius), machine)
  var observer = Observer(stage)
  for piece in 1..=sides {
    to = step_toward(Point { ..center, z: center.z - descent * piece }, turn * F64(piece), radius)
    is_line = rng.below(10) < lines_in_ten
    shape: Shape = if is_line { :line(to) } else { bowed(observer.destination(), to, sweep) }
    observer.send(edit stage, Order { shape, speed: machine.max_speed })
    expect observer.destination() == to
  }

  observer.watch_to_the_end(edit stage)
}

// With no other move, there's no corner whose allowance could hide an excess.
test "any arc keeps to the acceleration limit, wherever it's paused" (seed: u32) {
  var rng = random.new(seed)
  machine = strict_machine(any_number(edit rng, 10, each(1000, 100_000_000)))
  center = at(400, 400, machine.travel.z)
  radius = F64(any_number(edit rng, 1, each(8, 300)))
  var stage = homed_at(step_toward(center, tau * rng.float(), radius), machine)
  var observer = Observer(stage, has_corners: false)

  below = Point { ..center, z: center.z - each(0, any_number(edit rng, 1, 5000)) }
  to = step_toward(below, tau * rng.float(), radius + F64(each(-3..=3)))
  shape = turning(arc.Turn.all[rng.below(2)], to, center)
  observer.send(edit stage, Order { shape, speed: machine.max_speed })
  while not observer.promises.is_empty() {
    if rng.below(20) == 0 { stage.pause() } else { stage.resume() }
    observer.watch_tick(edit stage)
  }

  observer.watch_to_the_end(edit stage)
}

// The proofs are about an arc's chords, which could pass beside a clamp that the arc goes through.
test "an arc is refused if its true curve crosses even the smallest clamp" (seed: u32) {
  var rng = random.new(seed)
  center = at(1_000_000, 1_000_000, 1_000_000)
  radius = F64(any_number(edit rng, 3, 990_000))
  (angle, sweep) = (tau * rng.float(), 1.0 + 4.0 * rng.float())
  from = step_toward(center, angle, radius)
  above = Point { ..center, z: center.z + each(0, any_number(edit rng, 1, 990_000)) }
  to = step_toward(above, angle + sweep, radius + F64(each(-1..=1)))
  order = Order { shape: turning(each(arc.Turn.all), to, center), speed: 1 }

  var stage = homed_at(from, swiftest)
  for _ in 0..100 {
    pin = step_passed_over(from, order, rng.float()) else continue
    if pin == from { continue }
    stage.clamp("pin", pin, pin)
    expect stage.queue(order) fails :crosses_clamp("pin")
    stage.remove_clamp("pin")
  }
}

test "an arc around any center is followed, or fairly refused" (center: Point, end: NearPoint) {
  var stage = homed_at(at(6, 6, widest.z - 6), swiftest)
  var observer = Observer(stage, has_corners: false)
  shape = turning(each(arc.Turn.all), at(end.x, end.y, widest.z - end.z), center)
  observer.send(edit stage, Order { shape, speed: swiftest.max_speed })
  observer.watch_to_the_end(edit stage)
}

test "a line in many pieces takes no longer than its limits call for" {
  machine = each(machines)
  piece = max(scaled(2000, machine), 1)
  var stage = homed_at(machine.home(), machine), ticks = 0
  for _ in 0..80 { stage.go(:jog(at(piece, 0, 0))) }
  while not stage.planner.moves().is_empty() {
    _ = stage.tick()
    ticks += 1
  }

  (steps, acceleration) = (F64(80 * piece), 0.8 * F64(machine.acceleration))
  peak = min(F64(machine.max_speed), (steps * acceleration).sqrt())
  expect F64(ticks).is_near(1000.0 * (steps / peak + peak / acceleration), 2.0)
}

// From one step to as far as the machine goes in a few hundred ticks, either way.
fn any_offset(edit rng: random.Rng, machine: Machine) -> Point {
  scale = max(scaled([0, 30, 1000, 8000][rng.below(4)], machine), 1)
  at(
    rng.below(2 * scale + 1) - scale,
    rng.below(2 * scale + 1) - scale,
    rng.below(2 * scale + 1) - scale,
  )
}

fn any_order(edit rng: random.Rng, from: Point, machine: Machine) -> Order {
  by = any_offset(edit rng, machine)
  near = at(from.x + by.x, from.y + by.y, from.z + by.z)

  // Arcs go around `near`, for a whole turn or for any part of one, give or take a step.
  radius = F64(by.x).hypot(F64(by.y))
  angle = tau * rng.float()
  around = at(
    near.x + (radius * angle.cos()).to_int_clamped(-1_000_000, 1_000_000),
    near.y + (radius * angle.sin()).to_int_clamped(-1_000_000, 1_000_000),
    near.z,
  )
  shape: Shape = match rng.below(7) {
    0 | 1 => :line(near)
    2 | 3 => :jog(by)
    4 | 5 => turning(arc.Turn.all[rng.below(2)], around, near)
    else => turning(arc.Turn.all[rng.below(2)], Point { ..from, z: near.z }, near)
  }

  slowest = min(max(scaled(3000, machine), 3), machine.max_speed)
  Order { shape, speed: slowest + rng.below(machine.max_speed - slowest + 1) }
}

fn run_random_session(machine: Machine, edit rng: random.Rng) {
  inset = scaled(15_000, machine)
  var stage = homed_at(at(inset, inset, machine.travel.z - scaled(10_000, machine)), machine)
  var observer = Observer(stage)
  for turn in 0..80 {
    match rng.below(23) {
      0 => stage.pause()
      1 => stage.stop()
      2..=4 => stage.resume() catch _ {}
      5 => {
        corner = observer.position.plus(any_offset(edit rng, machine)) else panic("it's near")
        opposite = corner.plus(any_offset(edit rng, machine)) else panic("it's near")
        stage.clamp("c{turn}", corner, opposite) catch _ { continue }
        observer.clamps["c{turn}"] = Region.spanning(corner, opposite)
      }
      6..=10 => for _ in 0..rng.below(500) { observer.watch_tick(edit stage) }
      20 => {
        orders = any_job_orders(edit rng, machine)
        origin = observer.destination()
        (first, _) = stage.run_job(job_of(orders, machine)) catch _ { continue }
        for i, order in orders { observer.await_move(first + i, shifted(order, origin)) }
      }
      21 | 22 => observer.take_back(edit stage, max(stage.last_id + 1 - rng.below(8), 1))
      else => observer.send(edit stage, any_order(edit rng, observer.destination(), machine))
    }
  }

  observer.watch_to_the_end(edit stage)
}

test "every rule holds through a random session" (seed: u32) {
  var rng = random.new(seed)
  run_random_session(each(machines), edit rng)
}

test "every rule holds through a random session on a random machine" (seed: u32) {
  var rng = random.new(seed)
  acceleration = any_number(edit rng, 10, 100_000_000)
  machine = Machine {
    travel: widest,
    max_speed: any_number(edit rng, 1, 1_000_000),
    acceleration,
    corner_jump: any_number(edit rng, acceleration.ceil_div(500), 1_000_000),
  }

  run_random_session(machine, edit rng)
}

// The tests below are about jobs.

fn job_of(orders: [Order], machine: Machine = standard) -> Job {
  var store = JobStore()
  store.create("job", orders.size)
  for order in orders { _ = store.add("job", order, machine) }
  store.find("job")
}

fn Stage.check(self, job: Job, origin: Point) -> Point { check_job(job, origin, @machine, @clamps) }

fn Stage.run_job(edit self, job: Job, from: Point? = none) -> ignorable (Int, Int) {
  @start_run(@prepare_run(job, from)) else panic("nothing changed in between")
}

fn jogs(count: Int, offset: Point) -> Job {
  job_of(List.filled(count, Order { shape: :jog(offset), speed: 100_000 }))
}

// The order that a caller would work out by hand, for a copy that's `by` away.
fn shifted(order: Order, by: Point) -> Order {
  shape: Shape = match order.shape {
    :jog(offset) => :jog(offset)
    :line(to) => :line(at(to.x + by.x, to.y + by.y, to.z + by.z))
    :arc(Arc { turn, to, center_x, center_y }) => turning(
      turn,
      at(to.x + by.x, to.y + by.y, to.z + by.z),
      at(center_x + by.x, center_y + by.y, 0),
    )
  }

  Order { shape, speed: order.speed }
}

// Orders that could be stored as a job, and that often stray from the travel or meet a clamp.
fn any_job_orders(edit rng: random.Rng, machine: Machine) -> List<Order> {
  var store = JobStore(), orders = List<Order>()
  count = 1 + rng.below(12)
  store.create("job", count)
  while orders.size < count {
    order = any_order(edit rng, store.list()[0].end(), machine)
    _ = store.add("job", order, machine) catch :bad_arc { continue }
    orders.push(order)
  }

  orders
}

fn any_clamped_stage(edit rng: random.Rng, machine: Machine) -> Stage {
  inset = scaled(15_000, machine)
  here = at(inset, inset, machine.travel.z - scaled(10_000, machine))
  var stage = homed_at(here, machine)
  for n in 0..6 {
    corner = here.plus(any_offset(edit rng, machine)) else panic("it's near")
    opposite = corner.plus(any_offset(edit rng, machine)) else panic("it's near")
    stage.clamp("c{n}", corner, opposite) catch :in_the_way {}
  }

  stage
}

test "each move of a job gets the verdict that it would get singly" (seed: u32) {
  var rng = random.new(seed)
  machine = each(machines)
  orders = any_job_orders(edit rng, machine)
  stage = any_clamped_stage(edit rng, machine)
  (job, origin) = (job_of(orders, machine), stage.planner.destination())
  verdict = "ok {stage.check(job, origin)}" catch refusal { refusal_reply(refusal) }
  var singly = copy stage, as_job = copy stage
  for index, order in orders {
    _ = singly.queue(shifted(order, origin)) catch refusal {
      expect verdict == refusal_reply(:in_move(index + 1, refusal))
      expect ("{as_job.run_job(job)}" catch reason { refusal_reply(reason) }) == verdict
      return
    }
  }

  expect verdict == "ok {singly.planner.destination()}"
  expect as_job.run_job(job) == (stage.last_id + 1, singly.last_id)
}

test "a job's arc is out of travel if its center or its curve is too far out" {
  stage = homed_at(at(0, 0, 0))
  center = at(space.max_coordinate, 0, 0)
  sliver = job_of([Order { shape: turning(:clockwise, at(0, 9, 0), center), speed: 1 }])
  expect stage.check(sliver, at(0, 0, 0)) == at(0, 9, 0)
  expect stage.check(sliver, at(1, 0, 0)) fails :in_move(1, :out_of_travel)

  circle = job_of([Order { shape: turning(:clockwise, at(0, 0, 0), center), speed: 1 }])
  expect stage.check(circle, at(0, 0, 0)) fails :in_move(1, :out_of_travel)
}

test "the stage moves into, through and out of a job just as it does singly" (seed: u32) {
  var rng = random.new(seed)
  machine = each(machines)
  var singly = any_clamped_stage(edit rng, machine), as_job = copy singly
  for _ in 0..8 {
    orders = any_job_orders(edit rng, machine)
    origin = singly.planner.destination()
    as_job.run_job(job_of(orders, machine)) catch _ { continue }
    for order in orders { _ = singly.queue(shifted(order, origin)) }

    next = any_order(edit rng, singly.planner.destination(), machine)
    expect (as_job.queue(next) catch _ { 0 }) == (singly.queue(next) catch _ { 0 })
    for _ in 0..rng.below(1000) {
      expect as_job.tick() == singly.tick() and as_job.planner.speed == singly.planner.speed
      expect as_job.planner.position() == singly.planner.position()
    }
  }

  expect as_job.run() == singly.run()
}

test "a run with several faults is refused for the first" {
  var stage = Stage(standard, standard.home())
  (long, elsewhere) = (jogs(50_000, at(0, 0, 1)), at(1, 1, 1))
  stage.stop()
  expect stage.run_job(long, elsewhere) fails :stopped
  stage.resume()
  _ = stage.home()
  expect stage.run_job(long, elsewhere) fails :not_homed
  _ = stage.run()
  stage.go(:jog(at(0, 0, -7)))
  expect stage.run_job(long, elsewhere) fails :wrong_start
  expect stage.run_job(long, at(0, 0, 49_993)) fails :queue_full
  _ = stage.run()
  expect stage.run_job(long) fails :in_move(8, :out_of_travel)
}

test "jobs may fill the queue to 50,000, and single moves only to 1,000" {
  var stage = homed_at(at(0, 0, 0))
  expect stage.run_job(jogs(999, at(1, 0, 0))) == (3, 1001)
  expect stage.go(:jog(at(1, 0, 0))) == 1002
  expect stage.go(:jog(at(1, 0, 0))) fails :queue_full
  expect stage.run_job(jogs(49_000, at(1, 0, 0))) == (1003, 50_002)
  expect stage.run_job(jogs(1, at(1, 0, 0))) fails :queue_full
}

test "a run isn't queued if the stage has changed under its check" {
  var stage = homed_at(at(0, 0, 0))
  stage.go(:jog(at(0, 9000, 0)))
  run = stage.prepare_run(jogs(2, at(100, 0, 0)), from: none)
  stage.run_for(50)
  match each(0..3) {
    0 => stage.clamp("pin", at(150, 9000, 0), at(150, 9000, 0))
    1 => _ = stage.go(:jog(at(0, 1, 0)))
    else => {
      stage.stop()
      expect stage.start_run(run) fails :stopped
      _ = stage.run()
      stage.resume()
    }
  }

  last_id = stage.last_id
  expect stage.start_run(run) is none and stage.last_id == last_id
}

test "a run is still queued if the stage has only moved on or paused" {
  var stage = homed_at(at(0, 0, 0))
  stage.go(:jog(at(0, 9000, 0)))
  run = stage.prepare_run(jogs(2, at(100, 0, 0)), from: none)
  stage.run_for(each(50, 1000))
  stage.pause()
  expect stage.start_run(run) == (4, 5) and stage.planner.destination() == at(200, 9000, 0)
}

test "the longest job keeps to the acceleration limit, to its end or to a stop" {
  var stage = homed_at(at(8000, 30_000, 5000))
  stage.run_job(jogs(50_000, at(5, 0, 0)))
  var observer = Observer(stage, has_corners: false)
  for id in 3..=50_002 {
    observer.await_move(id, Order { shape: :jog(at(5, 0, 0)), speed: 100_000 })
  }

  for _ in 0..500 { observer.watch_tick(edit stage) }
  expect stage.planner.speed == 100_000_000
  if each(false, true) { stage.stop() } else { stage.pause() }
  for _ in 0..300 { observer.watch_tick(edit stage) }
  expect stage.is_at_rest()
  observer.watch_to_the_end(edit stage)
}

// Of the 1,000 moves, just one passes the pin, unless it's at 10,005.
test "surveying for a clamp doesn't change its verdict, while the stage moves on" {
  var stage = homed_at(at(0, 0, 0))
  stage.run_job(jogs(1000, at(10, 0, 0)))
  x = each(5, 2495, 2505, 7495, 7505, 9995, 10_005)
  pin = Region.spanning(at(x, 0, 0), at(x, 0, 0))
  ticks = each(0, 30, 200)
  for _ in 0..each(1..=4) {
    _ = stage.survey_for_clamp(pin)
    stage.run_for(ticks)
  }

  // The move that's under way counts from its start.
  if stage.planner.origin.x < x < 10_000 {
    expect stage.add_clamp(Clamp { name: "pin", region: pin }) fails :in_the_way
  } else {
    stage.add_clamp(Clamp { name: "pin", region: pin })
  }
}

test "a survey ends, and says nothing of other regions or of later moves" {
  var stage = homed_at(at(0, 0, 0))
  stage.run_job(jogs(600, at(10, 0, 0)))
  beyond = at(6005, 0, 0)
  region = Region.spanning(beyond, beyond)
  expect List.filled_by(3, _ => stage.survey_for_clamp(region)) == [false, false, true]
  expect stage.clamp("pin", at(55, 0, 0), at(55, 0, 0)) fails :in_the_way
  stage.go(:jog(at(10, 0, 0)))
  expect stage.clamp("pin", beyond, beyond) fails :in_the_way
  expect stage.survey_for_clamp(region)
}

// The tests below are about taking moves back.

test "moves that were taken back are reported in their turn, and each counts once" {
  var stage = homed_at(at(0, 0, 0))
  for x in [10, 20, 30, 40] { stage.go(:line(at(x, 0, 0))) }
  expect stage.take_back(6) == (1, [])
  expect stage.go(:jog(at(0, 1, 0))) == 7
  expect stage.take_back(6) fails :too_late
  expect stage.take_back(5) == (2, [])
  expect stage.go(:jog(at(0, 2, 0))) == 8 and stage.pending_count() == 6
  expect stage.run() == [
    :done(3, at(10, 0, 0)),
    :done(4, at(20, 0, 0)),
    :canceled(5),
    :canceled(6),
    :canceled(7),
    :done(8, at(20, 2, 0)),
  ]
}

test "taking back the whole queue reports all of it at once" {
  var stage = homed_at(at(0, 0, 0))
  stage.pause()
  for _ in 0..2 { stage.go(:jog(at(10, 0, 0))) }
  expect stage.take_back(4) == (1, [])
  expect stage.take_back(3) == (1, [:canceled(3), :canceled(4)])
  expect stage.mode is :paused and stage.is_at_rest() and stage.pending_count() == 0
}

test "a stop reports the moves that were taken back among the others" {
  var stage = homed_at(at(0, 0, 0))
  for x in [3000, 9000] { stage.go(:line(at(x, 0, 0))) }
  _ = stage.take_back(4)
  for x in [9000, 20_000] { stage.go(:line(at(x, 0, 0))) }
  _ = stage.take_back(6)
  stage.run_for(100)
  stage.stop()
  expect stage.take_back(each(2, 5)) fails :stopped
  expect stage.take_back(each(Int.min_value(), 0, 7, Int.max_value())) fails :no_such_move
  expect stage.run() == [:done(3, at(3000, 0, 0)), :canceled(4), :canceled(5), :canceled(6)]
}

test "it's too late to take back a move that the stage can't stop short of" {
  var stage = homed_at(at(0, 0, 0))
  for x in [3999, 4000, 20_000] { stage.go(:line(at(x, 0, 0))) }
  stage.run_for(100)  // It has gone 2,020 steps, and needs 1,980 to stop.
  if each(false, true) { stage.pause() }
  expect stage.take_back(each(2, 3, 4)) fails :too_late
  expect stage.take_back(5) == (1, [])
  expect stage.run() == [:done(3, at(3999, 0, 0)), :done(4, at(4000, 0, 0)), :canceled(5)]
}

test "a move that was paused partway can't be taken back, but the next one can" {
  var stage = homed_at(at(0, 0, 0))
  for x in [9000, 20_000] { stage.go(:line(at(x, 0, 0))) }
  stage.run_for(1)
  stage.pause()
  _ = stage.run()
  expect stage.take_back(3) fails :too_late
  expect stage.take_back(4) == (1, [])
  expect stage.run() == [] and stage.mode is :paused
}

test "a stage whose homing is taken back isn't homed, and doesn't lift" {
  var stage = homed_at(at(5, 5, 5))
  expect stage.take_back(stage.home()) == (1, [:canceled(3)])
  expect stage.run() == [] and stage.planner.position() == at(5, 5, 5)
  expect stage.go(:jog(at(1, 0, 0))) fails :not_homed
}

// A lift of one step ends just as a tick does, at a crawl, so none of the second leg is done.
test "homing can't be taken back once its lift has begun" {
  var stage = Stage(Machine { acceleration: 1_250_000 }, at(70, 0, each(49_999, 49_000)))
  _ = stage.home()
  while stage.tick().is_empty() { expect stage.take_back(1) fails :too_late }
  expect stage.homing is :homed
}

test "the next corner is with the last move that was kept" {
  var stage = homed_at(at(0, 0, 0)), direct = copy stage
  (first, last) = (at(20_000, 0, 0), each(at(40_000, 0, 0), at(20_000, 20_000, 0)))
  for to in [first, at(20_000, 9000, 0)] { stage.go(:line(to)) }
  _ = stage.take_back(4)
  stage.go(:line(last))
  for to in [first, last] { direct.go(:line(to)) }
  while not direct.is_at_rest() {
    _ = (stage.tick(), direct.tick())
    expect stage.planner.speed == direct.planner.speed
  }
}

test "a survey of moves that were taken back says nothing of those that were kept" {
  var stage = homed_at(at(0, 0, 0))
  for x in [10, 20, 30] { stage.go(:line(at(x, 0, 0))) }
  pin = at(5, 0, 0)
  expect stage.survey_for_clamp(Region.spanning(pin, pin))
  _ = stage.take_back(4)
  expect stage.clamp("pin", pin, pin) fails :in_the_way
  stage.clamp("pin", at(15, 0, 0), at(15, 0, 0))
}

test "moves that were taken back fill the queue until they're reported" {
  var stage = homed_at(at(0, 0, 0))
  stage.run_job(jogs(999, at(1, 0, 0)))
  expect stage.take_back(4) == (998, [])
  expect stage.go(:jog(at(1, 0, 0))) == 1002
  expect stage.go(:jog(at(1, 0, 0))) fails :queue_full
  expect stage.run_job(jogs(49_001, at(1, 0, 0))) fails :queue_full
  while stage.tick().is_empty() {}
  expect stage.go(:jog(at(1, 0, 0))) == 1003
}

// A random session is seldom fast enough to need several moves to stop in.
test "every rule holds when moves are taken back at the last moment" (seed: u32) {
  var rng = random.new(seed)
  machine = each(machines)
  inset = scaled(15_000, machine)
  var stage = homed_at(at(inset, inset, machine.travel.z - scaled(10_000, machine)), machine)
  var observer = Observer(stage)
  for _ in 0..3 {
    piece = at(max(scaled(1 + rng.below(1000), machine), 1), 0, 0)
    for _ in 0..40 {
      observer.send(edit stage, Order { shape: :jog(piece), speed: machine.max_speed })
    }

    for _ in 0..rng.below(400) { observer.watch_tick(edit stage) }
    var id = stage.last_ended()
    while id <= stage.last_id and not observer.take_back(edit stage, id) { id += 1 }
    for _ in 0..rng.below(3) {
      observer.send(edit stage, any_order(edit rng, observer.destination(), machine))
    }
  }

  observer.watch_to_the_end(edit stage)
}
