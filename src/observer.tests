// Judges a stage from outside, by the step that it's on after each tick. It does its own geometry,
// so that a slip in the stage's can't hide.
import math { tau }
import ./arc { Arc }
import ./machine { Machine }
import ./order { Order }
import ./refusal { Refusal }
import ./report { Report }
import ./space { Point, Region }
import ./stage { Stage }

const rounding = 1.1  // how far a step can be from the ideal path
const float_error = 1e-8

// In ticks. A short window shows a jolt on a fast machine, and a long one rises above the rounding
// on a slow one.
const windows = [1, 4, 20, 150, 1500]
const settling_ticks = 300  // how long a stage is watched once it's at rest

fn length(x: Int, y: Int, z: Int) -> F64 { F64(x * x + y * y + z * z).sqrt() }
fn distance(a: Point, b: Point) -> F64 { length(a.x - b.x, a.y - b.y, a.z - b.z) }

// Where the stage has been after each tick. It was at rest before the first.
type Trail {
  machine: Machine,
  spots: List<Spot>,
  tolerance: F64,  // how far a spot can be from the ideal path
}

fn Trail.new(stage: Stage, tolerance: F64) -> Trail {
  Trail { machine: stage.machine, spots: [Spot.at(stage.planner.position())], tolerance }
}

fn Trail.ticks_ago(self, ticks: Int) -> Spot { @spots[max(@spots.size - 1 - ticks, 0)] }

// Whether the last two windows differ in velocity by no more than the acceleration limit allows,
// along with one jump if they have a corner. More corners earn no more, or enough slight ones would
// excuse any acceleration.
fn Trail.is_smooth(self, window: Int, has_corner: Bool) -> Bool {
  (a, b, c) = (@ticks_ago(2 * window), @ticks_ago(window), @ticks_ago(0))
  swerve = (a.x - 2.0 * b.x + c.x).hypot(a.y - 2.0 * b.y + c.y).hypot(a.z - 2.0 * b.z + c.z)
  seconds = F64(window) / 1000.0
  jump = if has_corner { @machine.corner_jump } else { 0 }
  allowed = F64(@machine.acceleration) * seconds + F64(jump)
  swerve <= allowed * seconds + 4.0 * @tolerance
}

// Runs the queue dry, and goes on long enough to see how the stage came to rest.
pub fn runs_dry_smoothly(edit stage: Stage, has_corner: Bool = false) -> Bool {
  var trail = Trail(stage, rounding), ticks_at_rest = 0
  while ticks_at_rest < settling_ticks {
    _ = stage.tick()
    trail.spots.push(Spot.at(stage.planner.position()))
    if not windows.all(window => trail.is_smooth(window, has_corner)) { return false }
    if stage.is_at_rest() { ticks_at_rest += 1 }
  }

  true
}

// A place that needn't be on a step.
data Spot { x: F64, y: F64, z: F64 }

fn Spot.at(point: Point) -> Spot { Spot { x: F64(point.x), y: F64(point.y), z: F64(point.z) } }

fn Spot.distance_to(self, other: Spot) -> F64 {
  ((@x - other.x).powi(2) + (@y - other.y).powi(2) + (@z - other.z).powi(2)).sqrt()
}

// How far the spot is outside the region, on its worst axis. It's negative inside.
fn Spot.gap_to(self, region: Region) -> F64 {
  (low, high) = (Spot.at(region.low), Spot.at(region.high))
  max(max(max(low.x - @x, @x - high.x), max(low.y - @y, @y - high.y)), max(low.z - @z, @z - high.z))
}

// The path that a caller has in mind.
data Ideal { from: Point, to: Point, curve: Arc? = none }

fn Ideal.new(from: Point, order: Order) -> Ideal {
  match order.shape {
    :line(to) => Ideal { from, to }
    :jog(by) => Ideal { from, to: Point { x: from.x + by.x, y: from.y + by.y, z: from.z + by.z } }
    :arc(curve) => Ideal { from, to: curve.to, curve }
  }
}

fn radius_and_angle(point: Point, curve: Arc) -> (F64, F64) {
  (x, y) = (point.x - curve.center_x, point.y - curve.center_y)
  (length(x, y, 0), F64(y).atan2(F64(x)))
}

// Whether it's an arc that NOTES.md rules out.
fn Ideal.is_bad_arc(self) -> Bool {
  curve = @curve else return false
  (first_radius, first_angle) = radius_and_angle(@from, curve)
  (last_radius, last_angle) = radius_and_angle(@to, curve)
  min(first_radius, last_radius) == 0.0
    or (last_radius - first_radius).abs() > 3.0 - 1e-9
    or (first_angle.is_near(last_angle, 1e-12) and first_radius != last_radius)
}

// `t` goes from 0 to 1.
fn Ideal.spot(self, t: F64) -> Spot {
  (from, to) = (Spot.at(@from), Spot.at(@to))
  z = from.z + (to.z - from.z) * t
  curve = @curve
    else return Spot { x: from.x + (to.x - from.x) * t, y: from.y + (to.y - from.y) * t, z }

  (first_radius, first_angle) = radius_and_angle(@from, curve)
  (last_radius, last_angle) = radius_and_angle(@to, curve)
  way = if curve.turn is :clockwise { -1.0 } else { 1.0 }
  var sweep = way * (last_angle - first_angle)
  if sweep <= 0.0 { sweep += tau }
  (radius, angle) = (first_radius + (last_radius - first_radius) * t, first_angle + way * sweep * t)
  Spot {
    x: F64(curve.center_x) + radius * angle.cos(),
    y: F64(curve.center_y) + radius * angle.sin(),
    z,
  }
}

// The step that a move passes over when `t` of it is done, or none if it's between steps there.
pub fn step_passed_over(from: Point, order: Order, t: F64) -> Point? {
  spot = Ideal(from, order).spot(t)
  [x, y, z] =
    [spot.x, spot.y, spot.z].filter_map(place => place.round().to_int()) else panic("it's finite")
  step = Point { x, y, z }
  if spot.gap_to(Region.spanning(step, step)) <= 1.0 / 3.0 { step } else { none }
}

const samples = 200

fn Ideal.spots(self) -> List<Spot> {
  List.filled_by(samples + 1, i => @spot(F64(i) / F64(samples)))
}

// It's a little short for an arc.
fn Ideal.length(self) -> F64 {
  spots = @spots()
  var total = 0.0
  for i in 0..samples { total += spots[i].distance_to(spots[i + 1]) }
  total
}

// A move that was accepted, and hasn't been reported or taken back.
data Promise { id: Int, ideal: Ideal, speed: Int }

// A caller that remembers what it has been promised, and what it has seen.
pub type Observer {
  pub readonly promises: Deque<Promise> = Deque(),
  pub clamps: Map<Text, Region> = Map(),
  pub readonly position: Point,
  taken_back: Set<Int> = Set(),  // until they're reported
  last_reported: Int,
  trail: Trail,
  unrounded: Trail,  // It shows an excess of acceleration that's too small or brief for steps to.
  has_corners: Bool,  // If the moves join smoothly, the stage is allowed no jump between them.
  last_corner: Int? = none,  // the latest tick in which a move was done
  started: Int = 0,  // no later than the tick in which the first promised move began
}

pub fn Observer.new(stage: Stage, has_corners: Bool = true) -> Observer {
  Observer {
    position: stage.planner.position(),
    last_reported: stage.last_id - stage.planner.moves().size,
    trail: Trail(stage, rounding),
    unrounded: Trail(stage, float_error),
    has_corners,
  }
}

pub fn Observer.destination(self) -> Point { @promises.last()?.ideal.to else @position }

// Sends a move, which may only be refused for a reason that the observer can see.
pub fn Observer.send(edit self, edit stage: Stage, order: Order) {
  ideal = Ideal(@destination(), order)
  id = stage.queue(order) catch refusal {
    expect @is_fair(refusal, ideal, stage)
    return
  }

  @await_move(id, order)
}

// Takes note of a move that has been accepted.
pub fn Observer.await_move(edit self, id: Int, order: Order) {
  if @promises.is_empty() { @started = @trail.spots.size }
  @promises.push_back(Promise { id, ideal: Ideal(@destination(), order), speed: order.speed })
}

// Tries to take a move back, and returns whether it could. That has to work just when a pause would
// have kept the stage out of that move.
pub fn Observer.take_back(edit self, edit stage: Stage, id: Int) -> ignorable Bool {
  is_in_time = @promises.any(promise => promise.id == id) and pauses_short_of(stage, id)
  (count, reports) = stage.take_back(id) catch refusal {
    expect match refusal {
      :no_such_move => id > @last_reported + @promises.size + @taken_back.size
      :stopped => stage.mode is :stopped
      else => refusal is :too_late and not is_in_time
    }

    return false
  }

  expect is_in_time and count == @promises.count(promise => promise.id >= id)
  for _ in 0..count {
    @taken_back.add((@promises.pop_back() else panic("it was counted")).id)
  }

  expect @check_off(reports).is_empty()
  true
}

fn pauses_short_of(take stage: Stage, id: Int) -> Bool {
  stage.pause()
  while stage.planner.speed > 0 { _ = stage.tick() }
  index = stage.planner.moves().find_where(move => move.id == id) else return false
  index > 0 or stage.planner.progress == 0
}

// Sees that the reports are in order, and that none is overdue for a move that was taken back.
// Returns those for the other moves.
fn Observer.check_off(edit self, reports: [Report]) -> List<Report> {
  var others = List<Report>()
  for report in reports {
    @last_reported += 1
    expect report.id() == @last_reported
    if @taken_back.swap_remove(report.id()) {
      expect report is :canceled(_)
    } else {
      others.push(report)
    }
  }

  expect not @taken_back.has(@last_reported + 1)
  others
}

fn Observer.is_fair(self, refusal: Refusal, ideal: Ideal, stage: Stage) -> Bool {
  margin = ideal.length() / F64(samples) + rounding
  match refusal {
    :stopped => stage.mode is :stopped
    :bad_arc => ideal.is_bad_arc()
    :out_of_travel => ideal.spots().any(spot => spot.gap_to(stage.machine.workspace()) > -margin)
    :crosses_clamp(name) =>
      @clamps.get(name) is some(clamp) and ideal.spots().any(spot => spot.gap_to(clamp) < margin)
    else => false
  }
}

pub fn Observer.watch_tick(edit self, edit stage: Stage) {
  fastest = @promises.first()?.speed else 0
  longest_tick = F64(fastest) / 1000.0 + 2.0 * rounding
  reports = @check_off(stage.tick())
  now = stage.planner.position()
  expect distance(now, @position) <= longest_tick
  expect stage.machine.workspace().contains(now)
  expect not @clamps.any((_, clamp) => clamp.contains(now))

  tick = @trail.spots.size
  for report in reports {
    Promise { id, ideal, speed } =
      @promises.pop_front() else panic("only a promised move is reported")
    if report is :canceled(_) {
      expect report == :canceled(id) and stage.mode is :stopped and now == @position
      @unrounded = Trail(stage, float_error)  // The next move starts from the whole step.
    } else {
      expect report == :done(id, ideal.to) and distance(now, ideal.to) <= longest_tick
      expect not @promises.is_empty() or now == ideal.to

      // Rounding would hide a slow move's excess speed in any one tick.
      expect ideal.length() <= F64(speed * (tick - @started + 1)) / 1000.0 + 1e-6
      @started = tick
      @last_corner = tick
    }
  }

  // The planner's progress only says where on the ideal path to look.
  ideal_spot = if @promises.first() is some(promise) {
    promise.ideal.spot(
      F64(stage.planner.progress) / F64(stage.planner.moves()[0].course.path.length)
    )
  } else {
    Spot.at(now)
  }

  expect ideal_spot.distance_to(Spot.at(now)) <= rounding

  @position = now
  @trail.spots.push(Spot.at(now))
  @unrounded.spots.push(ideal_spot)
  for window in windows {
    has_corner = @has_corners and @last_corner is some(corner) and corner >= tick - 2 * window
    expect @trail.is_smooth(window, has_corner)
    expect @unrounded.is_smooth(window, has_corner)
  }
}

// Ends any pause, and watches every promise be kept and the stage come to rest.
pub fn Observer.watch_to_the_end(edit self, edit stage: Stage) {
  if stage.mode is :paused { stage.resume() }
  while not stage.is_at_rest() { @watch_tick(edit stage) }
  expect @promises.is_empty() and @taken_back.is_empty()
  for _ in 0..settling_ticks { @watch_tick(edit stage) }
}
