// Judges a stage from outside, by the step that it's on after each tick. It does its own geometry,
// so that a slip in the stage's can't hide.
import ./machine { Machine }
import ./space { Point, Region }
import ./stage { Report, Stage }

const rounding = 1.1  // how far a step can be from the ideal path

// In ticks. A short window shows a jolt on a fast machine, and a long one rises above the rounding
// on a slow one.
const windows = [1, 4, 20, 150, 1500]

fn length(x: Int, y: Int, z: Int) -> F64 { F64(x * x + y * y + z * z).sqrt() }
fn distance(a: Point, b: Point) -> F64 { length(a.x - b.x, a.y - b.y, a.z - b.z) }

// Where the stage has been after each tick. It was at rest before the first.
pub type Trail { machine: Machine, steps: List<Point> }

pub fn Trail.new(stage: Stage) -> Trail {
  Trail { machine: stage.machine, steps: [stage.planner.position()] }
}

fn Trail.ticks_ago(self, ticks: Int) -> Point { @steps[max(@steps.size - 1 - ticks, 0)] }

// Whether the last two windows differ in velocity by no more than the acceleration limit allows,
// along with one jump for each corner in them.
fn Trail.is_smooth(self, window: Int, corners: Int) -> Bool {
  (a, b, c) = (@ticks_ago(2 * window), @ticks_ago(window), @ticks_ago(0))
  swerve = length(a.x - 2 * b.x + c.x, a.y - 2 * b.y + c.y, a.z - 2 * b.z + c.z)
  seconds = F64(window) / 1000.0
  allowed = F64(@machine.acceleration) * seconds + F64(corners * @machine.corner_jump)
  swerve <= allowed * seconds + 4.0 * rounding
}

// Runs the queue dry, and goes on long enough to see how the stage came to rest.
pub fn runs_dry_smoothly(edit stage: Stage, corners: Int) -> Bool {
  var trail = Trail(stage), ticks_at_rest = 0
  while ticks_at_rest < 300 {
    _ = stage.tick()
    trail.steps.push(stage.planner.position())
    if not windows.all(window => trail.is_smooth(window, corners)) { return false }
    if stage.is_at_rest() { ticks_at_rest += 1 }
  }

  true
}

// What a caller has been promised, and what it has seen.
pub data Promise { id: Int, end: Point, speed: Int }

pub type Observer {
  pub promises: List<Promise> = [],
  pub clamps: List<Region> = [],
  trail: Trail,
  corner_ticks: List<Int> = [],
}

pub fn Observer.new(stage: Stage) -> Observer { Observer { trail: Trail(stage) } }
pub fn Observer.position(self) -> Point { @trail.ticks_ago(0) }

pub fn Observer.watch_tick(edit self, edit stage: Stage) {
  fastest = @promises.first()?.speed else 0
  longest_tick = F64(fastest) / 1000.0 + 2.0 * rounding
  reports = stage.tick()
  now = stage.planner.position()
  expect distance(now, @position()) <= longest_tick
  expect stage.machine.workspace().contains(now) and not @clamps.any(clamp => clamp.contains(now))

  tick = @trail.steps.size
  for report in reports {
    promise = @promises.remove(0)
    if report is :canceled(id) {
      expect id == promise.id and stage.mode is :stopped
    } else {
      expect report == :done(promise.id, promise.end) and distance(now, promise.end) <= longest_tick
      expect not @promises.is_empty() or now == promise.end
      @corner_ticks.push(tick)
    }
  }

  @trail.steps.push(now)
  for window in windows {
    corners = @corner_ticks.count(corner => corner >= tick - 2 * window)
    expect @trail.is_smooth(window, corners)
  }
}
