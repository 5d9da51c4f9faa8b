// What the stage's mechanics can do, and the speeds that follow from that.
import ./course { Course }
import ./ramp { Acceleration, Speed }
import ./space { Point, Region }

const max_travel = 2_000_000
const ticks_per_second = 1000.0

// One step a second, as a `Speed`.
pub const step_per_second = 1000

// The far corner of the space that the stage can reach. The near one is 0,0,0.
pub type Travel = Point
  where 0 <= it.x <= max_travel and 0 <= it.y <= max_travel and 0 <= it.z <= max_travel,
    "must be 0 to 2000000 steps on each axis"

pub type StepsPerSecond = Int where 1 <= it <= 1_000_000
pub type StepsPerSecondSquared = Int where 10 <= it <= 100_000_000

pub data Machine {
  travel: Travel = Point { x: 300_000, y: 200_000, z: 50_000 },
  max_speed: StepsPerSecond = 100_000,
  acceleration: StepsPerSecondSquared = 500_000,
  // The sudden change of velocity that the motors can follow at a corner.
  corner_jump: StepsPerSecond = 5_000,
} where can_reverse_at_a_crawl(acceleration, corner_jump)

pub const standard = Machine {}

pub fn Machine.workspace(self) -> Region {
  Region { low: Point { x: 0, y: 0, z: 0 }, high: @travel }
}

// Where the home switches are: at the start of X and Y, and the top of Z.
pub fn Machine.home(self) -> Point { Point { x: 0, y: 0, z: @travel.z } }
pub fn Machine.homing_speed(self) -> StepsPerSecond { @max_speed.ceil_div(2) }

// The planner takes any corner at a speed that one tick can stop, so the motors have to allow that.
pub fn can_reverse_at_a_crawl(acceleration: StepsPerSecondSquared, jump: StepsPerSecond) -> Bool {
  2 * acceleration <= jump * step_per_second
}

// Changing speed gets 4/5 of the acceleration limit, and turning gets 3/5. They act at right
// angles, so the stage can brake its hardest on its tightest curve and stay within the limit.
pub fn Machine.path_acceleration(self) -> Acceleration {
  claim 5 * result <= 4 * @acceleration

  @acceleration * 4 / 5
}

fn Machine.turning_speed(self, radius: F64) -> F64 {
  (F64(@acceleration) * 3.0 / 5.0 * radius).sqrt()
}

// If the stage turns a long way in one tick, part of that turn ends up along the path, where it
// adds to the next change of speed. Staying well under a diameter a tick makes room for that, and
// costs a wide curve almost nothing.
fn Machine.curve_speed(self, radius: F64) -> F64 {
  claim if 0.1 <= radius <= 1e12 { 0.0 <= result <= 1.00000001 * @turning_speed(radius) }

  turning = @turning_speed(radius)
  diameter_a_tick = 2.0 * radius * ticks_per_second
  1.0 / (1.0 / (turning * turning) + 1.0 / (diameter_a_tick * diameter_a_tick)).sqrt()
}

// Whether turning takes no more than its share of the acceleration, give or take rounding. Proofs
// about floats need a range. No arc is tighter than this one, and any speed suits a wider one.
pub spec fn Machine.can_follow(self, course: Course, speed: Speed) -> Bool {
  opaque

  radius = course.bend_radius
  not (0.1 <= radius <= 1e12)
    or F64(speed) / 1000.0 <= 1.000001 * (F64(@acceleration) * 3.0 / 5.0 * radius).sqrt()
}

// Whether the corner changes the velocity by no more than the motors can follow. A change of
// heading is 2 at most, and any speed suits one that's under this range.
pub spec fn Machine.can_turn(self, before: Course, after: Course, speed: Speed) -> Bool {
  opaque

  change = before.exit.change_to(after.entry)
  not (1e-9 <= change <= 2.000001) or F64(speed) / 1000.0 * change <= 1.000001 * F64(@corner_jump)
}

// Returns the speed that was asked for, or less if the course bends too tightly for that.
pub fn Machine.top_speed(self, course: Course, requested: StepsPerSecond) -> Speed {
  claim result <= requested * step_per_second
  claim every speed in 0..=result { @can_follow(course, speed) }

  // A slanting bend isn't at right angles to a change of speed, so it has to leave more room for
  // one.
  slower_of(requested, @curve_speed(course.bend_radius) / (1.0 + course.slant))
}

pub fn Machine.corner_speed(self, before: Course, after: Course) -> Speed {
  claim every speed in 0..=result { @can_turn(before, after, speed) }

  change = before.exit.change_to(after.entry)
  within_jump = slower_of(@max_speed, F64(@corner_jump) / change)  // A change of 0 sets no limit.

  // Slight corners that come close together add up to a curve, so they're held to its speed too.
  // That curve is tighter still if the moves between them bend.
  curvature = change / min(before.path.steps(), after.path.steps())
    + 1.0 / min(before.bend_radius, after.bend_radius)
  min(within_jump, slower_of(@max_speed, @turning_speed(1.0 / curvature)))
}

fn slower_of(limit: StepsPerSecond, steps_per_second: F64) -> Speed {
  claim result <= limit * step_per_second
  claim if 0.0 <= steps_per_second <= 1e30 { F64(result) <= steps_per_second * 1000.0 }

  (steps_per_second * F64(step_per_second)).floor().to_int_clamped(0, limit * step_per_second)
}

pub proof fn any_corner_allows_a_crawl(machine: Machine, before: Course, after: Course) {
  claim every speed in 0..=machine.acceleration { machine.can_turn(before, after, speed) }
}
