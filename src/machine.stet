// What the stage's mechanics can do.
import ./space { Point }

const max_travel = 2_000_000

// The far corner of the space that the stage can reach. The near one is 0,0,0.
pub type Travel = Point
  where 0 <= it.x <= max_travel and 0 <= it.y <= max_travel and 0 <= it.z <= max_travel,
    "must be 0 to 2000000 steps on each axis"

pub type StepsPerSecond = Int where 1 <= it <= 1_000_000
pub type StepsPerSecondSquared = Int where 10 <= it <= 100_000_000

pub data Machine {
  travel: Travel = Point { x: 300_000, y: 200_000, z: 50_000 },
  max_speed: StepsPerSecond = 100_000,
  acceleration: StepsPerSecondSquared = 500_000,
  // The sudden change of velocity that the motors can follow at a corner.
  corner_jump: StepsPerSecond = 5_000,
}

pub const standard = Machine {}
