// The machines that the stage is tried on, which include the ends of the options' ranges.
import ../fixtures { at }
import ../machine { Machine, standard }
import ../space { Point }

pub const widest = at(2_000_000, 2_000_000, 2_000_000)

// Its crawl is 80,000 steps a second.
pub const swiftest = Machine {
  travel: widest,
  max_speed: 1_000_000,
  acceleration: 100_000_000,
  corner_jump: 200_000,
}

pub const machines: List<Machine> = [
  standard,
  swiftest,
  // It can't go as fast as its crawl.
  Machine { max_speed: 20_000, acceleration: 100_000_000, corner_jump: 1_000_000 },
  // It never has the room to reach its top speed.
  Machine { max_speed: 1_000_000, acceleration: 50_000, corner_jump: 100 },
  Machine { travel: at(90, 90, 20), max_speed: 30, acceleration: 10, corner_jump: 1 },
]

// Neither its top speed nor its allowance for a corner can hide a curve that's taken too fast.
pub fn strict_machine(acceleration: Int) -> Machine {
  Machine { max_speed: 1_000_000, acceleration, corner_jump: acceleration.ceil_div(500) }
}

// Scales a distance on the standard machine to one that takes about as long on this one.
pub fn scaled(steps: Int, machine: Machine) -> Int {
  steps * max(min(machine.max_speed, machine.acceleration / 5), 25) / 100_000
}

// A start that leaves room for most random moves, though some stray from the travel.
pub fn inset_start(machine: Machine) -> Point {
  inset = scaled(15_000, machine)
  at(inset, inset, machine.travel.z - scaled(10_000, machine))
}
