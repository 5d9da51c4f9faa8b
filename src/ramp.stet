// Chooses the speed for each tick. A tick is a millisecond, in which the stage moves `speed` units
// along its path. A unit is a millionth of a step, so an acceleration of one unit a tick squared is
// also one step a second squared.

pub type Speed = Int where 0 <= it <= 1_000_000_000
pub type Acceleration = Int where 1 <= it <= 100_000_000

// How far the stage goes if it slows by `acceleration` in each tick from now on.
pub spec fn distance_to_stop(speed: Int, acceleration: Acceleration) -> Int {
  claim result >= 0
  decreases speed

  if speed <= acceleration { return 0 }
  speed - acceleration + distance_to_stop(speed - acceleration, acceleration)
}

pub fn braking_distance(speed: Speed, acceleration: Acceleration) -> Int {
  claim never panics
  claim result == distance_to_stop(speed, acceleration)
  claim result <= 1_000_000_000_000_000_000

  ticks = speed / acceleration
  proof closed_form(speed, acceleration, ticks)
  ticks * (2 * speed - acceleration * (ticks + 1)) / 2
}

// Returns the highest speed, up to `wanted`, that the stage can reach in one tick and still stop
// within `room`. If it can't slow down to `wanted` at once, it brakes as hard as it may.
pub fn next_speed(speed: Speed, wanted: Speed, room: Int, acceleration: Acceleration) -> Speed {
  proved require distance_to_stop(speed, acceleration) <= room
  claim speed - acceleration <= result <= speed + acceleration
  claim result <= max(wanted, speed - acceleration)
  claim result + distance_to_stop(result, acceleration) <= room
  claim result >= min(wanted, speed + acceleration)
    or result + 1 + distance_to_stop(result + 1, acceleration) > room

  var safe: Speed = max(speed - acceleration, 0)
  var highest: Speed = max(min(wanted, speed + acceleration), safe)
  while safe < highest {
    // Braking hardest is safe, and the binary search only moves up to other safe speeds.
    invariant safe + distance_to_stop(safe, acceleration) <= room

    middle = (safe + highest + 1) / 2
    if middle + braking_distance(middle, acceleration) <= room {
      safe = middle
    } else {
      highest = middle - 1
    }
  }

  safe
}

proof fn closed_form(speed: Int, acceleration: Acceleration, ticks: Int) {
  require ticks >= 0 and ticks * acceleration <= speed < (ticks + 1) * acceleration
  claim 2 * distance_to_stop(speed, acceleration)
    == ticks * (2 * speed - acceleration * (ticks + 1))
  decreases ticks

  if ticks > 0 { closed_form(speed - acceleration, acceleration, ticks - 1) }
}

// A limit on the braking distance is a limit on the speed, down to a speed that one tick can stop.
pub proof fn faster_needs_more_room(fast: Int, slow: Int, acceleration: Acceleration) {
  claim if fast > max(slow, acceleration) {
    distance_to_stop(fast, acceleration) > distance_to_stop(slow, acceleration)
  }

  decreases fast

  if fast > acceleration {
    faster_needs_more_room(fast - acceleration, slow - acceleration, acceleration)
  }
}
