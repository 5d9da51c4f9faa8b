import math { tau }
import random
import ../arc
import ../fixtures { at }
import ../observer { step_passed_over }
import ./draws { any_number }
import ./machines { swiftest }
import ./shapes { step_toward, turning }

test "a line through a clamp is refused, and one over it is accepted" {
  var stage = homed_at(at(0, 500, 0))
  stage.clamp("foil", at(400, 0, 0), at(400, 1000, 90))
  expect stage.go(:line(at(900, 500, 0))) fails :crosses_clamp("foil")
  expect stage.is_at_rest()

  // Each move is checked from where the one before it ends.
  stage.go(:line(at(0, 500, 91)))
  stage.go(:line(at(900, 500, 91)))
  expect stage.go(:line(at(0, 500, 0))) fails :crosses_clamp("foil")
  stage.remove_clamp("foil")
  stage.go(:line(at(0, 500, 0)))
}

test "a clamp can't be put on the stage, or across a queued move" {
  var stage = homed_at(at(0, 0, 0))
  expect stage.clamp("a", at(-5, -5, -5), at(0, 0, 0)) fails :in_the_way
  stage.go(:line(at(100, 0, 0)))
  stage.go(:line(at(100, 100, 0)))
  expect stage.clamp("a", at(90, 50, 0), at(110, 60, 9)) fails :in_the_way
  _ = stage.tick_until_rest()
  stage.clamp("a", at(90, 50, 0), at(110, 60, 9))
}

test "the last clamp that fits still counts" {
  var stage = homed_at(at(0, 0, 0))
  for x in reverse 0..max_clamps { stage.clamp("c{x}", at(x, 9, 0), at(x, 9, 0)) }
  expect stage.clamp("extra", at(9, 99, 0), at(9, 99, 0)) fails :too_many_clamps
  expect stage.go(:line(at(0, 20, 0))) fails :crosses_clamp("c0")
}

test "an arc is checked along its curve, and not its chord" {
  var stage = homed_at(at(1000, 2000, 0))
  stage.clamp("boss", at(1500, 1500, 0), at(2500, 2500, 9))
  stage.clamp("pin", at(2000, 3000, 0), at(2000, 3000, 0))
  expect stage.go(turning(:clockwise, at(3000, 2000, 0), at(2000, 2000, 0))) fails :crosses_clamp(
    "pin"
  )
  stage.go(turning(:counterclockwise, at(3000, 2000, 0), at(2000, 2000, 0)))
  expect stage.tick_until_rest() == [:done(3, at(3000, 2000, 0))]
}

// The proofs are about an arc's chords, which could pass beside a clamp that the arc goes through.
test "an arc is refused if its true curve crosses even the smallest clamp" (seed: u32) {
  var rng = random.new(seed)
  center = at(1_000_000, 1_000_000, 1_000_000)
  radius = F64(any_number(edit rng, 3, 990_000))
  (angle, sweep) = (tau * rng.float(), 1.0 + 4.0 * rng.float())
  from = step_toward(center, angle, radius)
  above = Point { ..center, z: center.z + each(0, any_number(edit rng, 1, 990_000)) }
  to = step_toward(above, angle + sweep, radius + F64(each(-1..=1)))
  order = Order { shape: turning(each(arc.Turn.all), to, center), speed: 1 }

  var stage = homed_at(from, swiftest)
  for _ in 0..100 {
    pin = step_passed_over(from, order, rng.float()) else continue
    if pin == from { continue }
    stage.clamp("pin", pin, pin)
    expect stage.queue(order) fails :crosses_clamp("pin")
    stage.remove_clamp("pin")
  }
}

// Of the 1,000 moves, just one passes the pin, unless it's at 10,005.
test "surveying for a clamp doesn't change its verdict, while the stage moves on" {
  var stage = homed_at(at(0, 0, 0))
  stage.run_job(jogs(1000, at(10, 0, 0)))
  x = each(5, 2495, 2505, 7495, 7505, 9995, 10_005)
  pin = Region.spanning(at(x, 0, 0), at(x, 0, 0))
  ticks = each(0, 30, 200)
  for _ in 0..each(1..=4) {
    _ = stage.survey_for_clamp(pin)
    stage.tick_for(ticks)
  }

  // The move that's under way counts from its start.
  if stage.planner.origin.x < x < 10_000 {
    expect stage.add_clamp(Clamp { name: "pin", region: pin }) fails :in_the_way
  } else {
    stage.add_clamp(Clamp { name: "pin", region: pin })
  }
}

test "a survey ends, and says nothing of other regions or of later moves" {
  var stage = homed_at(at(0, 0, 0))
  stage.run_job(jogs(600, at(10, 0, 0)))
  beyond = at(6005, 0, 0)
  region = Region.spanning(beyond, beyond)
  expect List.filled_by(3, _ => stage.survey_for_clamp(region)) == [false, false, true]
  expect stage.clamp("pin", at(55, 0, 0), at(55, 0, 0)) fails :in_the_way
  stage.go(:jog(at(10, 0, 0)))
  expect stage.clamp("pin", beyond, beyond) fails :in_the_way
  expect stage.survey_for_clamp(region)
}
