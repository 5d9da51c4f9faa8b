// Draws random numbers, clamps, orders and jobs that suit a machine.
import math { tau }
import random
import ../arc
import ../clearance { Clamp }
import ../fixtures { at }
import ../jobs { JobStore }
import ../machine { Machine }
import ../order { Order, Shape }
import ../space { Point, Region }
import ./machines { scaled }
import ./shapes { turning }

// Each power of ten is as likely as the others.
pub fn any_number(edit rng: random.Rng, low: Int, high: Int) -> Int {
  (F64(low) * (F64(high + 1) / F64(low)).pow(rng.float())).to_int_clamped(low, high)
}

// From one step to as far as the machine goes in a few hundred ticks, either way.
fn any_offset(edit rng: random.Rng, machine: Machine) -> Point {
  scale = max(scaled([0, 30, 1000, 8000][rng.below(4)], machine), 1)
  at(
    rng.below(2 * scale + 1) - scale,
    rng.below(2 * scale + 1) - scale,
    rng.below(2 * scale + 1) - scale,
  )
}

pub fn any_clamp(edit rng: random.Rng, name: Str, near: Point, machine: Machine) -> Clamp {
  corner = near.plus(any_offset(edit rng, machine)) else panic("it's near")
  opposite = corner.plus(any_offset(edit rng, machine)) else panic("it's near")
  Clamp { name, region: Region.spanning(corner, opposite) }
}

pub fn any_order(edit rng: random.Rng, from: Point, machine: Machine) -> Order {
  by = any_offset(edit rng, machine)
  near = at(from.x + by.x, from.y + by.y, from.z + by.z)

  // Arcs go around `near`, for a whole turn or for any part of one, give or take a step.
  radius = F64(by.x).hypot(F64(by.y))
  angle = tau * rng.float()
  around = at(
    near.x + (radius * angle.cos()).to_int_clamped(-1_000_000, 1_000_000),
    near.y + (radius * angle.sin()).to_int_clamped(-1_000_000, 1_000_000),
    near.z,
  )
  shape: Shape = match rng.below(7) {
    0 | 1 => :line(near)
    2 | 3 => :jog(by)
    4 | 5 => turning(arc.Turn.all[rng.below(2)], around, near)
    else => turning(arc.Turn.all[rng.below(2)], Point { ..from, z: near.z }, near)
  }

  slowest = min(max(scaled(3000, machine), 3), machine.max_speed)
  Order { shape, speed: slowest + rng.below(machine.max_speed - slowest + 1) }
}

// Orders that could be stored as a job, and that often stray from the travel or meet a clamp.
pub fn any_job_orders(edit rng: random.Rng, machine: Machine) -> List<Order> {
  var store = JobStore(), orders = List<Order>()
  count = 1 + rng.below(12)
  store.create("job", count)
  while orders.size < count {
    order = any_order(edit rng, store.list()[0].end(), machine)
    _ = store.add("job", order, machine) catch :bad_arc { continue }
    orders.push(order)
  }

  orders
}
