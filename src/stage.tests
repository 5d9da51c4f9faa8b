// The ways to drive a stage, which the tests of its parts use too. The tests here are about pauses
// and stops, and random sessions that mix everything.
import random
import ./fixtures { at }
import ./jobs { JobStore }
import ./machine { standard }
import ./observer { Observer }
import ./order { Shape }
import ./stage/draws { any_clamp, any_job_orders, any_number, any_order }
import ./stage/machines { inset_start, machines, widest }
import ./stage/shapes { shifted, turning }

// Homing and getting there are moves 1 and 2.
fn homed_at(point: Point, machine: Machine = standard) -> Stage {
  var stage = Stage(machine, machine.home())
  _ = stage.home()
  _ = stage.tick_until_rest()
  stage.go(:line(point))
  _ = stage.tick_until_rest()
  stage
}

fn Stage.go(edit self, shape: Shape, speed: Int? = none) -> ignorable Int {
  @queue(Order { shape, speed: speed else @machine.max_speed })
}

fn Stage.tick_until_rest(edit self) -> List<Report> {
  var reports = List<Report>()
  while not @is_at_rest() { reports.append(@tick()) }
  reports
}

fn Stage.tick_for(edit self, ticks: Int) {
  for _ in 0..ticks { _ = @tick() }
}

fn Stage.clamp(edit self, name: Str, a: Point, b: Point) {
  @add_clamp(Clamp { name, region: Region.spanning(a, b) })
}

fn job_of(orders: [Order], machine: Machine = standard) -> Job {
  var store = JobStore()
  store.create("job", orders.size)
  for order in orders { _ = store.add("job", order, machine) }
  store.find("job")
}

fn jogs(count: Int, offset: Point) -> Job {
  job_of(List.filled(count, Order { shape: :jog(offset), speed: 100_000 }))
}

fn Stage.run_job(edit self, job: Job, from: Point? = none) -> ignorable (Int, Int) {
  @start_run(@prepare_run(job, from)) else panic("nothing changed in between")
}

test "a pause halts on the arc, and resuming finishes it" {
  var stage = homed_at(at(0, 9000, 0))
  stage.go(turning(:clockwise, at(18_000, 9000, 0), at(9000, 9000, 0)))
  stage.tick_for(200)
  stage.pause()
  expect stage.tick_until_rest() == []
  Point { x, y, .. } = stage.planner.position()
  expect y > 12_000 and F64(x - 9000).hypot(F64(y - 9000)).is_near(9000.0, 1.0)

  stage.go(:jog(at(1, 1, 1)))
  expect stage.is_at_rest()
  stage.resume()
  expect stage.tick_until_rest() == [:done(3, at(18_000, 9000, 0)), :done(4, at(18_001, 9001, 1))]
}

test "a stop finishes the moves that it brakes through, and cancels the rest" {
  var stage = homed_at(at(0, 0, 0))
  for x in [3000, 9000, 20_000] { stage.go(:line(at(x, 0, 0))) }
  stage.tick_for(100)  // It has gone about 2,000 steps, and needs as many to stop.
  stage.stop()
  stage.pause()
  expect stage.resume() fails :busy
  expect stage.tick_until_rest() == [:done(3, at(3000, 0, 0)), :canceled(4), :canceled(5)]
  expect stage.go(:jog(at(1, 0, 0))) fails :stopped
  expect stage.home() fails :stopped

  stage.resume()
  stage.go(:jog(at(1, 0, 0)))
  expect stage.tick_until_rest() == [:done(6, at(4001, 0, 0))]
}

fn run_random_session(machine: Machine, edit rng: random.Rng) {
  var stage = homed_at(inset_start(machine), machine)
  var observer = Observer(stage)
  for turn in 0..80 {
    match rng.below(23) {
      0 => stage.pause()
      1 => stage.stop()
      2..=4 => stage.resume() catch _ {}
      5 => {
        clamp = any_clamp(edit rng, "c{turn}", observer.position, machine)
        stage.add_clamp(clamp) catch _ { continue }
        observer.clamps[clamp.name] = clamp.region
      }
      6..=10 => for _ in 0..rng.below(500) { observer.watch_tick(edit stage) }
      20 => {
        orders = any_job_orders(edit rng, machine)
        origin = observer.destination()
        (first, _) = stage.run_job(job_of(orders, machine)) catch _ { continue }
        for i, order in orders { observer.await_move(first + i, shifted(order, origin)) }
      }
      21 | 22 => observer.take_back(edit stage, max(stage.last_id + 1 - rng.below(8), 1))
      else => observer.send(edit stage, any_order(edit rng, observer.destination(), machine))
    }
  }

  observer.watch_to_the_end(edit stage)
}

test "every rule holds through a random session" (seed: u32) {
  var rng = random.new(seed)
  run_random_session(each(machines), edit rng)
}

test "every rule holds through a random session on a random machine" (seed: u32) {
  var rng = random.new(seed)
  acceleration = any_number(edit rng, 10, 100_000_000)
  machine = Machine {
    travel: widest,
    max_speed: any_number(edit rng, 1, 1_000_000),
    acceleration,
    corner_jump: any_number(edit rng, acceleration.ceil_div(500), 1_000_000),
  }

  run_random_session(machine, edit rng)
}
