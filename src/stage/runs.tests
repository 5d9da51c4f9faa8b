import random
import ../fixtures { at }
import ../machine { standard }
import ../observer { Observer }
import ../protocol { refusal_reply }
import ./draws { any_clamp, any_job_orders, any_order }
import ./machines { inset_start, machines }
import ./shapes { shifted, turning }

fn Stage.check(self, job: Job, origin: Point) -> Point { check_job(job, origin, @machine, @clamps) }

fn any_clamped_stage(edit rng: random.Rng, machine: Machine) -> Stage {
  here = inset_start(machine)
  var stage = homed_at(here, machine)
  for n in 0..6 {
    stage.add_clamp(any_clamp(edit rng, "c{n}", here, machine)) catch :in_the_way {}
  }

  stage
}

test "each move of a job gets the verdict that it would get singly" (seed: u32) {
  var rng = random.new(seed)
  machine = each(machines)
  orders = any_job_orders(edit rng, machine)
  stage = any_clamped_stage(edit rng, machine)
  (job, origin) = (job_of(orders, machine), stage.planner.destination())
  verdict = "ok {stage.check(job, origin)}" catch refusal { refusal_reply(refusal) }
  var singly = copy stage, as_job = copy stage
  for index, order in orders {
    _ = singly.queue(shifted(order, origin)) catch refusal {
      expect verdict == refusal_reply(:in_move(index + 1, refusal))
      expect ("{as_job.run_job(job)}" catch reason { refusal_reply(reason) }) == verdict
      return
    }
  }

  expect verdict == "ok {singly.planner.destination()}"
  expect as_job.run_job(job) == (stage.last_id + 1, singly.last_id)
}

test "a job's arc is out of travel if its center or its curve is too far out" {
  stage = homed_at(at(0, 0, 0))
  center = at(space.max_coordinate, 0, 0)
  sliver = job_of([Order { shape: turning(:clockwise, at(0, 9, 0), center), speed: 1 }])
  expect stage.check(sliver, at(0, 0, 0)) == at(0, 9, 0)
  expect stage.check(sliver, at(1, 0, 0)) fails :in_move(1, :out_of_travel)

  circle = job_of([Order { shape: turning(:clockwise, at(0, 0, 0), center), speed: 1 }])
  expect stage.check(circle, at(0, 0, 0)) fails :in_move(1, :out_of_travel)
}

test "the stage moves into, through and out of a job just as it does singly" (seed: u32) {
  var rng = random.new(seed)
  machine = each(machines)
  var singly = any_clamped_stage(edit rng, machine), as_job = copy singly
  for _ in 0..8 {
    orders = any_job_orders(edit rng, machine)
    origin = singly.planner.destination()
    as_job.run_job(job_of(orders, machine)) catch _ { continue }
    for order in orders { _ = singly.queue(shifted(order, origin)) }

    next = any_order(edit rng, singly.planner.destination(), machine)
    expect (as_job.queue(next) catch _ { 0 }) == (singly.queue(next) catch _ { 0 })
    for _ in 0..rng.below(1000) {
      expect as_job.tick() == singly.tick() and as_job.planner.speed == singly.planner.speed
      expect as_job.planner.position() == singly.planner.position()
    }
  }

  expect as_job.tick_until_rest() == singly.tick_until_rest()
}

test "a run with several faults is refused for the first" {
  var stage = Stage(standard, standard.home())
  (long, elsewhere) = (jogs(50_000, at(0, 0, 1)), at(1, 1, 1))
  stage.stop()
  expect stage.run_job(long, elsewhere) fails :stopped
  stage.resume()
  _ = stage.home()
  expect stage.run_job(long, elsewhere) fails :not_homed
  _ = stage.tick_until_rest()
  stage.go(:jog(at(0, 0, -7)))
  expect stage.run_job(long, elsewhere) fails :wrong_start
  expect stage.run_job(long, at(0, 0, 49_993)) fails :queue_full
  _ = stage.tick_until_rest()
  expect stage.run_job(long) fails :in_move(8, :out_of_travel)
}

test "jobs may fill the queue to 50,000, and single moves only to 1,000" {
  var stage = homed_at(at(0, 0, 0))
  expect stage.run_job(jogs(999, at(1, 0, 0))) == (3, 1001)
  expect stage.go(:jog(at(1, 0, 0))) == 1002
  expect stage.go(:jog(at(1, 0, 0))) fails :queue_full
  expect stage.run_job(jogs(49_000, at(1, 0, 0))) == (1003, 50_002)
  expect stage.run_job(jogs(1, at(1, 0, 0))) fails :queue_full
}

test "a run isn't queued if the stage has changed under its check" {
  var stage = homed_at(at(0, 0, 0))
  stage.go(:jog(at(0, 9000, 0)))
  run = stage.prepare_run(jogs(2, at(100, 0, 0)), from: none)
  stage.tick_for(50)
  match each(0..3) {
    0 => stage.clamp("pin", at(150, 9000, 0), at(150, 9000, 0))
    1 => _ = stage.go(:jog(at(0, 1, 0)))
    else => {
      stage.stop()
      expect stage.start_run(run) fails :stopped
      _ = stage.tick_until_rest()
      stage.resume()
    }
  }

  last_id = stage.last_id
  expect stage.start_run(run) is none and stage.last_id == last_id
}

test "a run is still queued if the stage has only moved on or paused" {
  var stage = homed_at(at(0, 0, 0))
  stage.go(:jog(at(0, 9000, 0)))
  run = stage.prepare_run(jogs(2, at(100, 0, 0)), from: none)
  stage.tick_for(each(50, 1000))
  stage.pause()
  expect stage.start_run(run) == (4, 5) and stage.planner.destination() == at(200, 9000, 0)
}

test "the longest job keeps to the acceleration limit, to its end or to a stop" {
  var stage = homed_at(at(8000, 30_000, 5000))
  stage.run_job(jogs(50_000, at(5, 0, 0)))
  var observer = Observer(stage, has_corners: false)
  for id in 3..=50_002 {
    observer.await_move(id, Order { shape: :jog(at(5, 0, 0)), speed: 100_000 })
  }

  for _ in 0..500 { observer.watch_tick(edit stage) }
  expect stage.planner.speed == 100_000_000
  if each(false, true) { stage.stop() } else { stage.pause() }
  for _ in 0..300 { observer.watch_tick(edit stage) }
  expect stage.is_at_rest()
  observer.watch_to_the_end(edit stage)
}
