import random
import ../fixtures { at }
import ../observer { Observer }
import ./draws { any_order }
import ./machines { inset_start, machines, scaled }

test "moves that were taken back are reported in their turn, and each counts once" {
  var stage = homed_at(at(0, 0, 0))
  for x in [10, 20, 30, 40] { stage.go(:line(at(x, 0, 0))) }
  expect stage.take_back(6) == (1, [])
  expect stage.go(:jog(at(0, 1, 0))) == 7
  expect stage.take_back(6) fails :too_late
  expect stage.take_back(5) == (2, [])
  expect stage.go(:jog(at(0, 2, 0))) == 8 and stage.pending_count() == 6
  expect stage.tick_until_rest() == [
    :done(3, at(10, 0, 0)),
    :done(4, at(20, 0, 0)),
    :canceled(5),
    :canceled(6),
    :canceled(7),
    :done(8, at(20, 2, 0)),
  ]
}

test "taking back the whole queue reports all of it at once" {
  var stage = homed_at(at(0, 0, 0))
  stage.pause()
  for _ in 0..2 { stage.go(:jog(at(10, 0, 0))) }
  expect stage.take_back(4) == (1, [])
  expect stage.take_back(3) == (1, [:canceled(3), :canceled(4)])
  expect stage.mode is :paused and stage.is_at_rest() and stage.pending_count() == 0
}

test "a stop reports the moves that were taken back among the others" {
  var stage = homed_at(at(0, 0, 0))
  for x in [3000, 9000] { stage.go(:line(at(x, 0, 0))) }
  _ = stage.take_back(4)
  for x in [9000, 20_000] { stage.go(:line(at(x, 0, 0))) }
  _ = stage.take_back(6)
  stage.tick_for(100)
  stage.stop()
  expect stage.take_back(each(2, 5)) fails :stopped
  expect stage.take_back(each(Int.min_value(), 0, 7, Int.max_value())) fails :no_such_move
  expect stage.tick_until_rest()
    == [:done(3, at(3000, 0, 0)), :canceled(4), :canceled(5), :canceled(6)]
}

test "it's too late to take back a move that the stage can't stop short of" {
  var stage = homed_at(at(0, 0, 0))
  for x in [3999, 4000, 20_000] { stage.go(:line(at(x, 0, 0))) }
  stage.tick_for(100)  // It has gone 2,020 steps, and needs 1,980 to stop.
  if each(false, true) { stage.pause() }
  expect stage.take_back(each(2, 3, 4)) fails :too_late
  expect stage.take_back(5) == (1, [])
  expect stage.tick_until_rest()
    == [:done(3, at(3999, 0, 0)), :done(4, at(4000, 0, 0)), :canceled(5)]
}

test "a move that was paused partway can't be taken back, but the next one can" {
  var stage = homed_at(at(0, 0, 0))
  for x in [9000, 20_000] { stage.go(:line(at(x, 0, 0))) }
  stage.tick_for(1)
  stage.pause()
  _ = stage.tick_until_rest()
  expect stage.take_back(3) fails :too_late
  expect stage.take_back(4) == (1, [])
  expect stage.tick_until_rest() == [] and stage.mode is :paused
}

test "a stage whose homing is taken back isn't homed, and doesn't lift" {
  var stage = homed_at(at(5, 5, 5))
  expect stage.take_back(stage.home()) == (1, [:canceled(3)])
  expect stage.tick_until_rest() == [] and stage.planner.position() == at(5, 5, 5)
  expect stage.go(:jog(at(1, 0, 0))) fails :not_homed
}

// A lift of one step ends just as a tick does, at a crawl, so none of the second leg is done.
test "homing can't be taken back once its lift has begun" {
  var stage = Stage(Machine { acceleration: 1_250_000 }, at(70, 0, each(49_999, 49_000)))
  _ = stage.home()
  while stage.tick().is_empty() { expect stage.take_back(1) fails :too_late }
  expect stage.homing is :homed
}

test "the next corner is with the last move that was kept" {
  var stage = homed_at(at(0, 0, 0)), direct = copy stage
  (first, last) = (at(20_000, 0, 0), each(at(40_000, 0, 0), at(20_000, 20_000, 0)))
  for to in [first, at(20_000, 9000, 0)] { stage.go(:line(to)) }
  _ = stage.take_back(4)
  stage.go(:line(last))
  for to in [first, last] { direct.go(:line(to)) }
  while not direct.is_at_rest() {
    _ = (stage.tick(), direct.tick())
    expect stage.planner.speed == direct.planner.speed
  }
}

test "a survey of moves that were taken back says nothing of those that were kept" {
  var stage = homed_at(at(0, 0, 0))
  for x in [10, 20, 30] { stage.go(:line(at(x, 0, 0))) }
  pin = at(5, 0, 0)
  expect stage.survey_for_clamp(Region.spanning(pin, pin))
  _ = stage.take_back(4)
  expect stage.clamp("pin", pin, pin) fails :in_the_way
  stage.clamp("pin", at(15, 0, 0), at(15, 0, 0))
}

test "moves that were taken back fill the queue until they're reported" {
  var stage = homed_at(at(0, 0, 0))
  stage.run_job(jogs(999, at(1, 0, 0)))
  expect stage.take_back(4) == (998, [])
  expect stage.go(:jog(at(1, 0, 0))) == 1002
  expect stage.go(:jog(at(1, 0, 0))) fails :queue_full
  expect stage.run_job(jogs(49_001, at(1, 0, 0))) fails :queue_full
  while stage.tick().is_empty() {}
  expect stage.go(:jog(at(1, 0, 0))) == 1003
}

// A random session is seldom fast enough to need several moves to stop in.
test "every rule holds when moves are taken back at the last moment" (seed: u32) {
  var rng = random.new(seed)
  machine = each(machines)
  var stage = homed_at(inset_start(machine), machine)
  var observer = Observer(stage)
  for _ in 0..3 {
    piece = at(max(scaled(1 + rng.below(1000), machine), 1), 0, 0)
    for _ in 0..40 {
      observer.send(edit stage, Order { shape: :jog(piece), speed: machine.max_speed })
    }

    for _ in 0..rng.below(400) { observer.watch_tick(edit stage) }
    var id = stage.last_ended()
    while id <= stage.last_id and not observer.take_back(edit stage, id) { id += 1 }
    for _ in 0..rng.below(3) {
      observer.send(edit stage, any_order(edit rng, observer.destination(), machine))
    }
  }

  observer.watch_to_the_end(edit stage)
}
