import ../arc
import ../fixtures { at, NearPoint }
import ../machine { standard }
import ../observer { Observer }
import ../order { Shape }
import ./machines { swiftest, widest }
import ./shapes { turning }

test "a move has to keep to the machine's travel and speed" {
  var stage = homed_at(at(5, 5, 5))
  expect stage.go(
    :line(
      each(
        at(-1, 0, 0),
        at(0, -1, 0),
        at(0, 0, -1),
        at(300_001, 0, 0),
        at(0, 200_001, 0),
        at(0, 0, 50_001),
      )
    )
  ) fails :out_of_travel
  expect stage.go(:jog(at(space.max_coordinate, 0, 0))) fails :out_of_travel
  expect stage.go(:line(at(0, 0, 0)), each(0, -1, 100_001, Int.max_value())) fails :bad_speed
  expect stage.go(:line(standard.travel)) == 3
}

test "a move that names its start is refused if the queue ends somewhere else" {
  var stage = homed_at(at(0, 0, 0))
  stage.go(:line(at(10, 0, 0)))
  expect stage.queue(Order {
    shape: :line(at(9, 9, 0)),
    speed: 9,
    from: at(0, 0, 0),
  }) fails :wrong_start

  expect stage.queue(Order { shape: :line(at(9, 9, 0)), speed: 9, from: at(10, 0, 0) }) == 4
}

test "a full queue is refused after a wrong speed or start, and before a wrong path" {
  var stage = homed_at(at(0, 0, 0))
  for _ in 0..max_queued_moves { stage.go(:jog(at(1, 0, 0))) }
  outside: Shape = :line(at(-1, 0, 0))
  expect stage.go(outside, 0) fails :bad_speed
  expect stage.queue(Order { shape: outside, speed: 1, from: at(0, 0, 0) }) fails :wrong_start
  expect stage.go(outside) fails :queue_full
}

test "ten full queues of relative moves leave no drift" {
  var stage = homed_at(at(0, 0, 0))
  for _ in 0..10 {
    for _ in 0..max_queued_moves { stage.go(:jog(at(7, 3, 1))) }
    expect stage.go(:jog(at(7, 3, 1))) fails :queue_full
    expect stage.tick_until_rest().size == max_queued_moves
  }

  expect stage.planner.position() == at(70_000, 30_000, 10_000)
}

test "a circle may touch the end of the travel, but not bulge past it" {
  var stage = homed_at(at(2000, 1500, 0))
  expect stage.go(turning(:clockwise, at(2000, 1500, 0), at(999, 1500, 0))) fails :out_of_travel
  stage.go(turning(:clockwise, at(2000, 1500, 0), at(1000, 1500, 0)))
}

test "an arc around any center is followed, or fairly refused" (center: Point, end: NearPoint) {
  var stage = homed_at(at(6, 6, widest.z - 6), swiftest)
  var observer = Observer(stage, has_corners: false)
  shape = turning(each(arc.Turn.all), at(end.x, end.y, widest.z - end.z), center)
  observer.send(edit stage, Order { shape, speed: swiftest.max_speed })
  observer.watch_to_the_end(edit stage)
}
