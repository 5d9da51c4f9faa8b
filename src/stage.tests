import ./fixtures { at }
import ./machine { standard }

fn Stage.run(edit self) -> List<Report> {
  var reports = List<Report>()
  while not @is_at_rest() { reports.append(@tick()) }
  reports
}

fn Stage.go(edit self, shape: Shape, speed: Int = 100_000) -> ignorable Int {
  @queue(Order { shape, speed })
}

// Homing and getting there are moves 1 and 2.
fn homed_at(point: Point) -> Stage {
  var stage = Stage(standard, standard.home())
  _ = stage.home()
  _ = stage.run()
  stage.go(:line(point))
  _ = stage.run()
  stage
}

test "homing lifts Z before it moves sideways, and moves have to wait for it" {
  var stage = Stage(standard, at(700, 800, 49_000))
  expect stage.go(:line(at(0, 0, 0))) fails :not_homed
  expect stage.home() == 1
  expect stage.home() fails :busy

  var reports = List<Report>()
  while reports.is_empty() {
    expect stage.go(:line(at(0, 0, 0))) fails :not_homed
    reports = stage.tick()
    Point { x, y, z } = stage.planner.position()
    expect z == 50_000 or (x, y) == (700, 800)
  }

  expect reports == [:done(1, at(0, 0, 50_000))]
  expect stage.go(:line(at(0, 0, 0))) == 2
}

test "a move has to keep to the machine's travel and speed" {
  var stage = homed_at(at(5, 5, 5))
  expect stage.go(
    :line(each(at(-1, 0, 0), at(0, 200_001, 0), at(0, 0, 50_001)))
  ) fails :out_of_travel
  expect stage.go(:jog(at(space.max_coordinate, 0, 0))) fails :out_of_travel
  expect stage.go(:line(at(0, 0, 0)), each(0, -1, 100_001, Int.max_value())) fails :bad_speed
  expect stage.go(:line(standard.travel)) == 3
}

test "a move that names its start is refused if the queue ends somewhere else" {
  var stage = homed_at(at(0, 0, 0))
  stage.go(:line(at(10, 0, 0)))
  expect stage.queue(Order {
    shape: :line(at(9, 9, 0)),
    speed: 9,
    from: at(0, 0, 0),
  }) fails :wrong_start

  expect stage.queue(Order { shape: :line(at(9, 9, 0)), speed: 9, from: at(10, 0, 0) }) == 4
}

test "ten full queues of relative moves leave no drift" {
  var stage = homed_at(at(0, 0, 0))
  for _ in 0..10 {
    for _ in 0..max_queued_moves { stage.go(:jog(at(7, 3, 1))) }
    expect stage.go(:jog(at(7, 3, 1))) fails :queue_full
    expect stage.run().size == max_queued_moves
  }

  expect stage.planner.position() == at(70_000, 30_000, 10_000)
}

test "a square is cut without stopping at its corners" {
  var stage = homed_at(at(0, 0, 0)), corner_speeds = List<Int>()
  for to in [at(9000, 0, 0), at(9000, 9000, 0), at(0, 9000, 0), at(0, 0, 0)] { stage.go(:line(to)) }
  while not stage.is_at_rest() {
    if not stage.tick().is_empty() { corner_speeds.push(stage.planner.speed / 1000) }
  }

  expect corner_speeds[..3].all(speed => 3_100 <= speed <= 3_535)
  expect corner_speeds[3] <= 400
}
