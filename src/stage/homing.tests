import ../fixtures { at }
import ../machine { standard }
import ../observer { runs_dry_smoothly }
import ./machines { machines, scaled }

test "homing lifts Z before it moves sideways, and moves have to wait for it" {
  var stage = Stage(standard, at(700, 800, 49_000))
  expect stage.go(:line(at(0, 0, 0))) fails :not_homed
  expect stage.home() == 1
  expect stage.home() fails :busy

  var reports = List<Report>()
  while reports.is_empty() {
    expect stage.go(:line(at(0, 0, 0))) fails :not_homed
    reports = stage.tick()
    Point { x, y, z } = stage.planner.position()
    expect z == 50_000 or (x, y) == (700, 800)
  }

  expect reports == [:done(1, at(0, 0, 50_000))]
  expect stage.go(:line(at(0, 0, 0))) == 2
}

test "homing waits out a pause, and runs at half of the top speed" {
  var stage = Stage(standard, standard.travel)
  stage.pause()
  expect stage.home() == 1 and stage.tick_until_rest() == []
  stage.resume()
  stage.tick_for(1000)
  expect stage.planner.speed == 50_000_000
}

test "homing is refused if either of its legs crosses a clamp" {
  var stage = Stage(standard, at(800, 800, 0))
  spot = each(at(800, 800, 70), at(300, 300, 50_000))
  stage.clamp("arm", spot, spot)
  expect stage.home() fails :crosses_clamp("arm")
  expect stage.is_at_rest() and stage.homing is :unhomed
}

test "a stage whose homing is stopped isn't homed" {
  var stage = homed_at(at(0, 0, 0))
  _ = stage.home()
  stage.tick_for(each(0, 100))
  stage.stop()
  expect stage.tick_until_rest() == [:canceled(3)]
  stage.resume()
  expect stage.go(:jog(at(1, 0, 0))) fails :not_homed
}

test "homing keeps to the acceleration limit" {
  machine = each(machines)
  far = scaled(40_000, machine)
  var stage = Stage(machine, at(far, far, machine.travel.z - far))
  _ = stage.home()
  expect runs_dry_smoothly(edit stage, has_corner: true)
  expect stage.homing is :homed and stage.planner.position() == at(0, 0, machine.travel.z)
}
