// Moving the stage a millisecond at a time, and reporting the moves that end.
part of stage

// Whether ticks would change nothing.
pub fn Stage.is_at_rest(self) -> Bool {
  @planner.speed == 0 and (@planner.moves().is_empty() or @mode is :paused)
}

// Runs the stage for a millisecond, and reports the moves that ended in it.
pub fn Stage.tick(edit self) -> List<Report> {
  claim (@planner.speed - old @planner.speed).abs() <= @machine.acceleration
  claim @planner.speed <= @machine.max_speed * 1000
  claim @planner.speed == 0 or kept_to_limits(old @planner.moves(), @planner, @machine)
  claim if @mode is not :running { @planner.speed == 0 or @planner.speed < old @planner.speed }
  claim if old @mode is :running and old @planner.moves().size > 0 { @planner.speed > 0 }
  claim @mode == old @mode and @clamps == old @clamps

  // Only a stop can keep homing from ending well, and nothing here undoes it afterward.
  claim if old @homing is :homing and @mode is not :stopped { @homing is not :unhomed }
  claim if old @homing is not :homing { @homing == old @homing }

  // It skips none of the path.
  claim if @mode is not :stopped or @planner.speed > 0 {
    @planner.distance_left() == old @planner.distance_left() - @planner.speed
      and @planner.destination() == old @planner.destination()
  }

  // A stop cancels the queue where the stage comes to rest. Otherwise what's left is unchanged.
  claim if @planner.speed == 0 { @planner.position() == old @planner.position() }
  claim identical(@planner.moves(), (old @planner.moves()).last_items(@planner.moves().size))
  claim if @mode is :stopped and @planner.speed == 0 { @planner.moves().is_empty() }

  // The controller skips the ticks of a stage that's at rest.
  claim if (old self).is_at_rest() { result.is_empty() and @planner.speed == 0 and @is_at_rest() }

  // The reports are for just the moves that ended, in order.
  claim @last_id == old @last_id and @last_ended() == old @last_ended() + result.size
  claim every i, report in result { report.id() == old @last_ended() + 1 + i }

  // A move is only done once the stage has covered all of its path. Unless it was taken back, it's
  // only canceled once a stop has brought the stage to rest.
  claim every report in result {
    match report {
      :done(id, at) => any i, move in old @planner.moves() {
        move.id == id
          and at == move.course.path.end()
          and (old @planner).distance_to_end_of(i) <= @planner.speed
      }
      :canceled(id) => (every move in old @planner.moves() { move.id != id })
        or (@mode is :stopped and @planner.speed == 0 and @planner.moves().is_empty())
    }
  }

  prove every move in @planner.moves() { is_free(move.course.path.end(), @machine, @clamps) } by {
    prove is_free(move.course.path.step_at(move.course.path.length), @machine, @clamps)
  }

  ended_before = @last_ended()
  finished = @planner.tick(is_braking: @mode is not :running)
  if @homing is :homing and @planner.moves().is_empty() { @homing = :homed }
  if @mode is :stopped and @planner.speed == 0 { @finish_stop() }
  reports_between(ended_before, @last_ended(), finished)
}

// Whether the last tick's speed suited each of the moves that it covered any of, and each corner
// that it reached.
spec fn kept_to_limits(moves: [Move], now: Planner, machine: Machine) -> Bool {
  finished = moves.size - now.moves().size
  every i, move in moves {
    is_covered = i < finished or (i == finished and now.progress > 0)
    is_reached = 0 < i <= finished
    (not is_covered or (now.speed <= move.top_speed and machine.can_follow(move.course, now.speed)))
      and (not is_reached or machine.can_turn(moves[i - 1].course, move.course, now.speed))
  }
}

// Reports the moves after the id `after`, up to `last`. Any that didn't finish were canceled.
fn reports_between(after: Int, last: Int, finished: [Move]) -> List<Report> {
  proved require after <= last and every move in finished {
    if move.id is some(id) { after < id <= last }
  }

  claim result.size == last - after
  claim every i, report in result { report.id() == after + 1 + i }
  claim every report in result {
    match report {
      :done(id, at) => any move in finished { move.id == id and at == move.course.path.end() }
      :canceled(id) => every move in finished { move.id != id }
    }
  }

  var reports = List.filled_by(last - after, i => Report.canceled(after + 1 + i))
  for move in finished {
    if move.id is some(id) { reports[id - after - 1] = :done(id, move.course.path.end()) }
  }

  reports
}

// A stop cancels the queue once the stage has come to rest.
fn Stage.finish_stop(edit self) {
  @planner = Planner(@planner.position(), @planner.acceleration)
  if @homing is :homing { @homing = :unhomed }
}
