// The stage's rules: which moves it accepts, and what becomes of them.
part runs

import ./clearance { check_path, Clamp, is_free, is_free_between, is_safe }
import ./course { Course }
import ./jobs { Job, StoredMove }
import ./leg { can_take, Leg, suits_motors }
import ./machine { Machine }
import ./order { Order }
import ./planner { Move, Planner }
import ./refusal { Refusal }
import ./report { Report }
import ./space { Point, Region }

pub type Homing = unhomed | homing | homed

// Pausing and stopping both brake along the path. A pause keeps the queue, and a stop cancels it.
pub type Mode = running | paused | stopped

// How many stops there have been, and how many times a `resume` has ended one. The rule
// in held_up.stet goes by it.
pub data Tally { stops: Int = 0, resumes: Int = 0 }

pub const max_queued_moves = 1000
pub const max_clamps = 256

// The last `count` moves in the queue are known to miss the region.
data Survey { region: Region, count: Size }

// Few enough to take some milliseconds, however near to the region they all come.
const moves_per_survey = 250

pub type Stage {
  pub readonly machine: Machine,
  pub readonly planner: Planner,
  pub readonly clamps: List<Clamp> = [],
  pub readonly homing: Homing = :unhomed,
  pub readonly mode: Mode = :running,
  pub readonly last_id: Int = 0,  // Moves are numbered from 1.
  pub readonly tally: Tally = Tally {},
  survey: Survey? = none,
}
  claim 5 * @planner.acceleration <= 4 * @machine.acceleration
  claim is_free(@planner.origin, @machine, @clamps)
  claim every move in @planner.moves() { is_safe(move.course.path, @machine, @clamps) }
  claim suits_motors(@planner.moves(), @machine)
  claim every move in @planner.moves() { move.top_speed <= @machine.max_speed * 1000 }
  claim if @survey is some(known) {
    every i, move in @planner.moves() {
      i + known.count < @planner.moves().size or move.course.path.never_enters(known.region)
    }
  }

  claim @last_id >= 0 and is_numbered(@planner.moves(), @last_id)
  claim if @homing is :homing {
    @planner.destination() == @machine.home()
      and (@planner.moves().size == 1 or (@planner.moves() is [lift, _] and lift.id is none))
  }

  // Only a tick moves the stage, and only that or `take_back` takes a move from the queue.
  claim every method except [tick, finish_stop, take_back] {
    @last_ended() == old @last_ended()
      and @planner.position() == old @planner.position()
      and @planner.progress == old @planner.progress
      and @planner.speed == old @planner.speed
      and identical(@planner.moves().first_items(old @planner.moves().size), old @planner.moves())
  }

  // Each new id is that of a queued move, so only `take_back` leaves a gap.
  claim every method {
    added = @last_id - old @last_id
    0 <= added <= @planner.moves().size
      and every i, move in @planner.moves().last_items(added) { move.id == old @last_id + 1 + i }
  }

  // Only `remove_clamp` forgets a clamp, and only `resume` ends a pause or a stop.
  claim every method except [remove_clamp] { (old @clamps).is_prefix_of(@clamps) }
  claim every method except [resume] {
    old @mode is :running or @mode == old @mode or @mode is :stopped
  }

  // No stop begins or ends without the tally showing it from then on.
  claim every method {
    @tally.stops >= old @tally.stops + Int(old @mode is not :stopped and @mode is :stopped)
      and @tally.resumes
        == old @tally.resumes + Int(old @mode is :stopped and @mode is not :stopped)
  }

  claim every method { @machine == old @machine }

  // It only comes to count as homed on the home step, with nothing left to do.
  claim every method {
    if old @homing is not :homed and @homing is :homed {
      old @homing is :homing
        and @planner.moves().is_empty()
        and @planner.position() == @machine.home()
    }
  }

// The ids rise along the queue, and skip those of moves that were taken back. Only the first move
// may have none.
spec fn is_numbered(moves: [Move], last_id: Int) -> Bool {
  every i, move in moves {
    if move.id is some(id) {
      1 <= id <= last_id
        and every j in i + 1..moves.size { moves[j].id is some(later) and id < later }
    } else {
      i == 0
    }
  }
}

// Every move up to this one has been reported, and no later one has. A move that was taken back
// leaves just a gap in the queue's ids, so it ends as soon as no move is ahead of it.
pub fn Stage.last_ended(self) -> Int {
  claim every move in @planner.moves() {
    if move.id is some(id) { result < id }
  }

  claim result == @last_id or any move in @planner.moves() { move.id == result + 1 }

  moves = @planner.moves()
  next = moves.first()?.id else moves.get(1)?.id
  if next is some(id) { id - 1 } else { @last_id }
}

// How many moves are still to be reported, including those that were taken back.
pub fn Stage.pending_count(self) -> Int { @last_id - @last_ended() }

// Whatever callers have done, the stage is within its travel and outside every clamp.
pub proof fn never_crashes(stage: Stage) {
  spec at = stage.planner.position()
  spec travel = stage.machine.travel
  claim 0 <= at.x <= travel.x and 0 <= at.y <= travel.y and 0 <= at.z <= travel.z
  claim every clamp in stage.clamps {
    Region { low, high } = clamp.region
    at.x < low.x or at.y < low.y or at.z < low.z or at.x > high.x or at.y > high.y or at.z > high.z
  }
}

// `position` is where the simulated table happens to be when the power comes on.
pub fn Stage.new(machine: Machine, position: Point) -> Stage {
  require machine.workspace().contains(position)
  claim result.homing is :unhomed and result.planner.position() == position
  claim result.last_id == 0 and result.last_ended() == 0

  Stage { machine, planner: Planner(position, machine.path_acceleration()) }
}

// Lifts Z to the top, and then travels to the X and Y switches. Returns the move's id.
pub fn Stage.home(edit self) -> Int fails Refusal {
  claim if fails { identical(self, old self) } else { @clamps == old @clamps }
  claim if old @mode is :stopped { fails }
  claim if succeeds {
    @homing is :homing and @planner.destination() == @machine.home()
  }

  claim if succeeds {
    result == old @last_id + 1 and @planner.moves().last()?.id == result
  }

  // It doesn't drag the tool across the work.
  claim if succeeds {
    @planner.moves() is [lift, traverse]
      and lift.course.path.is_straight()
      and traverse.course.path.is_straight()
      and lift.course.path.end() == Point { ..old @planner.position(), z: @machine.travel.z }
  }

  if @mode is :stopped { fail :stopped }
  if not @planner.moves().is_empty() { fail :busy }
  here = @planner.destination()
  above = Point { ..here, z: @machine.home().z }
  lift = Course.line(here, above)
  traverse = Course.line(above, @machine.home())
  check_path(lift.path, @machine, @clamps)
  check_path(traverse.path, @machine, @clamps)

  @push([Leg { course: Frozen.of(lift), speed: @machine.homing_speed() }], has_ids: false)
  @push([Leg { course: Frozen.of(traverse), speed: @machine.homing_speed() }])
  @homing = :homing
  @last_id
}

// Adds a move to the end of the queue, and returns its id.
pub fn Stage.queue(edit self, order: Order) -> Int fails Refusal {
  claim if fails { identical(self, old self) } else { @clamps == old @clamps }
  claim if not (old self).is_ready_for(order) { fails }
  claim if succeeds {
    @planner.moves().last() is some(move)
      and identical(@planner.moves(), old @planner.moves() + [move])
      and move.id == result
      and result == old @last_id + 1
      and move.top_speed <= order.speed * 1000
      and order.shape.leads(
        old @planner.destination(),
        move.course.path.step_at(move.course.path.length),
      )
      and order.shape.is_followed_by(move.course, old @planner.destination())
  }

  // A stage that refused everything would keep its other claims.
  claim if fails and (old self).is_ready_for(order) and order.shape is not :arc(_) {
    every to: Point {
      not order.shape.leads(old @planner.destination(), to)
        or not is_free_between(old @planner.destination(), to, @machine, @clamps)
    }
  }

  if @mode is :stopped { fail :stopped }
  if @homing is not :homed { fail :not_homed }
  start = @planner.destination()
  if @pending_count() >= max_queued_moves {
    order.check_terms(start, @machine)  // A wrong speed or start is refused ahead of a full queue.
    fail :queue_full
  }

  @push([Leg.for_order(order, start, @machine, @clamps)])
  @last_id
}

spec fn Stage.is_ready_for(self, order: Order) -> Bool {
  @homing is :homed
    and @mode is not :stopped
    and @last_id - @last_ended() < 1000
    and 1 <= order.speed <= @machine.max_speed
    and (order.from is none or order.from == @planner.destination())
}

fn Stage.push(edit self, legs: [Leg], has_ids: Bool = true) {
  proved require @homing is not :homing
    and can_take(legs, @planner.destination(), @machine, @clamps)
    and (has_ids or @planner.moves().size + legs.size == 1)

  moves = List.filled_by(
    legs.size,
    i => legs[i].as_move(
      id: if has_ids { @last_id + 1 + i } else { none },
      before: if i == 0 { @planner.moves().last()?.course } else { legs[i - 1].course },
      @machine,
    ),
  )

  prove every i, move in moves { identical(move.course, legs[i].course) }
  prove suits_motors(@planner.moves() + moves, @machine)
  @planner.append(moves)
  if has_ids { @last_id += legs.size }
  @survey = none
}

// Drops the move `id` and all that are behind it. Returns how many that was, and the reports that
// are due at once because no move is ahead of them.
pub fn Stage.take_back(edit self, id: Int) -> (Int, List<Report>) fails Refusal {
  claim if fails { identical(self, old self) } else { @clamps == old @clamps }
  claim succeeds == (old @mode is not :stopped and (old self).can_keep_out_of(id))
  claim @mode == old @mode and @last_id == old @last_id
  claim @planner.position() == old @planner.position()
    and @planner.progress == old @planner.progress
    and @planner.speed == old @planner.speed

  // The moves ahead of it stay as they were, and no other does.
  claim identical(@planner.moves(), (old @planner.moves()).first_items(@planner.moves().size))
  claim if succeeds and old @homing is not :homing {
    spec kept = @planner.moves().size
    (old @planner.moves()).get(kept)?.id == id
      and result.0 == old @planner.moves().size - kept
      and @planner.destination() == (old @planner.moves())[kept].course.path.start()
      and @homing == old @homing
  }

  claim if succeeds and old @homing is :homing {
    @planner.moves().is_empty() and @homing is :unhomed
  }

  // The stage hasn't begun what it dropped, and no later move is left for it to travel.
  claim if succeeds and @planner.moves().is_empty() { old @planner.progress == 0 }
  claim if succeeds {
    every move in @planner.moves() { move.id is none or (move.id is some(other) and other < id) }
  }

  claim if succeeds {
    @last_ended() == old @last_ended() + result.1.size and every i, report in result.1 {
      report is :canceled(canceled) and canceled == old @last_ended() + 1 + i and canceled >= id
    }
  }

  if not (1 <= id <= @last_id) { fail :no_such_move }
  if @mode is :stopped { fail :stopped }
  index = @planner.moves().find_where(move => move.id == id) else fail :too_late
  count = @planner.moves().size - index
  ended_before = @last_ended()

  // Homing is one move with two legs, so it has begun if its lift has left the queue.
  is_home = @homing is :homing
  if is_home and index == 0 { fail :too_late }
  if not @planner.cut_short(if is_home { 0 } else { index }) { fail :too_late }
  if is_home { @homing = :unhomed }
  @survey = none
  (count, reports_between(ended_before, @last_ended(), finished: []))
}

// Whether the move is queued, and the stage could still come to rest without any part of it.
spec fn Stage.can_keep_out_of(self, id: Int) -> Bool {
  any i, move in @planner.moves() {
    move.id == id
      and if @homing is :homing {
        i > 0 and @planner.can_stop_within(0)
      } else {
        @planner.can_stop_within(i)
      }
  }
}

// A clamp can't be put where the stage is, or across any part of a move that hasn't finished.
pub fn Stage.add_clamp(edit self, take clamp: Clamp) fails Refusal {
  claim if fails { identical(self, old self) } else { @clamps == old @clamps + [clamp] }

  if @clamps.any(other => other.name == clamp.name) { fail :name_taken }
  if @clamps.size >= max_clamps { fail :too_many_clamps }
  if clamp.region.contains(@planner.origin) { fail :in_the_way }
  for move in reverse @planner.moves()[..@count_unsurveyed(clamp.region)] {
    if move.course.path.touches(clamp.region) { fail :in_the_way }
  }

  @clamps.push(clamp)
}

// Checking a clamp against a long queue can take seconds, so this does a little of that in advance.
// It returns true once `add_clamp` would be quick. It works back from the end of the queue, since
// moves leave from the front meanwhile.
pub fn Stage.survey_for_clamp(edit self, region: Region) -> Bool {
  claim identical(self, Stage { ..old self, survey: @survey })

  var left = @count_unsurveyed(region)
  goal = max(left - moves_per_survey, 0)
  while left > goal and not @planner.moves()[left - 1].course.path.touches(region) { left -= 1 }
  @survey = Survey { region, count: @planner.moves().size - left }
  left == 0 or left > goal
}

// How many moves at the front of the queue aren't yet known to miss the region.
fn Stage.count_unsurveyed(self, region: Region) -> Size {
  queued = @planner.moves().size
  if @survey is some(known) and known.region == region {
    max(queued - known.count, 0)
  } else {
    queued
  }
}

pub fn Stage.remove_clamp(edit self, name: Str) fails Refusal {
  claim every clamp in old @clamps { clamp.name == name or @clamps.has(clamp) }
  claim every clamp in @clamps { clamp.name != name }

  if not @clamps.any(clamp => clamp.name == name) { fail :no_such_clamp }
  @clamps.retain(clamp => clamp.name != name)
}

pub fn Stage.pause(edit self) {
  claim @mode is not :running and identical(@planner, old @planner)
  claim if old @mode is not :stopped { @mode is :paused }

  if @mode is :running { @mode = :paused }
}

// Moves are refused from now until `resume`, so a caller that's still sending a job can't restart
// it.
pub fn Stage.stop(edit self) {
  claim @mode is :stopped and @tally.stops == old @tally.stops + 1

  @mode = :stopped
  @tally.stops += 1
}

// A stop can't be taken back, so this is refused until it has canceled the queue.
pub fn Stage.resume(edit self) fails Refusal {
  claim identical(@planner, old @planner)
  claim if old @mode is :paused or (old self).is_at_rest() { succeeds and @mode is :running }
  claim if old @mode is :stopped and @mode is not :stopped { @planner.moves().is_empty() }

  if @mode is :stopped and not @is_at_rest() { fail :busy }
  if @mode is :stopped { @tally.resumes += 1 }
  @mode = :running
}

// Whether ticks would change nothing.
pub fn Stage.is_at_rest(self) -> Bool {
  @planner.speed == 0 and (@planner.moves().is_empty() or @mode is :paused)
}

// Runs the stage for a millisecond, and reports the moves that ended in it.
pub fn Stage.tick(edit self) -> List<Report> {
  claim (@planner.speed - old @planner.speed).abs() <= @machine.acceleration
  claim @planner.speed <= @machine.max_speed * 1000
  claim @planner.speed == 0 or kept_to_limits(old @planner.moves(), @planner, @machine)
  claim if @mode is not :running { @planner.speed == 0 or @planner.speed < old @planner.speed }
  claim if old @mode is :running and old @planner.moves().size > 0 { @planner.speed > 0 }
  claim @mode == old @mode and @clamps == old @clamps

  // Only a stop can keep homing from ending well, and nothing here undoes it afterward.
  claim if old @homing is :homing and @mode is not :stopped { @homing is not :unhomed }
  claim if old @homing is not :homing { @homing == old @homing }

  // It skips none of the path.
  claim if @mode is not :stopped or @planner.speed > 0 {
    @planner.distance_left() == old @planner.distance_left() - @planner.speed
      and @planner.destination() == old @planner.destination()
  }

  // A stop cancels the queue where the stage comes to rest. Otherwise what's left is unchanged.
  claim if @planner.speed == 0 { @planner.position() == old @planner.position() }
  claim identical(@planner.moves(), (old @planner.moves()).last_items(@planner.moves().size))
  claim if @mode is :stopped and @planner.speed == 0 { @planner.moves().is_empty() }

  // The controller skips the ticks of a stage that's at rest.
  claim if (old self).is_at_rest() { result.is_empty() and @planner.speed == 0 and @is_at_rest() }

  // The reports are for just the moves that ended, in order.
  claim @last_id == old @last_id and @last_ended() == old @last_ended() + result.size
  claim every i, report in result { report.id() == old @last_ended() + 1 + i }

  // A move is only done once the stage has covered all of its path. Unless it was taken back, it's
  // only canceled once a stop has brought the stage to rest.
  claim every report in result {
    match report {
      :done(id, at) => any i, move in old @planner.moves() {
        move.id == id
          and at == move.course.path.end()
          and (old @planner).distance_to_end_of(i) <= @planner.speed
      }
      :canceled(id) => (every move in old @planner.moves() { move.id != id })
        or (@mode is :stopped and @planner.speed == 0 and @planner.moves().is_empty())
    }
  }

  prove every move in @planner.moves() { is_free(move.course.path.end(), @machine, @clamps) } by {
    prove is_free(move.course.path.step_at(move.course.path.length), @machine, @clamps)
  }

  ended_before = @last_ended()
  finished = @planner.tick(is_braking: @mode is not :running)
  if @homing is :homing and @planner.moves().is_empty() { @homing = :homed }
  if @mode is :stopped and @planner.speed == 0 { @finish_stop() }
  reports_between(ended_before, @last_ended(), finished)
}

// Whether the last tick's speed suited each of the moves that it covered any of, and each corner
// that it reached.
spec fn kept_to_limits(moves: [Move], now: Planner, machine: Machine) -> Bool {
  finished = moves.size - now.moves().size
  every i, move in moves {
    is_covered = i < finished or (i == finished and now.progress > 0)
    is_reached = 0 < i <= finished
    (not is_covered or (now.speed <= move.top_speed and machine.can_follow(move.course, now.speed)))
      and (not is_reached or machine.can_turn(moves[i - 1].course, move.course, now.speed))
  }
}

// Reports the moves after the id `after`, up to `last`. Any that didn't finish were canceled.
fn reports_between(after: Int, last: Int, finished: [Move]) -> List<Report> {
  proved require after <= last and every move in finished {
    if move.id is some(id) { after < id <= last }
  }

  claim result.size == last - after
  claim every i, report in result { report.id() == after + 1 + i }
  claim every report in result {
    match report {
      :done(id, at) => any move in finished { move.id == id and at == move.course.path.end() }
      :canceled(id) => every move in finished { move.id != id }
    }
  }

  var reports = List.filled_by(last - after, i => Report.canceled(after + 1 + i))
  for move in finished {
    if move.id is some(id) { reports[id - after - 1] = :done(id, move.course.path.end()) }
  }

  reports
}

// A stop cancels the queue once the stage has come to rest.
fn Stage.finish_stop(edit self) {
  @planner = Planner(@planner.position(), @planner.acceleration)
  if @homing is :homing { @homing = :unhomed }
}
