// The stage: its state, what always holds of it, and its pauses and stops. Its parts have the other
// things that it does. None of it uses a port.
part stage/homing, stage/queuing, stage/runs, stage/clamps, stage/taking_back, stage/ticking

import ./clearance { check_path, Clamp, is_free, is_free_between, is_safe }
import ./course { Course }
import ./jobs { Job, StoredMove }
import ./leg { can_take, Leg, suits_motors }
import ./machine { Machine }
import ./order { Order }
import ./planner { Move, Planner }
import ./refusal { Refusal }
import ./report { Report }
import ./space { Point, Region }

pub type Homing = unhomed | homing | homed

// Pausing and stopping both brake along the path. A pause keeps the queue, and a stop cancels it.
pub type Mode = running | paused | stopped

// How many stops there have been, and how many times a `resume` has ended one. The rule
// in held_up.stet goes by it.
pub data Tally { stops: Int = 0, resumes: Int = 0 }

pub type Stage {
  pub readonly machine: Machine,
  pub readonly planner: Planner,
  pub readonly clamps: List<Clamp> = [],
  pub readonly homing: Homing = :unhomed,
  pub readonly mode: Mode = :running,
  pub readonly last_id: Int = 0,  // Moves are numbered from 1.
  pub readonly tally: Tally = Tally {},
  survey: Survey? = none,
}
  claim 5 * @planner.acceleration <= 4 * @machine.acceleration
  claim is_free(@planner.origin, @machine, @clamps)
  claim every move in @planner.moves() { is_safe(move.course.path, @machine, @clamps) }
  claim suits_motors(@planner.moves(), @machine)
  claim every move in @planner.moves() { move.top_speed <= @machine.max_speed * 1000 }
  claim if @survey is some(known) {
    every i, move in @planner.moves() {
      i + known.count < @planner.moves().size or move.course.path.never_enters(known.region)
    }
  }

  claim @last_id >= 0 and is_numbered(@planner.moves(), @last_id)
  claim if @homing is :homing {
    @planner.destination() == @machine.home()
      and (@planner.moves().size == 1 or (@planner.moves() is [lift, _] and lift.id is none))
  }

  // Only a tick moves the stage, and only that or `take_back` takes a move from the queue.
  claim every method except [tick, finish_stop, take_back] {
    @last_ended() == old @last_ended()
      and @planner.position() == old @planner.position()
      and @planner.progress == old @planner.progress
      and @planner.speed == old @planner.speed
      and identical(@planner.moves().first_items(old @planner.moves().size), old @planner.moves())
  }

  // Each new id is that of a queued move, so only `take_back` leaves a gap.
  claim every method {
    added = @last_id - old @last_id
    0 <= added <= @planner.moves().size
      and every i, move in @planner.moves().last_items(added) { move.id == old @last_id + 1 + i }
  }

  // Only `remove_clamp` forgets a clamp, and only `resume` ends a pause or a stop.
  claim every method except [remove_clamp] { (old @clamps).is_prefix_of(@clamps) }
  claim every method except [resume] {
    old @mode is :running or @mode == old @mode or @mode is :stopped
  }

  // No stop begins or ends without the tally showing it from then on.
  claim every method {
    @tally.stops >= old @tally.stops + Int(old @mode is not :stopped and @mode is :stopped)
      and @tally.resumes
        == old @tally.resumes + Int(old @mode is :stopped and @mode is not :stopped)
  }

  claim every method { @machine == old @machine }

  // It only comes to count as homed on the home step, with nothing left to do.
  claim every method {
    if old @homing is not :homed and @homing is :homed {
      old @homing is :homing
        and @planner.moves().is_empty()
        and @planner.position() == @machine.home()
    }
  }

// The ids rise along the queue, and skip those of moves that were taken back. Only the first move
// may have none.
spec fn is_numbered(moves: [Move], last_id: Int) -> Bool {
  every i, move in moves {
    if move.id is some(id) {
      1 <= id <= last_id
        and every j in i + 1..moves.size { moves[j].id is some(later) and id < later }
    } else {
      i == 0
    }
  }
}

// Every move up to this one has been reported, and no later one has. A move that was taken back
// leaves just a gap in the queue's ids, so it ends as soon as no move is ahead of it.
pub fn Stage.last_ended(self) -> Int {
  claim every move in @planner.moves() {
    if move.id is some(id) { result < id }
  }

  claim result == @last_id or any move in @planner.moves() { move.id == result + 1 }

  moves = @planner.moves()
  next = moves.first()?.id else moves.get(1)?.id
  if next is some(id) { id - 1 } else { @last_id }
}

// How many moves are still to be reported, including those that were taken back.
pub fn Stage.pending_count(self) -> Int { @last_id - @last_ended() }

// Whatever callers have done, the stage is within its travel and outside every clamp.
pub proof fn never_crashes(stage: Stage) {
  spec at = stage.planner.position()
  spec travel = stage.machine.travel
  claim 0 <= at.x <= travel.x and 0 <= at.y <= travel.y and 0 <= at.z <= travel.z
  claim every clamp in stage.clamps {
    Region { low, high } = clamp.region
    at.x < low.x or at.y < low.y or at.z < low.z or at.x > high.x or at.y > high.y or at.z > high.z
  }
}

// `position` is where the simulated table happens to be when the power comes on.
pub fn Stage.new(machine: Machine, position: Point) -> Stage {
  require machine.workspace().contains(position)
  claim result.homing is :unhomed and result.planner.position() == position
  claim result.last_id == 0 and result.last_ended() == 0

  Stage { machine, planner: Planner(position, machine.path_acceleration()) }
}

pub fn Stage.pause(edit self) {
  claim @mode is not :running and identical(@planner, old @planner)
  claim if old @mode is not :stopped { @mode is :paused }

  if @mode is :running { @mode = :paused }
}

// Moves are refused from now until `resume`, so a caller that's still sending a job can't restart
// it.
pub fn Stage.stop(edit self) {
  claim @mode is :stopped and @tally.stops == old @tally.stops + 1

  @mode = :stopped
  @tally.stops += 1
}

// A stop can't be taken back, so this is refused until it has canceled the queue.
pub fn Stage.resume(edit self) fails Refusal {
  claim identical(@planner, old @planner)
  claim if old @mode is :paused or (old self).is_at_rest() { succeeds and @mode is :running }
  claim if old @mode is :stopped and @mode is not :stopped { @planner.moves().is_empty() }

  if @mode is :stopped and not @is_at_rest() { fail :busy }
  if @mode is :stopped { @tally.resumes += 1 }
  @mode = :running
}
