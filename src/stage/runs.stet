// Checking a stored job against the stage, and queuing it.
//
// A check can take seconds, so it's made on a copy of the stage. The stage itself then takes the
// result only if it still applies.
part of stage

pub const max_unfinished_moves = 50_000

// A job whose moves are all allowed, from this origin and among these clamps.
pub type Run {
  machine: Machine,
  clamps: List<Clamp>,
  origin: Point,
  legs: Frozen<List<Leg>>,
  job: ProofOnly<Job>,
}
  claim @legs.size == @job.moves.size and @legs.size > 0
  claim can_take(@legs, @origin, @machine, @clamps)
  claim every i, leg in @legs { carries_out(leg, @job.moves[i], @origin) }

spec fn carries_out(leg: Leg, move: StoredMove, origin: Point) -> Bool {
  leg.speed == move.speed and move.end.is_measured_from(origin, leg.course.path.end())
}

spec fn has_shape_of(leg: Leg, move: StoredMove, origin: Point) -> Bool {
  opaque

  move.shape_at(origin) is some(shape) and shape.is_followed_by(leg.course, leg.course.path.start())
}

// Tries the job with its 0,0,0 on `origin`, and returns where it would end.
pub fn check_job(job: Job, origin: Point, machine: Machine, clamps: [Clamp]) -> Point
    fails Refusal {
  claim if succeeds { job.end().is_measured_from(origin, result) }

  (end, _) = walk_job(job, origin, machine, clamps, keeps_legs: false)
  end
}

// Tries the job with its 0,0,0 where the queue ends, and keeps what `start_run` needs.
pub fn Stage.prepare_run(self, job: Job, from: Point?) -> Run fails Refusal {
  proved require job.moves.size > 0
  claim if succeeds { identical(result.job, job) and result.applies_to(self) }
  claim if succeeds { from is none or from == result.origin }
  claim if succeeds {
    every i, leg in result.legs { has_shape_of(leg, job.moves[i], result.origin) }
  }

  @check_can_run(job.moves.size, from)
  origin = @planner.destination()
  (_, legs) = walk_job(job, origin, @machine, @clamps, keeps_legs: true)
  Run { machine: @machine, clamps: @clamps, origin, legs: Frozen.of(legs), job: proof_only(job) }
}

// Queues the whole job, and returns its first and last ids. Returns none if the queue's end or the
// clamps have changed since the run was prepared.
pub fn Stage.start_run(edit self, run: Run) -> (Int, Int)? fails Refusal {
  claim if fails or result is none { identical(self, old self) } else { @clamps == old @clamps }
  claim succeeds == (old self).has_room_to_run(run.job.moves.size)
  claim if succeeds { (result is not none) == run.applies_to(old self) }
  claim if succeeds and result is some((first, last)) {
    first == old @last_id + 1
      and last == old @last_id + run.job.moves.size
      and @planner.moves().size == old @planner.moves().size + run.job.moves.size
      and every i, stored in run.job.moves {
        move = @planner.moves()[old @planner.moves().size + i]
        move.id == first + i
          and move.top_speed <= stored.speed * 1000
          and stored.end.is_measured_from(old @planner.destination(), move.course.path.end())
          and identical(move.course.path, run.legs[i].course.path)
      }
  }

  @check_can_run(run.legs.size, from: none)
  if not run.applies_to(self) { return none }
  first = @last_id + 1
  @push(run.legs)
  (first, @last_id)
}

fn Run.applies_to(self, stage: Stage) -> Bool {
  @origin == stage.planner.destination() and @clamps == stage.clamps and @machine == stage.machine
}

spec fn Stage.has_room_to_run(self, count: Int) -> Bool {
  @homing is :homed and @mode is not :stopped and @last_id - @last_ended() + count <= 50_000
}

fn Stage.check_can_run(self, count: Size, from: Point?) fails Refusal {
  if @mode is :stopped { fail :stopped }
  if @homing is not :homed { fail :not_homed }
  if from is some(expected) and expected != @planner.destination() { fail :wrong_start }
  if @pending_count() + count > max_unfinished_moves { fail :queue_full }
}

// Checks each of the job's moves in turn, and returns where it ends. A large job's legs take a lot
// of memory, so they're only returned if `keeps_legs` is set.
fn walk_job(
  job: Job,
  origin: Point,
  machine: Machine,
  clamps: [Clamp],
  keeps_legs: Bool,
) -> (Point, List<Leg>) fails Refusal {
  claim if succeeds { job.end().is_measured_from(origin, result.0) }
  claim if succeeds and keeps_legs {
    result.1.size == job.moves.size
      and can_take(result.1, origin, machine, clamps)
      and every i, leg in result.1 {
        carries_out(leg, job.moves[i], origin) and has_shape_of(leg, job.moves[i], origin)
      }
  }

  var legs = List<Leg>(), here = origin
  for index, move in job.moves {
    leg = leg_for(move, origin, here, machine, clamps) catch refusal {
      fail :in_move(index + 1, refusal)
    }

    here = leg.course.path.end()
    if keeps_legs { legs.push(leg) }
  }

  (here, legs)
}

// Works out a job's move as if it had been sent singly, with the queue ending on `start`.
fn leg_for(move: StoredMove, origin: Point, start: Point, machine: Machine, clamps: [Clamp]) -> Leg
    fails Refusal {
  claim if succeeds {
    result.course.path.start() == start
      and result.is_allowed(machine, clamps)
      and carries_out(result, move, origin)
  }

  claim if succeeds { has_shape_of(result, move, origin) }

  order = Order { shape: move.shape_at(origin) else fail :out_of_travel, speed: move.speed }
  Leg.for_order(order, start, machine, clamps)
}
