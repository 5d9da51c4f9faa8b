// Checking a stored job against the stage.
part of stage

// Tries the job with its 0,0,0 on `origin`, and returns where it would end. This can take seconds.
pub fn Stage.check_job(self, job: Job, origin: Point) -> Point fails Refusal {
  claim if succeeds { job.end().is_measured_from(origin, result) }

  var here = origin
  for index, move in job.moves { here = @route_for(move, index + 1, origin, here).path.end() }

  here
}

// Works out a job's move as if it had been sent singly, with the queue ending on `start`.
fn Stage.route_for(self, move: StoredMove, number: Int, origin: Point, start: Point) -> Course
    fails Refusal {
  claim if succeeds {
    is_safe(result.path, @machine, @clamps)
      and result.path.start() == start
      and move.end.is_measured_from(origin, result.path.end())
  }

  shape = move.shape_at(origin) else fail :in_move(number, :out_of_travel)
  route = shape.course_from(start) catch refusal { fail :in_move(number, refusal) }
  @check_path(route.path) catch refusal { fail :in_move(number, refusal) }
  route
}
