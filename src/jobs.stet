// The jobs that callers have stored. A job is a list of moves, measured from its own 0,0,0.
must only panic explicitly  // It's edited in place, so a panic would end the server.

import ./arc { Arc }
import ./machine { Machine }
import ./order { Order, Shape }
import ./refusal { Refusal }
import ./space { Coordinate, Point }

const max_jobs = 16
const zero = Point { x: 0, y: 0, z: 0 }

pub type MoveCount = Int where 1 <= it <= 50_000
pub data StoredMove { shape: Shape, speed: Int, end: Point }

pub data Job {
  name: Text,
  count: MoveCount,  // how many moves it has when it's complete
  moves: Frozen<List<StoredMove>> = Frozen.of([]),
}

pub shared port Jobs = JobStore { create, add, forget, list, find }

pub type JobStore { jobs: List<Job> = [] }  // oldest first

pub fn JobStore.new() -> JobStore { JobStore {} }

pub fn JobStore.create(edit self, name: Str, count: MoveCount) fails Refusal {
  claim if fails { @jobs == old @jobs } else { @jobs == old @jobs + [Job { name, count }] }

  if @jobs.any(job => job.name == name) { fail :name_taken }
  if @jobs.size >= max_jobs { fail :too_many_jobs }
  @jobs.push(Job { name, count })
}

// Returns the move's number in its job.
pub fn JobStore.add(edit self, name: Str, order: Order, machine: Machine) -> Int fails Refusal {
  claim if fails { @jobs == old @jobs }
  claim @jobs.size == old @jobs.size
    and every i, job in old @jobs { job.name == name or @jobs[i] == job }

  edit job = @jobs.first_where(job => job.name == name) else fail :no_such_job
  job.add(order, machine)
  job.moves.size
}

pub fn JobStore.forget(edit self, name: Str) fails Refusal {
  @jobs.remove(@jobs.find_where(job => job.name == name) else fail :no_such_job)
}

pub fn JobStore.list(self) -> List<Job> { @jobs }

// Only a complete job can be checked or run.
pub fn JobStore.find(self, name: Str) -> Job fails Refusal {
  claim if succeeds {
    @jobs.has(result) and result.name == name and result.moves.size >= result.count
  }

  job = @jobs.first_where(job => job.name == name) else fail :no_such_job
  if job.moves.size < job.count { fail :incomplete }
  job
}

pub fn Job.end(self) -> Point { @moves.last()?.end else zero }

fn Job.add(edit self, order: Order, machine: Machine) fails Refusal {
  claim if fails { self == old self }
  claim if succeeds {
    @moves.last() is some(move)
      and @moves.value == old @moves.value + [move]
      and move.shape == order.shape
      and move.speed == order.speed
      and order.shape.leads((old self).end(), move.end)
  }

  if @moves.size >= @count { fail :job_full }
  start = @end()
  order.check_terms(start, machine)
  end = match order.shape {
    :line(to) => to
    :jog(offset) => start.plus(offset) else fail :out_of_travel
    :arc(curve) => if curve.can_start_at(start) { curve.to } else { fail :bad_arc }
  }

  @moves.edit_value(moves => moves.push(StoredMove { shape: order.shape, speed: order.speed, end }))
}

// The move as a caller would send it, with its job's 0,0,0 on `origin`. It's none if a coordinate
// would be too far out to send.
pub fn StoredMove.shape_at(self, origin: Point) -> Shape? {
  claim if result is some(shape) {
    if @shape is :arc(stored) {
      shape is :arc(placed)
        and placed.turn == stored.turn
        and placed.center_x - origin.x == stored.center_x
        and placed.center_y - origin.y == stored.center_y
    } else {
      shape is :line(_)
    }
  }

  to = try origin.plus(@end)
  :arc(curve) = @shape else return :line(to)
  :arc(Arc {
    turn: curve.turn,
    to,
    center_x: try Coordinate.of(origin.x + curve.center_x),
    center_y: try Coordinate.of(origin.y + curve.center_y),
  })
}
