// The queue of moves, and the stage's progress through it.
//
// Looking ahead comes down to one number, the reach: how far from the start of the first move the
// stage has to be able to stop. The end of the queue limits it. So does each junction where the
// stage must slow down, since it's slow enough there if it could stop within that lower speed's
// braking distance of the junction.
import ./course { Course }
import ./ramp { Acceleration, distance_to_stop, Speed }
import ./space { Point }

pub data Move {
  id: Int?,  // A move with no id is the first leg of the next one.
  course: Frozen<Course>,
  top_speed: Speed,
  corner_speed: Speed,  // the limit at the corner where this move begins
} where top_speed > 0

// The queue as it was when moves were last added, and the reach from the start of each. Ticks only
// read it, so they take no longer for a long queue, and nor does copying a Planner.
data Plan { moves: List<Move> = [], reaches: List<Int> = [0] }

pub type Planner {
  pub readonly acceleration: Acceleration,
  pub readonly origin: Point,  // where the first move starts, or the stage rests if there's none
  pub readonly progress: Size = 0,  // how much of the first move is done
  pub readonly speed: Speed = 0,  // how far the last tick went
  plan: Frozen<Plan> = Frozen.of(Plan {}),
  finished: Size = 0,  // how many of the plan's moves have left the queue
} where finished <= plan.moves.size
  claim if @moves().is_empty() {
    @progress == 0
  } else {
    @progress < @moves()[0].course.path.length
  }
  claim is_chain(@origin, @moves())
  claim are_reaches_of(@plan.reaches, @plan.moves, @acceleration)
  claim distance_to_stop(@speed, @acceleration) <= reach_of(@moves(), @acceleration) - @progress
  claim if @moves().size > 0 { @speed <= max(@moves()[0].top_speed, @acceleration) }

// Each move starts on the step where the one before it ends.
pub spec fn is_chain(origin: Point, moves: [Move]) -> Bool {
  (moves.size == 0 or moves[0].course.path.start() == origin) and every i in 1..moves.size {
    moves[i].course.path.start() == moves[i - 1].course.path.end()
  }
}

spec fn reach_of(moves: [Move], acceleration: Acceleration) -> Int {
  claim 0 <= result <= moves.sum(move => move.course.path.length)

  if moves.size == 0 { return 0 }
  if moves.size == 1 { return moves[0].course.path.length }
  rest = reach_of(moves[1..], acceleration)
  speed = slower_speed(moves[0], moves[1]) else return moves[0].course.path.length + rest
  moves[0].course.path.length + min(rest, distance_to_stop(speed, acceleration))
}

// The speed to slow to between two moves, or none if the stage can carry on as it is.
fn slower_speed(before: Move, after: Move) -> Speed? {
  limit = min(after.top_speed, after.corner_speed)
  if limit < before.top_speed { limit } else { none }
}

spec fn are_reaches_of(reaches: [Int], moves: [Move], acceleration: Acceleration) -> Bool {
  reaches.size == moves.size + 1
    and every i, reach in reaches { reach == reach_of(moves[i..], acceleration) }
}

fn look_ahead(moves: [Move], acceleration: Acceleration) -> List<Int> {
  claim are_reaches_of(result, moves, acceleration)

  var reaches = List.filled(moves.size + 1, 0)
  for i in reverse 0..moves.size {
    var rest = reaches[i + 1]
    if i + 1 < moves.size and slower_speed(moves[i], moves[i + 1]) is some(speed) {
      rest = min(rest, ramp.braking_distance(speed, acceleration))
    }

    reaches[i] = moves[i].course.path.length + rest
  }

  reaches
}

fn Plan.of(take moves: List<Move>, acceleration: Acceleration) -> Frozen<Plan> {
  reaches = look_ahead(moves, acceleration)
  Frozen.of(Plan { moves, reaches })
}

pub fn Planner.new(position: Point, acceleration: Acceleration) -> Planner {
  Planner { origin: position, acceleration }
}

// The moves that haven't finished.
pub fn Planner.moves(self) -> [Move] { @plan.moves[@finished..] }

pub fn Planner.position(self) -> Point {
  if @moves().is_empty() { @origin } else { @moves()[0].course.path.step_at(@progress) }
}

// Where the stage will be once the queue has run dry.
pub fn Planner.destination(self) -> Point {
  if @moves().is_empty() { @origin } else { @moves()[@moves().size - 1].course.path.end() }
}

pub spec fn Planner.distance_left(self) -> Int {
  @moves().sum(move => move.course.path.length) - @progress
}

pub spec fn Planner.distance_to_end_of(self, index: Int) -> Int {
  @moves().first_items(index + 1).sum(move => move.course.path.length) - @progress
}

// Whether braking from now on would leave the stage within its first `count` moves.
pub spec fn Planner.can_stop_within(self, count: Int) -> Bool {
  distance_to_stop(@speed, @acceleration) <= @distance_to_end_of(count - 1)
}

// If no more moves ever came, the stage could stop by the end of those that it has.
pub proof fn always_has_room_to_stop(planner: Planner) {
  claim distance_to_stop(planner.speed, planner.acceleration) <= planner.distance_left()
}

pub fn Planner.append(edit self, added: [Move]) {
  proved require is_chain(@destination(), added)
  claim identical(@moves(), old @moves() + added)
  claim @position() == old @position() and @speed == old @speed

  proof appending_keeps_reach(@moves(), added, @acceleration)
  @plan = Plan.of(@moves() + added, @acceleration)
  @finished = 0
}

// Keeps just the first `count` moves. Returns false if the stage has gone beyond them, or is too
// fast to stop by their end.
pub fn Planner.cut_short(edit self, count: Size) -> Bool {
  require count <= @moves().size
  claim result == (old self).can_stop_within(count)
  claim if result {
    identical(@moves(), (old @moves())[..count])
  } else {
    identical(self, old self)
  }

  claim @position() == old @position() and @speed == old @speed

  proof cutting_only_adds_an_end(@moves(), count, @acceleration)
  plan = Plan.of(@moves()[..count], @acceleration)
  if ramp.braking_distance(@speed, @acceleration) > plan.reaches[0] - @progress { return false }
  @plan = plan
  @finished = 0
  true
}

// Moves the stage for one tick, and returns the moves that it finished.
pub fn Planner.tick(edit self, is_braking: Bool) -> List<Move> {
  // The speed is how far the stage really goes, and it keeps to the acceleration limit.
  claim @distance_left() == old @distance_left() - @speed
  claim old @speed - @acceleration <= @speed <= old @speed + @acceleration

  // It brakes as hard as it may when it's told to, and otherwise it never stalls.
  claim if is_braking { @speed == max(old @speed - @acceleration, 0) }
  claim if not is_braking and old @moves().size > 0 { @speed > 0 }

  // It keeps to the speed of each move that it covers any of, and of each corner that it reaches.
  claim every move in result { @speed <= move.top_speed }
  claim if @progress > 0 { @speed <= @moves()[0].top_speed }
  claim every i in 1..old @moves().size {
    if i <= result.size { @speed <= max((old @moves())[i].corner_speed, @acceleration) }
  }

  // Moves finish in order, and the stage is still bound for the same step.
  claim identical(result + @moves(), old @moves())
  claim every i in 0..result.size { (old self).distance_to_end_of(i) <= @speed }
  claim @destination() == old @destination()
  claim @origin
    == if result.size == 0 {
      old @origin
    } else {
      (old @moves())[result.size - 1].course.path.end()
    }

  wanted = if is_braking or @moves().is_empty() { 0 } else { @moves()[0].top_speed }
  @speed = ramp.next_speed(@speed, wanted, @plan.reaches[@finished] - @progress, @acceleration)
  @progress += @speed

  first = @finished
  while @finished < @plan.moves.size and @progress >= @plan.moves[@finished].course.path.length {
    spec left = @plan.moves[@finished..]

    // Passing a move's end loses no distance, and leaves room to stop and a speed that suits.
    invariant left.sum(move => move.course.path.length) - @progress == old @distance_left() - @speed
    invariant distance_to_stop(@speed, @acceleration) <= reach_of(left, @acceleration) - @progress
    invariant if left.size > 0 { @speed <= max(left[0].top_speed, @acceleration) }
    invariant if left.size > 0 and @progress > 0 { @speed <= left[0].top_speed }

    proof if left.size > 1 and slower_speed(left[0], left[1]) is some(limit) {
      ramp.faster_needs_more_room(@speed, limit, @acceleration)
    }

    @progress -= @plan.moves[@finished].course.path.length
    @origin = @plan.moves[@finished].course.path.end()
    @finished += 1
  }

  ended = copy @plan.moves[first..@finished]

  // A long plan holds a lot of memory.
  if first < @finished == @plan.moves.size {
    @finished = 0
    @plan = Frozen.of(Plan {})
  }

  ended
}

proof fn appending_keeps_reach(moves: [Move], added: [Move], acceleration: Acceleration) {
  claim reach_of(moves + added, acceleration) >= reach_of(moves, acceleration)

  if moves.size > 1 { appending_keeps_reach(moves[1..], added, acceleration) }
}

proof fn cutting_only_adds_an_end(moves: [Move], count: Int, acceleration: Acceleration) {
  require 0 <= count <= moves.size
  claim reach_of(moves[..count], acceleration)
    == min(reach_of(moves, acceleration), moves[..count].sum(move => move.course.path.length))

  if count > 1 {
    cutting_only_adds_an_end(moves[1..], count - 1, acceleration)
  }
}
