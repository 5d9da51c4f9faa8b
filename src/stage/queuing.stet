// Adding moves to the end of the queue.
part of stage

pub const max_queued_moves = 1000

// Adds a move to the end of the queue, and returns its id.
pub fn Stage.queue(edit self, order: Order) -> Int fails Refusal {
  claim if fails { identical(self, old self) } else { @clamps == old @clamps }
  claim if not (old self).is_ready_for(order) { fails }
  claim if succeeds {
    @planner.moves().last() is some(move)
      and identical(@planner.moves(), old @planner.moves() + [move])
      and move.id == result
      and result == old @last_id + 1
      and move.top_speed <= order.speed * 1000
      and order.shape.leads(
        old @planner.destination(),
        move.course.path.step_at(move.course.path.length),
      )
      and order.shape.is_followed_by(move.course, old @planner.destination())
  }

  // A stage that refused everything would keep its other claims.
  claim if fails and (old self).is_ready_for(order) and order.shape is not :arc(_) {
    every to: Point {
      not order.shape.leads(old @planner.destination(), to)
        or not is_free_between(old @planner.destination(), to, @machine, @clamps)
    }
  }

  if @mode is :stopped { fail :stopped }
  if @homing is not :homed { fail :not_homed }
  start = @planner.destination()
  if @pending_count() >= max_queued_moves {
    order.check_terms(start, @machine)  // A wrong speed or start is refused ahead of a full queue.
    fail :queue_full
  }

  @push([Leg.for_order(order, start, @machine, @clamps)])
  @last_id
}

spec fn Stage.is_ready_for(self, order: Order) -> Bool {
  @homing is :homed
    and @mode is not :stopped
    and @last_id - @last_ended() < 1000
    and 1 <= order.speed <= @machine.max_speed
    and (order.from is none or order.from == @planner.destination())
}

fn Stage.push(edit self, legs: [Leg], has_ids: Bool = true) {
  proved require @homing is not :homing
    and can_take(legs, @planner.destination(), @machine, @clamps)
    and (has_ids or @planner.moves().size + legs.size == 1)

  moves = List.filled_by(
    legs.size,
    i => legs[i].as_move(
      id: if has_ids { @last_id + 1 + i } else { none },
      before: if i == 0 { @planner.moves().last()?.course } else { legs[i - 1].course },
      @machine,
    ),
  )

  prove every i, move in moves { identical(move.course, legs[i].course) }
  prove suits_motors(@planner.moves() + moves, @machine)
  @planner.append(moves)
  if has_ids { @last_id += legs.size }
  @survey = none
}
