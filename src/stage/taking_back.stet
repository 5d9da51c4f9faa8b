// Taking back the end of the queue, which is what `cancel` does.
part of stage

// Drops the move `id` and all that are behind it. Returns how many that was, and the reports that
// are due at once because no move is ahead of them.
pub fn Stage.take_back(edit self, id: Int) -> (Int, List<Report>) fails Refusal {
  claim if fails { identical(self, old self) } else { @clamps == old @clamps }
  claim succeeds == (old @mode is not :stopped and (old self).can_keep_out_of(id))
  claim @mode == old @mode and @last_id == old @last_id
  claim @planner.position() == old @planner.position()
    and @planner.progress == old @planner.progress
    and @planner.speed == old @planner.speed

  // The moves ahead of it stay as they were, and no other does.
  claim identical(@planner.moves(), (old @planner.moves()).first_items(@planner.moves().size))
  claim if succeeds and old @homing is not :homing {
    spec kept = @planner.moves().size
    (old @planner.moves()).get(kept)?.id == id
      and result.0 == old @planner.moves().size - kept
      and @planner.destination() == (old @planner.moves())[kept].course.path.start()
      and @homing == old @homing
  }

  claim if succeeds and old @homing is :homing {
    @planner.moves().is_empty() and @homing is :unhomed
  }

  // The stage hasn't begun what it dropped, and no later move is left for it to travel.
  claim if succeeds and @planner.moves().is_empty() { old @planner.progress == 0 }
  claim if succeeds {
    every move in @planner.moves() { move.id is none or (move.id is some(other) and other < id) }
  }

  claim if succeeds {
    @last_ended() == old @last_ended() + result.1.size and every i, report in result.1 {
      report is :canceled(canceled) and canceled == old @last_ended() + 1 + i and canceled >= id
    }
  }

  if not (1 <= id <= @last_id) { fail :no_such_move }
  if @mode is :stopped { fail :stopped }
  index = @planner.moves().find_where(move => move.id == id) else fail :too_late
  count = @planner.moves().size - index
  ended_before = @last_ended()

  // Homing is one move with two legs, so it has begun if its lift has left the queue.
  is_home = @homing is :homing
  if is_home and index == 0 { fail :too_late }
  if not @planner.cut_short(if is_home { 0 } else { index }) { fail :too_late }
  if is_home { @homing = :unhomed }
  @survey = none
  (count, reports_between(ended_before, @last_ended(), finished: []))
}

// Whether the move is queued, and the stage could still come to rest without any part of it.
spec fn Stage.can_keep_out_of(self, id: Int) -> Bool {
  any i, move in @planner.moves() {
    move.id == id
      and if @homing is :homing {
        i > 0 and @planner.can_stop_within(0)
      } else {
        @planner.can_stop_within(i)
      }
  }
}
