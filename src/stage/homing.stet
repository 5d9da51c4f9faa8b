// Homing, which is one move with two legs.
part of stage

// Lifts Z to the top, and then travels to the X and Y switches. Returns the move's id.
pub fn Stage.home(edit self) -> Int fails Refusal {
  claim if fails { identical(self, old self) } else { @clamps == old @clamps }
  claim if old @mode is :stopped { fails }
  claim if succeeds {
    @homing is :homing and @planner.destination() == @machine.home()
  }

  claim if succeeds {
    result == old @last_id + 1 and @planner.moves().last()?.id == result
  }

  // It doesn't drag the tool across the work.
  claim if succeeds {
    @planner.moves() is [lift, traverse]
      and lift.course.path.is_straight()
      and traverse.course.path.is_straight()
      and lift.course.path.end() == Point { ..old @planner.position(), z: @machine.travel.z }
  }

  if @mode is :stopped { fail :stopped }
  if not @planner.moves().is_empty() { fail :busy }
  here = @planner.destination()
  above = Point { ..here, z: @machine.home().z }
  lift = Course.line(here, above)
  traverse = Course.line(above, @machine.home())
  check_path(lift.path, @machine, @clamps)
  check_path(traverse.path, @machine, @clamps)

  @push([Leg { course: Frozen.of(lift), speed: @machine.homing_speed() }], has_ids: false)
  @push([Leg { course: Frozen.of(traverse), speed: @machine.homing_speed() }])
  @homing = :homing
  @last_id
}
