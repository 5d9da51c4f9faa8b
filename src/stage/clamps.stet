// Marking and removing clamps, and checking a new one against the queue.
part of stage

pub const max_clamps = 256

// The last `count` moves in the queue are known to miss the region.
data Survey { region: Region, count: Size }

// Few enough to take some milliseconds, however near to the region they all come.
const moves_per_survey = 250

// A clamp can't be put where the stage is, or across any part of a move that hasn't finished.
pub fn Stage.add_clamp(edit self, take clamp: Clamp) fails Refusal {
  claim if fails { identical(self, old self) } else { @clamps == old @clamps + [clamp] }

  if @clamps.any(other => other.name == clamp.name) { fail :name_taken }
  if @clamps.size >= max_clamps { fail :too_many_clamps }
  if clamp.region.contains(@planner.origin) { fail :in_the_way }
  for move in reverse @planner.moves()[..@count_unsurveyed(clamp.region)] {
    if move.course.path.touches(clamp.region) { fail :in_the_way }
  }

  @clamps.push(clamp)
}

// Checking a clamp against a long queue can take seconds, so this does a little of that in advance.
// It returns true once `add_clamp` would be quick. It works back from the end of the queue, since
// moves leave from the front meanwhile.
pub fn Stage.survey_for_clamp(edit self, region: Region) -> Bool {
  claim identical(self, Stage { ..old self, survey: @survey })

  var left = @count_unsurveyed(region)
  goal = max(left - moves_per_survey, 0)
  while left > goal and not @planner.moves()[left - 1].course.path.touches(region) { left -= 1 }
  @survey = Survey { region, count: @planner.moves().size - left }
  left == 0 or left > goal
}

// How many moves at the front of the queue aren't yet known to miss the region.
fn Stage.count_unsurveyed(self, region: Region) -> Size {
  queued = @planner.moves().size
  if @survey is some(known) and known.region == region {
    max(queued - known.count, 0)
  } else {
    queued
  }
}

pub fn Stage.remove_clamp(edit self, name: Str) fails Refusal {
  claim every clamp in old @clamps { clamp.name == name or @clamps.has(clamp) }
  claim every clamp in @clamps { clamp.name != name }

  if not @clamps.any(clamp => clamp.name == name) { fail :no_such_clamp }
  @clamps.retain(clamp => clamp.name != name)
}
