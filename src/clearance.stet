// Whether a step or a path is inside the travel and clear of the clamps.
import ./machine { Machine }
import ./path { Path }
import ./refusal { Refusal }
import ./space { Point, Region }

pub data Clamp { name: Text, region: Region }

pub spec fn is_free(point: Point, machine: Machine, clamps: [Clamp]) -> Bool {
  machine.workspace().contains(point) and every clamp in clamps { not clamp.region.contains(point) }
}

pub spec fn is_safe(path: Path, machine: Machine, clamps: [Clamp]) -> Bool {
  path.never_leaves(machine.workspace())
    and every clamp in clamps { path.never_enters(clamp.region) }
}

// Whether the whole box that has `a` and `b` at opposite corners is free.
pub spec fn is_free_between(a: Point, b: Point, machine: Machine, clamps: [Clamp]) -> Bool {
  machine.workspace().contains(a)
    and machine.workspace().contains(b)
    and every clamp in clamps { clamp.region.is_clear_of_box(a, b) }
}

pub fn check_path(path: Path, machine: Machine, clamps: [Clamp]) fails Refusal {
  claim if succeeds { is_safe(path, machine, clamps) }
  claim if path.is_one_segment() and is_free_between(path.start(), path.end(), machine, clamps) {
    succeeds
  }

  if not path.is_inside(machine.workspace()) { fail :out_of_travel }
  for clamp in clamps {
    if path.touches(clamp.region) { fail :crosses_clamp(clamp.name) }
  }
}
