import ./arc { Arc }
import ./fixtures { at }
import ./machine { standard }
import ./space { max_coordinate }

fn Job.try_add(edit self, shape: Shape, speed: Int = 1, from: Point? = none) {
  @add(Order { shape, speed, from }, standard)
}

test "there can be 16 jobs, which are listed oldest first" {
  var store = JobStore()
  for n in 0..16 { store.create("j{n}", 1) }
  expect store.create("j3", 1) fails :name_taken
  expect store.create("extra", 1) fails :too_many_jobs
  store.forget("j0")
  store.create("j0", 1)
  expect store.list().map(job => job.name) == List.filled_by(16, n => "j{(n + 1) % 16}")
}

test "a move with several faults is refused for the first, and isn't stored" {
  var job = Job { name: "a", count: 2 }
  edge = at(max_coordinate, 0, 0)
  job.try_add(:line(edge))
  lopsided: Shape = :arc(Arc { turn: :clockwise, to: zero, center_x: 9, center_y: 0 })
  expect job.try_add(lopsided, each(0, 100_001), zero) fails :bad_speed
  expect job.try_add(lopsided, 1, zero) fails :wrong_start
  expect job.try_add(lopsided, 1, edge) fails :bad_arc
  expect job.try_add(:jog(at(1, 0, 0))) fails :out_of_travel
  job.try_add(:jog(at(-1, 2, 3)), 100_000, edge)
  expect job.try_add(lopsided, 0, zero) fails :job_full
  expect job.moves.map(move => move.end) == [edge, at(max_coordinate - 1, 2, 3)]
}

test "an arc is stored however far it bulges" {
  var job = Job { name: "a", count: 1 }
  job.try_add(:arc(Arc { turn: :clockwise, to: zero, center_x: max_coordinate, center_y: 0 }))
}
