import ./fixtures { at, NearPoint }
import ./path

const step = path.units_per_step

fn at_rest() -> Planner { Planner(at(0, 0, 0), acceleration: step) }

// Speeds here are in steps a tick.
fn Planner.push_line(edit self, to: Point, top: Int, corner: Int) {
  @append([line_move(@destination(), to, top, corner)])
}

fn line_move(from: Point, to: Point, top: Int, corner: Int) -> Move {
  course = Frozen.of(Course.line(from, to))
  Move { id: none, course: course, top_speed: top * step, corner_speed: corner * step }
}

// Runs the queue dry, and returns how many whole steps each tick went.
fn Planner.run(edit self) -> List<Int> {
  var speeds = List<Int>()
  while not @moves().is_empty() {
    _ = @tick(is_braking: false)
    speeds.push(@speed / step)
  }

  speeds
}

test "a move speeds up, cruises and stops on its step" {
  var planner = at_rest()
  planner.push_line(at(15, 0, 0), top: 3, corner: 0)
  expect planner.run() == [1, 2, 3, 3, 3, 2, 1]
  expect planner.position() == at(15, 0, 0)
}

test "a line in many pieces runs as the whole line does" {
  var planner = at_rest()
  for x in 1..=15 { planner.push_line(at(x, 0, 0), top: 3, corner: 3) }
  expect planner.run() == [1, 2, 3, 3, 3, 2, 1]
}

test "the stage slows down before a corner" {
  var planner = at_rest()
  planner.push_line(at(19, 0, 0), top: 4, corner: 0)
  planner.push_line(at(19, 17, 0), top: 4, corner: 2)
  expect planner.run() == [1, 2, 3, 4, 4, 3, 2, 3, 4, 4, 3, 2, 1]
}

test "the stage slows down before a slower move" {
  var planner = at_rest()
  planner.push_line(at(19, 0, 0), top: 4, corner: 0)
  planner.push_line(at(24, 0, 0), top: 2, corner: 9)
  expect planner.run() == [1, 2, 3, 4, 4, 3, 2, 2, 2, 1]
}

test "a move that arrives while the stage is braking lets it speed up again" {
  var planner = at_rest()
  planner.push_line(at(9, 0, 0), top: 3, corner: 0)
  for _ in 0..4 { _ = planner.tick(is_braking: false) }
  expect planner.speed == 2 * step

  planner.push_line(at(17, 0, 0), top: 3, corner: 3)
  expect planner.run() == [3, 3, 2, 1]
}

test "lines whose lengths aren't whole steps leave no drift" (points: [NearPoint]) {
  var planner = at_rest()
  for point in points { planner.push_line(point.point(), top: 5, corner: 5) }
  planner.push_line(at(1, 2, 3), top: 5, corner: 5)
  _ = planner.run()
  expect planner.position() == at(1, 2, 3)
}

test "the stage looks ahead through 50,000 moves that come at once" {
  var whole = at_rest(), pieces = at_rest()
  whole.push_line(at(50_000, 0, 0), top: 200, corner: 200)
  pieces.append(List.filled_by(50_000, x => line_move(at(x, 0, 0), at(x + 1, 0, 0), 200, 200)))
  expect pieces.run() == whole.run()
}

// After three ticks it has gone 6 steps, and needs 3 more to stop.
fn speeding_through(ends: [Int]) -> Planner {
  var planner = at_rest()
  for x in ends { planner.push_line(at(x, 0, 0), top: 3, corner: 3) }
  for _ in 0..3 { _ = planner.tick(is_braking: false) }
  planner
}

test "a queue can be cut short where the stage just has room to stop" {
  var planner = speeding_through([7, 8, 9, 30])
  expect not planner.cut_short(each(0, 1, 2))
  expect planner.cut_short(3)
  expect planner.run() == [2, 1] and planner.position() == at(9, 0, 0)
}

test "a move that's next can be cut off only if the stage hasn't begun it, and can stop" {
  var flying = speeding_through([6, 30])
  expect flying.progress == 0 and not flying.cut_short(0)

  var crawling = at_rest()
  for x in [1, 30] { crawling.push_line(at(x, 0, 0), top: 1, corner: 1) }
  _ = crawling.tick(is_braking: false)
  var begun = copy crawling
  _ = begun.tick(is_braking: false)
  expect not begun.cut_short(0)
  expect crawling.cut_short(0) and crawling.destination() == at(1, 0, 0)
}
