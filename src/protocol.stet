// The lines that callers send and receive. README.md describes them.
import ./arc { Arc, Turn }
import ./clearance { Clamp }
import ./controller { Controller }
import ./jobs { Job, MoveCount }
import ./machine { Machine, step_per_second }
import ./order { Order, Shape }
import ./refusal { Refusal }
import ./report { Report }
import ./space { Point, read_coordinate, Region }
import ./stage { Homing, Mode }

pub type Command =
  | limits
  | status
  | home
  | move(Order)
  | pause
  | resume
  | stop
  | cancel(id: Int)
  | clamp(Clamp)
  | unclamp(name: Text)
  | clamps
  | watch
  | outcome(id: Int)
  | job(name: Text, count: MoveCount)
  | add(name: Text, Order)
  | jobs
  | forget(name: Text)
  | check(name: Text, origin: Point)
  | run(name: Text, from: Point?)

pub type BadLine = unknown_command | usage(Text)

const max_name_size = 64

// How each command is written.
const usages: List<Text> = [
  "limits",
  "status",
  "home",
  "line X,Y,Z SPEED [from X,Y,Z]",
  "jog DX,DY,DZ SPEED [from X,Y,Z]",
  "arc cw|ccw X,Y,Z CX,CY SPEED [from X,Y,Z]",
  "pause",
  "resume",
  "stop",
  "cancel ID",
  "clamp NAME X,Y,Z X,Y,Z",
  "unclamp NAME",
  "clamps",
  "watch",
  "outcome ID",
  "job NAME COUNT",
  "add NAME MOVE",
  "jobs",
  "forget NAME",
  "check NAME X,Y,Z",
  "run NAME [from X,Y,Z]",
]

pub fn parse(line: Str) -> Command fails BadLine {
  words = line.words().list()
  verb = words.first() else fail :unknown_command
  usage = usages.first_where(usage => usage.cut(' ').0 == verb) else fail :unknown_command
  read_command(words) else fail :usage(usage)
}

fn read_command(words: [Str]) -> Command? {
  match words {
    ["limits"] => :limits
    ["status"] => :status
    ["home"] => :home
    ["pause"] => :pause
    ["resume"] => :resume
    ["stop"] => :stop
    ["cancel", id] => :cancel(try id.to_int())
    ["clamp", name, a, b] => {
      region = Region.spanning(try Point.read(a), try Point.read(b))
      :clamp(Clamp { name: try read_name(name), region })
    }
    ["unclamp", name] => :unclamp(try read_name(name))
    ["clamps"] => :clamps
    ["watch"] => :watch
    ["outcome", id] => :outcome(try id.to_int())
    ["job", name, count] => :job(try read_name(name), try MoveCount.of(try count.to_int()))
    ["add", name, ..] => :add(try read_name(name), try read_move(words[2..]))
    ["jobs"] => :jobs
    ["forget", name] => :forget(try read_name(name))
    ["check", name, origin] => :check(try read_name(name), try Point.read(origin))
    ["run", name] => :run(try read_name(name), none)
    ["run", name, "from", from] => :run(try read_name(name), try Point.read(from))
    else => :move(try read_move(words))
  }
}

fn read_move(words: [Str]) -> Order? {
  match words {
    ["line", to, ..] => read_order(:line(try Point.read(to)), words[2..])
    ["jog", offset, ..] => read_order(:jog(try Point.read(offset)), words[2..])
    ["arc", turn, to, center, ..] => read_order(:arc(try read_arc(turn, to, center)), words[4..])
    else => none
  }
}

fn read_arc(direction: Str, to: Str, center: Str) -> Arc? {
  turn: Turn = match direction {
    "cw" => :clockwise
    "ccw" => :counterclockwise
    else => return none
  }

  (x, y) = center.cut(',')
  Arc {
    turn,
    to: try Point.read(to),
    center_x: try read_coordinate(x),
    center_y: try read_coordinate(try y),
  }
}

// Other callers see a name in their replies, so it mustn't be able to pass for anything else there.
fn read_name(word: Str) -> Text? {
  is_plain = word.bytes.all(byte => byte is 'a'..='z' | 'A'..='Z' | '0'..='9' | '-' | '_')
  if is_plain and word.size <= max_name_size { word } else { none }
}

// Reads the words that every kind of move ends with.
fn read_order(shape: Shape, words: [Str]) -> Order? {
  match words {
    [speed] => Order { shape, speed: try speed.to_int() }
    [speed, "from", from] => Order { shape, speed: try speed.to_int(), from: try Point.read(from) }
    else => none
  }
}

pub const ok_reply = "ok"
pub const fell_behind_reply = "error fell-behind"
pub const line_too_long_reply = "error line-too-long"
pub const server_full_reply = "error server-full"

pub fn number_reply(number: Int) -> Text { "ok {number}" }
pub fn ids_reply(first: Int, last: Int) -> Text { "ok {first} {last}" }
pub fn step_reply(step: Point) -> Text { "ok {step}" }

pub fn bad_line_reply(problem: BadLine) -> Text {
  match problem {
    :unknown_command => "error unknown-command"
    :usage(usage) => "error usage {usage}"
  }
}

pub fn limits_reply(machine: Machine) -> Text {
  "ok travel={machine.travel} max-speed={machine.max_speed}"
    + " acceleration={machine.acceleration} corner-jump={machine.corner_jump}"
}

pub fn refusal_reply(refusal: Refusal) -> Text { "error {refusal_words(refusal)}" }

fn refusal_words(refusal: Refusal) -> Text {
  match refusal {
    :not_homed => "not-homed"
    :busy => "busy"
    :stopped => "stopped"
    :bad_speed => "bad-speed"
    :bad_arc => "bad-arc"
    :wrong_start => "wrong-start"
    :out_of_travel => "out-of-travel"
    :crosses_clamp(name) => "crosses-clamp {name}"
    :queue_full => "queue-full"
    :name_taken => "name-taken"
    :too_many_clamps => "too-many-clamps"
    :in_the_way => "in-the-way"
    :no_such_clamp => "no-such-clamp"
    :too_many_jobs => "too-many-jobs"
    :no_such_job => "no-such-job"
    :job_full => "job-full"
    :incomplete => "incomplete"
    :no_such_move => "no-such-move"
    :forgotten => "forgotten"
    :too_late => "too-late"
    :in_move(number, reason) => "{refusal_words(reason)} move {number}"
  }
}

pub fn clamps_reply(clamps: [Clamp]) -> Text {
  var reply = "ok"
  for clamp in clamps {
    reply.add(" {clamp.name}={clamp.region.low}:{clamp.region.high}")
  }

  reply
}

pub fn jobs_reply(jobs: [Job]) -> Text {
  var reply = "ok"
  for job in jobs { reply.add(" {job.name}={job.moves.size}/{job.count}") }
  reply
}

pub fn report_lines(reports: [Report]) -> Text {
  var lines = ""
  for report in reports { lines.add("{report_line(report)}\n") }
  lines
}

fn report_line(report: Report) -> Text {
  match report {
    :done(id, at) => "done {id} {at}"
    :canceled(id) => "canceled {id}"
  }
}

pub fn outcome_reply(id: Int, ending: Report?) -> Text {
  if ending is some(report) { "ok {report_line(report)}" } else { "ok pending {id}" }
}

pub fn status_reply(now: Controller) -> Text {
  stage = now.stage

  // Only the simulation knows where the table is until it has found its switches.
  position = if stage.homing is :homed { "{stage.planner.position()}" } else { "unknown" }
  "ok state={state_word(stage.mode, stage.homing, stage.is_at_rest())} position={position}"
    + " speed={stage.planner.speed.ceil_div(step_per_second)}"
    + " queued={stage.pending_count()}"
    + " ended={now.history.last_ended} time={now.ticks}"
}

table state_word(mode: Mode, homing: Homing, is_at_rest: Bool) -> Str {
  :stopped | _        | false => "stopping"
  :stopped | _        | true  => "stopped"
  :paused  | _        | false => "pausing"
  :paused  | _        | true  => "paused"
  :running | :unhomed | _     => "unhomed"
  :running | :homing  | _     => "homing"
  :running | :homed   | false => "moving"
  :running | :homed   | true  => "idle"
}
