// The lines that callers send and receive. README.md describes them.
import ./machine { Machine, step_per_second }
import ./space { Point }
import ./stage { Order, Refusal, Shape, Stage }

pub type Command = limits | status | home | move(Order)

pub type BadLine = unknown_command | usage(Text)

// How each command is written.
const usages: List<Text> = [
  "limits",
  "status",
  "home",
  "line X,Y,Z SPEED [from X,Y,Z]",
  "jog DX,DY,DZ SPEED [from X,Y,Z]",
]

pub fn parse(line: Str) -> Command fails BadLine {
  words = line.words().list()
  verb = words.first() else fail :unknown_command
  usage = usages.first_where(usage => usage.cut(' ').0 == verb) else fail :unknown_command
  read_command(words) else fail :usage(usage)
}

fn read_command(words: [Str]) -> Command? {
  match words {
    ["limits"] => :limits
    ["status"] => :status
    ["home"] => :home
    ["line", to, ..] => read_move(:line(try Point.read(to)), words[2..])
    ["jog", offset, ..] => read_move(:jog(try Point.read(offset)), words[2..])
    else => none
  }
}

// Reads the words that every kind of move ends with.
fn read_move(shape: Shape, words: [Str]) -> Command? {
  match words {
    [speed] => :move(Order { shape, speed: try speed.to_int() })
    [speed, "from", from] =>
      :move(Order { shape, speed: try speed.to_int(), from: try Point.read(from) })
    else => none
  }
}

pub fn bad_line_reply(problem: BadLine) -> Text {
  match problem {
    :unknown_command => "error unknown-command"
    :usage(usage) => "error usage {usage}"
  }
}

pub fn limits_reply(machine: Machine) -> Text {
  "ok travel={machine.travel} max-speed={machine.max_speed}"
    + " acceleration={machine.acceleration} corner-jump={machine.corner_jump}"
}

pub fn refusal_reply(refusal: Refusal) -> Text { "error {refusal_words(refusal)}" }

fn refusal_words(refusal: Refusal) -> Text {
  match refusal {
    :not_homed => "not-homed"
    :busy => "busy"
    :bad_speed => "bad-speed"
    :wrong_start => "wrong-start"
    :out_of_travel => "out-of-travel"
    :queue_full => "queue-full"
  }
}

pub fn status_reply(stage: Stage, time_ms: Int) -> Text {
  // Only the simulation knows where the table is until it has found its switches.
  position = if stage.homing is :homed { "{stage.planner.position()}" } else { "unknown" }
  "ok state={state_word(stage)} position={position}"
    + " speed={stage.planner.speed.ceil_div(step_per_second)}"
    + " queued={stage.planner.moves.count(move => move.id is not none)} time={time_ms}"
}

fn state_word(stage: Stage) -> Text {
  match stage.homing {
    :unhomed => "unhomed"
    :homing => "homing"
    :homed => if stage.is_at_rest() { "idle" } else { "moving" }
  }
}
