// The lines that callers send and receive. README.md describes them.
import ./machine { Machine }

pub type Command = limits

pub type BadLine = unknown_command | usage(Text)

// How each command is written.
const usages: List<Text> = ["limits"]

pub fn parse(line: Str) -> Command fails BadLine {
  words = line.words().list()
  verb = words.first() else fail :unknown_command
  usage = usages.first_where(usage => usage.cut(' ').0 == verb) else fail :unknown_command
  read_command(words) else fail :usage(usage)
}

fn read_command(words: [Str]) -> Command? {
  match words {
    ["limits"] => :limits
    else => none
  }
}

pub fn bad_line_reply(problem: BadLine) -> Text {
  match problem {
    :unknown_command => "error unknown-command"
    :usage(usage) => "error usage {usage}"
  }
}

pub fn limits_reply(machine: Machine) -> Text {
  "ok travel={machine.travel} max-speed={machine.max_speed}"
    + " acceleration={machine.acceleration} corner-jump={machine.corner_jump}"
}
