// Starts the server. README.md describes its options and its protocol.
import cli
import net
import semaphore { Semaphore }
import tasks
import server/listener
import ./controller { Shared, Turns }
import ./jobs { Jobs, JobStore }
import ./machine {
  can_reverse_at_a_crawl, Machine, standard, StepsPerSecond, StepsPerSecondSquared, Travel,
}
import ./space { Point }
import ./stage { Stage }
import ./talk

// A motion controller for a simulated three-axis stage.
data Options is cli.Cli {
  listen: net.Address,  // where callers connect
  travel: Travel = standard.travel,  // the length of each axis in steps, as X,Y,Z
  max_speed: StepsPerSecond = standard.max_speed,  // in steps a second
  acceleration: StepsPerSecondSquared = standard.acceleration,  // in steps a second squared
  corner_jump: StepsPerSecond = standard.corner_jump,  // how much a corner may change the velocity
  start: Point?,  // where the table is before it's homed (the middle of its travel by default)
}
  where can_reverse_at_a_crawl(acceleration, corner_jump),
    "--acceleration can be at most 500 times --corner-jump"

// The exit code is 2 for a bad option, and 1 for any other failure.
fn main() {
  with Turns = Semaphore(1) { serve() }
}

// A test can provide `Turns` itself, and take a turn in place of a slow check.
fn serve() {
  Options { listen, travel, max_speed, acceleration, corner_jump, start } =
    cli.read<Options>("stage")
  machine = Machine { travel, max_speed, acceleration, corner_jump }
  position = start else Point { x: travel.x / 2, y: travel.y / 2, z: travel.z / 2 }
  if not machine.workspace().contains(position) {
    fail cli.invalid("stage", "--start is outside --travel")
  }

  with Shared = controller.new(Stage(machine, position)), Jobs = JobStore() {
    has_listened = listener.serve(
      listen.host,
      listen.port,
      talk.options,
      port => Console.line("listening on {listen.line_with_port(port)}"),
      connection => talk.handle_connection(edit connection),
      talk.send_goodbye,
      background: controller.keep_time,
    )
    if not has_listened { tasks.quit(1) }
  }
}
