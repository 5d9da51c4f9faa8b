// Handles one connection: it reads each line, runs it, and sends the reply.
import net
import server/listener
import ./controller
import ./protocol { Command }
import ./stage { Refusal, Stage }

const max_line_size = 1024

pub const options: listener.Options = listener.Options {
  idle_timeout: 10m,
  read_timeout: 60s,
  shutdown_timeout: 4s,
  files_per_connection: 0,
}

pub fn handle_connection(edit connection: listener.Connection) {
  loop {
    connection.mark_idle()  // A shutdown doesn't wait for a connection that is between requests.
    line = connection.read_line(max_line_size).utf8_lossy()
    if line.is_blank() { continue }
    command = protocol.parse(line) catch problem {
      connection.send("{protocol.bad_line_reply(problem)}\n")

      // The caller may be speaking another protocol, so its later lines mustn't move the stage.
      if problem is :unknown_command { return }
      continue
    }

    reply = run_command(command) catch refusal { protocol.refusal_reply(refusal) }
    connection.send("{reply}\n")
  }
}

fn run_command(command: Command) -> Text {
  match command {
    :limits => controller.observe(now => protocol.limits_reply(now.stage.machine))
    :status => controller.observe(now => protocol.status_reply(now.stage, now.ticks))
    :home => "ok {controller.command(stage => stage.home())}"
    :move(order) => "ok {controller.command(stage => stage.queue(order))}"
    :pause => acknowledge(stage => stage.pause())
    :resume => acknowledge(stage => stage.resume())
    :stop => acknowledge(stage => stage.stop())
    :clamp(clamp) => acknowledge(stage => stage.add_clamp(clamp))
    :unclamp(name) => acknowledge(stage => stage.remove_clamp(name))
    :clamps => controller.observe(now => protocol.clamps_reply(now.stage.clamps))
  }
}

fn acknowledge(apply: pure fn(edit Stage) fails Refusal uses nothing) -> Text {
  controller.command(apply)
  "ok"
}

pub fn send_goodbye(socket: net.Conn, reason: listener.EndReason) {
  match reason {
    :full => _ = Net.write(socket, "error server-full\n")
    :too_long => _ = Net.write(socket, "error line-too-long\n")
    :draining | :idle | :stopped(_) | :closed | :aborted => {}
  }
}
