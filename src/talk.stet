// Handles one connection: it reads each line, runs it, and sends the reply.
import net
import semaphore
import tasks
import server/listener
import ./controller { Turns }
import ./inbox { Inbox }
import ./jobs { Jobs }
import ./protocol { Command }
import ./stage { Refusal, Stage, Tally }

const max_reports_per_send = 256
const fell_behind = "error fell-behind\n"

// A spare connection for `stop` may be silent for as long as a cut takes, so silence never costs a
// caller its place. TCP keepalive drops a dead one.
pub const options: listener.Options = listener.Options {
  idle_timeout: forever,
  evict_when_full: :never,
  read_timeout: 60s,
  shutdown_timeout: 4s,
  files_per_connection: 0,
}

// A caller that's watching is due the reports whose ids come after `last_sent`.
type Session { inbox: Inbox, last_sent: Int? = none }

pub fn handle_connection(edit connection: listener.Connection) {
  var session = Session { inbox: Inbox(connection.socket) }
  loop {
    if not session.send_news(edit connection) { return }
    connection.mark_idle()  // A shutdown doesn't wait for a connection that is between requests.
    bytes =
      session.inbox.read_line(edit connection, () => has_news(session.last_sent)) else continue

    line = bytes.utf8_lossy()
    if line.is_blank() { continue }
    command = protocol.parse(line) catch problem {
      connection.send("{protocol.bad_line_reply(problem)}\n")

      // The caller may be speaking another protocol, so its later lines mustn't move the stage.
      if problem is :unknown_command { return }
      continue
    }

    // A few runs make more reports than the history keeps, so a watcher catches up before each.
    while command is :run(..) and has_news(session.last_sent) {
      if not session.send_news(edit connection) { return }
    }

    reply = session.answer(command, edit connection) catch tasks.CancelReason(_) {
      return  // The server is shutting down.
    }

    // What the caller sends in answer to this reply comes after any stop so far.
    session.inbox.look()
    connection.send("{reply}\n")
  }
}

fn has_news(last_sent: Int?) -> Bool { last_sent is some(id) and id < controller.last_ended() }

// Returns false if the caller has fallen too far behind, and has been told so.
fn Session.send_news(edit self, edit connection: listener.Connection) -> Bool {
  news = @take_news() else {
    connection.send(fell_behind)
    return false
  }

  if not news.is_empty() { @inbox.look_during(() => connection.send(news)) }
  true
}

// Returns the next reports that the caller is due, or none if it has fallen too far behind.
fn Session.take_news(edit self) -> Text? {
  id = @last_sent else return ""
  var news = ""
  for report in try controller.reports_after(id, max_reports_per_send) {
    news.add("{protocol.report_line(report)}\n")
    @last_sent = report.id()
  }

  news
}

// These change what a slow check goes by: the queue's end, the clamps or the job. So does a stop,
// but that mustn't wait.
fn takes_a_turn(command: Command) -> Bool {
  match command {
    :home | :move(_) | :run(..) | :cancel(_) | :clamp(_) | :unclamp(_) | :forget(_) => true
    :pause | :resume | :stop | :job(..) | :add(..) => false
    :limits | :status | :clamps | :watch | :outcome(_) | :jobs | :check(..) => false
  }
}

fn may_be_slow(command: Command) -> Bool {
  command is :check(..) | :run(..) | :clamp(_) or (takes_a_turn(command) and not Turns.is_idle())
}

fn Session.answer(edit self, command: Command, edit connection: listener.Connection) -> Text {
  if not may_be_slow(command) { return @run_in_turn(command) }
  connection.flush()  // Earlier replies mustn't wait for a slow one.

  // A slow command is never a stop or a resume, so it leaves the inbox alone.
  var inbox = @inbox
  reply = inbox.look_during(() => @run_in_turn(command))
  @inbox = inbox
  reply
}

fn Session.run_in_turn(edit self, command: Command) -> Text {
  {
    if takes_a_turn(command) {
      semaphore.with_permit(Turns, () => @run(command))
    } else {
      @run(command)
    }
  } catch Refusal(refusal) {
    protocol.refusal_reply(refusal)
  }
}

fn Session.run(edit self, command: Command) -> Text {
  expected = @inbox.expected
  match command {
    :limits => controller.observe(now => protocol.limits_reply(now.stage.machine))
    :status => controller.observe(now => protocol.status_reply(now))
    :home => "ok {controller.command(expected, stage => stage.home())}"
    :move(order) => "ok {controller.command(expected, stage => stage.queue(order))}"
    :pause => acknowledge(expected, stage => stage.pause())
    :resume => {
      @inbox.count_own(controller.resume(expected))
      "ok"
    }
    :stop => {
      @inbox.count_own(controller.stop(expected))
      "ok"
    }
    :cancel(id) => "ok {controller.take_back(id)}"
    :clamp(clamp) => {
      controller.add_clamp(clamp, expected)
      "ok"
    }
    :unclamp(name) => acknowledge(expected, stage => stage.remove_clamp(name))
    :clamps => controller.observe(now => protocol.clamps_reply(now.stage.clamps))
    :outcome(id) => controller.observe(now => protocol.outcome_reply(now, id))
    :job(name, count) => {
      Jobs.create(name, count)
      "ok"
    }
    :add(name, order) => "ok {Jobs.add(name, order, controller.machine())}"
    :jobs => protocol.jobs_reply(Jobs.list())
    :forget(name) => {
      Jobs.forget(name)
      "ok"
    }
    :check(name, origin) => "ok {controller.check_job(name, origin)}"
    :run(name, from) => {
      (first, last) = controller.run_job(name, from, expected)
      "ok {first} {last}"
    }
    :watch => {
      if @last_sent is none {
        @last_sent = controller.observe(now => now.history.last_ended)
      }

      "ok"
    }
  }
}

fn acknowledge(expected: Tally, apply: pure fn(edit Stage) fails Refusal uses nothing) -> Text {
  controller.command(expected, apply)
  "ok"
}

pub fn send_goodbye(socket: net.Conn, reason: listener.EndReason) {
  match reason {
    :full => _ = Net.write(socket, "error server-full\n")
    :too_long => _ = Net.write(socket, "error line-too-long\n")
    :draining | :idle | :stopped(_) | :closed | :aborted => {}
  }
}
