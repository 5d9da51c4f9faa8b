// Handles one connection: it reads each line, runs it, and sends the reply.
import net
import semaphore
import tasks
import server/listener
import ./controller { Turns }
import ./held_up { Inbox, Stamp }
import ./jobs { Jobs }
import ./protocol { Command }
import ./space { Point }
import ./stage { Refusal }

const max_reports_per_send = 256
const fell_behind = "error fell-behind\n"

// A spare connection for `stop` may be silent for as long as a cut takes, so silence never costs a
// caller its place. TCP keepalive drops a dead one.
pub const options: listener.Options = listener.Options {
  idle_timeout: forever,
  evict_when_full: :never,
  read_timeout: 60s,
  shutdown_timeout: 4s,
  files_per_connection: 0,
}

// A caller that's watching is due the reports whose ids come after `last_sent`.
type Session { inbox: Inbox, last_sent: Int? = none }

pub fn handle_connection(edit connection: listener.Connection) {
  var session = Session { inbox: Inbox(connection.socket) }
  loop {
    if not session.send_news(edit connection) { return }
    connection.mark_idle()  // A shutdown doesn't wait for a connection that is between requests.
    bytes =
      session.inbox.read_line(edit connection, () => has_news(session.last_sent)) else continue

    line = bytes.utf8_lossy()
    if line.is_blank() { continue }
    command = protocol.parse(line) catch problem {
      connection.send("{protocol.bad_line_reply(problem)}\n")

      // The caller may be speaking another protocol, so its later lines mustn't move the stage.
      if problem is :unknown_command { return }
      continue
    }

    // A few runs make more reports than the history keeps, so a watcher catches up before each.
    while command is :run(..) and has_news(session.last_sent) {
      if not session.send_news(edit connection) { return }
    }

    reply = {
      session.carry_out(command, edit connection) catch Refusal(refusal) {
        protocol.refusal_reply(refusal)
      }
    } catch tasks.CancelReason(_) {
      return  // The server is shutting down.
    }

    // What the caller sends in answer to this reply comes after any stop so far.
    session.inbox.look()
    connection.send("{reply}\n")
  }
}

fn has_news(last_sent: Int?) -> Bool { last_sent is some(id) and id < controller.last_ended() }

// Returns false if the caller has fallen too far behind, and has been told so.
fn Session.send_news(edit self, edit connection: listener.Connection) -> Bool {
  news = @take_news() else {
    connection.send(fell_behind)
    return false
  }

  if not news.is_empty() { @inbox.look_during(() => connection.send(news)) }
  true
}

// Returns the next reports that the caller is due, or none if it has fallen too far behind.
fn Session.take_news(edit self) -> Text? {
  id = @last_sent else return ""
  var news = ""
  for report in try controller.reports_after(id, max_reports_per_send) {
    news.add("{protocol.report_line(report)}\n")
    @last_sent = report.id()
  }

  news
}

fn Session.carry_out(edit self, command: Command, edit connection: listener.Connection) -> Text {
  stamp = @inbox.stamp
  match command {
    :limits => controller.observe(now => protocol.limits_reply(now.stage.machine))
    :status => controller.observe(now => protocol.status_reply(now))
    :home => {
      id = @in_turn(edit connection, () => held_up.add_moves(stamp, stage => stage.home()))
      "ok {id}"
    }
    :move(order) => {
      id = @in_turn(edit connection, () => held_up.add_moves(stamp, stage => stage.queue(order)))
      "ok {id}"
    }
    :pause => {
      controller.change_stage(stage => stage.pause())
      "ok"
    }
    :resume => {
      held_up.resume(edit @inbox)
      "ok"
    }
    :stop => {
      held_up.stop(edit @inbox)
      "ok"
    }
    :cancel(id) => "ok {@in_turn(edit connection, () => controller.take_back(id))}"
    :clamp(clamp) => {
      @slowly_in_turn(edit connection, () => controller.add_clamp(clamp))
      "ok"
    }
    :unclamp(name) => {
      @in_turn(edit connection, () => controller.change_stage(stage => stage.remove_clamp(name)))
      "ok"
    }
    :clamps => controller.observe(now => protocol.clamps_reply(now.stage.clamps))
    :outcome(id) => controller.observe(now => protocol.outcome_reply(now, id))
    :job(name, count) => {
      Jobs.create(name, count)
      "ok"
    }
    :add(name, order) => "ok {Jobs.add(name, order, controller.machine())}"
    :jobs => protocol.jobs_reply(Jobs.list())
    :forget(name) => {
      @in_turn(edit connection, () => Jobs.forget(name))
      "ok"
    }
    :check(name, origin) => {
      end = @slowly(edit connection, () => controller.check_job(name, origin))
      "ok {end}"
    }
    :run(name, from) => {
      (first, last) = @slowly_in_turn(edit connection, () => run_job(name, from, stamp))
      "ok {first} {last}"
    }
    :watch => {
      if @last_sent is none {
        @last_sent = controller.observe(now => now.history.last_ended)
      }

      "ok"
    }
  }
}

// Queues the whole job, and returns its first and last ids.
fn run_job(name: Str, from: Point?, stamp: Stamp) -> (Int, Int) {
  run = controller.prepare_run(name, from)

  // Only a stop can spoil the check during a turn.
  held_up.add_moves(stamp, stage => stage.start_run(run)) else fail Refusal.stopped
}

// A command takes a turn if it changes what a slow check goes by: the queue's end, the clamps or
// the job. So does a stop, but that mustn't wait.
fn Session.in_turn<R: Owned, E>(
  edit self,
  edit connection: listener.Connection,
  work: fn() -> R fails E,
) -> R {
  if Turns.is_idle() {
    semaphore.with_permit(Turns, work)
  } else {
    @slowly_in_turn(edit connection, work)
  }
}

fn Session.slowly_in_turn<R: Owned, E>(
  edit self,
  edit connection: listener.Connection,
  work: fn() -> R fails E,
) -> R {
  @slowly(edit connection, () => semaphore.with_permit(Turns, work))
}

// Does work that may hold up the caller's later lines.
fn Session.slowly<R: Owned, E>(
  edit self,
  edit connection: listener.Connection,
  work: fn() -> R fails E,
) -> R {
  connection.flush()  // Earlier replies mustn't wait for a slow one.
  @inbox.look_during(work)
}

pub fn send_goodbye(socket: net.Conn, reason: listener.EndReason) {
  match reason {
    :full => _ = Net.write(socket, "error server-full\n")
    :too_long => _ = Net.write(socket, "error line-too-long\n")
    :draining | :idle | :stopped(_) | :closed | :aborted => {}
  }
}
