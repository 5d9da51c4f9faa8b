// Handles one connection: it reads each line, and sends the replies and the reports.
import net
import tasks
import server/listener
import ./held_up { Inbox }
import ./protocol { Command }
import ./refusal { Refusal }
import ./session { Session }

// A spare connection for `stop` may be silent for as long as a cut takes, so silence never costs a
// caller its place. TCP keepalive drops a dead one.
pub const options: listener.Options = listener.Options {
  idle_timeout: forever,
  evict_when_full: :never,
  read_timeout: 60s,
  shutdown_timeout: 4s,
  files_per_connection: 0,
}

// The connection has to close. The caller has been sent all that it's going to get.
type HangUp {}

pub fn handle_connection(edit connection: listener.Connection) {
  var session = Session { inbox: Inbox(connection.socket) }
  loop {
    serve_next_line(edit session, edit connection) catch HangUp(_) { return }
  }
}

fn serve_next_line(edit session: Session, edit connection: listener.Connection) {
  send_news(edit session, edit connection)
  command = read_command(edit session, edit connection) else return

  // A few runs make more reports than the history keeps, so a watcher catches up before each.
  while command is :run(..) and session.watcher.has_news() {
    send_news(edit session, edit connection)
  }

  answer(command, edit session, edit connection)
}

// Sends a watcher the next batch of its reports.
fn send_news(edit session: Session, edit connection: listener.Connection) {
  reports = session.watcher.take_news() else {
    connection.send("{protocol.fell_behind_reply}\n")
    fail HangUp {}
  }

  if reports.is_empty() { return }
  news = protocol.report_lines(reports)
  session.inbox.look_during(() => connection.send(news))
}

// Returns none if news came first, or the line was blank, or it was wrong and has had its reply.
fn read_command(edit session: Session, edit connection: listener.Connection) -> Command? {
  connection.mark_idle()  // A shutdown doesn't wait for a connection that is between requests.
  bytes = try session.inbox.read_line(edit connection, () => session.watcher.has_news())
  line = bytes.utf8_lossy()
  if line.is_blank() { return none }
  protocol.parse(line) catch problem {
    connection.send("{protocol.bad_line_reply(problem)}\n")

    // The caller may be speaking another protocol, so its later lines mustn't move the stage.
    if problem is :unknown_command { fail HangUp {} }
    return none
  }
}

fn answer(command: Command, edit session: Session, edit connection: listener.Connection) {
  reply = {
    session.carry_out(command, edit connection) catch Refusal(refusal) {
      protocol.refusal_reply(refusal)
    }
  } catch tasks.CancelReason(_) {
    fail HangUp {}  // The server is shutting down.
  }

  // What the caller sends in answer to this reply comes after any stop so far.
  session.inbox.look()
  connection.send("{reply}\n")
}

pub fn send_goodbye(socket: net.Conn, reason: listener.EndReason) {
  match reason {
    :full => _ = Net.write(socket, "{protocol.server_full_reply}\n")
    :too_long => _ = Net.write(socket, "{protocol.line_too_long_reply}\n")
    :draining | :idle | :stopped(_) | :closed | :aborted => {}
  }
}
