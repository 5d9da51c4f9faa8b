// The rule for held-up commands: once a stop has come, nothing that the server already had from
// another caller may set the stage moving.
//
// The stage keeps a tally of its stops, and of the resumes that ended them. Each line is stamped
// with the tally as it was when the line arrived, plus its own caller's stops and resumes ahead of
// it. If the stage's tally is different when the line is carried out, another caller has stopped or
// resumed the stage in between:
//
// - A move, `home` or `run` is refused if either count differs. A resume counts because it shows
//   that the line arrived during a stop.
// - A `resume` is refused if the stops differ.
// - No other command can set the stage moving, so none needs the stamp.
//
// A line can wait a long time in a buffer, so when it's read says nothing about when it came. All
// that's known is that it came after the socket was last seen empty. So each connection looks at
// its socket whenever the tally changes, and stamps its lines with the last tally that it saw while
// the socket was empty.
import net
import tasks
import server/listener
import ./controller
import ./refusal { Refusal }
import ./stage { Stage, Tally }

const max_line_size = 1024

// What the stage's tally will be when a line is carried out, if no other caller gets in its way.
pub type Stamp { tally: Tally }

// Carries out a move, `home` or `run`. The rule comes last, so any other refusal is given first.
pub fn add_moves<R: Owned>(
  stamp: Stamp,
  add: pure fn(edit Stage) -> R fails Refusal uses nothing,
) -> R {
  controller.add_moves_unless_shut_down(stage => {
    answer = add(edit stage)
    if stage.tally != stamp.tally { fail Refusal.stopped }
    answer
  })
}

// A caller's own stop comes ahead of its later lines, whenever they arrived, so their stamps count
// it too.
pub fn stop(edit inbox: Inbox) {
  controller.change_stage(stage => stage.stop())
  inbox.stamp.tally.stops += 1
  inbox.next_stamp.tally.stops += 1
  let_others_look()
}

// So does its own resume, if that ends a stop.
pub fn resume(edit inbox: Inbox) {
  expected_stops = inbox.stamp.tally.stops
  has_ended_a_stop = controller.change_stage(stage => {
    was_stopped = stage.mode is :stopped
    stage.resume()
    if stage.tally.stops != expected_stops { fail Refusal.stopped }
    was_stopped
  })

  if has_ended_a_stop {
    inbox.stamp.tally.resumes += 1
    inbox.next_stamp.tally.resumes += 1
    let_others_look()
  }
}

// The other connections look at their sockets before a stop or a resume is answered. Otherwise they
// couldn't tell that a line which follows the answer came after it.
fn let_others_look() {
  controller.news.wake_all()
  _ = tasks.sleep(0s)
}

// Reads one caller's lines, and stamps them.
pub type Inbox {
  socket: net.ConnId,
  pub readonly stamp: Stamp,  // for the line that was just read, and whole lines in the buffer
  next_stamp: Stamp,          // for the lines after those
}

pub fn Inbox.new(socket: net.ConnId) -> Inbox {
  now = Stamp { tally: controller.tally() }
  Inbox { socket, stamp: now, next_stamp: now }
}

// Returns none if there's news, or the stage's tally changes, before a whole line has arrived.
pub fn Inbox.read_line(
  edit self,
  edit connection: listener.Connection,
  has_news: concurrent nonblocking fn() -> Bool,
) -> List<u8>? {
  seen = @look()
  if not connection.buffered().has('\n') { @stamp = @next_stamp }
  connection.read_line_or(
    max_line_size,
    controller.news,
    () => has_news() or controller.tally() != seen,
  )
}

// Returns the stage's tally. Don't call it during a read, which may have just emptied the socket.
pub fn Inbox.look(edit self) -> ignorable Tally {
  now = controller.tally()
  if now != @next_stamp.tally and Net.peek(@socket) is :quiet { @next_stamp.tally = now }
  now
}

// Looks each time that the stage's tally changes, while `work` waits for anything but a read.
pub fn Inbox.look_during<R: Owned, E>(edit self, work: fn() -> R fails E) -> R {
  tasks.cancel_when_with(edit self, work, Inbox.keep_looking)
}

fn Inbox.keep_looking(edit self) {
  loop {
    seen = @look()
    if not controller.news.wait_until(forever, () => controller.tally() != seen) { return }
  }
}
