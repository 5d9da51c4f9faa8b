// Reads a caller's lines, and keeps track of which stops they may have arrived before.
//
// A line can wait a long time in a buffer, so when it's read says nothing about when it came. All
// that's known is that it came after the socket was last seen empty. So each connection looks at
// its socket after every stop, and every resume that ends one.
import net
import tasks
import server/listener
import ./controller
import ./stage { Tally }

const max_line_size = 1024

// Each tally is what the stage's will be when those lines are run, if no other caller has stopped
// or resumed it since they came.
pub type Inbox {
  socket: net.ConnId,
  pub readonly expected: Tally,  // for the line that was just read, and whole lines in the buffer
  expected_next: Tally,          // for the lines after those
}

pub fn Inbox.new(socket: net.ConnId) -> Inbox {
  now = controller.tally()
  Inbox { socket, expected: now, expected_next: now }
}

// Returns none if there's news, or the stage's tally changes, before a whole line has arrived.
pub fn Inbox.read_line(
  edit self,
  edit connection: listener.Connection,
  has_news: concurrent nonblocking fn() -> Bool,
) -> List<u8>? {
  seen = @look()
  if not connection.buffered().has('\n') { @expected = @expected_next }
  connection.read_line_or(
    max_line_size,
    controller.news,
    () => has_news() or controller.tally() != seen,
  )
}

// Returns the stage's tally. Don't call it during a read, which may have just emptied the socket.
pub fn Inbox.look(edit self) -> ignorable Tally {
  now = controller.tally()
  if now != @expected_next and Net.peek(@socket) is :quiet { @expected_next = now }
  now
}

// Looks each time that the stage's tally changes, while `work` waits for anything but a read.
pub fn Inbox.look_during<R: Owned, E>(edit self, work: fn() -> R fails E) -> R {
  tasks.cancel_when_with(edit self, work, Inbox.keep_looking)
}

fn Inbox.keep_looking(edit self) {
  loop {
    seen = @look()
    if not controller.news.wait_until(forever, () => controller.tally() != seen) { return }
  }
}

// A caller's own stop or resume comes ahead of its later lines, whenever they arrived.
pub fn Inbox.count_own(edit self, added: Tally) {
  @expected = @expected.plus(added)
  @expected_next = @expected_next.plus(added)
}
