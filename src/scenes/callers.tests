// What a scene's callers can do. Each is a connection, which is opened when its name is first used.
import server/scenarios { wait, write_bytes }
import ../space { Point }

// Sends a line on the named connection, and returns what arrives within a second. A reply takes
// 100 ms of the simulated time.
pub fn ask(connection: Str, line: Str) -> Text {
  write_bytes(connection, "{line}\n", 1s).bytes().utf8_lossy().trim_suffix("\n")
}

pub fn receive(connection: Str) -> Text { write_bytes(connection, "", 1s).bytes().utf8_lossy() }

pub fn send_unanswered(connection: Str, lines: Str) {
  expect write_bytes(connection, lines, 100ms).bytes() == ""
}

// Each pair is a line and its reply.
pub fn converse(connection: Str, exchanges: [(Str, Str)]) {
  for (line, reply) in exchanges { expect ask(connection, line) == reply }
}

// Returns the values of the named fields of one status reply, with spaces between them.
pub fn status(names: [Str]) -> Text { fields_of(ask("poller", "status"), names) }

pub fn fields_of(reply: Str, names: [Str]) -> Text {
  var values = List<Str>()
  for word in reply.words() {
    if word.cut('=') is (name, some(value)) and names.has(name) { values.push(value) }
  }

  values.join(" ")
}

pub fn position() -> Point {
  Point.read(status(["position"])) else panic("the stage isn't homed")
}

// What "watcher" has been sent by the end of that time.
pub fn reports_within(time: Duration) -> List<Text> {
  wait(time)
  receive("watcher").lines().map(line => "{line}")
}

// The commands that a test can draw.
pub table Request | text: Str {
  line            | "line 20000,100000,44000 1000"
  jog             | "jog 0,10,0 1000"
  arc             | "arc cw 20000,100000,45000 21000,100000 1000"
  home            | "home"
  run             | "run peck"
  too_fast        | "jog 0,10,0 100001"
  pause           | "pause"
  resume          | "resume"
  stop            | "stop"
}

pub type Batch = List<Request> where it.size <= 5

pub fn lines_of(batch: [Request]) -> Text { batch.map(request => "{request.text}\n").join("") }
