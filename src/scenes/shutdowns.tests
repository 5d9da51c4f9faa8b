// What the stage and its callers see of a shutdown.
import semaphore { Semaphore }
import tasks
import server/scenarios { checkpoint, send_sigterm, wait, write_bytes }
import ../controller { Turns }
import ../main { during_a_check, with_server, with_shared_turns }
import ../space { Point }
import ./callers { ask, Batch, fields_of, lines_of, receive, send_unanswered }

type Activity = idle | cutting | paused
type DelayInDrain = Int where 1 <= it <= 3000  // in milliseconds

// The stage starts with X on 20,000. If it's cutting, it goes a step a millisecond.
fn begin(activity: Activity) {
  if activity is :paused { expect ask("a", "pause") == "ok" }
  if activity is not :idle {
    expect ask("a", "jog 600,0,0 1000\njog 9000,0,0 1000") == "ok 3\nok 4"
  }
}

// A shutdown waits for a caller that has sent part of a line, so it can still call afterward.
fn begin_a_line(caller: Str) { send_unanswered(caller, "clam") }
const rest_of_the_line = "ps\n"

const time_to_signal = 100ms

// The signal comes soon after the steps begin. This returns once the server has exited.
fn with_sigterm_coming(steps: concurrent fn()) {
  _ = tasks.all(steps, () => {
    wait(time_to_signal)
    send_sigterm()
  })
}

// Keeps the batch waiting its turn until `delay` after the signal.
fn hold_up_past_the_signal(caller: Str, batch: Batch, delay: DelayInDrain) {
  during_a_check(() => {
    expect write_bytes(caller, "unclamp vise\n{lines_of(batch)}", time_to_signal).bytes() == ""
    wait(1ms * delay)
  })
}

// Only a move, `home` or `run` that's accepted gets anything after its `ok`.
fn gets_an_id(caller: Str, lines: Str) -> Bool {
  write_bytes(caller, lines, 100ms).bytes().contains("ok ")
}

fn poll_x(caller: Str) -> Int {
  reply = ask(caller, "{rest_of_the_line}status")
  Point.read(fields_of(reply, ["position"]))?.x else panic("it has a position")
}

test "a shutdown doesn't wait for an idle caller" with scenarios {
  with_server(() => {
    expect ask("a", "limits").starts_with("ok ")
    since = checkpoint()
    send_sigterm()
    expect since.exit_codes() == [0]
    expect checkpoint().at - since.at < 1000
  })
}

test "from a shutdown's signal on, the stage doesn't move, and no move is accepted" (
  activity: Activity,
  waiting: Batch,
  late: Batch,
  delay: DelayInDrain,
) with scenarios, Turns = Semaphore(1) {
  with_shared_turns(() => {
    for caller in ["watcher", "late", "prober"] { begin_a_line(caller) }
    since = checkpoint()
    begin(activity)
    cut_by_signal = checkpoint().at - since.at + time_to_signal.ms()

    with_sigterm_coming(() => {
      hold_up_past_the_signal("waiting", waiting, delay)
      expect tasks.all(
        () => gets_an_id("waiting", ""),
        () => gets_an_id("late", "{rest_of_the_line}{lines_of(late)}"),
      ) == (false, false)

      cut = poll_x("prober") - 20_000
      expect if activity is :cutting {
        cut_by_signal - 10 <= cut <= cut_by_signal
      } else {
        cut == 0
      }
    })

    expect receive("watcher").lines().all(report => not report.starts_with("done"))
    expect since.exit_codes() == [0]
  })
}
