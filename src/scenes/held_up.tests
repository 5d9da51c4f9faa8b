// Commands that are held up when a stop comes.
import semaphore { Semaphore }
import server/scenarios { wait }
import ../controller { Turns }
import ../main { during_a_check, with_homed_server, with_shared_turns }
import ./callers { ask, Batch, lines_of, receive, reports_within, Request, send_unanswered, status }

type OperatorStep = stop | resume | pause
type OperatorSteps = List<OperatorStep> where it.size <= 3

// An arc or a home would have other causes for refusal, after some of the other moves.
type PlainBatch = Batch where not it.has(:arc) and not it.has(:home)

// Returns whether the stage is stopped afterward. It has to be at rest.
fn operate(steps: [OperatorStep], was_stopped: Bool) -> Bool {
  for step in steps { expect ask("operator", step.name) == "ok" }
  last = steps.last_where(step => step is not :pause) else return was_stopped
  last is :stop
}

// Works out the replies to held-up commands from the rules in README.md. No time passes among them.
type Model { is_stopped: Bool, has_moves: Bool = false }

// `since` is what the operator has done since the request arrived.
fn Model.reply(edit self, request: Request, came_in_a_stop: Bool, since: [OperatorStep]) -> Str {
  match request {
    :pause => {}
    :stop => @is_stopped = true
    :resume => {
      if @is_stopped and @has_moves { return "error busy" }
      if since.has(:stop) { return "error stopped" }
      @is_stopped = false
    }
    :line | :jog | :arc | :home | :run | :too_fast => {
      if @is_stopped { return "error stopped" }
      if request is :too_fast { return "error bad-speed" }
      if since.has(:stop) or (came_in_a_stop and since.has(:resume)) { return "error stopped" }
      @has_moves = true
    }
  }

  "ok"
}

test "a command that waits its turn is held up until the check ends"
    with scenarios, Turns = Semaphore(1) {
  with_shared_turns(() => {
    during_a_check(() => {
      expect ask("a", "clamps\nrun peck\nclamps") == "ok"
      expect ask("b", "pause\nresume") == "ok\nok"
    })

    expect receive("a") == "ok 3 4\nok\n"
    expect reports_within(1s) == ["done 3 20000,100000,44000", "done 4 20000,100000,45000"]
  })
}

test "a move that's waiting doesn't get past a stop, though the stage has been resumed"
    with scenarios, Turns = Semaphore(1) {
  with_shared_turns(() => {
    expect ask("a", "jog 10000,0,0 1000") == "ok 3"
    during_a_check(() => {
      expect ask("c", "run peck\njog 0,0,-1000 20000") == ""
      expect ask("b", "stop") == "ok"
      expect ask("d", "home") == ""
      expect ask("b", "resume") == "ok"
    })

    expect receive("c") == "error stopped\nerror stopped\n" and receive("d") == "error stopped\n"
    expect reports_within(1s) == ["canceled 3"]
    expect ask("c", "line 20000,100000,45000 100000") == "ok 4"
  })
}

test "a resume that's waiting doesn't undo a stop" with scenarios, Turns = Semaphore(1) {
  with_shared_turns(() => {
    during_a_check(() => {
      expect ask("a", "pause\nrun peck\nresume\njog 0,0,-1000 20000") == "ok"
      expect ask("b", "stop") == "ok"
    })

    expect receive("a") == "error stopped\n".repeat(3)
    expect status(["state", "position"]) == "stopped 20000,100000,45000"
    expect ask("a", "resume") == "ok" and status(["state"]) == "idle"
  })
}

test "after a stop, nothing that the server already had from another caller moves the stage" (
  before: OperatorSteps,
  sent: [(Batch, OperatorSteps); 4],
  after: OperatorSteps,
) with scenarios, Turns = Semaphore(1) {
  with_shared_turns(() => {
    callers = ["a", "b", "c"]
    _ = operate(before, false)
    during_a_check(() => {
      for caller in callers { send_unanswered(caller, "unclamp vise\n") }
      for i, (batch, steps) in sent {
        send_unanswered(callers[i % 3], lines_of(batch))
        _ = operate(steps, false)
      }

      expect ask("operator", "stop") == "ok"
      _ = operate(after, true)
    })

    for caller in callers { _ = receive(caller) }
    expect status(["position", "queued", "ended"]) == "20000,100000,45000 0 2"
    if not after.has(:resume) { expect status(["state"]) == "stopped" }
  })
}

test "a held-up command is refused just when a stop has got in its way" (
  batches: [PlainBatch; 2],
  steps: [OperatorSteps; 3],
) with scenarios, Turns = Semaphore(1) {
  with_shared_turns(() => {
    var is_stopped = [operate(steps[0], false), false, false]
    during_a_check(
      () => for i, batch in batches {
        send_unanswered("a", "unclamp vise\n{lines_of(batch)}")
        is_stopped[i + 1] = operate(steps[i + 1], is_stopped[i])
      }
    )

    var model = Model { is_stopped: is_stopped[2] }, expected = List<Text>()
    for i, batch in batches {
      since = steps[i + 1..].flat_map(later => later)
      expected.push("error no-such-clamp")
      for request in batch { expected.push(model.reply(request, is_stopped[i], since)) }
    }

    replies = receive("a")
    expect replies.lines().map(reply => if reply.starts_with("ok") { "ok" } else { "{reply}" })
      == expected
  })
}

// The server finds all of these waiting, and can't tell which came first.
test "what reaches a busy server ahead of a stop doesn't get past it" with scenarios {
  with_homed_server(() => {
    expect ask("a", "clamps") == "ok" and ask("operator", "clamps") == "ok"
    simulate(only: [], () => {
      scenarios.main_host().pause(10s)
      send_unanswered("operator", "clamps\n")
      send_unanswered("a", "resume\njog 0,0,-1000 1\n")
      wait(2s)
      send_unanswered("operator", "stop\n")
      wait(20s)
    })

    expect status(["state", "queued"]) == "stopped 0"
  })
}

test "a move that waits behind replies which its caller hasn't read doesn't get past a stop"
    with scenarios {
  with_homed_server(() => {
    scenarios.main_host().pause(1s)  // This lets the test send without reading.
    send_unanswered("a", "{"limits\n".repeat(4000)}jog 0,0,-1000 1\n")
    wait(2s)
    expect ask("operator", "stop\nresume") == "ok\nok"
    expect receive("a").lines()[4000..] == ["error stopped"]
    expect ask("a", "jog 0,0,-1000 1") == "ok 2"
  })
}

test "lines that lie unread on both sides of a stop are all refused"
    with scenarios, Turns = Semaphore(1) {
  with_shared_turns(() => {
    during_a_check(() => {
      for _ in 0..2 { send_unanswered("a", "jog 0,10,0 1000\n") }
      expect ask("operator", "stop\nresume") == "ok\nok"
      send_unanswered("a", "jog 0,10,0 1000\n")
    })

    expect receive("a") == "error stopped\n".repeat(3)
    expect ask("a", "jog 0,10,0 1000") == "ok 3"
  })
}

test "a line that's finished after a stop and a resume comes after them" with scenarios {
  with_homed_server(() => {
    send_unanswered("a", "jog 0,10")
    expect ask("operator", "stop\nresume") == "ok\nok"
    expect ask("a", ",0 1000") == "ok 2"
  })
}
