// Homing, moving and polling the stage, and its clamps.
import tasks
import server/scenarios { checkpoint, wait, write_bytes }
import ../main { with_homed_server, with_server }
import ./callers { ask, position, status }

test "the position is unknown, and moves are refused, until homing ends" with scenarios {
  with_server(() => {
    expect ask("a", "status")
      .starts_with("ok state=unhomed position=unknown speed=0 queued=0 ended=0 time=")
    expect ask("a", "line 1,2,3 1000") == "error not-homed"
    expect ask("a", "home") == "ok 1"
    expect status(["state", "position", "queued"]) == "homing unknown 1"
    expect ask("a", "home") == "error busy"
    wait(5s)
    expect status(["state", "position", "queued"]) == "idle 0,0,50000 0"
  })
}

test "a status is up to date, and never gives a moving stage a speed of 0" with scenarios {
  with_server(["--start", "0,0,50000", "--acceleration", "10"], () => {
    expect ask("a", "home") == "ok 1"
    expect ask("a", "jog 100,0,0 5") == "ok 2"
    expect status(["state", "speed"]) == "moving 1"  // It has reached 0.8 steps a second.
    wait(1m)
    before = status(["time"]).to_int() else panic("it's a number")
    since = checkpoint()
    wait(1003ms)
    after = status(["time"])
    expect after == "{before + checkpoint().at - since.at}"
  })
}

test "polling doesn't change the motion" with scenarios {
  polls = each(0, 7)
  with_homed_server(() => {
    expect ask("a", "pause\nline 200000,0,50000 50000") == "ok\nok 2"
    started = ask("a", "resume\nstatus").cut_last('=').1?.to_int() else panic("it has a time")
    for _ in 0..polls { _ = status([]) }
    wait(1s)

    // It takes 125 ticks to reach 50 steps a tick, and loses 3,100 steps in doing so.
    [place, time] = status(["position", "time"]).words().list() else panic("it has both")
    ticks = (time.to_int() else panic("it's a number")) - started
    expect ticks >= 1000 and place == "{50 * ticks - 3100},0,50000"
  })
}

test "a caller can poll the stage as it travels" with scenarios {
  with_homed_server(() => {
    expect ask("a", "line 20000,0,50000 10000\njog 0,5,-7 10000") == "ok 2\nok 3"
    wait(900ms)
    expect 9_800 <= position().x <= 10_000  // after a second at 10,000, less the time to speed up
    expect status(["state", "speed", "queued"]) == "moving 10000 2"
    wait(1s)
    expect status(["state", "position", "speed"]) == "idle 20000,5,49993 0"
  })
}

test "a counterclockwise arc from the left passes below its center" with scenarios {
  with_homed_server(() => {
    expect ask("a", "line 0,1000,50000 100000\narc ccw 2009,1000,50000 1000,1000 3000")
      == "ok 2\nerror bad-arc"
    expect ask("a", "arc ccw 2000,1000,50000 1000,1000 3000") == "ok 3"
    wait(430ms)
    expect position().y < 10
    wait(1s)
    expect status(["state", "position"]) == "idle 2000,1000,50000"
  })
}

test "an arc that's too large to work out is out of travel" with scenarios {
  with_homed_server(() => {
    expect ask("a", "arc cw 0,0,50000 10000000,-10000000 100") == "error out-of-travel"
  })
}

test "another caller can pause a move, resume it and stop it" with scenarios {
  with_homed_server(() => {
    expect ask("job", "line 300000,0,50000 100000") == "ok 2"
    wait(500ms)
    expect ask("operator", "pause") == "ok"
    expect status(["state"]) == "pausing"  // Braking takes 250 ms.
    wait(100ms)
    held = position()
    wait(1m)
    expect status(["state", "position", "speed", "queued"]) == "paused {held} 0 1"

    expect ask("operator", "resume") == "ok"
    wait(500ms)
    expect ask("operator", "stop") == "ok"
    expect status(["state"]) == "stopping"
    expect ask("job", "line 0,0,0 100") == "error stopped"
    expect status(["state", "speed", "queued"]) == "stopped 0 0"
    expect held.x < position().x < 300_000
  })
}

test "moves outlive their connection, and their outcomes can be asked for" with scenarios {
  with_homed_server(() => {
    expect ask("a", "jog 500,0,0 1000\noutcome 2") == "ok 2\nok pending 2"
    _ = write_bytes("a", "jog 500,0,0 10", 10ms)  // Half a line is never run.
    scenarios.close("a")
    wait(1s)
    expect ask("a", "outcome 2\noutcome 3\noutcome 0")
      == "ok done 2 500,0,50000\nerror no-such-move\nerror no-such-move"
    expect status(["ended"]) == "2"
  })
}

test "with `from`, the moves that were sent behind a refused one are refused too" with scenarios {
  with_homed_server(() => {
    expect ask("a", "line -5,0,0 100 from 0,0,50000\nline 5,5,0 100 from -5,0,0")
      == "error out-of-travel\nerror wrong-start"
    expect ask("a", "line 5,5,0 0") == "error bad-speed"
  })
}

test "callers that jog at once each get their own move" with scenarios {
  with_homed_server(() => {
    replies =
      simulate(only: [], () => tasks.map_index(3, i => ask("caller-{i}", "jog 10,1,0 9000")))
    expect replies.sorted() == ["ok 2", "ok 3", "ok 4"]
    wait(100ms)
    expect status(["position"]) == "30,3,50000"
  })
}

test "of callers that move from the same step at once, one is accepted" with scenarios {
  with_homed_server(() => {
    line = "jog 10,0,0 9000 from 0,0,50000"
    replies = simulate(only: [], () => tasks.map_index(3, i => ask("caller-{i}", line)))
    expect replies.sorted() == ["error wrong-start", "error wrong-start", "ok 2"]
  })
}

test "one caller's clamp stops another's move" with scenarios {
  with_homed_server(() => {
    expect ask("a", "clamp vise 200,90,50000 100,0,0") == "ok"
    expect ask("a", "clamp vise 7,7,7 8,8,8") == "error name-taken"
    expect ask("b", "clamps") == "ok vise=100,0,0:200,90,50000"
    expect ask("b", "jog 300,0,0 1000") == "error crosses-clamp vise"
    expect status(["state", "position"]) == "idle 0,0,50000"
    expect ask("b", "unclamp vise\nunclamp vise\nclamps") == "ok\nerror no-such-clamp\nok"
    expect ask("b", "jog 300,0,0 1000") == "ok 2"
  })
}

test "a clamp and a move that cross can't both be accepted" with scenarios {
  with_homed_server(() => {
    replies = simulate(
      only: [],
      () => tasks.all(
        () => ask("a", "clamp vise 100,0,0 200,90,50000"),
        () => ask("b", "jog 300,0,0 1"),
      ),
    )
    expect replies is ("ok", "error crosses-clamp vise") | ("error in-the-way", "ok 2")
  })
}
