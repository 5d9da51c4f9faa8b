// These tests run the real main on a simulated network and clock.
import server/scenarios { checkpoint, run_command, send_sigterm, wait, write_bytes }

fn with_server(options: [Str] = [], scenario: fn()) {
  scenarios.run(main, settings: options + ["--listen", "127.0.0.1:8090"], scenario)
}

// Sends a line on the named connection, and returns what arrives within a second. A reply takes
// 100 ms of the simulated time.
fn ask(connection: Str, line: Str) -> Text {
  write_bytes(connection, "{line}\n", 1s).bytes().utf8_lossy().trim_suffix("\n")
}

fn receive(connection: Str) -> Text { write_bytes(connection, "", 1s).bytes().utf8_lossy() }

// Homing is move 1, and leaves the stage at 0,0,50000.
fn with_homed_server(scenario: fn()) {
  with_server(["--start", "0,0,50000"], () => {
    expect ask("setup", "home") == "ok 1"
    scenario()
  })
}

// Returns the values of the named fields of one status reply, with spaces between them.
fn status(names: [Str]) -> Text {
  reply = ask("poller", "status")
  var values = List<Str>()
  for word in reply.words() {
    if word.cut('=') is (name, some(value)) and names.has(name) { values.push(value) }
  }

  values.join(" ")
}

fn position() -> Point {
  Point.read(status(["position"])) else panic("the stage isn't homed")
}

test "the position is unknown, and moves are refused, until homing ends" with scenarios {
  with_server(() => {
    expect ask("a", "status")
      .starts_with("ok state=unhomed position=unknown speed=0 queued=0 ended=0 time=")
    expect ask("a", "line 1,2,3 1000") == "error not-homed"
    expect ask("a", "home") == "ok 1"
    expect status(["state", "position", "queued"]) == "homing unknown 1"
    expect ask("a", "home") == "error busy"
    wait(5s)
    expect status(["state", "position", "queued"]) == "idle 0,0,50000 0"
  })
}

test "a status is up to date, and never gives a moving stage a speed of 0" with scenarios {
  with_server(["--start", "0,0,50000", "--acceleration", "10"], () => {
    expect ask("a", "home") == "ok 1"
    expect ask("a", "jog 100,0,0 5") == "ok 2"
    expect status(["state", "speed"]) == "moving 1"  // It has reached 0.8 steps a second.
    wait(1m)
    before = status(["time"]).to_int() else panic("it's a number")
    since = checkpoint()
    wait(1003ms)
    after = status(["time"])
    expect after == "{before + checkpoint().at - since.at}"
  })
}

test "the table starts in the middle of its travel" with scenarios {
  with_server(["--travel", "10,20,30"], () => {
    expect ask("a", "clamp pin 5,10,15 5,10,15") == "error in-the-way"
  })
}

test "polling doesn't change the motion" with scenarios {
  polls = each(0, 7)
  with_homed_server(() => {
    expect ask("a", "pause\nline 200000,0,50000 50000") == "ok\nok 2"
    started = ask("a", "resume\nstatus").cut_last('=').1?.to_int() else panic("it has a time")
    for _ in 0..polls { _ = status([]) }
    wait(1s)

    // It takes 125 ticks to reach 50 steps a tick, and loses 3,100 steps in doing so.
    [place, time] = status(["position", "time"]).words().list() else panic("it has both")
    ticks = (time.to_int() else panic("it's a number")) - started
    expect ticks >= 1000 and place == "{50 * ticks - 3100},0,50000"
  })
}

test "a caller can poll the stage as it travels" with scenarios {
  with_homed_server(() => {
    expect ask("a", "line 20000,0,50000 10000\njog 0,5,-7 10000") == "ok 2\nok 3"
    wait(900ms)
    expect 9_800 <= position().x <= 10_000  // after a second at 10,000, less the time to speed up
    expect status(["state", "speed", "queued"]) == "moving 10000 2"
    wait(1s)
    expect status(["state", "position", "speed"]) == "idle 20000,5,49993 0"
  })
}

test "a counterclockwise arc from the left passes below its center" with scenarios {
  with_homed_server(() => {
    expect ask("a", "line 0,1000,50000 100000\narc ccw 2009,1000,50000 1000,1000 3000")
      == "ok 2\nerror bad-arc"
    expect ask("a", "arc ccw 2000,1000,50000 1000,1000 3000") == "ok 3"
    wait(430ms)
    expect position().y < 10
    wait(1s)
    expect status(["state", "position"]) == "idle 2000,1000,50000"
  })
}

test "another caller can pause a move, resume it and stop it" with scenarios {
  with_homed_server(() => {
    expect ask("job", "line 300000,0,50000 100000") == "ok 2"
    wait(500ms)
    expect ask("operator", "pause") == "ok"
    expect status(["state"]) == "pausing"  // Braking takes 250 ms.
    wait(100ms)
    held = position()
    wait(1m)
    expect status(["state", "position", "speed", "queued"]) == "paused {held} 0 1"

    expect ask("operator", "resume") == "ok"
    wait(500ms)
    expect ask("operator", "stop") == "ok"
    expect status(["state"]) == "stopping"
    expect ask("job", "line 0,0,0 100") == "error stopped"
    expect status(["state", "speed", "queued"]) == "stopped 0 0"
    expect held.x < position().x < 300_000
  })
}

test "a watcher is told as each move ends, though nobody polls" with scenarios {
  with_homed_server(() => {
    expect ask("watcher", "watch\nwatch") == "ok\nok"
    expect ask("job", "jog 500,0,0 1000\njog 0,2000,0 1000\njog 0,0,-9000 1000")
      == "ok 2\nok 3\nok 4"
    expect receive("watcher") == "done 2 500,0,50000\n"
    expect receive("watcher") == ""
    expect receive("watcher") == "done 3 500,2000,50000\n"
    expect ask("job", "stop") == "ok"
    expect receive("watcher") == "canceled 4\n"
  })
}

test "each watcher gets every report of a burst, in order" with scenarios {
  with_homed_server(() => {
    for name in ["a", "b"] { expect ask(name, "watch") == "ok" }
    replies = ask("job", "pause\n{"jog 1,0,0 1\n".repeat(1001)}stop")
    expect replies.ends_with("ok 1001\nerror queue-full\nok")
    reports = List.filled_by(1000, i => "canceled {i + 2}\n").join("")
    for name in ["a", "b"] { expect receive(name) == reports }
  })
}

// It takes 100 ms for each 250 moves.
fn cancel_many_moves(count: Int) {
  for _ in 0..count / 250 {
    replies = ask("job", "resume\npause\n{"jog 1,0,0 1\n".repeat(250)}stop")
    expect not replies.contains("error")
  }
}

test "a watcher hears promptly of moves that were queued before it came" with scenarios {
  with_homed_server(() => {
    expect ask("job", "jog 500,0,0 1000") == "ok 2"
    expect ask("watcher", "watch") == "ok"

    // The move takes 502 ms, and the two replies have taken 200.
    expect write_bytes("watcher", "", 295ms).bytes() == ""
    expect write_bytes("watcher", "", 15ms).bytes() == "done 2 500,0,50000\n"
  })
}

test "a watcher that's behind loses nothing by asking to watch again" with scenarios {
  with_homed_server(() => {
    expect ask("watcher", "watch") == "ok"
    cancel_many_moves(10_000)
    reports = List.filled_by(10_000, i => "canceled {i + 2}\n").join("")
    expect write_bytes("watcher", "watch\n", 1s).bytes().replace("ok\n", "") == reports
  })
}

// The move ends just before one of these, and before the server has noticed that by itself.
test "a watcher loses nothing by asking to watch again as a move ends" with scenarios {
  delay = 1ms * each(400..410)
  with_homed_server(() => {
    expect ask("a", "watch\njog 500,0,0 1000") == "ok\nok 2"
    wait(delay)
    expect ask("a", "watch").lines().sorted() == ["done 2 500,0,50000", "ok"]
  })
}

test "a watcher that falls behind is told so, and the oldest outcomes are forgotten"
    with scenarios {
  set_time_limit(120s)
  with_homed_server(() => {
    expect ask("watcher", "watch") == "ok"
    cancel_many_moves(100_000)
    expect ask("a", "outcome 1\noutcome 2\noutcome 100001")
      == "error forgotten\nok canceled 2\nok canceled 100001"

    // The network holds a few thousand reports for the watcher, who hasn't read any.
    cancel_many_moves(10_000)
    news = write_bytes("watcher", "", 1s)
    lines = news.bytes().utf8_lossy().lines()
    reports = List.filled_by(lines.size - 1, i => "canceled {i + 2}\n").join("")
    expect news.bytes() == "{reports}error fell-behind\n" and news.is_closed()
  })
}

test "a silent watcher stays connected" with scenarios {
  with_homed_server(() => {
    expect ask("watcher", "watch") == "ok"
    wait(1h)
    expect ask("job", "jog 1,0,0 1000") == "ok 2"
    expect receive("watcher") == "done 2 1,0,50000\n"
  })
}

test "moves outlive their connection, and their outcomes can be asked for" with scenarios {
  with_homed_server(() => {
    expect ask("a", "jog 500,0,0 1000\noutcome 2") == "ok 2\nok pending 2"
    _ = write_bytes("a", "jog 500,0,0 10", 10ms)  // Half a line is never run.
    scenarios.close("a")
    wait(1s)
    expect ask("a", "outcome 2\noutcome 3\noutcome 0")
      == "ok done 2 500,0,50000\nerror no-such-move\nerror no-such-move"
    expect status(["ended"]) == "2"
  })
}

test "with `from`, the moves that were sent behind a refused one are refused too" with scenarios {
  with_homed_server(() => {
    expect ask("a", "line -5,0,0 100 from 0,0,50000\nline 5,5,0 100 from -5,0,0")
      == "error out-of-travel\nerror wrong-start"
    expect ask("a", "line 5,5,0 0") == "error bad-speed"
  })
}

test "callers that jog at once each get their own move" with scenarios {
  with_homed_server(() => {
    replies =
      simulate(only: [], () => tasks.map_index(3, i => ask("caller-{i}", "jog 10,1,0 9000")))
    expect replies.sorted() == ["ok 2", "ok 3", "ok 4"]
    wait(100ms)
    expect status(["position"]) == "30,3,50000"
  })
}

test "of callers that move from the same step at once, one is accepted" with scenarios {
  with_homed_server(() => {
    line = "jog 10,0,0 9000 from 0,0,50000"
    replies = simulate(only: [], () => tasks.map_index(3, i => ask("caller-{i}", line)))
    expect replies.sorted() == ["error wrong-start", "error wrong-start", "ok 2"]
  })
}

test "one caller's clamp stops another's move" with scenarios {
  with_homed_server(() => {
    expect ask("a", "clamp vise 200,90,50000 100,0,0") == "ok"
    expect ask("a", "clamp vise 7,7,7 8,8,8") == "error name-taken"
    expect ask("b", "clamps") == "ok vise=100,0,0:200,90,50000"
    expect ask("b", "jog 300,0,0 1000") == "error crosses-clamp vise"
    expect status(["state", "position"]) == "idle 0,0,50000"
    expect ask("b", "unclamp vise\nunclamp vise\nclamps") == "ok\nerror no-such-clamp\nok"
    expect ask("b", "jog 300,0,0 1000") == "ok 2"
  })
}

test "a clamp and a move that cross can't both be accepted" with scenarios {
  with_homed_server(() => {
    replies = simulate(
      only: [],
      () => tasks.all(
        () => ask("a", "clamp vise 100,0,0 200,90,50000"),
        () => ask("b", "jog 300,0,0 1"),
      ),
    )
    expect replies is ("ok", "error crosses-clamp vise") | ("error in-the-way", "ok 2")
  })
}

test "the limits come from the options" with scenarios {
  with_server(["--travel", "10,20,30", "--max-speed", "40"], () => {
    expect ask("a", "limits")
      == "ok travel=10,20,30 max-speed=40 acceleration=500000 corner-jump=5000"
  })
}

test "a bad option stops the server from starting" with scenarios {
  option = each(
    "--travel 1,2",
    "--travel 1,2,-3",
    "--max-speed 0",
    "--acceleration 0",
    "--corner-jump 999",
    "--start 0,0,50001",
  )
  scenarios.run(main, autostart: false, () => {
    expect run_command("--listen 127.0.0.1:8090 {option}").exit_code == 2
  })
}

test "a command that's written wrongly gets its usage, and blank lines are ignored" with scenarios {
  with_server(() => {
    expect ask("a", "\r\nlimits please\r") == "error usage limits"
    expect ask("a", "limits").starts_with("ok ")
  })
}

test "a line that's no command, or too long, closes the connection" with scenarios {
  with_server(() => {
    unknown = write_bytes("a", "EHLO there\nlimits\n", 1s)
    expect unknown.bytes() == "error unknown-command\n" and unknown.is_closed()

    long = write_bytes("b", "limits{" ".repeat(2000)}\n", 1s)
    expect long.bytes() == "error line-too-long\n" and long.is_closed()
  })
}

test "a line can have 1,024 bytes, and no more" with scenarios {
  with_server(() => {
    expect ask("a", "clamps".pad_end(1024)) == "ok"
    long = write_bytes("a", "{"clamps".pad_end(1025)}\n", 1s)
    expect long.bytes() == "error line-too-long\n" and long.is_closed()
  })
}

test "an arc that's too large to work out is out of travel" with scenarios {
  with_homed_server(() => {
    expect ask("a", "arc cw 0,0,50000 10000000,-10000000 100") == "error out-of-travel"
  })
}

test "a spare connection can still stop the stage, an hour into a cut" with scenarios {
  with_watched_server_at("20000,100000,45000", () => {
    expect receive("e") == "" and ask("c", "clamps") == "ok"  // That only opens e.
    expect ask("a", "jog 200000,0,0 10") == "ok 3"
    wait(1h)
    expect ask("c", "pause") == "ok" and ask("e", "stop") == "ok"
    expect receive("watcher") == "canceled 3\n"
    expect ask("a", "resume\nline 20000,100000,45000 100000") == "ok\nok 4"
  })
}

test "silence between lines never closes a connection" with scenarios {
  last_sent = each("", "\n", "status\n", "jog 1,0,0 1\n", "limits please\n", "watch\n")
  silence = each(61s, 11m, 24h * 400)
  with_server(() => {
    _ = write_bytes("spare", last_sent, 1s)
    wait(silence)
    expect ask("other", "stop\nresume") == "ok\nok"
    wait(silence)
    expect ask("spare", "stop") == "ok"
  })
}

test "a line that came in pieces leaves no time limit behind it" with scenarios {
  with_server(() => {
    expect write_bytes("spare", "cla", 10s).bytes() == "" and ask("spare", "mps") == "ok"
    wait(1h)
    expect ask("spare", "stop") == "ok"
  })
}

test "a minute of silence partway through a line closes it, whatever others do" with scenarios {
  sent = each("sta", "clamps\nsta", "watch\nsta")
  with_server(() => {
    _ = write_bytes("a", sent, 100ms)
    wait(30s)
    expect ask("other", "stop\nresume") == "ok\nok"
    expect not write_bytes("a", "", 29s).is_closed()
    expect write_bytes("a", "", 2s).is_closed()
  })
}

test "a shutdown doesn't wait for an idle caller" with scenarios {
  with_server(() => {
    expect ask("a", "limits").starts_with("ok ")
    since = checkpoint()
    send_sigterm()
    expect since.exit_codes() == [0]
    expect checkpoint().at - since.at < 1000
  })
}

// Each pair is a line and its reply.
fn converse(connection: Str, exchanges: [(Str, Str)]) {
  for (line, reply) in exchanges { expect ask(connection, line) == reply }
}

// All but the last move of a tag's outline, which is `add tag jog 0,0,1000 20000`.
fn begin_tag() {
  converse("a", [
    ("job tag 5", "ok"),
    ("add tag jog 0,0,-1000 20000", "ok 1"),
    ("add tag line 20000,0,-1000 50000", "ok 2"),
    ("add tag arc ccw 20000,10000,-1000 20000,5000 50000", "ok 3"),
    ("add tag line 0,10000,-1000 50000 from 20000,10000,-1000", "ok 4"),
  ])
}

test "a job is stored before homing, and all callers share it" with scenarios {
  with_server(() => {
    begin_tag()
    converse("b", [
      ("job tag 5", "error name-taken"),
      ("jobs", "ok tag=4/5"),
      ("add tag jog 0,0,1000 20000", "ok 5"),
      ("add tag jog 0,0,1000 20000", "error job-full"),
      ("forget tag", "ok"),
      ("forget tag", "error no-such-job"),
      ("add tag jog 0,0,1000 20000", "error no-such-job"),
      ("jobs", "ok"),
    ])
    expect ask("a", List.filled_by(17, n => "job j{n} 50000").join("\n"))
      == "{"ok\n".repeat(16)}error too-many-jobs"
  })
}

test "a refused move leaves a hole in its job" with scenarios {
  with_server(() => {
    converse("a", [
      ("job bad 0", "error usage job NAME COUNT"),
      ("job bad 50001", "error usage job NAME COUNT"),
      ("job bad 2", "ok"),
      ("add bad jog 1,0,0 0", "error bad-speed"),
      ("add bad jog 1,0,0 1000 from 5,0,0", "error wrong-start"),
      ("add bad arc cw 100,0,0 10,0 1000", "error bad-arc"),
      ("add bad home", "error usage add NAME MOVE"),
      ("add bad jog 1,0,0 1000", "ok 1"),
      ("run bad", "error incomplete"),
      ("jobs", "ok bad=1/2"),
      ("forget bad", "ok"),
      ("run bad", "error no-such-job"),
    ])
  })
}

test "a clamp and a job may share a name" with scenarios {
  with_homed_server(() => {
    converse("a", [
      ("clamp tag -500,-500,-500 100,100,100", "ok"),  // It reaches outside the travel.
      ("job tag 4", "ok"),
      ("clamps", "ok tag=-500,-500,-500:100,100,100"),
      ("unclamp tag", "ok"),
      ("jobs", "ok tag=0/4"),
    ])
  })
}

test "with `from`, a job that was cut off can be sent again" with scenarios {
  plunge = "add tag jog 0,0,-1000 20000 from 0,0,0"
  across = "add tag jog 5000,0,0 50000 from 0,0,-1000"
  with_server(() => {
    converse("a", [("job tag 4", "ok"), (plunge, "ok 1"), (across, "ok 2")])
    converse("a", [
      ("job tag 4", "error name-taken"),
      (plunge, "error wrong-start"),
      (across, "error wrong-start"),
      ("add tag jog 0,5000,0 50000 from 5000,0,-1000", "ok 3"),
      ("add tag jog 0,0,1000 20000 from 5000,5000,-1000", "ok 4"),
      ("check tag 20000,100000,45000", "ok 25000,105000,45000"),
    ])
  })
}

test "callers that add to a job at once each get their own number" with scenarios {
  with_server(() => {
    expect ask("a", "job j 2") == "ok"
    replies =
      simulate(only: [], () => tasks.map_index(3, i => ask("caller-{i}", "add j jog 1,0,0 9")))
    expect replies.sorted() == ["error job-full", "ok 1", "ok 2"]
  })
}

test "a job is checked against the travel and the clamps, in any state" with scenarios {
  with_server(() => {
    begin_tag()
    converse("a", [
      ("check label 0,0,0", "error no-such-job"),
      ("check tag 10000,10000,5000", "error incomplete"),
      ("add tag jog 0,0,1000 20000", "ok 5"),
      ("check tag 10000,10000,5000", "ok 10000,20000,5000"),
      ("clamp vise 34000,14000,0 40000,16000,20000", "ok"),
      ("stop", "ok"),
      ("check tag 10000,10000,5000", "error crosses-clamp vise move 3"),
      ("check tag 10000,10000,999", "error out-of-travel move 1"),
      ("check tag 276000,10000,5000", "error out-of-travel move 3"),
      ("check tag 8000,10000,5000", "ok 8000,20000,5000"),
      ("check tag 8000,10000,50001", "error out-of-travel move 1"),
      ("check tag 35000,15000,20000", "error crosses-clamp vise move 1"),
      ("check tag 0,0,-10000000", "error out-of-travel move 1"),
      ("check tag", "error usage check NAME X,Y,Z"),
    ])
    expect status(["state", "queued", "ended"]) == "stopped 0 0"
  })
}

test "a job runs wherever the queue ends, as often as it's asked to" with scenarios {
  with_server(() => {
    begin_tag()
    converse("a", [
      ("add tag jog 0,0,1000 20000", "ok 5"),
      ("run tag", "error not-homed"),
      ("clamp vise 34000,14000,0 40000,16000,20000", "ok"),
      ("home", "ok 1"),
    ])
    wait(5s)
    expect ask("watcher", "watch") == "ok"
    converse("a", [
      ("line 10000,10000,5000 100000", "ok 2"),
      ("run tag", "error crosses-clamp vise move 3"),
      ("jog -2000,0,0 50000", "ok 3"),
      ("run tag from 10000,10000,5000", "error wrong-start"),
      ("run tag from 8000,10000,5000", "ok 4 8"),
      ("run tag", "ok 9 13"),
      ("run tag from", "error usage run NAME [from X,Y,Z]"),
      ("forget tag", "ok"),
    ])
    wait(10s)
    expect receive("watcher").lines() == [
      "done 2 10000,10000,5000",
      "done 3 8000,10000,5000",
      "done 4 8000,10000,4000",
      "done 5 28000,10000,4000",
      "done 6 28000,20000,4000",
      "done 7 8000,20000,4000",
      "done 8 8000,20000,5000",
      "done 9 8000,20000,4000",
      "done 10 28000,20000,4000",
      "done 11 28000,30000,4000",
      "done 12 8000,30000,4000",
      "done 13 8000,30000,5000",
    ]
  })
}

test "a long job's moves are ordinary moves" with scenarios {
  with_homed_server(() => {
    expect ask("a", "job long 2000\n{"add long jog 5,0,0 100000\n".repeat(2000)}")
      .ends_with("ok 2000")
    converse("a", [
      ("pause", "ok"),
      ("run long", "ok 2 2001"),
      ("outcome 2001", "ok pending 2001"),
      ("clamp late 9000,0,0 9010,0,50000", "error in-the-way"),
      ("jog 0,0,-1 1000", "error queue-full"),
    ])
    expect status(["state", "queued"]) == "paused 2000"
    expect ask("a", "forget long\nresume") == "ok\nok"
    wait(300ms)
    expect ask("a", "outcome 2001") == "ok done 2001 10000,0,50000"
  })
}

test "callers that run and jog at once don't get among each other's moves" with scenarios {
  with_homed_server(() => {
    expect ask("a", "job j 2\nadd j line 10,0,0 9000\nadd j line 10,10,0 9000") == "ok\nok 1\nok 2"
    lines = ["run j", "run j", "jog 0,0,-1 9000"]
    replies = simulate(only: [], () => tasks.map_index(3, i => ask("caller-{i}", lines[i])))
    expect replies.sorted().join(", ") is "ok 2, ok 3 4, ok 5 6" | "ok 2 3, ok 4, ok 5 6"
      | "ok 2 3, ok 4 5, ok 6"
    wait(100ms)
    expect status(["position"]) == "20,20,49999"
  })
}

test "a clamp and a job that cross can't both be accepted" with scenarios {
  with_homed_server(() => {
    expect ask("a", "job j 2\nadd j jog 0,50,0 1\nadd j jog 300,0,0 1") == "ok\nok 1\nok 2"
    replies = simulate(
      only: [],
      () => tasks.all(() => ask("a", "run j"), () => ask("b", "clamp vise 100,0,0 200,90,50000")),
    )
    expect replies is ("error crosses-clamp vise move 2", "ok") | ("ok 2 3", "error in-the-way")
  })
}

test "a stop that races a run refuses all of it, or cancels all of it" with scenarios {
  with_homed_server(() => {
    expect ask("a", "job j 2\nadd j jog 0,50,0 1\nadd j jog 300,0,0 1") == "ok\nok 1\nok 2"
    (reply, _) =
      simulate(only: [], () => tasks.all(() => ask("a", "run j"), () => ask("b", "stop")))
    expect (reply, status(["state", "ended"])) is ("error stopped", "stopped 1")
      | ("ok 2 3", "stopped 3")
  })
}

// The tests below are about taking moves back.

// The stage is idle on that step, and "watcher" is watching. The next move is 3.
fn with_watched_server_at(step: Str, scenario: fn()) {
  with_homed_server(() => {
    expect ask("a", "line {step} 100000") == "ok 2"
    wait(5s)
    expect ask("watcher", "watch") == "ok"
    scenario()
  })
}

fn reports_within(time: Duration) -> List<Text> {
  wait(time)
  receive("watcher").lines().map(line => "{line}")
}

test "a home that's taken back is reported during the pause" with scenarios {
  with_server(() => {
    converse("a", [
      ("watch", "ok"),
      ("cancel 1", "error no-such-move"),
      ("cancel", "error usage cancel ID"),
      ("cancel x", "error usage cancel ID"),
      ("pause", "ok"),
      ("home", "ok 1"),
    ])
    expect ask("watcher", "watch") == "ok"
    expect ask("a", "cancel 1") == "ok 1\ncanceled 1"
    expect receive("watcher") == "canceled 1\n"
    expect status(["state", "queued", "ended"]) == "paused 0 1"
    expect ask("a", "resume") == "ok"
    expect status(["state"]) == "unhomed"
    expect ask("a", "home") == "ok 2"
    expect reports_within(5s) == ["done 2 0,0,50000"]
  })
}

test "new moves go on from where the first one that was taken back would start" with scenarios {
  with_watched_server_at("0,0,50000", () => {
    converse("a", [
      ("pause", "ok"),
      ("line 10000,0,50000 50000", "ok 3"),
      ("line 10000,10000,50000 50000", "ok 4"),
      ("line 0,10000,50000 50000", "ok 5"),
      ("cancel 4", "ok 2"),
      ("outcome 4", "ok pending 4"),
    ])
    expect status(["state", "queued", "ended"]) == "paused 3 2"
    converse("a", [
      ("cancel 5", "error too-late"),
      ("jog 0,0,-1000 20000 from 0,10000,50000", "error wrong-start"),
      ("jog 0,0,-1000 20000 from 10000,0,50000", "ok 6"),
      ("resume", "ok"),
    ])
    expect reports_within(2s)
      == ["done 3 10000,0,50000", "canceled 4", "canceled 5", "done 6 10000,0,49000"]
    converse("a", [
      ("cancel 6", "error too-late"),
      ("stop", "ok"),
      ("cancel 6", "error stopped"),
      ("cancel 7", "error no-such-move"),
    ])
  })
}

test "another caller can take back a move without slowing the one that's under way" with scenarios {
  with_watched_server_at("10000,0,49000", () => {
    expect ask("a", "line 40000,0,49000 10000\njog 0,20000,0 50000") == "ok 3\nok 4"
    wait(500ms)
    converse("b", [("cancel 3", "error too-late"), ("cancel 4", "ok 1")])
    wait(500ms)
    expect status(["state", "speed"]) == "moving 10000"
    expect reports_within(3s) == ["done 3 40000,0,49000", "canceled 4"]
    expect status(["state", "position"]) == "idle 40000,0,49000"
  })
}

test "a path that was taken back isn't in a clamp's way" with scenarios {
  with_watched_server_at("40000,0,49000", () => {
    converse("a", [
      ("pause", "ok"),
      ("jog 0,10000,0 50000", "ok 3"),
      ("jog 20000,0,0 50000", "ok 4"),
      ("clamp toe 50000,9000,0 51000,11000,50000", "error in-the-way"),
      ("cancel 4", "ok 1"),
      ("clamp toe 50000,9000,0 51000,11000,50000", "ok"),
      ("jog 20000,0,0 50000", "error crosses-clamp toe"),
      ("unclamp toe", "ok"),
      ("resume", "ok"),
    ])
    expect reports_within(2s) == ["done 3 40000,10000,49000", "canceled 4"]
  })
}

test "copies of a job can be taken back, whole or in part" with scenarios {
  with_watched_server_at("40000,10000,49000", () => {
    converse("a", [
      ("job peck 3", "ok"),
      ("add peck jog 0,0,-1000 20000", "ok 1"),
      ("add peck jog 0,0,1000 20000", "ok 2"),
      ("add peck jog 5000,0,0 50000", "ok 3"),
      ("pause", "ok"),
      ("run peck", "ok 3 5"),
      ("run peck", "ok 6 8"),
      ("run peck", "ok 9 11"),
      ("cancel 9", "ok 3"),
      ("run peck from 50000,10000,49000", "ok 12 14"),
      ("cancel 8", "ok 4"),
      ("resume", "ok"),
    ])
    done: List<Text> = [
      "done 3 40000,10000,48000",
      "done 4 40000,10000,49000",
      "done 5 45000,10000,49000",
      "done 6 45000,10000,48000",
      "done 7 45000,10000,49000",
    ]
    expect reports_within(2s) == done + List.filled_by(7, i => "canceled {8 + i}")
    expect ask("a", "jobs") == "ok peck=3/3"
  })
}

test "callers that cancel at once take back each move once" with scenarios {
  with_watched_server_at("0,0,50000", () => {
    expect ask("a", "pause\n{"jog 10,0,0 9000\n".repeat(4)}").ends_with("ok 6")
    lines = ["cancel 4", "cancel 4", "cancel 6"]
    replies = simulate(only: [], () => tasks.map_index(3, i => ask("caller-{i}", lines[i])))
    expect replies.sorted().join(", ") is "error too-late, error too-late, ok 3"
      | "error too-late, ok 1, ok 2"
    expect ask("a", "resume") == "ok"
    expect reports_within(1s) == ["done 3 10,0,50000", "canceled 4", "canceled 5", "canceled 6"]
  })
}

test "a cancel that races a run takes back all of it, or lets it start from the new end"
    with scenarios {
  with_homed_server(() => {
    expect ask("a", "job j 2\nadd j jog 0,5,0 900\nadd j jog 0,5,0 900") == "ok\nok 1\nok 2"
    expect ask("a", "pause\njog 10,0,0 900\njog 10,0,0 900") == "ok\nok 2\nok 3"
    (run, cancel) =
      simulate(only: [], () => tasks.all(() => ask("a", "run j"), () => ask("b", "cancel 3")))
    expect run == "ok 4 5" and ask("a", "resume") == "ok"
    expect (cancel, status(["position", "ended"])) is ("ok 3", "10,0,50000 5")
      | ("ok 1", "10,10,50000 5")
  })
}

// The tests below are about commands that are held up.

// A check takes no time here, so the test holds commands up by taking a turn itself. test/stops.py
// has real checks. The job is `peck`, the stage is idle at 20000,100000,45000, and the next move
// is 3.
fn with_shared_turns(scenario: fn()) {
  scenarios.run(exit_code_of_serve, settings: ["--listen", "127.0.0.1:8090"], () => {
    expect ask(
      "setup",
      "job peck 2\nadd peck jog 0,0,-1000 20000\nadd peck jog 0,0,1000 20000\nhome",
    ) == "ok\nok 1\nok 2\nok 1"
    wait(5s)
    expect ask("setup", "line 20000,100000,45000 100000") == "ok 2"
    wait(2s)
    expect ask("watcher", "watch") == "ok"
    scenario()
  })
}

fn exit_code_of_serve() -> u8 {
  serve() catch _ { return 1 }
  0
}

fn during_a_check(steps: fn()) { semaphore.with_permit(Turns, steps) }

test "a command that waits its turn is held up until the check ends"
    with scenarios, Turns = Semaphore(1) {
  with_shared_turns(() => {
    during_a_check(() => {
      expect ask("a", "clamps\nrun peck\nclamps") == "ok"
      expect ask("b", "pause\nresume") == "ok\nok"
    })

    expect receive("a") == "ok 3 4\nok\n"
    expect reports_within(1s) == ["done 3 20000,100000,44000", "done 4 20000,100000,45000"]
  })
}

test "a move that's waiting doesn't get past a stop, though the stage has been resumed"
    with scenarios, Turns = Semaphore(1) {
  with_shared_turns(() => {
    expect ask("a", "jog 10000,0,0 1000") == "ok 3"
    during_a_check(() => {
      expect ask("c", "run peck\njog 0,0,-1000 20000") == ""
      expect ask("b", "stop") == "ok"
      expect ask("d", "home") == ""
      expect ask("b", "resume") == "ok"
    })

    expect receive("c") == "error stopped\nerror stopped\n" and receive("d") == "error stopped\n"
    expect reports_within(1s) == ["canceled 3"]
    expect ask("c", "line 20000,100000,45000 100000") == "ok 4"
  })
}

test "a resume that's waiting doesn't undo a stop" with scenarios, Turns = Semaphore(1) {
  with_shared_turns(() => {
    during_a_check(() => {
      expect ask("a", "pause\nrun peck\nresume\njog 0,0,-1000 20000") == "ok"
      expect ask("b", "stop") == "ok"
    })

    expect receive("a") == "error stopped\n".repeat(3)
    expect status(["state", "position"]) == "stopped 20000,100000,45000"
    expect ask("a", "resume") == "ok" and status(["state"]) == "idle"
  })
}

table Request | text: Str {
  line        | "line 20000,100000,44000 1000"
  jog         | "jog 0,10,0 1000"
  arc         | "arc cw 20000,100000,45000 21000,100000 1000"
  home        | "home"
  run         | "run peck"
  too_fast    | "jog 0,10,0 100001"
  pause       | "pause"
  resume      | "resume"
  stop        | "stop"
}

type Batch = List<Request> where it.size <= 5
type OperatorStep = stop | resume | pause
type OperatorSteps = List<OperatorStep> where it.size <= 3

fn lines_of(batch: [Request]) -> Text { batch.map(request => "{request.text}\n").join("") }

fn send_unanswered(connection: Str, lines: Str) {
  expect write_bytes(connection, lines, 100ms).bytes() == ""
}

// Returns whether the stage is stopped afterward. It has to be at rest.
fn operate(steps: [OperatorStep], was_stopped: Bool) -> Bool {
  for step in steps { expect ask("operator", step.name) == "ok" }
  last = steps.last_where(step => step is not :pause) else return was_stopped
  last is :stop
}

test "after a stop, nothing that the server already had from another caller moves the stage" (
  before: OperatorSteps,
  sent: [(Batch, OperatorSteps); 4],
  after: OperatorSteps,
) with scenarios, Turns = Semaphore(1) {
  with_shared_turns(() => {
    callers = ["a", "b", "c"]
    _ = operate(before, false)
    during_a_check(() => {
      for caller in callers { send_unanswered(caller, "unclamp vise\n") }
      for i, (batch, steps) in sent {
        send_unanswered(callers[i % 3], lines_of(batch))
        _ = operate(steps, false)
      }

      expect ask("operator", "stop") == "ok"
      _ = operate(after, true)
    })

    for caller in callers { _ = receive(caller) }
    expect status(["position", "queued", "ended"]) == "20000,100000,45000 0 2"
    if not after.has(:resume) { expect status(["state"]) == "stopped" }
  })
}

// Works out the replies to held-up commands from the rules in README.md. No time passes among them.
type Model { is_stopped: Bool, has_moves: Bool = false }

// `since` is what the operator has done since the request arrived.
fn Model.reply(edit self, request: Request, came_in_a_stop: Bool, since: [OperatorStep]) -> Str {
  match request {
    :pause => {}
    :stop => @is_stopped = true
    :resume => {
      if @is_stopped and @has_moves { return "error busy" }
      if since.has(:stop) { return "error stopped" }
      @is_stopped = false
    }
    :line | :jog | :arc | :home | :run | :too_fast => {
      if @is_stopped { return "error stopped" }
      if request is :too_fast { return "error bad-speed" }
      if since.has(:stop) or (came_in_a_stop and since.has(:resume)) { return "error stopped" }
      @has_moves = true
    }
  }

  "ok"
}

// An arc or a home would have other causes for refusal, after some of the other moves.
type PlainBatch = Batch where not it.has(:arc) and not it.has(:home)

test "a held-up command is refused just when a stop has got in its way" (
  batches: [PlainBatch; 2],
  steps: [OperatorSteps; 3],
) with scenarios, Turns = Semaphore(1) {
  with_shared_turns(() => {
    var is_stopped = [operate(steps[0], false), false, false]
    during_a_check(
      () => for i, batch in batches {
        send_unanswered("a", "unclamp vise\n{lines_of(batch)}")
        is_stopped[i + 1] = operate(steps[i + 1], is_stopped[i])
      }
    )

    var model = Model { is_stopped: is_stopped[2] }, expected = List<Text>()
    for i, batch in batches {
      since = steps[i + 1..].flat_map(later => later)
      expected.push("error no-such-clamp")
      for request in batch { expected.push(model.reply(request, is_stopped[i], since)) }
    }

    replies = receive("a")
    expect replies.lines().map(reply => if reply.starts_with("ok") { "ok" } else { "{reply}" })
      == expected
  })
}

// The server finds all of these waiting, and can't tell which came first.
test "what reaches a busy server ahead of a stop doesn't get past it" with scenarios {
  with_homed_server(() => {
    expect ask("a", "clamps") == "ok" and ask("operator", "clamps") == "ok"
    simulate(only: [], () => {
      scenarios.main_host().pause(10s)
      send_unanswered("operator", "clamps\n")
      send_unanswered("a", "resume\njog 0,0,-1000 1\n")
      wait(2s)
      send_unanswered("operator", "stop\n")
      wait(20s)
    })

    expect status(["state", "queued"]) == "stopped 0"
  })
}

test "a move that waits behind replies which its caller hasn't read doesn't get past a stop"
    with scenarios {
  with_homed_server(() => {
    scenarios.main_host().pause(1s)  // This lets the test send without reading.
    send_unanswered("a", "{"limits\n".repeat(4000)}jog 0,0,-1000 1\n")
    wait(2s)
    expect ask("operator", "stop\nresume") == "ok\nok"
    expect receive("a").lines()[4000..] == ["error stopped"]
    expect ask("a", "jog 0,0,-1000 1") == "ok 2"
  })
}

test "lines that lie unread on both sides of a stop are all refused"
    with scenarios, Turns = Semaphore(1) {
  with_shared_turns(() => {
    during_a_check(() => {
      for _ in 0..2 { send_unanswered("a", "jog 0,10,0 1000\n") }
      expect ask("operator", "stop\nresume") == "ok\nok"
      send_unanswered("a", "jog 0,10,0 1000\n")
    })

    expect receive("a") == "error stopped\n".repeat(3)
    expect ask("a", "jog 0,10,0 1000") == "ok 3"
  })
}

test "a line that's finished after a stop and a resume comes after them" with scenarios {
  with_homed_server(() => {
    send_unanswered("a", "jog 0,10")
    expect ask("operator", "stop\nresume") == "ok\nok"
    expect ask("a", ",0 1000") == "ok 2"
  })
}

type Activity = idle | cutting | paused
type DelayInDrain = Int where 1 <= it <= 3000  // in milliseconds

// The server waits for each caller that has sent part of a line.
test "from a shutdown's signal on, the stage doesn't move, and no move is accepted" (
  activity: Activity,
  waiting: Batch,
  late: Batch,
  delay: DelayInDrain,
) with scenarios, Turns = Semaphore(1) {
  with_shared_turns(() => {
    for caller in ["watcher", "late", "prober"] { send_unanswered(caller, "clam") }
    if activity is :paused { expect ask("a", "pause") == "ok" }
    since = checkpoint()
    if activity is not :idle {
      expect ask("a", "jog 600,0,0 1000\njog 9000,0,0 1000") == "ok 3\nok 4"
    }

    // A cutting stage goes a step a millisecond, until the signal 100 ms from now.
    limit = 20_000 + checkpoint().at - since.at + 100
    _ = tasks.all(
      () => {
        during_a_check(() => {
          send_unanswered("waiting", "unclamp vise\n{lines_of(waiting)}")
          wait(1ms * delay)
        })

        replies = tasks.map(
          [("waiting", ""), ("late", "ps\n{lines_of(late)}")],
          ((caller, rest)) => write_bytes(caller, rest, 100ms).bytes().utf8_lossy(),
        )
        expect not replies.any(reply => reply.contains("ok "))

        place =
          ask("prober", "ps\nstatus").words().first_where(word => word.starts_with("position="))
        x = Point.read((place else "").trim_prefix("position="))?.x else panic("it has a position")
        expect if activity is :cutting { limit - 10 <= x <= limit } else { x == 20_000 }
      },
      () => {
        wait(100ms)
        send_sigterm()
      },
    )

    expect receive("watcher").lines().all(report => not report.starts_with("done"))
    expect since.exit_codes() == [0]
  })
}
