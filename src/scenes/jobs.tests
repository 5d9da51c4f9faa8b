// Storing, checking and running jobs.
import tasks
import server/scenarios { wait }
import ../main { with_homed_server, with_server }
import ./callers { ask, converse, receive, status }

// All but the last move of a tag's outline, which is `add tag jog 0,0,1000 20000`.
fn begin_tag() {
  converse("a", [
    ("job tag 5", "ok"),
    ("add tag jog 0,0,-1000 20000", "ok 1"),
    ("add tag line 20000,0,-1000 50000", "ok 2"),
    ("add tag arc ccw 20000,10000,-1000 20000,5000 50000", "ok 3"),
    ("add tag line 0,10000,-1000 50000 from 20000,10000,-1000", "ok 4"),
  ])
}

test "a job is stored before homing, and all callers share it" with scenarios {
  with_server(() => {
    begin_tag()
    converse("b", [
      ("job tag 5", "error name-taken"),
      ("jobs", "ok tag=4/5"),
      ("add tag jog 0,0,1000 20000", "ok 5"),
      ("add tag jog 0,0,1000 20000", "error job-full"),
      ("forget tag", "ok"),
      ("forget tag", "error no-such-job"),
      ("add tag jog 0,0,1000 20000", "error no-such-job"),
      ("jobs", "ok"),
    ])
    expect ask("a", List.filled_by(17, n => "job j{n} 50000").join("\n"))
      == "{"ok\n".repeat(16)}error too-many-jobs"
  })
}

test "a refused move leaves a hole in its job" with scenarios {
  with_server(() => {
    converse("a", [
      ("job bad 0", "error usage job NAME COUNT"),
      ("job bad 50001", "error usage job NAME COUNT"),
      ("job bad 2", "ok"),
      ("add bad jog 1,0,0 0", "error bad-speed"),
      ("add bad jog 1,0,0 1000 from 5,0,0", "error wrong-start"),
      ("add bad arc cw 100,0,0 10,0 1000", "error bad-arc"),
      ("add bad home", "error usage add NAME MOVE"),
      ("add bad jog 1,0,0 1000", "ok 1"),
      ("run bad", "error incomplete"),
      ("jobs", "ok bad=1/2"),
      ("forget bad", "ok"),
      ("run bad", "error no-such-job"),
    ])
  })
}

test "a clamp and a job may share a name" with scenarios {
  with_homed_server(() => {
    converse("a", [
      ("clamp tag -500,-500,-500 100,100,100", "ok"),  // It reaches outside the travel.
      ("job tag 4", "ok"),
      ("clamps", "ok tag=-500,-500,-500:100,100,100"),
      ("unclamp tag", "ok"),
      ("jobs", "ok tag=0/4"),
    ])
  })
}

test "with `from`, a job that was cut off can be sent again" with scenarios {
  plunge = "add tag jog 0,0,-1000 20000 from 0,0,0"
  across = "add tag jog 5000,0,0 50000 from 0,0,-1000"
  with_server(() => {
    converse("a", [("job tag 4", "ok"), (plunge, "ok 1"), (across, "ok 2")])
    converse("a", [
      ("job tag 4", "error name-taken"),
      (plunge, "error wrong-start"),
      (across, "error wrong-start"),
      ("add tag jog 0,5000,0 50000 from 5000,0,-1000", "ok 3"),
      ("add tag jog 0,0,1000 20000 from 5000,5000,-1000", "ok 4"),
      ("check tag 20000,100000,45000", "ok 25000,105000,45000"),
    ])
  })
}

test "callers that add to a job at once each get their own number" with scenarios {
  with_server(() => {
    expect ask("a", "job j 2") == "ok"
    replies =
      simulate(only: [], () => tasks.map_index(3, i => ask("caller-{i}", "add j jog 1,0,0 9")))
    expect replies.sorted() == ["error job-full", "ok 1", "ok 2"]
  })
}

test "a job is checked against the travel and the clamps, in any state" with scenarios {
  with_server(() => {
    begin_tag()
    converse("a", [
      ("check label 0,0,0", "error no-such-job"),
      ("check tag 10000,10000,5000", "error incomplete"),
      ("add tag jog 0,0,1000 20000", "ok 5"),
      ("check tag 10000,10000,5000", "ok 10000,20000,5000"),
      ("clamp vise 34000,14000,0 40000,16000,20000", "ok"),
      ("stop", "ok"),
      ("check tag 10000,10000,5000", "error crosses-clamp vise move 3"),
      ("check tag 10000,10000,999", "error out-of-travel move 1"),
      ("check tag 276000,10000,5000", "error out-of-travel move 3"),
      ("check tag 8000,10000,5000", "ok 8000,20000,5000"),
      ("check tag 8000,10000,50001", "error out-of-travel move 1"),
      ("check tag 35000,15000,20000", "error crosses-clamp vise move 1"),
      ("check tag 0,0,-10000000", "error out-of-travel move 1"),
      ("check tag", "error usage check NAME X,Y,Z"),
    ])
    expect status(["state", "queued", "ended"]) == "stopped 0 0"
  })
}

test "a job runs wherever the queue ends, as often as it's asked to" with scenarios {
  with_server(() => {
    begin_tag()
    converse("a", [
      ("add tag jog 0,0,1000 20000", "ok 5"),
      ("run tag", "error not-homed"),
      ("clamp vise 34000,14000,0 40000,16000,20000", "ok"),
      ("home", "ok 1"),
    ])
    wait(5s)
    expect ask("watcher", "watch") == "ok"
    converse("a", [
      ("line 10000,10000,5000 100000", "ok 2"),
      ("run tag", "error crosses-clamp vise move 3"),
      ("jog -2000,0,0 50000", "ok 3"),
      ("run tag from 10000,10000,5000", "error wrong-start"),
      ("run tag from 8000,10000,5000", "ok 4 8"),
      ("run tag", "ok 9 13"),
      ("run tag from", "error usage run NAME [from X,Y,Z]"),
      ("forget tag", "ok"),
    ])
    wait(10s)
    expect receive("watcher").lines() == [
      "done 2 10000,10000,5000",
      "done 3 8000,10000,5000",
      "done 4 8000,10000,4000",
      "done 5 28000,10000,4000",
      "done 6 28000,20000,4000",
      "done 7 8000,20000,4000",
      "done 8 8000,20000,5000",
      "done 9 8000,20000,4000",
      "done 10 28000,20000,4000",
      "done 11 28000,30000,4000",
      "done 12 8000,30000,4000",
      "done 13 8000,30000,5000",
    ]
  })
}

test "a long job's moves are ordinary moves" with scenarios {
  with_homed_server(() => {
    expect ask("a", "job long 2000\n{"add long jog 5,0,0 100000\n".repeat(2000)}")
      .ends_with("ok 2000")
    converse("a", [
      ("pause", "ok"),
      ("run long", "ok 2 2001"),
      ("outcome 2001", "ok pending 2001"),
      ("clamp late 9000,0,0 9010,0,50000", "error in-the-way"),
      ("jog 0,0,-1 1000", "error queue-full"),
    ])
    expect status(["state", "queued"]) == "paused 2000"
    expect ask("a", "forget long\nresume") == "ok\nok"
    wait(300ms)
    expect ask("a", "outcome 2001") == "ok done 2001 10000,0,50000"
  })
}

test "callers that run and jog at once don't get among each other's moves" with scenarios {
  with_homed_server(() => {
    expect ask("a", "job j 2\nadd j line 10,0,0 9000\nadd j line 10,10,0 9000") == "ok\nok 1\nok 2"
    lines = ["run j", "run j", "jog 0,0,-1 9000"]
    replies = simulate(only: [], () => tasks.map_index(3, i => ask("caller-{i}", lines[i])))
    expect replies.sorted().join(", ") is "ok 2, ok 3 4, ok 5 6" | "ok 2 3, ok 4, ok 5 6"
      | "ok 2 3, ok 4 5, ok 6"
    wait(100ms)
    expect status(["position"]) == "20,20,49999"
  })
}

test "a clamp and a job that cross can't both be accepted" with scenarios {
  with_homed_server(() => {
    expect ask("a", "job j 2\nadd j jog 0,50,0 1\nadd j jog 300,0,0 1") == "ok\nok 1\nok 2"
    replies = simulate(
      only: [],
      () => tasks.all(() => ask("a", "run j"), () => ask("b", "clamp vise 100,0,0 200,90,50000")),
    )
    expect replies is ("error crosses-clamp vise move 2", "ok") | ("ok 2 3", "error in-the-way")
  })
}

test "a stop that races a run refuses all of it, or cancels all of it" with scenarios {
  with_homed_server(() => {
    expect ask("a", "job j 2\nadd j jog 0,50,0 1\nadd j jog 300,0,0 1") == "ok\nok 1\nok 2"
    (reply, _) =
      simulate(only: [], () => tasks.all(() => ask("a", "run j"), () => ask("b", "stop")))
    expect (reply, status(["state", "ended"])) is ("error stopped", "stopped 1")
      | ("ok 2 3", "stopped 3")
  })
}
