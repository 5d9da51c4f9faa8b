// Taking moves back with `cancel`.
import tasks
import server/scenarios { wait }
import ../main { with_homed_server, with_server, with_watched_server_at }
import ./callers { ask, converse, receive, reports_within, status }

test "a home that's taken back is reported during the pause" with scenarios {
  with_server(() => {
    converse("a", [
      ("watch", "ok"),
      ("cancel 1", "error no-such-move"),
      ("cancel", "error usage cancel ID"),
      ("cancel x", "error usage cancel ID"),
      ("pause", "ok"),
      ("home", "ok 1"),
    ])
    expect ask("watcher", "watch") == "ok"
    expect ask("a", "cancel 1") == "ok 1\ncanceled 1"
    expect receive("watcher") == "canceled 1\n"
    expect status(["state", "queued", "ended"]) == "paused 0 1"
    expect ask("a", "resume") == "ok"
    expect status(["state"]) == "unhomed"
    expect ask("a", "home") == "ok 2"
    expect reports_within(5s) == ["done 2 0,0,50000"]
  })
}

test "new moves go on from where the first one that was taken back would start" with scenarios {
  with_watched_server_at("0,0,50000", () => {
    converse("a", [
      ("pause", "ok"),
      ("line 10000,0,50000 50000", "ok 3"),
      ("line 10000,10000,50000 50000", "ok 4"),
      ("line 0,10000,50000 50000", "ok 5"),
      ("cancel 4", "ok 2"),
      ("outcome 4", "ok pending 4"),
    ])
    expect status(["state", "queued", "ended"]) == "paused 3 2"
    converse("a", [
      ("cancel 5", "error too-late"),
      ("jog 0,0,-1000 20000 from 0,10000,50000", "error wrong-start"),
      ("jog 0,0,-1000 20000 from 10000,0,50000", "ok 6"),
      ("resume", "ok"),
    ])
    expect reports_within(2s)
      == ["done 3 10000,0,50000", "canceled 4", "canceled 5", "done 6 10000,0,49000"]
    converse("a", [
      ("cancel 6", "error too-late"),
      ("stop", "ok"),
      ("cancel 6", "error stopped"),
      ("cancel 7", "error no-such-move"),
    ])
  })
}

test "another caller can take back a move without slowing the one that's under way" with scenarios {
  with_watched_server_at("10000,0,49000", () => {
    expect ask("a", "line 40000,0,49000 10000\njog 0,20000,0 50000") == "ok 3\nok 4"
    wait(500ms)
    converse("b", [("cancel 3", "error too-late"), ("cancel 4", "ok 1")])
    wait(500ms)
    expect status(["state", "speed"]) == "moving 10000"
    expect reports_within(3s) == ["done 3 40000,0,49000", "canceled 4"]
    expect status(["state", "position"]) == "idle 40000,0,49000"
  })
}

test "a path that was taken back isn't in a clamp's way" with scenarios {
  with_watched_server_at("40000,0,49000", () => {
    converse("a", [
      ("pause", "ok"),
      ("jog 0,10000,0 50000", "ok 3"),
      ("jog 20000,0,0 50000", "ok 4"),
      ("clamp toe 50000,9000,0 51000,11000,50000", "error in-the-way"),
      ("cancel 4", "ok 1"),
      ("clamp toe 50000,9000,0 51000,11000,50000", "ok"),
      ("jog 20000,0,0 50000", "error crosses-clamp toe"),
      ("unclamp toe", "ok"),
      ("resume", "ok"),
    ])
    expect reports_within(2s) == ["done 3 40000,10000,49000", "canceled 4"]
  })
}

test "copies of a job can be taken back, whole or in part" with scenarios {
  with_watched_server_at("40000,10000,49000", () => {
    converse("a", [
      ("job peck 3", "ok"),
      ("add peck jog 0,0,-1000 20000", "ok 1"),
      ("add peck jog 0,0,1000 20000", "ok 2"),
      ("add peck jog 5000,0,0 50000", "ok 3"),
      ("pause", "ok"),
      ("run peck", "ok 3 5"),
      ("run peck", "ok 6 8"),
      ("run peck", "ok 9 11"),
      ("cancel 9", "ok 3"),
      ("run peck from 50000,10000,49000", "ok 12 14"),
      ("cancel 8", "ok 4"),
      ("resume", "ok"),
    ])
    done: List<Text> = [
      "done 3 40000,10000,48000",
      "done 4 40000,10000,49000",
      "done 5 45000,10000,49000",
      "done 6 45000,10000,48000",
      "done 7 45000,10000,49000",
    ]
    expect reports_within(2s) == done + List.filled_by(7, i => "canceled {8 + i}")
    expect ask("a", "jobs") == "ok peck=3/3"
  })
}

test "callers that cancel at once take back each move once" with scenarios {
  with_watched_server_at("0,0,50000", () => {
    expect ask("a", "pause\n{"jog 10,0,0 9000\n".repeat(4)}").ends_with("ok 6")
    lines = ["cancel 4", "cancel 4", "cancel 6"]
    replies = simulate(only: [], () => tasks.map_index(3, i => ask("caller-{i}", lines[i])))
    expect replies.sorted().join(", ") is "error too-late, error too-late, ok 3"
      | "error too-late, ok 1, ok 2"
    expect ask("a", "resume") == "ok"
    expect reports_within(1s) == ["done 3 10,0,50000", "canceled 4", "canceled 5", "canceled 6"]
  })
}

test "a cancel that races a run takes back all of it, or lets it start from the new end"
    with scenarios {
  with_homed_server(() => {
    expect ask("a", "job j 2\nadd j jog 0,5,0 900\nadd j jog 0,5,0 900") == "ok\nok 1\nok 2"
    expect ask("a", "pause\njog 10,0,0 900\njog 10,0,0 900") == "ok\nok 2\nok 3"
    (run, cancel) =
      simulate(only: [], () => tasks.all(() => ask("a", "run j"), () => ask("b", "cancel 3")))
    expect run == "ok 4 5" and ask("a", "resume") == "ok"
    expect (cancel, status(["position", "ended"])) is ("ok 3", "10,0,50000 5")
      | ("ok 1", "10,10,50000 5")
  })
}
