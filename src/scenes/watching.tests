// Getting the reports to watchers.
import server/scenarios { wait, write_bytes }
import ../main { with_homed_server }
import ./callers { ask, receive }

// Queues moves, and has a stop cancel them. It takes 100 ms for each 250 moves.
fn cancel_many_moves(count: Int) {
  for _ in 0..count / 250 {
    replies = ask("job", "resume\npause\n{"jog 1,0,0 1\n".repeat(250)}stop")
    expect not replies.contains("error")
  }
}

test "a watcher is told as each move ends, though nobody polls" with scenarios {
  with_homed_server(() => {
    expect ask("watcher", "watch\nwatch") == "ok\nok"
    expect ask("job", "jog 500,0,0 1000\njog 0,2000,0 1000\njog 0,0,-9000 1000")
      == "ok 2\nok 3\nok 4"
    expect receive("watcher") == "done 2 500,0,50000\n"
    expect receive("watcher") == ""
    expect receive("watcher") == "done 3 500,2000,50000\n"
    expect ask("job", "stop") == "ok"
    expect receive("watcher") == "canceled 4\n"
  })
}

test "each watcher gets every report of a burst, in order" with scenarios {
  with_homed_server(() => {
    for name in ["a", "b"] { expect ask(name, "watch") == "ok" }
    replies = ask("job", "pause\n{"jog 1,0,0 1\n".repeat(1001)}stop")
    expect replies.ends_with("ok 1001\nerror queue-full\nok")
    reports = List.filled_by(1000, i => "canceled {i + 2}\n").join("")
    for name in ["a", "b"] { expect receive(name) == reports }
  })
}

test "a watcher hears promptly of moves that were queued before it came" with scenarios {
  with_homed_server(() => {
    expect ask("job", "jog 500,0,0 1000") == "ok 2"
    expect ask("watcher", "watch") == "ok"

    // The move takes 502 ms, and the two replies have taken 200.
    expect write_bytes("watcher", "", 295ms).bytes() == ""
    expect write_bytes("watcher", "", 15ms).bytes() == "done 2 500,0,50000\n"
  })
}

test "a watcher that's behind loses nothing by asking to watch again" with scenarios {
  with_homed_server(() => {
    expect ask("watcher", "watch") == "ok"
    cancel_many_moves(10_000)
    reports = List.filled_by(10_000, i => "canceled {i + 2}\n").join("")
    expect write_bytes("watcher", "watch\n", 1s).bytes().replace("ok\n", "") == reports
  })
}

// The move ends just before one of these, and before the server has noticed that by itself.
test "a watcher loses nothing by asking to watch again as a move ends" with scenarios {
  delay = 1ms * each(400..410)
  with_homed_server(() => {
    expect ask("a", "watch\njog 500,0,0 1000") == "ok\nok 2"
    wait(delay)
    expect ask("a", "watch").lines().sorted() == ["done 2 500,0,50000", "ok"]
  })
}

test "a watcher that falls behind is told so, and the oldest outcomes are forgotten"
    with scenarios {
  set_time_limit(120s)
  with_homed_server(() => {
    expect ask("watcher", "watch") == "ok"
    cancel_many_moves(100_000)
    expect ask("a", "outcome 1\noutcome 2\noutcome 100001")
      == "error forgotten\nok canceled 2\nok canceled 100001"

    // The network holds a few thousand reports for the watcher, who hasn't read any.
    cancel_many_moves(10_000)
    news = write_bytes("watcher", "", 1s)
    lines = news.bytes().utf8_lossy().lines()
    reports = List.filled_by(lines.size - 1, i => "canceled {i + 2}\n").join("")
    expect news.bytes() == "{reports}error fell-behind\n" and news.is_closed()
  })
}
