// Callers that fall silent, between lines or partway through one.
import server/scenarios { wait, write_bytes }
import ../main { with_homed_server, with_server, with_watched_server_at }
import ./callers { ask, receive }

test "a silent watcher stays connected" with scenarios {
  with_homed_server(() => {
    expect ask("watcher", "watch") == "ok"
    wait(1h)
    expect ask("job", "jog 1,0,0 1000") == "ok 2"
    expect receive("watcher") == "done 2 1,0,50000\n"
  })
}

test "a spare connection can still stop the stage, an hour into a cut" with scenarios {
  with_watched_server_at("20000,100000,45000", () => {
    expect receive("e") == "" and ask("c", "clamps") == "ok"  // That only opens e.
    expect ask("a", "jog 200000,0,0 10") == "ok 3"
    wait(1h)
    expect ask("c", "pause") == "ok" and ask("e", "stop") == "ok"
    expect receive("watcher") == "canceled 3\n"
    expect ask("a", "resume\nline 20000,100000,45000 100000") == "ok\nok 4"
  })
}

test "silence between lines never closes a connection" with scenarios {
  last_sent = each("", "\n", "status\n", "jog 1,0,0 1\n", "limits please\n", "watch\n")
  silence = each(61s, 11m, 24h * 400)
  with_server(() => {
    _ = write_bytes("spare", last_sent, 1s)
    wait(silence)
    expect ask("other", "stop\nresume") == "ok\nok"
    wait(silence)
    expect ask("spare", "stop") == "ok"
  })
}

test "a line that came in pieces leaves no time limit behind it" with scenarios {
  with_server(() => {
    expect write_bytes("spare", "cla", 10s).bytes() == "" and ask("spare", "mps") == "ok"
    wait(1h)
    expect ask("spare", "stop") == "ok"
  })
}

test "a minute of silence partway through a line closes it, whatever others do" with scenarios {
  sent = each("sta", "clamps\nsta", "watch\nsta")
  with_server(() => {
    _ = write_bytes("a", sent, 100ms)
    wait(30s)
    expect ask("other", "stop\nresume") == "ok\nok"
    expect not write_bytes("a", "", 29s).is_closed()
    expect write_bytes("a", "", 2s).is_closed()
  })
}
