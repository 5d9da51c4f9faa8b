// These tests run the real main on a simulated network and clock.
import server/scenarios { checkpoint, run_command, send_sigterm, write_bytes }

fn with_server(options: [Str] = [], scenario: fn()) {
  scenarios.run(main, settings: options + ["--listen", "127.0.0.1:8090"], scenario)
}

// Sends a line on the named connection, and returns what arrives within a second. A reply takes
// 100 ms of the simulated time.
fn ask(connection: Str, line: Str) -> Text {
  write_bytes(connection, "{line}\n", 1s).bytes().utf8_lossy().trim_suffix("\n")
}

test "the limits come from the options" with scenarios {
  with_server(["--travel", "10,20,30", "--max-speed", "40"], () => {
    expect ask("a", "limits")
      == "ok travel=10,20,30 max-speed=40 acceleration=500000 corner-jump=5000"
  })
}

test "a bad option stops the server from starting" with scenarios {
  option = each(
    "--travel 1,2",
    "--travel 1,2,-3",
    "--max-speed 0",
    "--acceleration 0",
    "--corner-jump 999",
  )
  scenarios.run(main, autostart: false, () => {
    expect run_command("--listen 127.0.0.1:8090 {option}").exit_code == 2
  })
}

test "a command that's written wrongly gets its usage, and blank lines are ignored" with scenarios {
  with_server(() => {
    expect ask("a", "\r\nlimits please\r") == "error usage limits"
    expect ask("a", "limits").starts_with("ok ")
  })
}

test "a line that's no command, or too long, closes the connection" with scenarios {
  with_server(() => {
    unknown = write_bytes("a", "EHLO there\nlimits\n", 1s)
    expect unknown.bytes() == "error unknown-command\n" and unknown.is_closed()

    long = write_bytes("b", "limits{" ".repeat(2000)}\n", 1s)
    expect long.bytes() == "error line-too-long\n" and long.is_closed()
  })
}

test "a shutdown doesn't wait for an idle caller" with scenarios {
  with_server(() => {
    expect ask("a", "limits").starts_with("ok ")
    since = checkpoint()
    send_sigterm()
    expect since.exit_codes() == [0]
    expect checkpoint().at - since.at < 1000
  })
}
