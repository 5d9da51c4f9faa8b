// Lines that aren't good commands.
import server/scenarios { write_bytes }
import ../main { with_server }
import ./callers { ask }

test "a command that's written wrongly gets its usage, and blank lines are ignored" with scenarios {
  with_server(() => {
    expect ask("a", "\r\nlimits please\r") == "error usage limits"
    expect ask("a", "limits").starts_with("ok ")
  })
}

test "a line that's no command, or too long, closes the connection" with scenarios {
  with_server(() => {
    unknown = write_bytes("a", "EHLO there\nlimits\n", 1s)
    expect unknown.bytes() == "error unknown-command\n" and unknown.is_closed()

    long = write_bytes("b", "limits{" ".repeat(2000)}\n", 1s)
    expect long.bytes() == "error line-too-long\n" and long.is_closed()
  })
}

test "a line can have 1,024 bytes, and no more" with scenarios {
  with_server(() => {
    expect ask("a", "clamps".pad_end(1024)) == "ok"
    long = write_bytes("a", "{"clamps".pad_end(1025)}\n", 1s)
    expect long.bytes() == "error line-too-long\n" and long.is_closed()
  })
}
