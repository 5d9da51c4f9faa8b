// The ways to start a scene, which runs the real main on a simulated network and clock, and the
// tests of main's options. The other scenes are in scenes/, by subject.
import server/scenarios { run_command, wait }
import ./scenes/callers { ask }

const listen_option: List<Text> = ["--listen", "127.0.0.1:8090"]
const start_option: List<Text> = ["--start", "0,0,50000"]

pub fn with_server(options: List<Text> = [], scenario: fn()) {
  scenarios.run(main, settings: options + listen_option, scenario)
}

// Homing is move 1, and leaves the stage at 0,0,50000.
pub fn with_homed_server(scenario: fn()) {
  with_server(start_option, () => {
    home()
    scenario()
  })
}

// The stage is idle on that step, and "watcher" is watching. The next move is 3.
pub fn with_watched_server_at(step: Str, scenario: fn()) {
  with_homed_server(() => {
    go_and_watch(step)
    scenario()
  })
}

// This is a watched server at 20000,100000,45000, with the job `peck`. It uses the test's `Turns`,
// so that the test can call `during_a_check`.
pub fn with_shared_turns(scenario: fn()) {
  scenarios.run(exit_code_of_serve, settings: start_option + listen_option, () => {
    home()
    go_and_watch("20000,100000,45000")
    expect ask("setup", "job peck 2\nadd peck jog 0,0,-1000 20000\nadd peck jog 0,0,1000 20000")
      == "ok\nok 1\nok 2"
    scenario()
  })
}

// A check takes no time in a scene, so this holds commands up by taking a turn itself. The scripts
// in test/ have real checks.
pub fn during_a_check(steps: fn()) { semaphore.with_permit(Turns, steps) }

fn exit_code_of_serve() -> u8 {
  serve() catch _ { return 1 }
  0
}

fn home() { expect ask("setup", "home") == "ok 1" }

fn go_and_watch(step: Str) {
  expect ask("setup", "line {step} 100000") == "ok 2"
  wait(5s)
  expect ask("watcher", "watch") == "ok"
}

test "the limits come from the options" with scenarios {
  with_server(["--travel", "10,20,30", "--max-speed", "40"], () => {
    expect ask("a", "limits")
      == "ok travel=10,20,30 max-speed=40 acceleration=500000 corner-jump=5000"
  })
}

test "the table starts in the middle of its travel" with scenarios {
  with_server(["--travel", "10,20,30"], () => {
    expect ask("a", "clamp pin 5,10,15 5,10,15") == "error in-the-way"
  })
}

test "a bad option stops the server from starting" with scenarios {
  option = each(
    "--travel 1,2",
    "--travel 1,2,-3",
    "--max-speed 0",
    "--acceleration 0",
    "--corner-jump 999",
    "--start 0,0,50001",
  )
  scenarios.run(main, autostart: false, () => {
    expect run_command("--listen 127.0.0.1:8090 {option}").exit_code == 2
  })
}
