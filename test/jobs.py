#!/usr/bin/env python3
"""Runs the largest jobs through the built server, on the real clock."""
import contextlib
import time

from harness import RING, START, during_check, run_cases, server_at

LARGEST = 50_000
CLAMP_ON_RING = "clamp pin 199990,99990,44000 200010,100010,46000"


@contextlib.contextmanager
def measured_server_at(step):
    with server_at(step) as server:
        yield server
        assert server.peak_megabytes() < 500


def poll_until_answered(job, operator, lines=("status",)):
    while job.is_waiting():
        for line in lines:
            operator.ask_urgently(line)


def long_job():
    with measured_server_at("8000,30000,5000") as server:
        job, watcher = server.connect(), server.connect_watcher()
        job.store("long", ["jog 5,0,0 100000"] * LARGEST)
        job.expect("pause", "ok")
        job.expect("run long", "ok 3 50002")
        job.expect_status(queued="50000")
        job.expect("outcome 50002", "ok pending 50002")
        job.expect("clamp late 257000,29000,0 257010,31000,9000", "error in-the-way")
        job.expect("jog 0,0,1 1000", "error queue-full")
        job.expect("run long", "error queue-full")
        job.expect("forget long", "ok")

        started = int(job.status()["time"])
        job.expect("resume", "ok")
        for n in range(1, LARGEST + 1):
            assert watcher.receive() == f"done {2 + n} {8000 + 5 * n},30000,5000"
        assert int(job.status()["time"]) - started < 5000


def stop_partway():
    with measured_server_at("258000,30000,5000") as server:
        job, watcher = server.connect(), server.connect_watcher()
        job.store("back", ["jog -5,0,0 100000"] * LARGEST)
        job.expect("run back", "ok 3 50002")
        time.sleep(0.5)
        job.expect("stop", "ok")
        reports = [watcher.receive() for _ in range(LARGEST)]
        done = sum(report.startswith("done") for report in reports)
        assert 0 < done < LARGEST
        for n, report in enumerate(reports, 1):
            step = f"{258000 - 5 * n},30000,5000"
            assert report == (f"done {2 + n} {step}" if n <= done else f"canceled {2 + n}")
        job.expect("run back", "error stopped")
        job.expect("jobs", "ok back=50000/50000")


def a_slow_check_holds_nobody_up():
    with measured_server_at(START) as server:
        job, operator = server.connect(), server.connect()
        job.store("rings", [RING] * LARGEST)

        # The reply to the line before it mustn't wait either.
        job.send("clamps", f"check rings {START}")
        assert job.receive() == "ok" and job.is_waiting()
        poll_until_answered(job, operator, ["status", "pause", "stop"])
        job.expect_replies(f"ok {START}")


def a_slow_run_or_clamp_holds_nobody_up():
    with measured_server_at(START) as server:
        job, operator = server.connect(), server.connect()
        job.store("rings", [RING] * LARGEST)
        job.send("run rings")
        poll_until_answered(job, operator)
        job.expect_replies("ok 3 50002")

        # It's just inside the circle, so a part of every arc has to be worked out again.
        job.send("clamp near 173600,163600,0 173610,163610,50000")
        poll_until_answered(job, operator)
        job.expect_replies("ok")
        operator.expect_status(state="moving")
        job.expect("unclamp near", "ok")


def clamp_during_a_runs_check():
    with measured_server_at(START) as server:
        job, operator = server.connect(), server.connect()
        job.store("rings", [RING] * LARGEST)
        job.expect("pause", "ok")
        job.send("run rings")
        time.sleep(0.1)
        clamp = operator.ask(CLAMP_ON_RING)
        assert (job.receive(), clamp) in [
            ("error crosses-clamp pin move 1", "ok"),
            ("ok 3 50002", "error in-the-way"),
        ]


def a_check_goes_by_the_clamps_as_they_were():
    with measured_server_at(START) as server:
        job, operator = server.connect(), server.connect()
        job.store("rings", [RING] * 49_000)
        job.send(f"check rings {START}")
        with during_check(job):
            operator.expect(CLAMP_ON_RING, "ok")
        job.expect_replies(f"ok {START}")
        job.expect(f"check rings {START}", "error crosses-clamp pin move 1")
        job.expect("unclamp pin", "ok")


def watcher_runs_jobs_in_a_burst():
    """Each move goes nowhere, so three runs make more reports than a watcher may be behind by."""
    with measured_server_at("0,0,0") as server:
        watcher = server.connect_watcher()
        watcher.store("still", ["jog 0,0,0 1000"] * LARGEST)
        watcher.store("few", [RING] * 1000)  # Checking it gives each run the time to end.
        watcher.send(*["run still", "check few 0,100000,0"] * 3)
        for id in range(3, 3 + 3 * LARGEST):
            while (line := watcher.receive()).startswith("ok "):
                pass
            assert line == f"done {id} 0,0,0", line


def cancel_most_of_a_job():
    with measured_server_at("45000,10000,49000") as server:
        job, watcher = server.connect(), server.connect_watcher()
        job.store("long", ["jog 5,0,0 100000"] * LARGEST)
        job.expect("pause", "ok")
        job.expect("run long", "ok 3 50002")
        job.expect("cancel 103", "ok 49900")
        job.expect("jog 0,0,1 1000", "error queue-full")
        job.expect("resume", "ok")
        for n in range(1, 101):
            assert watcher.receive() == f"done {2 + n} {45000 + 5 * n},10000,49000"
        for id in range(103, 50_003):
            assert watcher.receive() == f"canceled {id}"
        job.expect("jog 0,0,1 1000", "ok 50003")
        assert watcher.receive() == "done 50003 45500,10000,49001"


def cancel_during_a_runs_check():
    with measured_server_at(START) as server:
        job, operator = server.connect(), server.connect()
        job.store("rings", [RING] * 49_000)
        job.expect("pause", "ok")
        job.expect("jog 0,0,-1000 1000", "ok 3")
        job.send("clamps", "run rings")
        job.expect_replies("ok")
        time.sleep(0.1)
        operator.expect("cancel 3", "ok 49001")
        job.expect_replies("ok 4 49003")
        operator.expect_status(queued="0")


def memory_doesnt_pile_up():
    """The other cases are each too short to show memory that's kept from one run to the next."""
    with measured_server_at(START) as server:
        job = server.connect()
        rings = ["rings1", "rings2", "rings3", "rings4"]
        for name in rings:
            job.store(name, [RING] * LARGEST)
        job.store("still", ["jog 0,0,0 1000"] * LARGEST)
        for n, name in enumerate(rings + ["still"] * 6):
            job.expect("pause", "ok")
            job.expect(f"run {name}", f"ok {3 + n * LARGEST} {2 + (n + 1) * LARGEST}")
            job.stop_and_resume()


run_cases(
    long_job,
    stop_partway,
    a_slow_check_holds_nobody_up,
    a_slow_run_or_clamp_holds_nobody_up,
    clamp_during_a_runs_check,
    a_check_goes_by_the_clamps_as_they_were,
    watcher_runs_jobs_in_a_burst,
    cancel_most_of_a_job,
    cancel_during_a_runs_check,
    memory_doesnt_pile_up,
)
