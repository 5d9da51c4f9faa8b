#!/usr/bin/env python3
"""Runs the largest jobs through the built server, on the real clock."""
import time

from harness import LARGEST, RING, START, measured_server_at, run_cases


def long_job():
    with measured_server_at("8000,30000,5000") as server:
        job, watcher = server.connect(), server.connect_watcher()
        job.store("long", ["jog 5,0,0 100000"] * LARGEST)
        job.expect("pause", "ok")
        job.expect("run long", "ok 3 50002")
        job.expect_status(queued="50000")
        job.expect("outcome 50002", "ok pending 50002")
        job.expect("clamp late 257000,29000,0 257010,31000,9000", "error in-the-way")
        job.expect("jog 0,0,1 1000", "error queue-full")
        job.expect("run long", "error queue-full")
        job.expect("forget long", "ok")

        started = int(job.status()["time"])
        job.expect("resume", "ok")
        for n in range(1, LARGEST + 1):
            assert watcher.receive() == f"done {2 + n} {8000 + 5 * n},30000,5000"
        assert int(job.status()["time"]) - started < 5000


def stop_partway():
    with measured_server_at("258000,30000,5000") as server:
        job, watcher = server.connect(), server.connect_watcher()
        job.store("back", ["jog -5,0,0 100000"] * LARGEST)
        job.expect("run back", "ok 3 50002")
        time.sleep(0.5)
        job.expect("stop", "ok")
        reports = [watcher.receive() for _ in range(LARGEST)]
        done = sum(report.startswith("done") for report in reports)
        assert 0 < done < LARGEST
        for n, report in enumerate(reports, 1):
            step = f"{258000 - 5 * n},30000,5000"
            assert report == (f"done {2 + n} {step}" if n <= done else f"canceled {2 + n}")
        job.expect("run back", "error stopped")
        job.expect("jobs", "ok back=50000/50000")


def watcher_runs_jobs_in_a_burst():
    """Each move goes nowhere, so three runs make more reports than a watcher may be behind by."""
    with measured_server_at("0,0,0") as server:
        watcher = server.connect_watcher()
        watcher.store("still", ["jog 0,0,0 1000"] * LARGEST)
        watcher.store("few", [RING] * 1000)  # Checking it gives each run the time to end.
        watcher.send(*["run still", "check few 0,100000,0"] * 3)
        for id in range(3, 3 + 3 * LARGEST):
            while (line := watcher.receive()).startswith("ok "):
                pass
            assert line == f"done {id} 0,0,0", line


def cancel_most_of_a_job():
    with measured_server_at("45000,10000,49000") as server:
        job, watcher = server.connect(), server.connect_watcher()
        job.store("long", ["jog 5,0,0 100000"] * LARGEST)
        job.expect("pause", "ok")
        job.expect("run long", "ok 3 50002")
        job.expect("cancel 103", "ok 49900")
        job.expect("jog 0,0,1 1000", "error queue-full")
        job.expect("resume", "ok")
        for n in range(1, 101):
            assert watcher.receive() == f"done {2 + n} {45000 + 5 * n},10000,49000"
        for id in range(103, 50_003):
            assert watcher.receive() == f"canceled {id}"
        job.expect("jog 0,0,1 1000", "ok 50003")
        assert watcher.receive() == "done 50003 45500,10000,49001"


def memory_doesnt_pile_up():
    """The other cases are each too short to show memory that's kept from one run to the next."""
    with measured_server_at(START) as server:
        job = server.connect()
        rings = ["rings1", "rings2", "rings3", "rings4"]
        for name in rings:
            job.store(name, [RING] * LARGEST)
        job.store("still", ["jog 0,0,0 1000"] * LARGEST)
        for n, name in enumerate(rings + ["still"] * 6):
            job.expect("pause", "ok")
            job.expect(f"run {name}", f"ok {3 + n * LARGEST} {2 + (n + 1) * LARGEST}")
            job.stop_and_resume()


run_cases(
    long_job,
    stop_partway,
    watcher_runs_jobs_in_a_burst,
    cancel_most_of_a_job,
    memory_doesnt_pile_up,
)
