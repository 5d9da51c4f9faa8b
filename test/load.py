#!/usr/bin/env python3
"""Runs the built server on the real clock, at its largest sizes and with many callers."""
import contextlib
import time

from harness import Server, run_cases

LARGEST_MACHINE = (
    "--travel 2000000,2000000,2000000 --start 0,0,2000000"
    " --max-speed 1000000 --acceleration 100000000 --corner-jump 1000000"
)
CIRCLE_START = "0,1000000,1999000"
LARGEST_CIRCLE = f"arc cw {CIRCLE_START} 1000000,1000000 1000000"


@contextlib.contextmanager
def largest_stage_at(step):
    """Yields a server, a caller and a watcher. The next move is 3."""
    with Server(LARGEST_MACHINE) as server:
        job, watcher = server.connect(), server.connect_watcher()
        job.expect("home", "ok 1")
        assert watcher.receive() == "done 1 0,0,2000000"
        job.expect(f"line {step} 1000000", "ok 2")
        assert watcher.receive() == f"done 2 {step}"
        yield server, job, watcher
        server.process.terminate()
        server.expect_clean_exit()


def many_callers_jog():
    with largest_stage_at("0,0,2000000") as (server, job, watcher):
        callers = [server.connect() for _ in range(200)]
        for caller in callers:
            caller.send("jog 0,5000,0 1000000")
        assert {caller.next_reply() for caller in callers} == {f"ok {id}" for id in range(3, 203)}
        for n in range(1, 201):
            assert watcher.receive() == f"done {2 + n} 0,{5000 * n},2000000"

        started = time.monotonic()
        job.expect("jog 0,0,-1000 1000", "ok 203")
        assert watcher.receive() == "done 203 0,1000000,1999000"
        assert time.monotonic() - started > 0.99, "a one-second move ended early"
        for caller in callers:
            caller.close()


def full_queue_of_largest_circles():
    with largest_stage_at(CIRCLE_START) as (_, job, watcher):
        job.expect("pause", "ok")
        for id in range(3, 1003):
            job.expect(LARGEST_CIRCLE, f"ok {id}")
        job.expect(LARGEST_CIRCLE, "error queue-full")
        job.expect("clamp rim 2000000,1000000,0 2000000,1000000,2000000", "error in-the-way")
        job.expect("clamp first 5,5,5 6,6,6", "ok")
        job.expect("stop", "ok")
        for id in range(3, 1003):
            assert watcher.receive() == f"canceled {id}"
        job.expect("resume", "ok")


def largest_circle_around_most_clamps():
    with largest_stage_at(CIRCLE_START) as (_, job, watcher):
        for n in range(256):
            job.expect(f"clamp {n:064} {n + 9},1000000,0 {n + 9},1000000,2000000", "ok")
        job.expect("clamp extra 5,5,5 6,6,6", "error too-many-clamps")
        assert len(job.ask("clamps").split()) == 1 + 256
        job.expect(LARGEST_CIRCLE, "ok 3")
        assert watcher.receive() == f"done 3 {CIRCLE_START}"


run_cases(many_callers_jog, full_queue_of_largest_circles, largest_circle_around_most_clamps)
