#!/usr/bin/env python3
"""Has other callers act while the built server checks a large job. stops.py has their stops."""
import time

from harness import LARGEST, RING, START, during_check, measured_server_at, run_cases

CLAMP_ON_RING = "clamp pin 199990,99990,44000 200010,100010,46000"


def poll_until_answered(job, operator, lines=("status",)):
    while job.is_waiting():
        for line in lines:
            operator.ask_urgently(line)


def a_slow_check_holds_nobody_up():
    with measured_server_at(START) as server:
        job, operator = server.connect(), server.connect()
        job.store("rings", [RING] * LARGEST)

        # The reply to the line before it mustn't wait either.
        job.send("clamps", f"check rings {START}")
        assert job.receive() == "ok" and job.is_waiting()
        poll_until_answered(job, operator, ["status", "pause", "stop"])
        job.expect_replies(f"ok {START}")


def a_slow_run_or_clamp_holds_nobody_up():
    with measured_server_at(START) as server:
        job, operator = server.connect(), server.connect()
        job.store("rings", [RING] * LARGEST)
        job.send("run rings")
        poll_until_answered(job, operator)
        job.expect_replies("ok 3 50002")

        # It's just inside the circle, so a part of every arc has to be worked out again.
        job.send("clamp near 173600,163600,0 173610,163610,50000")
        poll_until_answered(job, operator)
        job.expect_replies("ok")
        operator.expect_status(state="moving")
        job.expect("unclamp near", "ok")


def clamp_during_a_runs_check():
    with measured_server_at(START) as server:
        job, operator = server.connect(), server.connect()
        job.store("rings", [RING] * LARGEST)
        job.expect("pause", "ok")
        job.send("run rings")
        time.sleep(0.1)
        clamp = operator.ask(CLAMP_ON_RING)
        assert (job.receive(), clamp) in [
            ("error crosses-clamp pin move 1", "ok"),
            ("ok 3 50002", "error in-the-way"),
        ]


def a_check_goes_by_the_clamps_as_they_were():
    with measured_server_at(START) as server:
        job, operator = server.connect(), server.connect()
        job.store("rings", [RING] * 49_000)
        job.send(f"check rings {START}")
        with during_check(job):
            operator.expect(CLAMP_ON_RING, "ok")
        job.expect_replies(f"ok {START}")
        job.expect(f"check rings {START}", "error crosses-clamp pin move 1")
        job.expect("unclamp pin", "ok")


def cancel_during_a_runs_check():
    with measured_server_at(START) as server:
        job, operator = server.connect(), server.connect()
        job.store("rings", [RING] * 49_000)
        job.expect("pause", "ok")
        job.expect("jog 0,0,-1000 1000", "ok 3")
        job.send("clamps", "run rings")
        job.expect_replies("ok")
        time.sleep(0.1)
        operator.expect("cancel 3", "ok 49001")
        job.expect_replies("ok 4 49003")
        operator.expect_status(queued="0")


run_cases(
    a_slow_check_holds_nobody_up,
    a_slow_run_or_clamp_holds_nobody_up,
    clamp_during_a_runs_check,
    a_check_goes_by_the_clamps_as_they_were,
    cancel_during_a_runs_check,
)
