#!/usr/bin/env python3
"""Stops the built server's stage while real checks hold commands up."""
import contextlib
import time

from harness import RING, START, during_check, run_cases, server_at

PLUNGE = "jog 0,0,-1000 20000"
LIFT = "jog 0,0,1000 20000"
STOPPED = "error stopped"


@contextlib.contextmanager
def server_with_jobs():
    """Yields a server that has `rings` and `peck`, a caller, and an operator who's watching."""
    with server_at(START) as server:
        job = server.connect()
        job.store("rings", [RING] * 49_000)
        job.store("peck", [PLUNGE, LIFT])
        yield server, job, server.connect_watcher()


def go_back(caller, operator, id):
    caller.expect(f"line {START} 100000", f"ok {id}")
    operator.expect_reports_by_idle(f"done {id} {START}")


def waiting_their_turn():
    with server_with_jobs() as (server, job, operator):
        early, late = server.connect(), server.connect()
        job.expect("jog 10000,0,0 1000", "ok 3")
        job.send("clamps", "run rings")
        job.expect_replies("ok")
        with during_check(job):
            early.send("run peck")
            assert operator.ask_urgently("stop") == "ok"
            operator.wait_until("stopped")
            late.send("home")
            assert operator.ask_urgently("resume") == "ok"
        for caller in job, early, late:
            caller.expect_replies(STOPPED)
        operator.expect_status(queued="0")
        operator.expect_reports_by_idle("canceled 3")
        go_back(early, operator, 4)


def behind_its_own_check():
    with server_with_jobs() as (_, job, operator):
        job.expect("jog 10000,0,0 1000", "ok 3")
        job.send(f"check rings {START}", PLUNGE)
        with during_check(job):
            operator.stop_and_resume()
        job.expect_replies(f"ok {START}", STOPPED)
        operator.expect_reports_by_idle("canceled 3")
        go_back(job, operator, 4)


def an_old_resume():
    with server_with_jobs() as (_, job, operator):
        job.send("pause", "run rings", "resume", PLUNGE)
        job.expect_replies("ok")
        with during_check(job):
            operator.expect("stop", "ok")
        job.expect_replies(STOPPED, STOPPED, STOPPED)
        job.expect_status(state="stopped", position=START)
        job.expect("resume", "ok")
        operator.expect_reports_by_idle()
        job.expect_status(state="idle")


def the_queues_end_hasnt_moved():
    with server_with_jobs() as (_, job, operator):
        job.send("run rings")
        with during_check(job):
            operator.stop_and_resume()
        job.expect_replies(STOPPED)
        job.expect_status(state="idle", queued="0")

        job.send("pause", f"arc cw {START} 110000,100000 100000", "run rings")
        job.expect_replies("ok", "ok 3")
        with during_check(job):
            operator.stop_and_resume()
        job.expect_replies(STOPPED)
        operator.expect_reports_by_idle("canceled 3")
        job.expect_status(position=START)


def a_held_up_stop_counts_from_when_its_carried_out():
    with server_with_jobs() as (server, job, operator):
        other = server.connect()
        job.expect("pause", "ok")
        job.send("run rings")
        with during_check(job):
            other.send("unclamp pin", "stop")
            time.sleep(0.1)
            operator.expect_status(state="paused")
        job.expect_replies("ok 3 49002")
        other.expect_replies("error no-such-clamp", "ok")
        job.wait_until("stopped")
        job.expect("outcome 3", "ok canceled 3")
        job.expect("outcome 49002", "ok canceled 49002")
        job.expect("resume", "ok")


def what_still_goes_ahead():
    with server_with_jobs() as (server, job, operator):
        other = server.connect()
        job.send("stop", "resume", PLUNGE)
        job.expect_replies("ok", "ok", "ok 3")
        operator.expect_reports_by_idle("done 3 20000,100000,44000")

        job.send("run rings")
        with during_check(job):
            operator.stop_and_resume()
            other.send(LIFT)
        job.expect_replies(STOPPED)
        other.expect_replies("ok 4")
        operator.expect_reports_by_idle(f"done 4 {START}")

        operator.expect("stop", "ok")
        time.sleep(1)
        job.send(f"check rings {START}", "resume", "run peck")
        job.expect_replies(f"ok {START}", "ok", "ok 5 6")
        operator.expect_reports_by_idle("done 5 20000,100000,44000", f"done 6 {START}")


def what_follows_an_answer_goes_ahead():
    """Each line is sent the moment that the one before it is answered, on another connection."""
    with server_at(START) as server:
        server.connect_watcher()
        operator = server.connect()
        callers = [server.connect() for _ in range(100)]
        for n in range(1000):
            operator.expect("stop", "ok")
            callers[n % 100].expect("resume", "ok")
            callers[-n % 97].expect("jog 0,0,0 1000", f"ok {3 + n}")
            while operator.status()["state"] != "idle":
                pass


def a_watcher_thats_behind_goes_ahead():
    """The server is stuck sending the watcher its reports when the stop ends."""
    with server_at(START) as server:
        job, watcher = server.connect(), server.connect_watcher()
        job.store("many", ["jog 1,0,0 1"] * 50_000)
        job.expect("pause", "ok")
        job.expect("run many", "ok 3 50002")
        job.expect("stop", "ok")
        time.sleep(0.5)
        job.expect("resume", "ok")
        watcher.send("jog 0,0,0 1000")
        time.sleep(0.1)
        watcher.expect_replies("ok 50003")


def a_long_cut():
    """A scene has this with an hour's wait."""
    with server_at(START) as server:
        job, other, spare = server.connect(), server.connect(), server.connect()
        watcher = server.connect_watcher()
        job.expect("jog 200000,0,0 10", "ok 3")
        other.expect("pause", "ok")
        spare.expect("stop", "ok")
        job.wait_until("stopped")
        job.expect("resume", "ok")
        watcher.expect_reports_by_idle("canceled 3")
        go_back(job, watcher, 4)


run_cases(
    waiting_their_turn,
    behind_its_own_check,
    an_old_resume,
    the_queues_end_hasnt_moved,
    a_held_up_stop_counts_from_when_its_carried_out,
    what_still_goes_ahead,
    what_follows_an_answer_goes_ahead,
    a_watcher_thats_behind_goes_ahead,
    a_long_cut,
)
