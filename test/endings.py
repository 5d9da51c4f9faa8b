#!/usr/bin/env python3
"""Shuts the built server down by real signals, and has callers leave it."""
import signal
import socket
import time

from harness import RING, START, during_check, run_cases, server_at


def a_shutdown_while_cutting():
    with server_at(START) as server:
        job, watcher = server.connect(), server.connect_watcher()
        watcher.socket.sendall(b"sta")
        job.send(*["jog 10000,0,0 20000"] * 20)
        job.expect_replies(*(f"ok {id}" for id in range(3, 23)))
        time.sleep(0.1)
        server.process.terminate()
        assert watcher.receive() is None
        server.expect_clean_exit()


def sigint_ends_the_motion_too():
    with server_at(START) as server:
        job, watcher = server.connect(), server.connect_watcher()
        watcher.socket.sendall(b"sta")
        job.expect("jog 1000,0,0 1000", "ok 3")
        time.sleep(0.1)
        server.process.send_signal(signal.SIGINT)
        assert watcher.receive() is None
        server.expect_clean_exit()


def a_shutdown_doesnt_wait_for_checks():
    with server_at(START) as server:
        job, checker, waiting = server.connect(), server.connect(), server.connect()
        server.connect_watcher()
        job.store("rings", [RING] * 49_000)
        checker.send("clamps", f"check rings {START}")
        checker.expect_replies("ok")
        job.send("run rings")
        with during_check(job):
            waiting.send("jog 0,0,-1000 20000")
            time.sleep(0.1)
        server.process.terminate()
        job.expect_replies(None)
        checker.expect_replies(None)
        waiting.expect_replies("error stopped", None)
        server.expect_clean_exit()


def a_run_goes_ahead_if_its_caller_leaves():
    with server_at(START) as server:
        job, leaver = server.connect(), server.connect()
        job.store("rings", [RING] * 49_000)
        job.expect("pause", "ok")
        leaver.send("run rings")
        with during_check(leaver):
            job.expect_status(queued="0")
        leaver.close()
        job.expect("unclamp pin", "error no-such-clamp")  # It waits its turn behind the run.
        job.expect_status(queued="49000")
        job.expect("cancel 3", "ok 49000")
        job.expect("resume", "ok")
        job.expect_status(state="idle", position=START)


def a_watcher_that_stops_sending_is_closed():
    with server_at(START) as server:
        other, watcher = server.connect(), server.connect_watcher()
        watcher.expect("jog 1000,0,0 1000", "ok 3")
        watcher.socket.shutdown(socket.SHUT_WR)
        assert watcher.receive() is None
        other.wait_until("idle")
        other.expect("outcome 3", "ok done 3 21000,100000,45000")


run_cases(
    a_shutdown_while_cutting,
    sigint_ends_the_motion_too,
    a_shutdown_doesnt_wait_for_checks,
    a_run_goes_ahead_if_its_caller_leaves,
    a_watcher_that_stops_sending_is_closed,
)
