#!/usr/bin/env python3
"""Fills the built server with callers, after leaving it few file descriptors."""
import time

from harness import Server, run_cases

MAX_FILES = 128


def fill(server):
    """Returns the callers that got in."""
    callers = []
    for _ in range(MAX_FILES):
        caller = server.connect()
        reply = caller.ask("clamps")
        if reply == "error server-full":
            assert caller.receive() is None, "the connection stayed open"
            caller.close()
            return callers
        assert reply == "ok", reply
        callers.append(caller)
    raise AssertionError("nobody was turned away")


def wait_for_a_place(server):
    deadline = time.monotonic() + 30
    while (reply := (caller := server.connect()).ask("clamps")) != "ok":
        assert reply == "error server-full" and time.monotonic() < deadline, reply
        caller.close()
        time.sleep(0.05)


def a_full_server_keeps_its_silent_callers():
    with Server("--start 0,0,50000", max_files=MAX_FILES) as server:
        silent = [server.connect() for _ in range(8)]
        time.sleep(6)  # By default, a listener keeps a silent newcomer's place for just 5 seconds.
        callers = silent + fill(server)

        # Nobody lost a place, so an operator could still stop the stage.
        for caller in callers:
            caller.expect("stop", "ok")

        callers.pop().close()
        wait_for_a_place(server)


run_cases(a_full_server_keeps_its_silent_callers)
