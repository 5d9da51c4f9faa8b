#!/usr/bin/env python3
"""Fills the built server with callers, after leaving it few file descriptors."""
import os
import resource
import socket
import subprocess
import time

PORT = int(os.environ["PORT"])
MAX_FILES = 128


def ask(stream, line):
    print(line, file=stream, flush=True)
    return stream.readline().rstrip("\n")


def connect():
    return socket.create_connection(("127.0.0.1", PORT), timeout=60).makefile("rw")


def fill():
    """Returns the callers that got in."""
    callers = []
    for _ in range(MAX_FILES):
        caller = connect()
        reply = ask(caller, "clamps")
        if reply == "error server-full":
            assert caller.readline() == "", "the connection stayed open"
            caller.close()
            return callers
        assert reply == "ok", reply
        callers.append(caller)
    raise AssertionError("nobody was turned away")


def wait_for_a_place():
    deadline = time.monotonic() + 30
    while (reply := ask(connect(), "clamps")) != "ok":
        assert reply == "error server-full" and time.monotonic() < deadline, reply
        time.sleep(0.05)


def main():
    server = subprocess.Popen(
        [os.environ["PROGRAM"], "--listen", f"127.0.0.1:{PORT}", "--start", "0,0,50000"],
        stdout=subprocess.PIPE,
        preexec_fn=lambda: resource.setrlimit(resource.RLIMIT_NOFILE, (MAX_FILES, MAX_FILES)),
    )
    try:
        assert server.stdout.readline().startswith(b"listening on ")
        silent = [connect() for _ in range(8)]
        time.sleep(6)  # By default, a listener keeps a silent newcomer's place for just 5 seconds.
        callers = silent + fill()

        # Nobody lost a place, so an operator could still stop the stage.
        for caller in callers:
            assert ask(caller, "stop") == "ok"

        callers.pop().close()
        wait_for_a_place()
    finally:
        server.kill()


main()
