#!/usr/bin/env python3
"""Runs the built server on the real clock, at its largest sizes and with many callers."""
import os
import socket
import subprocess
import time

PORT = int(os.environ["PORT"])
LARGEST_CIRCLE = "arc cw 0,1000000,1999000 1000000,1000000 1000000"


class Caller:
    def __init__(self):
        self.stream = socket.create_connection(("127.0.0.1", PORT), timeout=60).makefile("rw")

    def send(self, line):
        print(line, file=self.stream, flush=True)

    def receive(self):
        return self.stream.readline().rstrip("\n")

    def expect(self, line, expected):
        self.send(line)
        reply = self.receive()
        assert reply == expected, f"{line!r} got {reply!r}, and not {expected!r}"


def many_callers_jog(job, watcher):
    callers = [Caller() for _ in range(200)]
    for caller in callers:
        caller.send("jog 0,5000,0 1000000")
    assert {caller.receive() for caller in callers} == {f"ok {id}" for id in range(2, 202)}
    for id in range(2, 202):
        assert watcher.receive() == f"done {id} 0,{(id - 1) * 5000},2000000"

    started = time.monotonic()
    job.expect("jog 0,0,-1000 1000", "ok 202")
    assert watcher.receive() == "done 202 0,1000000,1999000"
    assert time.monotonic() - started > 0.99, "a one-second move ended early"


def full_queue_of_largest_circles(job, watcher):
    job.expect("pause", "ok")
    for id in range(203, 1203):
        job.expect(LARGEST_CIRCLE, f"ok {id}")
    job.expect(LARGEST_CIRCLE, "error queue-full")
    job.expect("clamp rim 2000000,1000000,0 2000000,1000000,2000000", "error in-the-way")
    job.expect("clamp first 5,5,5 6,6,6", "ok")
    job.expect("stop", "ok")
    for id in range(203, 1203):
        assert watcher.receive() == f"canceled {id}"
    job.expect("resume", "ok")


def largest_circle_around_most_clamps(job, watcher):
    for n in range(255):
        job.expect(f"clamp {n:064} {n + 9},1000000,0 {n + 9},1000000,2000000", "ok")
    job.expect("clamp extra 5,5,5 6,6,6", "error too-many-clamps")
    job.send("clamps")
    assert len(job.receive().split()) == 1 + 256
    job.expect(LARGEST_CIRCLE, "ok 1203")
    assert watcher.receive() == "done 1203 0,1000000,1999000"


def main():
    options = (
        f"--listen 127.0.0.1:{PORT} --travel 2000000,2000000,2000000 --start 0,0,2000000"
        " --max-speed 1000000 --acceleration 100000000 --corner-jump 1000000"
    )
    server = subprocess.Popen([os.environ["PROGRAM"], *options.split()], stdout=subprocess.PIPE)
    try:
        assert server.stdout.readline().startswith(b"listening on ")
        job, watcher = Caller(), Caller()
        watcher.expect("watch", "ok")
        job.expect("home", "ok 1")
        assert watcher.receive() == "done 1 0,0,2000000"
        many_callers_jog(job, watcher)
        full_queue_of_largest_circles(job, watcher)
        largest_circle_around_most_clamps(job, watcher)
        server.terminate()
        assert server.wait(10) == 0
    finally:
        server.kill()


main()
