#!/usr/bin/env python3
"""Runs the largest jobs through the built server, on the real clock."""
import os
import select
import socket
import subprocess
import time

PORT = int(os.environ["PORT"])
LARGEST = 50_000
RING = "arc cw 0,0,0 90000,0 100000"
RINGS_START = "20000,100000,45000"


class Caller:
    def __init__(self):
        self.socket = socket.create_connection(("127.0.0.1", PORT), timeout=120)
        self.stream = self.socket.makefile("r")

    def send(self, *lines):
        self.socket.sendall("".join(f"{line}\n" for line in lines).encode())

    def receive(self):
        return self.stream.readline().rstrip("\n")

    def is_waiting(self):
        return not select.select([self.socket], [], [], 0.005)[0]

    def ask(self, line):
        self.send(line)
        return self.receive()

    def expect(self, line, expected):
        reply = self.ask(line)
        assert reply == expected, f"{line!r} got {reply!r}, and not {expected!r}"

    def ask_urgently(self, line):
        started = time.monotonic()
        reply = self.ask(line)
        took = time.monotonic() - started
        assert reply.startswith("ok") and took < 0.2, f"{line!r} got {reply!r} after {took} s"
        return reply

    def status(self):
        return dict(field.split("=") for field in self.ask_urgently("status").split()[1:])

    def wait_until(self, state):
        deadline = time.monotonic() + 60
        while self.status()["state"] != state:
            assert time.monotonic() < deadline, f"the stage was never {state}"
            time.sleep(0.01)

    def store(self, name, move, count=LARGEST):
        self.expect(f"job {name} {count}", "ok")
        for first in range(1, count, 1000):
            self.send(*[f"add {name} {move}"] * 1000)
            for number in range(first, first + 1000):
                assert self.receive() == f"ok {number}"

    def stop_and_go_to(self, step):
        self.expect("stop", "ok")
        self.wait_until("stopped")
        self.expect("resume", "ok")
        assert self.ask(f"line {step} 100000").startswith("ok ")
        self.wait_until("idle")


def long_job(job, watcher):
    job.store("long", "jog 5,0,0 100000")
    job.expect("pause", "ok")
    job.expect("run long", "ok 3 50002")
    assert job.status()["queued"] == "50000"
    job.expect("outcome 50002", "ok pending 50002")
    job.expect("clamp late 257000,29000,0 257010,31000,9000", "error in-the-way")
    job.expect("jog 0,0,1 1000", "error queue-full")
    job.expect("run long", "error queue-full")
    job.expect("forget long", "ok")

    started = int(job.status()["time"])
    job.expect("resume", "ok")
    for n in range(1, LARGEST + 1):
        assert watcher.receive() == f"done {2 + n} {8000 + 5 * n},30000,5000"
    assert int(job.status()["time"]) - started < 5000


def stop_partway(job, watcher):
    job.store("back", "jog -5,0,0 100000")
    job.expect("run back", "ok 50003 100002")
    time.sleep(0.5)
    job.expect("stop", "ok")
    reports = [watcher.receive() for _ in range(LARGEST)]
    done = sum(report.startswith("done") for report in reports)
    assert 0 < done < LARGEST
    for n, report in enumerate(reports, 1):
        id = 50002 + n
        assert report == (f"done {id} {258000 - 5 * n},30000,5000" if n <= done else f"canceled {id}")
    job.expect("run back", "error stopped")
    job.expect("jobs", "ok back=50000/50000")


def slow_checks_hold_nobody_up(job, operator):
    job.store("rings", RING)

    # The reply to the line before it mustn't wait either.
    job.send("clamps", f"check rings {RINGS_START}")
    assert job.receive() == "ok" and job.is_waiting()
    while job.is_waiting():
        for line in ["status", "pause", "stop"]:
            operator.ask_urgently(line)
    assert job.receive() == f"ok {RINGS_START}"

    job.stop_and_go_to(RINGS_START)
    job.send("run rings")
    while job.is_waiting():
        operator.status()
    assert job.receive() == "ok 100004 150003"

    # It's just inside the circle, so a part of every arc has to be worked out again.
    job.send("clamp near 173600,163600,0 173610,163610,50000")
    while job.is_waiting():
        operator.status()
    assert job.receive() == "ok"
    assert operator.status()["state"] == "moving"


def stop_during_check(job, operator):
    job.expect("stop", "ok")
    job.wait_until("stopped")
    job.expect("unclamp near", "ok")
    job.stop_and_go_to(RINGS_START)
    job.store("fewer", RING, count=49_000)
    job.expect("jog 0,0,-1000 1", "ok 150005")
    job.send("clamps", "run fewer")
    assert job.receive() == "ok"
    time.sleep(0.1)
    operator.ask_urgently("stop")
    operator.wait_until("stopped")
    operator.ask_urgently("resume")
    assert job.receive() == "error stopped"
    assert operator.status()["queued"] == "0"


def clamp_during_check(job, operator):
    job.stop_and_go_to(RINGS_START)
    job.expect("pause", "ok")
    job.send("run rings")
    time.sleep(0.1)
    clamp = operator.ask("clamp pin 199990,99990,44000 200010,100010,46000")
    assert (job.receive(), clamp) in [
        ("error crosses-clamp pin move 1", "ok"),
        ("ok 150007 200006", "error in-the-way"),
    ]


def watcher_runs_jobs_in_a_burst(job):
    """Each move goes nowhere, so three runs make more reports than a watcher may be behind by."""
    job.stop_and_go_to("0,0,0")
    job.store("still", "jog 0,0,0 1000")
    job.store("few", RING, count=1000)  # Checking it gives each run the time to end.
    ended = int(job.status()["ended"])
    watcher = Caller()
    watcher.expect("watch", "ok")
    watcher.send(*["run still", "check few 0,100000,0"] * 3)
    for id in range(ended + 1, ended + 1 + 3 * LARGEST):
        while (line := watcher.receive()).startswith("ok "):
            pass
        assert line == f"done {id} 0,0,0", line


def cancel_most_of_a_job(job):
    job.stop_and_go_to("45000,10000,49000")
    job.store("long", "jog 5,0,0 100000")
    first = int(job.status()["ended"]) + 1
    last = first + LARGEST - 1
    watcher = Caller()
    watcher.expect("watch", "ok")
    job.expect("pause", "ok")
    job.expect("run long", f"ok {first} {last}")
    job.expect(f"cancel {first + 100}", "ok 49900")
    job.expect("jog 0,0,1 1000", "error queue-full")
    job.expect("resume", "ok")
    for n in range(100):
        assert watcher.receive() == f"done {first + n} {45005 + 5 * n},10000,49000"
    for id in range(first + 100, last + 1):
        assert watcher.receive() == f"canceled {id}"
    job.expect("jog 0,0,1 1000", f"ok {last + 1}")
    assert watcher.receive() == f"done {last + 1} 45500,10000,49001"


def cancel_during_check(job, operator):
    job.stop_and_go_to(RINGS_START)
    job.expect("pause", "ok")
    jog = int(job.ask("jog 0,0,-1000 1000").split()[1])
    job.send("clamps", "run fewer")
    assert job.receive().startswith("ok")
    time.sleep(0.1)
    operator.expect(f"cancel {jog}", "ok 49001")
    assert job.receive() == f"ok {jog + 1} {jog + 49_000}"
    assert operator.status()["queued"] == "0"


def peak_megabytes(server):
    with open(f"/proc/{server.pid}/status") as status:
        return next(int(line.split()[1]) for line in status if line.startswith("VmHWM")) / 1000


def shutdown_during_check(job, server):
    job.send("clamps", "check rings 20000,100000,1000")
    assert job.receive().startswith("ok")
    server.terminate()
    assert job.receive() == "", "the shutdown waited for the check"
    job.stream.close()
    job.socket.close()
    assert server.wait(10) == 0


def main():
    options = f"--listen 127.0.0.1:{PORT} --start 0,0,50000"
    server = subprocess.Popen([os.environ["PROGRAM"], *options.split()], stdout=subprocess.PIPE)
    try:
        assert server.stdout.readline().startswith(b"listening on ")
        job, watcher = Caller(), Caller()
        job.expect("home", "ok 1")
        job.wait_until("idle")
        job.stop_and_go_to("8000,30000,5000")
        watcher.expect("watch", "ok")
        long_job(job, watcher)
        stop_partway(job, watcher)
        watcher.socket.shutdown(socket.SHUT_RDWR)

        operator = Caller()
        slow_checks_hold_nobody_up(job, operator)
        stop_during_check(job, operator)
        clamp_during_check(job, operator)
        watcher_runs_jobs_in_a_burst(job)
        cancel_most_of_a_job(job)
        cancel_during_check(job, operator)
        assert peak_megabytes(server) < 500
        shutdown_during_check(job, server)
    finally:
        server.kill()


main()
