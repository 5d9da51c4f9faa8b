#!/usr/bin/env python3
"""Stops the built server's stage while real checks hold commands up. The cases run in order."""
import contextlib
import os
import select
import socket
import subprocess
import time

PORT = int(os.environ["PORT"])
START = "20000,100000,45000"
PLUNGE = "jog 0,0,-1000 20000"
LIFT = "jog 0,0,1000 20000"
STOPPED = "error stopped"


class Caller:
    def __init__(self):
        self.socket = socket.create_connection(("127.0.0.1", PORT), timeout=120)
        self.socket.setsockopt(socket.IPPROTO_TCP, socket.TCP_NODELAY, 1)
        self.unread = b""
        self.reports = []

    def send(self, *lines):
        self.socket.sendall("".join(f"{line}\n" for line in lines).encode())

    def receive(self):
        """Returns the next reply, or None if the connection closed. It sets reports aside."""
        while True:
            while b"\n" not in self.unread:
                if not (more := self.socket.recv(65536)):
                    return None
                self.unread += more
            line, self.unread = self.unread.split(b"\n", 1)
            if not line.startswith((b"done ", b"canceled ")):
                return line.decode()
            self.reports.append(line.decode())

    def is_waiting(self):
        return not self.unread and not select.select([self.socket], [], [], 0)[0]

    def expect_replies(self, *expected):
        replies = tuple(self.receive() for _ in expected)
        assert replies == expected, f"got {replies}, and not {expected}"

    def expect(self, line, expected):
        self.send(line)
        self.expect_replies(expected)

    def status(self):
        self.send("status")
        return dict(field.split("=") for field in self.receive().split()[1:])

    def wait_until(self, state):
        deadline = time.monotonic() + 60
        while self.status()["state"] != state:
            assert time.monotonic() < deadline, f"the stage was never {state}"
            time.sleep(0.005)

    def expect_reports_by_idle(self, *expected):
        self.wait_until("idle")
        self.status()  # The last reports may follow the reply that says it's idle.
        assert tuple(self.reports) == expected, f"got {self.reports}, and not {expected}"
        self.reports = []

    def store(self, name, move, count):
        self.expect(f"job {name} {count}", "ok")
        for first in range(1, count, 1000):
            self.send(*[f"add {name} {move}"] * 1000)
            self.expect_replies(*(f"ok {number}" for number in range(first, first + 1000)))

    def stop_and_resume(self):
        self.expect("stop", "ok")
        self.wait_until("stopped")
        self.expect("resume", "ok")

    def go_back(self, id):
        self.expect(f"line {START} 100000", f"ok {id}")
        self.wait_until("idle")


@contextlib.contextmanager
def during_check(caller):
    time.sleep(0.1)
    yield
    assert caller.is_waiting(), "the check ended too soon"


@contextlib.contextmanager
def new_server():
    command = [os.environ["PROGRAM"], "--listen", f"127.0.0.1:{PORT}"]
    server = subprocess.Popen(command, stdout=subprocess.PIPE)
    try:
        assert server.stdout.readline().startswith(b"listening on ")
        a, b, c, d = (Caller() for _ in range(4))
        a.expect("home", "ok 1")
        a.wait_until("idle")
        a.go_back(2)
        a.store("rings", "arc cw 0,0,0 90000,0 100000", 49_000)
        a.send("job peck 2", f"add peck {PLUNGE}", f"add peck {LIFT}")
        a.expect_replies("ok", "ok 1", "ok 2")
        b.expect("watch", "ok")
        yield server, a, b, c, d
    finally:
        server.kill()
        server.wait()


def waiting_their_turn(a, b, c, d):
    a.expect("jog 10000,0,0 1000", "ok 3")
    a.send("run rings")
    with during_check(a):
        c.send("run peck")
        b.expect("stop", "ok")
        b.wait_until("stopped")
        d.send("home")
        b.expect("resume", "ok")
    for caller in a, c, d:
        caller.expect_replies(STOPPED)
    b.expect_reports_by_idle("canceled 3")
    c.go_back(4)
    b.expect_reports_by_idle(f"done 4 {START}")


def behind_its_own_check(a, b):
    a.expect("jog 10000,0,0 1000", "ok 5")
    a.send(f"check rings {START}", PLUNGE)
    with during_check(a):
        b.stop_and_resume()
    a.expect_replies(f"ok {START}", STOPPED)
    b.expect_reports_by_idle("canceled 5")
    a.go_back(6)
    b.expect_reports_by_idle(f"done 6 {START}")


def an_old_resume(a, b):
    a.send("pause", "run rings", "resume", PLUNGE)
    a.expect_replies("ok")
    with during_check(a):
        b.expect("stop", "ok")
    a.expect_replies(STOPPED, STOPPED, STOPPED)
    status = a.status()
    assert (status["state"], status["position"]) == ("stopped", START), status
    a.expect("resume", "ok")
    assert a.status()["state"] == "idle"


def the_queues_end_hasnt_moved(a, b):
    a.send("run rings")
    with during_check(a):
        b.stop_and_resume()
    a.expect_replies(STOPPED)
    status = a.status()
    assert (status["state"], status["queued"]) == ("idle", "0"), status

    a.send("pause", f"arc cw {START} 110000,100000 100000", "run rings")
    a.expect_replies("ok", "ok 7")
    with during_check(a):
        b.stop_and_resume()
    a.expect_replies(STOPPED)
    b.expect_reports_by_idle("canceled 7")
    assert a.status()["position"] == START


def what_still_goes_ahead(a, b, c):
    a.send("stop", "resume", PLUNGE)
    a.expect_replies("ok", "ok", "ok 8")
    b.expect_reports_by_idle("done 8 20000,100000,44000")

    a.send("run rings")
    with during_check(a):
        b.stop_and_resume()
        c.send(LIFT)
    a.expect_replies(STOPPED)
    c.expect_replies("ok 9")
    b.expect_reports_by_idle(f"done 9 {START}")

    b.expect("stop", "ok")
    time.sleep(1)
    a.send(f"check rings {START}", "resume", "run peck")
    a.expect_replies(f"ok {START}", "ok", "ok 10 11")
    b.expect_reports_by_idle("done 10 20000,100000,44000", f"done 11 {START}")


def what_follows_an_answer_goes_ahead(operator):
    """Each line is sent the moment that the one before it is answered, on another connection."""
    callers = [Caller() for _ in range(100)]
    for n in range(1000):
        operator.expect("stop", "ok")
        callers[n % 100].expect("resume", "ok")
        callers[-n % 97].expect("jog 0,0,0 1000", f"ok {3 + n}")
        while operator.status()["state"] != "idle":
            pass


def a_watcher_thats_behind_goes_ahead(a, b):
    """The server is stuck sending b its reports when the stop ends."""
    a.store("many", "jog 1,0,0 1", 50_000)
    a.expect("pause", "ok")
    a.expect("run many", "ok 1003 51002")
    a.expect("stop", "ok")
    time.sleep(0.5)
    a.expect("resume", "ok")
    b.send("jog 0,0,0 1000")
    time.sleep(0.1)
    b.expect_replies("ok 51003")


def a_long_cut(a, b, c):
    """src/main.tests has this with an hour's wait."""
    e = Caller()
    a.expect("jog 200000,0,0 10", "ok 12")
    c.expect("pause", "ok")
    e.expect("stop", "ok")
    a.wait_until("stopped")
    a.expect("resume", "ok")
    b.expect_reports_by_idle("canceled 12")
    a.go_back(13)
    b.expect_reports_by_idle(f"done 13 {START}")


def a_shutdown_while_cutting(server, a, b):
    b.socket.sendall(b"sta")
    a.send(*["jog 10000,0,0 20000"] * 20)
    a.expect_replies(*(f"ok {id}" for id in range(14, 34)))
    time.sleep(0.1)
    server.terminate()
    b.expect_replies(None)
    assert b.reports == [], b.reports
    assert server.wait(10) == 0


def a_shutdown_during_a_check(server, a, c):
    a.send("run rings")
    with during_check(a):
        c.send(PLUNGE)
        time.sleep(0.1)
    server.terminate()
    a.expect_replies(None)
    c.expect_replies(STOPPED, None)
    assert server.wait(10) == 0


def main():
    with new_server() as (server, a, b, c, d):
        waiting_their_turn(a, b, c, d)
        behind_its_own_check(a, b)
        an_old_resume(a, b)
        the_queues_end_hasnt_moved(a, b)
        what_still_goes_ahead(a, b, c)
        a_long_cut(a, b, c)
        a_shutdown_while_cutting(server, a, b)
    with new_server() as (server, a, b, c, d):
        what_follows_an_answer_goes_ahead(d)
        a_watcher_thats_behind_goes_ahead(a, b)
        a_shutdown_during_a_check(server, a, c)


main()
