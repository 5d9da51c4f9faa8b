"""What the scripts share: starting the built server, and calling it. This isn't a script itself."""
import collections
import contextlib
import os
import resource
import select
import socket
import subprocess
import sys
import time

PORT = int(os.environ["PORT"])

LARGEST = 50_000  # the most moves that a job can have

# A job of these takes some seconds to check, and fits the default travel from START.
RING = "arc cw 0,0,0 90000,0 100000"
START = "20000,100000,45000"


def run_cases(*cases):
    """Runs the cases that the command line names, or else all. Each starts its own server."""
    by_name = {case.__name__: case for case in cases}
    for name in sys.argv[1:] or by_name:
        by_name[name]()


class Server:
    """The built program, for the length of a `with` block. Its callers are closed with it."""

    def __init__(self, options="", max_files=None):
        def limit_files():
            resource.setrlimit(resource.RLIMIT_NOFILE, (max_files, max_files))

        self.callers = []
        self.process = subprocess.Popen(
            [os.environ["PROGRAM"], "--listen", f"127.0.0.1:{PORT}", *options.split()],
            stdout=subprocess.PIPE,
            preexec_fn=limit_files if max_files else None,
        )

    def __enter__(self):
        assert self.process.stdout.readline().startswith(b"listening on ")
        return self

    def __exit__(self, *_):
        self.process.kill()
        self.process.wait()
        for caller in self.callers:
            caller.close()

    def connect(self):
        self.callers.append(Caller())
        return self.callers[-1]

    def connect_watcher(self):
        watcher = self.connect()
        watcher.expect("watch", "ok")
        watcher.is_watching = True
        return watcher

    def expect_clean_exit(self):
        assert self.process.wait(10) == 0

    def peak_megabytes(self):
        with open(f"/proc/{self.process.pid}/status") as status:
            return next(int(line.split()[1]) for line in status if line.startswith("VmHWM")) / 1000


@contextlib.contextmanager
def server_at(step):
    """Yields a server whose stage is homed and idle on that step. The next move is 3."""
    with Server("--start 0,0,50000") as server:
        setup = server.connect()
        setup.expect("home", "ok 1")
        setup.wait_until("idle")
        setup.expect(f"line {step} 100000", "ok 2")
        setup.wait_until("idle")
        setup.close()
        yield server


@contextlib.contextmanager
def measured_server_at(step):
    """Is like `server_at`, and the server has to stay within 500 MB."""
    with server_at(step) as server:
        yield server
        assert server.peak_megabytes() < 500


@contextlib.contextmanager
def during_check(caller):
    """The block has to be over before the check that the caller has just asked for."""
    time.sleep(0.1)
    yield
    assert caller.is_waiting(), "the check ended too soon"


class Caller:
    def __init__(self):
        self.socket = socket.create_connection(("127.0.0.1", PORT), timeout=120)
        self.socket.setsockopt(socket.IPPROTO_TCP, socket.TCP_NODELAY, 1)
        self.lines = collections.deque()
        self.partial_line = b""
        self.is_watching = False
        self.reports = []  # those that came while it was waiting for a reply

    def close(self):
        self.socket.close()

    def send(self, *lines):
        self.socket.sendall("".join(f"{line}\n" for line in lines).encode())

    def receive(self):
        """Returns the next line of any kind, or None if the connection has closed."""
        while not self.lines:
            if not (more := self.socket.recv(65536)):
                assert not self.partial_line, f"it closed after {self.partial_line!r}"
                return None
            *whole, self.partial_line = (self.partial_line + more).split(b"\n")
            self.lines.extend(whole)
        return self.lines.popleft().decode()

    def next_reply(self):
        """Is like `receive`, but sets a watcher's reports aside."""
        while True:
            line = self.receive()
            if not (self.is_watching and line and line.startswith(("done ", "canceled "))):
                return line
            self.reports.append(line)

    def is_waiting(self):
        return not self.lines and not select.select([self.socket], [], [], 0.005)[0]

    def ask(self, line):
        self.send(line)
        return self.next_reply()

    def ask_urgently(self, line):
        started = time.monotonic()
        reply = self.ask(line)
        took = time.monotonic() - started
        assert reply.startswith("ok") and took < 0.2, f"{line!r} got {reply!r} after {took} s"
        return reply

    def expect(self, line, expected):
        reply = self.ask(line)
        assert reply == expected, f"{line!r} got {reply!r}, and not {expected!r}"

    def expect_replies(self, *expected):
        replies = tuple(self.next_reply() for _ in expected)
        assert replies == expected, f"got {replies}, and not {expected}"

    def status(self):
        return dict(field.split("=") for field in self.ask_urgently("status").split()[1:])

    def expect_status(self, **expected):
        status = self.status()
        assert expected.items() <= status.items(), f"got {status}, and not {expected}"

    def wait_until(self, state):
        deadline = time.monotonic() + 60
        while self.status()["state"] != state:
            assert time.monotonic() < deadline, f"the stage was never {state}"
            time.sleep(0.005)

    def expect_reports_by_idle(self, *expected):
        self.wait_until("idle")
        self.status()  # The last reports may follow the reply that says it's idle.
        assert tuple(self.reports) == expected, f"got {self.reports}, and not {expected}"
        self.reports = []

    def store(self, name, moves):
        """It sends a batch at a time, so that the replies can't fill the buffers."""
        self.expect(f"job {name} {len(moves)}", "ok")
        for sent in range(0, len(moves), 1000):
            batch = moves[sent : sent + 1000]
            self.send(*(f"add {name} {move}" for move in batch))
            self.expect_replies(*(f"ok {sent + n}" for n in range(1, len(batch) + 1)))

    def stop_and_resume(self):
        assert self.ask_urgently("stop") == "ok"
        self.wait_until("stopped")
        assert self.ask_urgently("resume") == "ok"
