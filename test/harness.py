"""What the scripts share: the built relay, and sockets that talk to it."""
import contextlib
import math
import os
import random
import selectors
import socket
import subprocess
import time

PORT = int(os.environ["PORT"])

# The most stations that the relay allows, with the longest names.
FULL_ROSTER = [f"station-{number:024}" for number in range(64)]


def token(name):
    return f"the-secret-token-of-{name}"


@contextlib.contextmanager
def relay(names, *options):
    """Runs the relay, and checks that it stops cleanly afterward."""
    process = subprocess.Popen(
        [os.environ["PROGRAM"], "--listen", f"127.0.0.1:{PORT}", *options],
        env={
            **os.environ,
            "STATIONS": ",".join(f"{name}:{token(name)}" for name in names),
            "TEAM": f"tess:{token('tess')}",
        },
        stdout=subprocess.PIPE,
    )
    try:
        assert process.stdout.readline().startswith(b"listening"), "the relay didn't start"
        yield process
        process.terminate()
        assert process.wait(10) == 0, "the relay didn't stop cleanly"
    finally:
        process.kill()


class Client:
    def __init__(self):
        self.socket = socket.socket(socket.AF_INET, socket.SOCK_DGRAM)
        self.socket.connect(("127.0.0.1", PORT))
        self.socket.settimeout(20)

    def send(self, *words):
        self.socket.send(" ".join(map(str, words)).encode())

    def receive(self):
        return self.socket.recv(2048).decode()

    def wait_for(self, verb):
        """Skips to the next message of this kind, and returns its other words."""
        while True:
            first, *rest = self.receive().split()
            if first == verb:
                return rest


def as_team(*command, timeout=20):
    """Runs the sample client, and returns its lines, each as a list of words."""
    text = subprocess.run(
        [f"{os.environ['BIN']}/client", "--relay", f"127.0.0.1:{PORT}", *command],
        env={**os.environ, "TOKEN": token("tess")},
        stdout=subprocess.PIPE,
        check=True,
        text=True,
        timeout=timeout,
    ).stdout
    return [line.split() for line in text.splitlines()]


def report():
    return as_team("report")


class Laboratory:
    """Stations whose true offsets are known, which check every offset that they're told.

    The clocks are years apart, and `wanderer` swings by 50 ms. `bias(opener, responder)` is a
    link's error in nanoseconds. Each reply is sent `copies()` times.
    """

    def __init__(self, names, wanderer, bias, copies=lambda: 1):
        self.wanderer, self.bias, self.copies = wanderer, bias, copies
        self.epochs = {name: random.Random(name).randrange(10**10, 10**18) for name in names}
        self.clients = {name: Client() for name in names}
        self.selector = selectors.DefaultSelector()
        for name, client in self.clients.items():
            self.selector.register(client.socket, selectors.EVENT_READ, name)
        self.errors = {}  # for each exchange, how wrong its two clocks are
        self.offsets_checked = 0

    def run(self, seconds):
        for name, client in self.clients.items():
            client.send("hello", token(name))
        end = time.monotonic() + seconds
        while time.monotonic() < end:
            for key, _ in self.selector.select(0.1):
                self.answer(key.data, *self.clients[key.data].receive().split())

    def error(self, name):
        swing = 5e7 * math.sin(time.monotonic() * 30) if name == self.wanderer else 0
        return self.epochs[name] + int(swing)

    def answer(self, name, verb, exchange, *rest):
        if verb == "welcome":
            return
        if verb == "start":
            other = rest[0]
            self.errors[exchange] = {
                name: self.error(name),
                other: self.error(other) + self.bias(name, other),
            }

        errors = self.errors[exchange]
        if verb == "offset":
            # An offset is right to within half the delay, and the relay's microsecond stamps.
            other, offset, delay = rest[0], int(rest[1]), int(rest[2])
            truth = (errors[other] - errors[name]) * 1000
            assert abs(offset - truth) <= delay // 2 + 5_000_000, (offset, truth, delay)
            self.offsets_checked += 1
            return

        assert verb != "impossible", "honest stamps were refused"
        reply = {"start": "probe", "probe": "echo", "echo": "done"}[verb]
        for _ in range(self.copies()):
            stamps = [time.monotonic_ns() + errors[name]] * (2 if reply == "echo" else 1)
            self.clients[name].send(reply, exchange, *stamps)
