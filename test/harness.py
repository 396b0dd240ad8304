"""What the scripts share: the built relay, and sockets that talk to it."""
import contextlib
import os
import socket
import subprocess

PORT = int(os.environ["PORT"])


def token(name):
    return f"the-secret-token-of-{name}"


@contextlib.contextmanager
def relay(names, *options):
    """Runs the relay, and checks that it stops cleanly afterward."""
    process = subprocess.Popen(
        [os.environ["PROGRAM"], "--listen", f"127.0.0.1:{PORT}", *options],
        env={
            **os.environ,
            "STATIONS": ",".join(f"{name}:{token(name)}" for name in names),
            "TEAM": f"tess:{token('tess')}",
        },
        stdout=subprocess.PIPE,
    )
    try:
        assert process.stdout.readline().startswith(b"listening"), "the relay didn't start"
        yield process
        process.terminate()
        assert process.wait(10) == 0, "the relay didn't stop cleanly"
    finally:
        process.kill()


class Client:
    def __init__(self):
        self.socket = socket.socket(socket.AF_INET, socket.SOCK_DGRAM)
        self.socket.connect(("127.0.0.1", PORT))
        self.socket.settimeout(20)

    def send(self, *words):
        self.socket.send(" ".join(map(str, words)).encode())

    def receive(self):
        return self.socket.recv(2048).decode()

    def wait_for(self, verb):
        """Skips to the next message of this kind, and returns its other words."""
        while True:
            first, *rest = self.receive().split()
            if first == verb:
                return rest
