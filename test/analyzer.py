"""What the checks of the built server share. Its path is in PROGRAM, and a free port is in PORT.

Each check starts a server of its own, so that none inherits another's settings.
"""
import json
import os
import select
import socket
import struct
import subprocess
import tempfile
import time
import unittest
from contextlib import contextmanager

PORT = int(os.environ["PORT"])
SINGLE = "*RST;INIT:CONT OFF"

# With a crowded scene, all of its products are inside the filter at every point. So each of these
# sweeps takes a second or more to work out.
SLOWEST_SWEEP = "SWE:POIN 10001;FREQ:STOP 5 MHz;BAND 3 MHz;POW:ATT 0"


def crowded_scene(count=32, **behavior):
    """Strong signals that are close together. A scene may have 32."""
    signals = [{"hertz": 1_000_000 + 10_007 * i, "dbm": 10, **behavior} for i in range(count)]
    return {"signals": signals}


@contextmanager
def server_command(scene=None):
    with tempfile.NamedTemporaryFile("w") as file:
        command = [os.environ["PROGRAM"], "--listen", f"127.0.0.1:{PORT}"]
        if scene is not None:
            json.dump(scene, file)
            file.flush()
            command += ["--scene", file.name]
        yield command


@contextmanager
def server(scene=None):
    """Runs the server, and then checks that it shuts down promptly and cleanly."""
    with server_command(scene) as command:
        process = subprocess.Popen(command, stdout=subprocess.PIPE)
        try:
            assert process.stdout.readline().startswith(b"listening"), "the server didn't start"
            yield
            process.terminate()
            assert process.wait(10) == 0, "the server didn't stop cleanly"
        finally:
            process.kill()
            process.wait()


@contextmanager
def within(seconds):
    began = time.monotonic()
    yield
    took = time.monotonic() - began
    assert took < seconds, f"took {took:.2f} s, and only {seconds:.2f} s is allowed"


class Script:
    """One connection to the server."""

    def __init__(self, timeout=60):
        self.socket = socket.create_connection(("127.0.0.1", PORT), timeout)
        self.replies = self.socket.makefile("rb")

    def send(self, line):
        self.socket.sendall(line.encode() + b"\n")

    def read(self):
        return self.replies.readline().decode().strip()

    def ask(self, line):
        self.send(line)
        return self.read()

    def has_reply(self, seconds):
        return bool(select.select([self.socket], [], [], seconds)[0])

    def close_sending_side(self):
        self.socket.shutdown(socket.SHUT_WR)

    def vanish(self):
        """Resets the connection."""
        self.socket.setsockopt(socket.SOL_SOCKET, socket.SO_LINGER, struct.pack("ii", 1, 0))
        self.replies.close()
        self.socket.close()


def send_and_close(line):
    """Sends one line and closes the sending side, as netcat does. Returns the reply's stream."""
    script = Script()
    script.send(line)
    script.close_sending_side()
    return script.replies


def run_checks():
    """Runs the calling script's checks, or just those that its arguments name."""
    unittest.main(warnings="ignore")  # The checks leave it to Python to close their connections.
