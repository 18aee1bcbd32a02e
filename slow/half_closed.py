#!/usr/bin/env python3
"""The work on a heavy hold stops a minute after its script has closed its sending side.

This takes over a minute, so the gate doesn't run it:

    stet build && PROGRAM=tmp/main PORT=5025 slow/half_closed.py
"""
import json
import os
import socket
import subprocess
import tempfile
import time

PORT = int(os.environ["PORT"])

with tempfile.NamedTemporaryFile("w") as scene:
    json.dump({"signals": [{"hertz": 1_000_000 + 10_007 * i, "dbm": 10} for i in range(32)]}, scene)
    scene.flush()
    command = [os.environ["PROGRAM"], "--listen", f"127.0.0.1:{PORT}", "--scene", scene.name]
    server = subprocess.Popen(command, stdout=subprocess.PIPE)
    try:
        assert server.stdout.readline().startswith(b"listening")
        script = socket.create_connection(("127.0.0.1", PORT), timeout=70)
        script.sendall(b"SWE:POIN 10001;FREQ:STOP 5 MHz;BAND 3 MHz;SWE:COUN 1000;HOLD:MAX?\n")
        time.sleep(2)  # The work has begun by then.
        script.shutdown(socket.SHUT_WR)
        closed = time.monotonic()
        assert script.recv(1) == b""
        assert 60 <= time.monotonic() - closed < 65
    finally:
        server.terminate()
        assert server.wait(10) == 0
