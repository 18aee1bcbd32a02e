#!/usr/bin/env python3
"""Drives the built server as an engineer's scripts would, at the largest sizes that it allows."""
import json
import os
import socket
import struct
import subprocess
import time
from concurrent.futures import ThreadPoolExecutor
from contextlib import contextmanager

PORT = int(os.environ["PORT"])
COMMAND = [os.environ["PROGRAM"], "--listen", f"127.0.0.1:{PORT}"]
LARGEST = "SWE:POIN 10001;FORM REAL,32"


@contextmanager
def server(*options):
    process = subprocess.Popen(COMMAND + list(options), stdout=subprocess.PIPE)
    try:
        assert process.stdout.readline().startswith(b"listening")
        yield
    finally:
        process.terminate()
        assert process.wait(10) == 0


def send(line):
    """Sends one line and closes the sending side, as netcat does. Returns the reply's stream."""
    with socket.create_connection(("127.0.0.1", PORT), timeout=60) as connection:
        connection.sendall(line.encode() + b"\n")
        connection.shutdown(socket.SHUT_WR)
        return connection.makefile("rb")


def read_trace(reply, separator):
    assert reply.read(1) == b"#"
    size = int(reply.read(int(reply.read(1))))
    levels = struct.unpack(f">{size // 4}f", reply.read(size))
    assert reply.read(1) == separator and len(levels) == 10001
    return levels


def retune_and_fetch(client):
    """The 103 MHz signal is where the preamble puts it, whoever tuned the instrument last."""
    reply = send(f"{LARGEST};FREQ:CENT {103_000 + client} kHz;:TRAC?;TRAC:PRE?")
    levels = read_trace(reply, b";")
    start, stop = map(int, reply.readline().split(b",")[:2])
    assert start + levels.index(max(levels)) * (stop - start) // 10000 == 103_000_000


def fetch_promptly(settings):
    """This takes two or three seconds at most. The limit leaves room for a slow, busy machine."""
    began = time.monotonic()
    read_trace(send(f"{LARGEST};{settings};POW:ATT 0;TRAC?"), b"\n")
    assert time.monotonic() - began < 10


def scene_of(count, **behavior):
    signals = [{"hertz": 1_000_000 + 10_007 * i, "dbm": 10, **behavior} for i in range(count)]
    with open("scene.json", "w") as file:
        json.dump({"signals": signals}, file)
    return ["--scene", "scene.json"]


with server():
    assert send("FREQ:CENT 103 MHz;SPAN 1 MHz;BAND 3 kHz;POW:ATT 0;*OPC?").read() == b"1\n"
    with ThreadPoolExecutor(100) as pool:
        list(pool.map(retune_and_fetch, range(100)))

    # The longest line asks for 27 MB, which is more than a connection may hold.
    count = (4096 - len(LARGEST)) // len(";TRAC?")
    reply = send(LARGEST + ";TRAC?" * count)
    for separator in [b";"] * (count - 1) + [b"\n"]:
        read_trace(reply, separator)

    # The longest line of settings from the marker works out the largest hold just once.
    settings = f"*RST;{LARGEST};POW:ATT 20;SWE:COUN 1000;INIT:CONT OFF;CALC:SOUR AVER;CALC:MARK:MAX"
    reply = send(f"{settings}\nCALC:MARK:SET:RLEV{';RLEV' * 815}\nCALC:MARK:Y?;DISP:TRAC:Y:RLEV?")
    level, reference = map(float, reply.readline().split(b";"))
    assert level == reference != 0

# The most signals, with all of their products inside the filter at every point.
with server(*scene_of(32)):
    fetch_promptly("FREQ:STOP 5 MHz;BAND 3 MHz")

    # The work on a trace is a wait too, in which a script can go and another take over.
    with socket.create_connection(("127.0.0.1", PORT), timeout=60) as gone:
        gone.sendall(b"CALC:MARK:MAX;MAX;*OPC?\n")
        time.sleep(0.1)
        gone.sendall(b"*RST\n")
        gone.shutdown(socket.SHUT_WR)
        assert send("DISP:TRAC:Y:RLEV -1;RLEV?").read() == b"-1\n"
        assert gone.makefile("rb").read() == b"1\n"
    assert send("DISP:TRAC:Y:RLEV?").read() == b"-1\n"

# And with each of them crossing the whole band during every point, whose slice is 10 filters wide.
with server(*scene_of(32, drift={"to_hertz": 3_000_000_000, "ms": 0.01})):
    fetch_promptly("BAND 30 kHz;SWE:TIME 1")

# And with each of them pulsed as well, fifty times in every point.
drift, pulse = {"to_hertz": 3_000_000_000, "ms": 0.089}, {"on_ms": 0.001, "off_ms": 0.001}
with server(*scene_of(32, drift=drift, pulse=pulse)):
    fetch_promptly("BAND 30 kHz;SWE:TIME 1")

assert subprocess.run(COMMAND + scene_of(33), timeout=10).returncode == 2
