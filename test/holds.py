#!/usr/bin/env python3
"""Checks the work on holds in the built server, since work takes no time in a simulation."""
import itertools
import json
import os
import select
import socket
import struct
import subprocess
import time
from contextlib import contextmanager

PORT = int(os.environ["PORT"])
SINGLE = "*RST;INIT:CONT OFF"

# With 32 signals, each of these sweeps takes a second or more to work out.
HEAVY = f"{SINGLE};SWE:POIN 10001;FREQ:STOP 5 MHz;BAND 3 MHz;POW:ATT 0;SWE:COUN 1000"


@contextmanager
def server(*options):
    command = [os.environ["PROGRAM"], "--listen", f"127.0.0.1:{PORT}", *options]
    process = subprocess.Popen(command, stdout=subprocess.PIPE)
    try:
        assert process.stdout.readline().startswith(b"listening")
        yield
    finally:
        process.terminate()
        assert process.wait(10) == 0


@contextmanager
def within(seconds):
    began = time.monotonic()
    yield
    took = time.monotonic() - began
    assert took < seconds, f"took {took:.2f} s"


class Script:
    def __init__(self):
        self.socket = socket.create_connection(("127.0.0.1", PORT), timeout=60)
        self.stream = self.socket.makefile("rwb")

    def send(self, line):
        self.stream.write(line.encode() + b"\n")
        self.stream.flush()

    def read(self):
        return self.stream.readline().decode().strip()

    def ask(self, line):
        self.send(line)
        return self.read()

    def vanish(self):
        """Resets the connection."""
        self.socket.setsockopt(socket.SOL_SOCKET, socket.SO_LINGER, struct.pack("ii", 1, 0))
        self.stream.close()
        self.socket.close()


def time_for(sweeps, script):
    """Two seconds, or on a slow or busy machine, twice what fetching the sweeps would take."""
    began = time.monotonic()
    script.ask(";".join(["TRAC?"] * 50))
    return max(2, 2 * (time.monotonic() - began) * sweeps / 50)


with server():
    script = Script()
    script.ask(f"{SINGLE};SWE:COUN 1000;CALC:SOUR AVER;INIT;*OPC?")
    with within(time_for(1000, script)):
        assert script.ask("CALC:MARK:MAX;X?") in ("99000000", "102000000")

    # No way of reading it again redoes the work, not even on a new connection.
    with within(1):
        assert len({script.ask("CALC:MARK:Y?") for _ in range(100)}) == 1
    with within(2):
        for _ in range(10):
            Script().ask("HOLD:MAX?;MIN?;AVER?;CALC:SOUR MIN;CALC:PEAK?")

    # Scripts that want one hold share the work, and it goes on if the one that began it has gone.
    crowd = [Script() for _ in range(40)]
    script.ask("INIT;*OPC?")
    with within(time_for(1000, script)):
        script.send("HOLD:AVER?")
        time.sleep(0.05)
        for member in crowd:
            member.send("HOLD:AVER?")
        script.vanish()
        [levels] = {member.read() for member in crowd}
    assert levels.count(",") == 1000

    # Moving the reference level doesn't stop the work on a hold, or have it done again.
    script, other = Script(), Script()
    script.ask("POW:ATT 20;INIT;*OPC?")
    deadline = time_for(1000, script) + time.monotonic()
    script.send("HOLD:AVER?")
    for level in itertools.cycle(range(-100, 0)):
        assert time.monotonic() < deadline
        other.ask(f"DISP:TRAC:Y:RLEV {level};RLEV?")
        if select.select([script.socket], [], [], 0.01)[0]:
            break
    levels = script.read()
    assert levels.count(",") == 1000
    with within(2):
        for level in range(-50, 0):
            assert other.ask(f"DISP:TRAC:Y:RLEV {level};HOLD:AVER?") == levels

    # The largest hold is finished for those who waited, though it's discarded as its run ends.
    script, crowd = Script(), [Script() for _ in range(5)]
    script.ask(f"{SINGLE};SWE:POIN 10001;COUN 1000;INIT;*IDN?")
    script.send("*WAI;SWE:POIN 1001")
    for member in crowd:
        member.send("HOLD:MAX?;PRE?")
    [reply] = {member.read() for member in crowd}
    levels, preamble = reply.split(";")
    assert levels.count(",") == 10000 and preamble.startswith("0,3000000000,10001,")

    # A steady slope is the slowest shape to search. A line full of searches mustn't block others.
    # That includes a new script, even once the server has been busy for several seconds.
    slope = f"{SINGLE};SWE:POIN 10001;FREQ:CENT 97 MHz;SPAN 1 MHz;BAND 3 MHz"
    for _ in range(3):
        script, other = Script(), Script()
        script.ask(f"{slope};INIT;HOLD:MAX?")
        script.send("CALC:SOUR MAX" + ";PEAK?" * 200)
        time.sleep(0.05)
        with within(1):
            other.ask("*IDN?")
        assert script.read() == ";".join(["0"] * 200)

with open("scene.json", "w") as file:
    json.dump({"signals": [{"hertz": 1_000_000 + 10_007 * i, "dbm": 10} for i in range(32)]}, file)

with server("--scene", "scene.json"):
    script, other = Script(), Script()

    def begin_heavy_work(mode):
        script.send(f"{HEAVY};INIT:CONT {mode};INIT;HOLD:MAX?;PRE?")
        time.sleep(1.5)
        with within(2):
            assert other.ask("SWE:COUN:CURR?") == "1000"

    # A little work on a discarded hold is still finished.
    script.ask(f"{SINGLE};SWE:TIME 0.25;POIN 101;COUN 2;INIT;*IDN?")
    script.send("*WAI;POW:ATT 1")
    assert other.ask("HOLD:MAX?").count(",") == 100

    # More is given up for the next hold.
    begin_heavy_work("ON")
    with within(5):
        other.send("SWE:POIN 101;COUN 2")
        levels, preamble = script.read().split(";")
    assert levels.count(",") == 100 and preamble.endswith(",2")

    # Or it fails, if no other is coming.
    begin_heavy_work("OFF")
    with within(5):
        other.send("POW:ATT 1")
        assert script.read() == "9.91E37;9.91E37"
    assert script.ask("SYST:ERR?").startswith("-230")

    # The server is shut down in the middle of this.
    begin_heavy_work("OFF")
