#!/usr/bin/env python3
"""Drives the built server as an engineer's scripts would, at the largest sizes that it allows."""
import struct
import subprocess
from concurrent.futures import ThreadPoolExecutor
from unittest import TestCase

from analyzer import (
    SLOWEST_SWEEP, crowded_scene, run_checks, send_and_close, server, server_command, within,
)

LARGEST = "SWE:POIN 10001;FORM REAL,32"
AROUND_WEAK_SIGNAL = "FREQ:CENT 103 MHz;SPAN 1 MHz;BAND 3 kHz;POW:ATT 0"


def read_trace(reply, separator):
    assert reply.read(1) == b"#", "the trace isn't a block"
    size = int(reply.read(int(reply.read(1))))
    levels = struct.unpack(f">{size // 4}f", reply.read(size))
    assert reply.read(1) == separator and len(levels) == 10001, "the block has the wrong size"
    return levels


class BuiltInSignals(TestCase):
    def test_a_hundred_scripts_that_retune_each_get_a_trace_that_fits_its_preamble(self):
        def retune_and_fetch(client):
            reply = send_and_close(f"{LARGEST};FREQ:CENT {103_000 + client} kHz;:TRAC?;TRAC:PRE?")
            levels = read_trace(reply, b";")
            start, stop = map(int, reply.readline().split(b",")[:2])
            highest = start + levels.index(max(levels)) * (stop - start) // 10000
            self.assertEqual(highest, 103_000_000)

        with server():
            self.assertEqual(send_and_close(f"{AROUND_WEAK_SIGNAL};*OPC?").read(), b"1\n")
            with ThreadPoolExecutor(100) as pool:
                list(pool.map(retune_and_fetch, range(100)))

    def test_the_longest_line_of_fetches_is_answered_in_full(self):
        # It asks for 27 MB, which is more than a connection may keep.
        count = (4096 - len(LARGEST)) // len(";TRAC?")
        with server():
            reply = send_and_close(f"{AROUND_WEAK_SIGNAL}\n{LARGEST}{';TRAC?' * count}")
            for separator in [b";"] * (count - 1) + [b"\n"]:
                read_trace(reply, separator)

    def test_the_longest_line_of_settings_from_the_marker_works_out_the_largest_hold_once(self):
        lines = [
            f"{LARGEST};POW:ATT 20;SWE:COUN 1000;INIT:CONT OFF;CALC:SOUR AVER;CALC:MARK:MAX",
            "CALC:MARK:SET:RLEV" + ";RLEV" * 815,
            "CALC:MARK:Y?;DISP:TRAC:Y:RLEV?",
        ]
        with server():
            level, reference = map(float, send_and_close("\n".join(lines)).readline().split(b";"))
            self.assertEqual(level, reference)
            self.assertNotEqual(level, 0)


class MostSignals(TestCase):
    def fetch_promptly(self, scene, settings):
        """This takes two or three seconds at most. The limit leaves room for a busy machine."""
        with server(scene), within(10):
            read_trace(send_and_close(f"{LARGEST};{settings};POW:ATT 0;TRAC?"), b"\n")

    def test_a_trace_is_prompt_with_every_product_inside_the_filter(self):
        self.fetch_promptly(crowded_scene(), SLOWEST_SWEEP)

    def test_a_trace_is_prompt_with_every_signal_crossing_the_band_during_every_point(self):
        scene = crowded_scene(drift={"to_hertz": 3_000_000_000, "ms": 0.01})
        self.fetch_promptly(scene, "BAND 30 kHz;SWE:TIME 1")  # A point is 10 filters wide.

    def test_a_trace_is_prompt_with_every_signal_also_pulsed_fifty_times_in_every_point(self):
        drift, pulse = {"to_hertz": 3_000_000_000, "ms": 0.089}, {"on_ms": 0.001, "off_ms": 0.001}
        self.fetch_promptly(crowded_scene(drift=drift, pulse=pulse), "BAND 30 kHz;SWE:TIME 1")

    def test_one_more_signal_is_refused(self):
        with server_command(crowded_scene(33)) as command:
            self.assertEqual(subprocess.run(command, timeout=10).returncode, 2)


run_checks()
