#!/usr/bin/env python3
"""Checks the limit on a script that has closed its sending side, during the work on a hold.

This takes over a minute, so the gate doesn't run it:

    stet build && PROGRAM=tmp/main PORT=5025 slow/half_closed.py
"""
import sys
import time
from pathlib import Path
from unittest import TestCase

sys.path.insert(0, str(Path(__file__).resolve().parent.parent / "test"))
from analyzer import SLOWEST_SWEEP, Script, crowded_scene, run_checks, server


class HalfClosed(TestCase):
    def test_the_work_on_a_heavy_hold_stops_a_minute_after_the_close(self):
        with server(crowded_scene()):
            script = Script(timeout=70)
            script.send(f"{SLOWEST_SWEEP};SWE:COUN 1000;HOLD:MAX?")
            time.sleep(2)  # The work has begun by then.
            script.close_sending_side()
            closed = time.monotonic()
            self.assertEqual(script.replies.read(1), b"")
            took = time.monotonic() - closed
            self.assertTrue(60 <= took < 65, f"took {took:.2f} s")


run_checks()
