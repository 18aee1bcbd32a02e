#!/usr/bin/env python3
"""Checks a script that goes during the work on a trace, which takes no time in a simulation."""
import time
from unittest import TestCase

from analyzer import SINGLE, SLOWEST_SWEEP, Script, crowded_scene, run_checks, server


class CutOff(TestCase):
    def test_a_script_that_goes_during_the_work_on_a_trace_cannot_undo_a_later_change(self):
        with server(crowded_scene()):
            gone, other = Script(), Script()
            gone.ask(f"{SINGLE};{SLOWEST_SWEEP};INIT;*OPC?")  # So it won't wait for the sweep.
            gone.send("CALC:MARK:MAX;MAX;*OPC?")
            time.sleep(0.1)
            gone.send("*RST")
            gone.close_sending_side()
            self.assertEqual(other.ask("DISP:TRAC:Y:RLEV -1;RLEV?"), "-1")
            self.assertEqual(gone.replies.read(), b"1\n")
            self.assertEqual(other.ask("DISP:TRAC:Y:RLEV?"), "-1")


run_checks()
