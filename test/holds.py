#!/usr/bin/env python3
"""Checks the work on holds in the built server, since work takes no time in a simulation."""
import itertools
import time
from unittest import TestCase

from analyzer import SINGLE, SLOWEST_SWEEP, Script, crowded_scene, run_checks, server, within

LONGEST_RUN = f"{SINGLE};SWE:COUN 1000"


def time_for(sweeps, script):
    """Two seconds, or on a slow or busy machine, twice what fetching the sweeps would take."""
    began = time.monotonic()
    script.ask(";".join(["TRAC?"] * 50))
    return max(2, 2 * (time.monotonic() - began) * sweeps / 50)


class BuiltInSignals(TestCase):
    def test_a_hold_of_a_thousand_sweeps_is_ready_within_two_seconds(self):
        with server():
            script = Script()
            script.ask(f"{LONGEST_RUN};CALC:SOUR AVER;INIT;*OPC?")
            with within(time_for(1000, script)):
                self.assertIn(script.ask("CALC:MARK:MAX;X?"), ("99000000", "102000000"))

    def test_no_way_of_reading_a_hold_again_redoes_the_work(self):
        with server():
            script = Script()
            script.ask(f"{LONGEST_RUN};CALC:SOUR AVER;INIT;CALC:MARK:MAX;X?")
            with within(1):
                self.assertEqual(len({script.ask("CALC:MARK:Y?") for _ in range(100)}), 1)
            with within(2):
                for _ in range(10):
                    Script().ask("HOLD:MAX?;MIN?;AVER?;CALC:SOUR MIN;CALC:PEAK?")

    def test_scripts_share_the_work_on_a_hold_though_the_one_that_began_it_has_gone(self):
        with server():
            script, crowd = Script(), [Script() for _ in range(40)]
            script.ask(f"{LONGEST_RUN};INIT;*OPC?")
            with within(time_for(1000, script)):
                script.send("HOLD:AVER?")
                time.sleep(0.05)
                for member in crowd:
                    member.send("HOLD:AVER?")
                script.vanish()
                [levels] = {member.read() for member in crowd}
            self.assertEqual(levels.count(","), 1000)

    def test_the_reference_level_neither_stops_the_work_on_a_hold_nor_has_it_redone(self):
        with server():
            script, other = Script(), Script()
            script.ask(f"{LONGEST_RUN};POW:ATT 20;INIT;*OPC?")
            deadline = time_for(1000, script) + time.monotonic()
            script.send("HOLD:AVER?")
            for level in itertools.cycle(range(-100, 0)):
                self.assertLess(time.monotonic(), deadline)
                other.ask(f"DISP:TRAC:Y:RLEV {level};RLEV?")
                if script.has_reply(0.01):
                    break
            levels = script.read()
            self.assertEqual(levels.count(","), 1000)
            with within(2):
                for level in range(-50, 0):
                    self.assertEqual(other.ask(f"DISP:TRAC:Y:RLEV {level};HOLD:AVER?"), levels)

    def test_the_largest_hold_is_finished_though_it_is_discarded_as_its_run_ends(self):
        with server():
            script, crowd = Script(), [Script() for _ in range(5)]
            script.ask(f"{LONGEST_RUN};SWE:POIN 10001;INIT;*IDN?")
            script.send("*WAI;SWE:POIN 1001")
            for member in crowd:
                member.send("HOLD:MAX?;PRE?")
            [reply] = {member.read() for member in crowd}
            levels, preamble = reply.split(";")
            self.assertEqual(levels.count(","), 10000)
            self.assertRegex(preamble, "^0,3000000000,10001,")

    def test_a_line_full_of_searches_does_not_block_a_new_script(self):
        # A steady slope is the slowest shape to search.
        slope = f"{SINGLE};SWE:POIN 10001;FREQ:CENT 97 MHz;SPAN 1 MHz;BAND 3 MHz"
        with server():
            # In the later rounds, the server has been busy for several seconds.
            for _ in range(3):
                script, other = Script(), Script()
                script.ask(f"{slope};INIT;HOLD:MAX?")
                script.send("CALC:SOUR MAX" + ";PEAK?" * 200)
                time.sleep(0.05)
                with within(1):
                    other.ask("*IDN?")
                self.assertEqual(script.read(), ";".join(["0"] * 200))


class HeavyScene(TestCase):
    def begin_long_work(self, continuous):
        """Returns a script whose hold would take minutes, and another that's answered meanwhile."""
        script, other = Script(), Script()
        script.send(f"{LONGEST_RUN};{SLOWEST_SWEEP};INIT:CONT {continuous};INIT;HOLD:MAX?;PRE?")
        time.sleep(1.5)
        with within(2):
            self.assertEqual(other.ask("SWE:COUN:CURR?"), "1000")
        return script, other

    def test_a_little_work_on_a_discarded_hold_is_still_finished(self):
        with server(crowded_scene()):
            script, other = Script(), Script()
            script.ask(f"{SINGLE};SWE:TIME 0.25;POIN 101;COUN 2;INIT;*IDN?")
            script.send("*WAI;POW:ATT 1")
            self.assertEqual(other.ask("HOLD:MAX?").count(","), 100)

    def test_long_work_on_a_discarded_hold_is_given_up_for_the_next(self):
        with server(crowded_scene()):
            script, other = self.begin_long_work("ON")
            with within(5):
                other.send("SWE:POIN 101;COUN 2")
                levels, preamble = script.read().split(";")
            self.assertEqual(levels.count(","), 100)
            self.assertRegex(preamble, ",2$")

    def test_long_work_on_a_discarded_hold_fails_if_no_other_is_coming(self):
        with server(crowded_scene()):
            script, other = self.begin_long_work("OFF")
            with within(5):
                other.send("POW:ATT 1")
                self.assertEqual(script.read(), "9.91E37;9.91E37")
            self.assertRegex(script.ask("SYST:ERR?"), "^-230")

    def test_a_shutdown_stops_the_work_on_a_hold(self):
        with server(crowded_scene()):
            _still_connected = self.begin_long_work("OFF")


run_checks()
