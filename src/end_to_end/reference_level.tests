// Moving the reference level, by a value or to the marker.
import tasks
import server/scenarios { wait, write_bytes }
import /src/commands
import ./client {
  around_pulse, around_tone, ask, ask_linked, ask_reference, expect_level, next_error, no_error,
  not_a_number, numbers, single, step, three_tones, to_marker, with_server, with_signals,
}

with scenarios

test "a finished run outlives the reference level, which begins no other" {
  with_server(() => {
    fetch = each("TRAC?;TRAC:PRE?", "HOLD:AVER?;PRE?", "CALC:PEAK?")
    before = ask("a", "{single};{three_tones};POW:ATT 25;INIT;{fetch}")
    expect ask("a", "DISP:TRAC:Y:RLEV -10;RLEV?") == "-10"
    expect ask("a", fetch) == before and ask("b", fetch) == before
    expect next_error("a") == 0

    expect ask("a", "SWE:POIN 101;TRAC?") == not_a_number
    expect ask("a", "DISP:TRAC:Y:RLEV -5;TRAC?") == not_a_number
    expect [next_error("a"), next_error("a"), next_error("a")] == [-230, -230, 0]
  })
}

test "a single run goes on while another script moves the reference level" {
  with_server(() => {
    // The attenuation is automatic, and is 10 dB at both levels.
    line = "{single};DISP:TRAC:Y:RLEV -30;SWE:TIME 0.4;SWE:COUN 5;INIT;*OPC?\n"
    start = Clock.monotonic()
    expect write_bytes("a", line, 1s).bytes().is_empty()
    expect write_bytes("b", "DISP:TRAC:Y:RLEV -40;SWE:COUN:CURR?\n", 10ms).bytes() == "2\n"
    wait(start + 1980ms - Clock.monotonic())
    expect write_bytes("a", "", 10ms).bytes().is_empty()
    expect write_bytes("a", "", 40ms).bytes() == "1\n"
  })
}

test "continuous sweeps go on after the reference level, and not after the attenuation" {
  with_server(() => {
    line = "{single};POW:ATT 20;SWE:TIME 0.1;SWE:COUN 10;INIT:CONT ON;HOLD:MAX?\n"
    expect write_bytes("a", line, 950ms).bytes().is_empty()
    expect write_bytes("a", "", 100ms).bytes().ends_with("\n")
    expect ask("a", "DISP:TRAC:Y:RLEV 5;SWE:COUN:CURR?") == "10"
    expect numbers(write_bytes("a", "HOLD:MAX?\n", 10ms).bytes().utf8_lossy().trim()).size == 1001
    expect ask("a", "POW:ATT 30;SWE:COUN:CURR?") == "0"
  })
}

test "a reference level that moves the attenuation restarts a run, until that has finished" {
  with_server(() => {
    _ = ask("a", "{single};{three_tones};SWE:TIME 10;COUN 3;INIT")
    wait(25s)
    expect ask("b", "DISP:TRAC:Y:RLEV 1.666;POW:ATT?;SWE:COUN:CURR?") == "25;2"
    expect ask("b", "DISP:TRAC:Y:RLEV 1.667;POW:ATT?;SWE:COUN:CURR?") == "30;0"
    wait(30s)
    expect numbers(ask("a", "HOLD:MAX?")).size == 1001
    expect numbers(ask("a", "HOLD:PRE?"))[5] == 30.0

    held = ask("a", "HOLD:MAX?;PRE?")
    expect ask("b", "DISP:TRAC:Y:RLEV 0;POW:ATT?;SWE:COUN:CURR?;HOLD:MAX?;PRE?") == "25;3;{held}"

    // Any other change discards it, even one that goes back to the run's own attenuation.
    expect ask("b", "{each("POW:ATT 30", "POW:ATT:AUTO OFF")};TRAC?") == not_a_number
    expect next_error("b") == -230
  })
}

test "fixing the attenuation where it is still discards, as does handing it back" {
  with_server(() => {
    for change in ["POW:ATT:AUTO OFF", "POW:ATT:AUTO ON", "POW:ATT 20"] {
      expect ask("a", "INIT:CONT OFF;INIT;*WAI;{change};POW:ATT?;TRAC?") == "20;{not_a_number}"
    }
  })
}

test "scripts that fight over the reference level all get the one hold" {
  with_server(() => {
    _ = ask("a", "{single};{around_tone};POW:ATT 25;SWE:COUN 4")
    _ = write_bytes("a", "INIT\n", 1ms)
    replies = simulate(only: [], () => tasks.map_index(3, i => {
      wait(i * 60ms)  // The run takes 100 ms.
      ask("client-{i}", "DISP:TRAC:Y:RLEV {i + 1};HOLD:AVER?;PRE?;DISP:TRAC:Y:RLEV -{i + 1}")
    }))

    expect replies[0].ends_with(",4")
    expect replies.all(reply => reply == ask("a", "HOLD:AVER?;PRE?"))
  })
}

test "the marker sets the reference level for everyone, from its own source" {
  with_server(() => {
    settings = "{single};{around_pulse};POW:ATT 20;SWE:COUN 14;CALC:SOUR MAX"
    expect ask("a", "{settings};INIT;CALC:MARK:MAX;SET:RLEV") == ""
    level = ask("b", ask_reference)
    expect_level(level, -30.0)
    expect ask("a", "CALC:MARK:Y?;X?;SYST:ERR?") == "{level};1090000000;{no_error}"

    source = each(commands.Source.all).name
    [set, read] = ask("a", "CALC:SOUR {source};{to_marker};{ask_reference};CALC:MARK:Y?")
        .split(';')
        .list()
      else panic("two replies")
    expect set == read
    expect ask("a", "TRAC:PRE?;HOLD:PRE?") == "{not_a_number};{not_a_number}"
  })
}

test "on the defaults, a finished run outlives the attenuation that follows the level" {
  with_server(() => {
    before = ask("a", "{single};INIT;CALC:MARK:MAX;TRAC?;TRAC:PRE?")
    [levels, preamble] = before.split(';').list() else panic("two replies")
    expect numbers(preamble)[5] == 20.0
    expect ask("a", "{to_marker};POW:ATT?;SWE:COUN:CURR?") == "15;1"
    expect ask("a", "TRAC?;TRAC:PRE?") == before
    expect ask("a", "DISP:TRAC:Y:RLEV -10;TRAC?;TRAC:PRE?") == before
    expect ask("b", "HOLD:MAX?;PRE?") == "{before},1"

    expect ask("a", "INIT;TRAC?") != levels and numbers(ask("a", "TRAC:PRE?"))[5] == 10.0
    expect next_error("a") == 0
    expect ask("a", "POW:ATT 30;TRAC?") == not_a_number
    expect next_error("a") == -230
  })
}

test "a sweep that's under way begins again when the attenuation follows the level" {
  with_server(() => {
    line = "{single};INIT:CONT {each("ON", "OFF")};SWE:TIME 1;INIT;TRAC?;TRAC:PRE?\n"
    _ = write_bytes("a", line, 500ms)
    _ = write_bytes("b", "DISP:TRAC:Y:RLEV -10\n", 10ms)
    expect write_bytes("a", "", 950ms).bytes().is_empty()
    expect write_bytes("a", "", 100ms).bytes().contains(";0,3000000000,1001,3000000,1,10,0,")
  })
}

test "a search goes on while the reference level follows it" {
  with_server(() => {
    _ = ask("a", "{single};{three_tones};POW:ATT 25;CALC:MARK:PEAK:THR -60;INIT;CALC:MARK:MAX")
    var stops = List<Text>()
    for code in [0, 0, -200] {
      stops.push(ask("a", "{to_marker};CALC:MARK:X?;MAX:NEXT"))
      expect next_error("a") == code
    }

    expect stops[..2].sorted() == ["100000000", "101000000"] and stops[2] == "103000000"
    level = ask("a", ask_reference)
    expect numbers(level)[0].is_near(-55.0, 0.1)
    expect ask("a", "{to_marker};{ask_reference}") == level
    expect [next_error("a"), next_error("a")] == [-200, 0]
  })
}

test "an automatic attenuation follows the marker's level, and the search goes on" {
  with_server(() => {
    _ = ask("a", "{single};{three_tones};CALC:MARK:PEAK:THR -60;INIT;CALC:MARK:MAX")
    (before, levels) = (ask("a", "CALC:MARK:X?"), ask("a", "TRAC?"))
    level = ask("a", "CALC:MARK:Y?")
    set: Text = each(to_marker, "DISP:TRAC:Y:RLEV {level}")
    expect ask("a", "{set};{ask_reference};POW:ATT?;CALC:MARK:X?") == "{level};15;{before}"
    expect [before, step("a", "NEXT")].sorted() == ["100000000", "101000000"]
    expect step("a", "NEXT") == "103000000"
    expect ask("a", "SYST:ERR?;TRAC?") == "{no_error};{levels}"
  })
}

test "a marker in the deepest noise is below the reference level's range" {
  with_server(() => {
    settings = "{single};FREQ:CENT 2 GHz;SPAN 1 kHz;BAND 1;SWE:TIME 10 ms;POW:ATT 0"
    expect ask("a", "{settings};INIT;CALC:MARK:MAX;SET:RLEV;{ask_reference}") == "0"
    expect next_error("a") == -222
    expect ask("a", "SWE:POIN 101;{to_marker}") == ""
    expect [next_error("a"), next_error("a")] == [-230, 0]
  })
}

test "a marker on carriers that add up to over 20 dBm is above that range" {
  with_signals(List.filled(12, (100_000, 10.0)), () => {
    expect_level(ask("a", "{single};{around_tone};POW:ATT 70;INIT;CALC:MARK:MAX;Y?"), 20.792)
    before = ask("a", "{ask_reference};CALC:MARK:X?;TRAC?")
    expect ask("a", "{to_marker};{ask_reference};CALC:MARK:X?;TRAC?") == before
    expect [next_error("a"), next_error("a")] == [-222, 0]
  })
}

test "setting the reference level to the marker fails as reading it does" {
  with_server(() => {
    _ = ask("a", "{single};{around_tone};CALC:SOUR {each("SWE", "MIN")}")
    _ = ask("a", each("INIT", "INIT;CALC:MARK:X 1 GHz", "BAND 1 kHz", "CALC:MARK:X 100 MHz;BAND 1"))
    ask_all = "{ask_reference};{ask_linked};SWE:COUN:CURR?;CALC:MARK:X?;*CLS"
    before = ask("a", ask_all)
    refusal = ask("a", "CALC:MARK:Y?;SYST:ERR?").trim_prefix("{not_a_number};")
    expect refusal.starts_with("-2")
    expect ask("a", "{to_marker};SYST:ERR?;ERR?") == "{refusal};{no_error}"
    expect ask("a", ask_all) == before
  })
}

test "CALC:MARK:SET:RLEV waits for its source, through another script's change or ABOR" {
  with_server(() => {
    (source, ready_after) = each(("SWE", 10s), ("MAX", 30s))
    _ = ask("a", "{single};{around_tone};SWE:TIME 10;COUN 3;CALC:SOUR {source};CALC:MARK:X 100 MHz")
    expect ask("a", "INIT;{to_marker};{ask_reference}") == ""
    if each(true, false) {
      _ = ask("b", "ABOR")
      expect ask("a", "") == "0"
      expect next_error("a") == -230
    } else {
      _ = ask("b", "POW:ATT 30")
      wait(ready_after - 1500ms)
      expect ask("b", ask_reference) == "0"
      expect ask("a", "") == "-10"
    }
  })
}

test "CALC:MARK:SET:RLEV takes no value, and isn't a query" {
  with_server(() => {
    (command, code) = each(("calculate:marker1:set:rlevel -10", -108), ("{to_marker}?", -113))
    expect ask("a", "CALC:MARK:MAX;{command}") == ""
    expect next_error("a") == code and ask("a", ask_reference) == "0"
  })
}
