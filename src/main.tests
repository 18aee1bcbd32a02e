// These tests run the real main on a simulated network and clock, so a wait takes no time and a
// race can be repeated.
import tasks
import server/scenarios { close, wait, write_bytes, write_bytes_until }
import ./commands
import ./end_to_end/client {
  Meddling, Waiting, around_pulse, around_tone, ask, ask_linked, ask_reference, expect_level,
  identity, next_error, no_error, not_a_number, numbers, overdriven, send_and_close, single, step,
  three_tones, to_marker, with_scene, with_server, with_signals,
}

// ## Peaks

test "a search goes down through the peaks, and then turns the marker off" with scenarios {
  with_server(() => {
    expect ask("a", "{overdriven};CALC:MARK:MAX;X?;Y?") == "100000000;-10"
    expect [step("a", "NEXT"), step("a", "NEXT")] == ["101000000", "103000000"]
    expect ask("a", "CALC:MARK:Y?") == "-55"
    expect [step("a", "NEXT"), step("a", "NEXT")].sorted() == ["102000000", "99000000"]
    expect next_error("a") == 0
    expect [step("a", "NEXT"), step("a", "LEFT")] == [not_a_number, not_a_number]
    expect ask("a", "SYST:ERR?") == `-200,"Execution error: no peak found"`
  })
}

test "a search isn't disturbed by another script's search or settings" with scenarios {
  with_server(() => {
    _ = ask("a", "{overdriven};CALC:MARK:X 101.5 MHz")
    expect step("a", "RIGHT") == "102000000"
    expect ask("b", "FREQ:CENT 200 MHz;CALC:MARK:MAX;X?") == "201000000"
    expect [step("a", "RIGHT"), step("a", "LEFT")] == ["103000000", "101000000"]
    expect ask("a", "CALC:MARK:Y?;SYST:ERR?")
      == `9.91E37;-200,"Execution error: the marker is outside the span"`
  })
}

test "a search doesn't meet a drifting signal again in a later sweep" with scenarios {
  with_server(() => {
    expect ask("a", "FREQ:CENT 434 MHz;SPAN 10 MHz;CALC:MARK:MAX;X?") == "433000000"
    wait(15s)
    expect ask("a", "CALC:PEAK?").starts_with("1,4340")
    expect step("a", "NEXT") == not_a_number
  })
}

test "a search from a frequency doesn't stop again on the peak that's there" with scenarios {
  with_server(() => {
    // The top of each signal is flat for several points.
    _ = ask("a", "FREQ:CENT 100.5 MHz;SPAN 3 MHz;BAND 100 kHz;SWE:POIN 10001")
    expect ask("a", "CALC:MARK:X 100 MHz;Y?") == "-10"
    expect step("a", "LEFT") == not_a_number
    expect step("a", "NEXT").starts_with("100999")
    expect step("a", "LEFT") == not_a_number
  })
}

test "a search with no trace leaves no marker" with scenarios {
  with_server(() => {
    expect step("a", "NEXT") == not_a_number
    expect ask("a", "CALC:MARK:MAX;INIT:CONT OFF;ABOR;CALC:MARK:MAX;X?") == not_a_number
  })
}

test "a step that can't begin a search turns the marker off" with scenarios {
  with_server(() => {
    (change, code) = each(("POW:ATT 5", -230), ("FREQ:CENT 200 MHz;INIT", -200))
    _ = ask("a", "{overdriven};INIT:CONT OFF;CALC:MARK:X 101 MHz")
    _ = ask("b", change)
    expect step("a", each("NEXT", "LEFT", "RIGHT")) == not_a_number
    expect next_error("a") == code
  })
}

test "the list of peaks obeys the threshold and the excursion" with scenarios {
  with_server(() => {
    expect ask("a", "{overdriven};CALC:MARK:PEAK:THR -58;THR?;CALC:PEAK?")
      == "-58;3,100000000,-10,101000000,-10,103000000,-55"
    expect ask("a", "CALC:MARK:PEAK:EXC 100 dB;EXC?;CALC:PEAK?") == "100;0"
  })
}

// Whether the trace falls by the excursion on one side of a point, before anything outranks it.
fn falls_away(levels: [F64], point: Int, way: Int, excursion: F64) -> Bool {
  var at = point + way
  while levels.get(at) is some(level) {
    if level > levels[point] or (way < 0 and level == levels[point]) { return false }
    if levels[point] - level > excursion - 0.0005 { return true }  // Levels have three places.
    at += way
  }

  false
}

// Whether the trace stays within the excursion of a peak, all the way from it to the marker.
fn is_on_top(levels: [F64], peak: Int, marker: Int, excursion: F64) -> Bool {
  levels[min(peak, marker)..max(peak, marker) + 1].all(
    level => levels[peak] - level < excursion - 0.0005
  )
}

type Point = Int where 0 <= it <= 100
type Move = next | left | right | retune
type Moves = List<Move> where it.size <= 20
type Fall = Int where 1 <= it <= 6  // Below 5 dB, the noise has peaks too.

fn hertz_at(point: Int) -> Text { "{95_000_000 + 100_000 * point}" }

test "any search goes where a script works out from the trace" (
  source: commands.Source,
  start: Point?,
  excursion: Fall,
  moves: Moves,
) with scenarios {
  with_server(() => {
    fetch: Text = if source is :sweep { "TRAC?" } else { "HOLD:{source.name}?" }
    levels = numbers(ask("a", "{overdriven};SWE:POIN 101;COUN 2;INIT:CONT OFF;*WAI;{fetch}"))
    _ = ask("a", "CALC:SOUR {source.name};CALC:MARK:PEAK:EXC {excursion}")
    _ = ask(
      "a",
      if start is some(point) { "CALC:MARK:X {hertz_at(point)}" } else { "CALC:MARK:MAX" },
    )
    var position = start else 50, is_searching = start is none
    var unseen = List
      .filled_by(101, point => point)
      .filter(
        point => not is_on_top(levels, point, position, F64(excursion))
          and [-1, 1].all(way => falls_away(levels, point, way, F64(excursion)))
      )
    expect ask("a", "CALC:MARK:X?") == hertz_at(position)
    for move in moves {
      expected: Int? = match move {
        :next => unseen.min_by(point => (-levels[point], point))
        :left => unseen.last_where(point => point < position)
        :right => unseen.first_where(point => point > position)
        :retune => {
          if is_searching {
            _ = ask("a", "FREQ:SPAN 1 MHz;CALC:MARK:PEAK:EXC 50;CALC:SOUR MIN;INIT;CALC:PEAK?")
          }

          continue
        }
      }

      expect step("a", move.name) == (expected.map(hertz_at) else not_a_number)
      is_searching = true
      position = expected else position
      unseen.retain(point => point != position)
    }
  })
}

test "a pulsed signal is several peaks in a sweep, and one in the maximum" with scenarios {
  with_server(() => {
    settings = "{single};{around_pulse};BAND 1 MHz;SWE:TIME 0.2;SWE:COUN 7;CALC:MARK:PEAK:THR -60"
    expect write_bytes("a", "{settings};INIT;*OPC?\n", 1350ms).bytes().is_empty()
    expect write_bytes("a", "", 100ms).bytes() == "1\n"
    expect numbers(ask("a", "CALC:PEAK?"))[0] > 2.0

    [count, hertz, dbm] = numbers(ask("a", "CALC:SOUR MAX;CALC:PEAK?")) else panic("one peak")
    expect count == 1.0 and hertz.is_near(1090e6, 0.1e6) and dbm.is_near(-30.0, 0.05)
    expect numbers(ask("a", "CALC:MARK:MAX;X?")) == [hertz]
    expect numbers(ask("a", "CALC:MARK:Y?")) == [dbm]

    // The marker reads whichever levels are the source now, and the search goes on in its own.
    lowest = numbers(ask("a", "HOLD:MIN?"))[((hertz - 1085e6) / 10e3).to_int_clamped(0, 1000)]
    expect numbers(ask("a", "CALC:SOUR MIN;CALC:MARK:Y?")) == [lowest]
    expect step("a", "NEXT") == not_a_number
    expect ask("b", "CALC:SOUR?") == "SWE"
  })
}

test "a search of a hold waits and fails as a fetch would, and isn't a fetch" with scenarios {
  with_server(() => {
    (search, found) = each(
      ("CALC:MARK:MAX;X?", "100000000"),
      ("CALC:MARK:X 99.6 MHz;CALC:MARK:MAX:RIGHT;:CALC:MARK:X?", "100000000"),
      ("CALC:MARK:X 100 MHz;Y?", "-10"),
      ("CALC:PEAK?", "1,100000000,-10"),
    )
    expect ask("a", "{single};{around_tone};SWE:TIME 0.5;COUN 5;CALC:SOUR AVER;INIT;{search}") == ""
    expect [ask("a", ""), ask("a", "")] == ["", found]
    expect ask("a", "HOLD:PRE?;TRAC:PRE?;*CLS") == "{not_a_number};{not_a_number}"

    expect ask("a", "INIT;{search}") == ""
    _ = ask("b", "ABOR")
    expect ask("a", "") == not_a_number
    expect next_error("a") == -230
  })
}

// ## The reference level

test "a finished run outlives the reference level, which begins no other" with scenarios {
  with_server(() => {
    fetch = each("TRAC?;TRAC:PRE?", "HOLD:AVER?;PRE?", "CALC:PEAK?")
    before = ask("a", "{single};{three_tones};POW:ATT 25;INIT;{fetch}")
    expect ask("a", "DISP:TRAC:Y:RLEV -10;RLEV?") == "-10"
    expect ask("a", fetch) == before and ask("b", fetch) == before
    expect next_error("a") == 0

    expect ask("a", "SWE:POIN 101;TRAC?") == not_a_number
    expect ask("a", "DISP:TRAC:Y:RLEV -5;TRAC?") == not_a_number
    expect [next_error("a"), next_error("a"), next_error("a")] == [-230, -230, 0]
  })
}

test "a single run goes on while another script moves the reference level" with scenarios {
  with_server(() => {
    // The attenuation is automatic, and is 10 dB at both levels.
    line = "{single};DISP:TRAC:Y:RLEV -30;SWE:TIME 0.4;SWE:COUN 5;INIT;*OPC?\n"
    start = Clock.monotonic()
    expect write_bytes("a", line, 1s).bytes().is_empty()
    expect write_bytes("b", "DISP:TRAC:Y:RLEV -40;SWE:COUN:CURR?\n", 10ms).bytes() == "2\n"
    wait(start + 1980ms - Clock.monotonic())
    expect write_bytes("a", "", 10ms).bytes().is_empty()
    expect write_bytes("a", "", 40ms).bytes() == "1\n"
  })
}

test "continuous sweeps go on after the reference level, and not after the attenuation"
    with scenarios {
  with_server(() => {
    line = "{single};POW:ATT 20;SWE:TIME 0.1;SWE:COUN 10;INIT:CONT ON;HOLD:MAX?\n"
    expect write_bytes("a", line, 950ms).bytes().is_empty()
    expect write_bytes("a", "", 100ms).bytes().ends_with("\n")
    expect ask("a", "DISP:TRAC:Y:RLEV 5;SWE:COUN:CURR?") == "10"
    expect numbers(write_bytes("a", "HOLD:MAX?\n", 10ms).bytes().utf8_lossy().trim()).size == 1001
    expect ask("a", "POW:ATT 30;SWE:COUN:CURR?") == "0"
  })
}

test "a reference level that moves the attenuation restarts a run, until that has finished"
    with scenarios {
  with_server(() => {
    _ = ask("a", "{single};{three_tones};SWE:TIME 10;COUN 3;INIT")
    wait(25s)
    expect ask("b", "DISP:TRAC:Y:RLEV 1.666;POW:ATT?;SWE:COUN:CURR?") == "25;2"
    expect ask("b", "DISP:TRAC:Y:RLEV 1.667;POW:ATT?;SWE:COUN:CURR?") == "30;0"
    wait(30s)
    expect numbers(ask("a", "HOLD:MAX?")).size == 1001
    expect numbers(ask("a", "HOLD:PRE?"))[5] == 30.0

    held = ask("a", "HOLD:MAX?;PRE?")
    expect ask("b", "DISP:TRAC:Y:RLEV 0;POW:ATT?;SWE:COUN:CURR?;HOLD:MAX?;PRE?") == "25;3;{held}"

    // Any other change discards it, even one that goes back to the run's own attenuation.
    expect ask("b", "{each("POW:ATT 30", "POW:ATT:AUTO OFF")};TRAC?") == not_a_number
    expect next_error("b") == -230
  })
}

test "fixing the attenuation where it is still discards, as does handing it back" with scenarios {
  with_server(() => {
    for change in ["POW:ATT:AUTO OFF", "POW:ATT:AUTO ON", "POW:ATT 20"] {
      expect ask("a", "INIT:CONT OFF;INIT;*WAI;{change};POW:ATT?;TRAC?") == "20;{not_a_number}"
    }
  })
}

test "scripts that fight over the reference level all get the one hold" with scenarios {
  with_server(() => {
    _ = ask("a", "{single};{around_tone};POW:ATT 25;SWE:COUN 4")
    _ = write_bytes("a", "INIT\n", 1ms)
    replies = simulate(only: [], () => tasks.map_index(3, i => {
      wait(i * 60ms)  // The run takes 100 ms.
      ask("client-{i}", "DISP:TRAC:Y:RLEV {i + 1};HOLD:AVER?;PRE?;DISP:TRAC:Y:RLEV -{i + 1}")
    }))

    expect replies[0].ends_with(",4")
    expect replies.all(reply => reply == ask("a", "HOLD:AVER?;PRE?"))
  })
}

test "the marker sets the reference level for everyone, from its own source" with scenarios {
  with_server(() => {
    settings = "{single};{around_pulse};POW:ATT 20;SWE:COUN 14;CALC:SOUR MAX"
    expect ask("a", "{settings};INIT;CALC:MARK:MAX;SET:RLEV") == ""
    level = ask("b", ask_reference)
    expect_level(level, -30.0)
    expect ask("a", "CALC:MARK:Y?;X?;SYST:ERR?") == "{level};1090000000;{no_error}"

    source = each(commands.Source.all).name
    [set, read] = ask("a", "CALC:SOUR {source};{to_marker};{ask_reference};CALC:MARK:Y?")
        .split(';')
        .list()
      else panic("two replies")
    expect set == read
    expect ask("a", "TRAC:PRE?;HOLD:PRE?") == "{not_a_number};{not_a_number}"
  })
}

test "on the defaults, a finished run outlives the attenuation that follows the level"
    with scenarios {
  with_server(() => {
    before = ask("a", "{single};INIT;CALC:MARK:MAX;TRAC?;TRAC:PRE?")
    [levels, preamble] = before.split(';').list() else panic("two replies")
    expect numbers(preamble)[5] == 20.0
    expect ask("a", "{to_marker};POW:ATT?;SWE:COUN:CURR?") == "15;1"
    expect ask("a", "TRAC?;TRAC:PRE?") == before
    expect ask("a", "DISP:TRAC:Y:RLEV -10;TRAC?;TRAC:PRE?") == before
    expect ask("b", "HOLD:MAX?;PRE?") == "{before},1"

    expect ask("a", "INIT;TRAC?") != levels and numbers(ask("a", "TRAC:PRE?"))[5] == 10.0
    expect next_error("a") == 0
    expect ask("a", "POW:ATT 30;TRAC?") == not_a_number
    expect next_error("a") == -230
  })
}

test "a sweep that's under way begins again when the attenuation follows the level" with scenarios {
  with_server(() => {
    line = "{single};INIT:CONT {each("ON", "OFF")};SWE:TIME 1;INIT;TRAC?;TRAC:PRE?\n"
    _ = write_bytes("a", line, 500ms)
    _ = write_bytes("b", "DISP:TRAC:Y:RLEV -10\n", 10ms)
    expect write_bytes("a", "", 950ms).bytes().is_empty()
    expect write_bytes("a", "", 100ms).bytes().contains(";0,3000000000,1001,3000000,1,10,0,")
  })
}

test "a search goes on while the reference level follows it" with scenarios {
  with_server(() => {
    _ = ask("a", "{single};{three_tones};POW:ATT 25;CALC:MARK:PEAK:THR -60;INIT;CALC:MARK:MAX")
    var stops = List<Text>()
    for code in [0, 0, -200] {
      stops.push(ask("a", "{to_marker};CALC:MARK:X?;MAX:NEXT"))
      expect next_error("a") == code
    }

    expect stops[..2].sorted() == ["100000000", "101000000"] and stops[2] == "103000000"
    level = ask("a", ask_reference)
    expect numbers(level)[0].is_near(-55.0, 0.1)
    expect ask("a", "{to_marker};{ask_reference}") == level
    expect [next_error("a"), next_error("a")] == [-200, 0]
  })
}

test "an automatic attenuation follows the marker's level, and the search goes on" with scenarios {
  with_server(() => {
    _ = ask("a", "{single};{three_tones};CALC:MARK:PEAK:THR -60;INIT;CALC:MARK:MAX")
    (before, levels) = (ask("a", "CALC:MARK:X?"), ask("a", "TRAC?"))
    level = ask("a", "CALC:MARK:Y?")
    set: Text = each(to_marker, "DISP:TRAC:Y:RLEV {level}")
    expect ask("a", "{set};{ask_reference};POW:ATT?;CALC:MARK:X?") == "{level};15;{before}"
    expect [before, step("a", "NEXT")].sorted() == ["100000000", "101000000"]
    expect step("a", "NEXT") == "103000000"
    expect ask("a", "SYST:ERR?;TRAC?") == "{no_error};{levels}"
  })
}

test "a marker in the deepest noise is below the reference level's range" with scenarios {
  with_server(() => {
    settings = "{single};FREQ:CENT 2 GHz;SPAN 1 kHz;BAND 1;SWE:TIME 10 ms;POW:ATT 0"
    expect ask("a", "{settings};INIT;CALC:MARK:MAX;SET:RLEV;{ask_reference}") == "0"
    expect next_error("a") == -222
    expect ask("a", "SWE:POIN 101;{to_marker}") == ""
    expect [next_error("a"), next_error("a")] == [-230, 0]
  })
}

test "a marker on carriers that add up to over 20 dBm is above that range" with scenarios {
  with_signals(List.filled(12, (100_000, 10.0)), () => {
    expect_level(ask("a", "{single};{around_tone};POW:ATT 70;INIT;CALC:MARK:MAX;Y?"), 20.792)
    before = ask("a", "{ask_reference};CALC:MARK:X?;TRAC?")
    expect ask("a", "{to_marker};{ask_reference};CALC:MARK:X?;TRAC?") == before
    expect [next_error("a"), next_error("a")] == [-222, 0]
  })
}

test "setting the reference level to the marker fails as reading it does" with scenarios {
  with_server(() => {
    _ = ask("a", "{single};{around_tone};CALC:SOUR {each("SWE", "MIN")}")
    _ = ask("a", each("INIT", "INIT;CALC:MARK:X 1 GHz", "BAND 1 kHz", "CALC:MARK:X 100 MHz;BAND 1"))
    ask_all = "{ask_reference};{ask_linked};SWE:COUN:CURR?;CALC:MARK:X?;*CLS"
    before = ask("a", ask_all)
    refusal = ask("a", "CALC:MARK:Y?;SYST:ERR?").trim_prefix("{not_a_number};")
    expect refusal.starts_with("-2")
    expect ask("a", "{to_marker};SYST:ERR?;ERR?") == "{refusal};{no_error}"
    expect ask("a", ask_all) == before
  })
}

test "CALC:MARK:SET:RLEV waits for its source, through another script's change or ABOR"
    with scenarios {
  with_server(() => {
    (source, ready_after) = each(("SWE", 10s), ("MAX", 30s))
    _ = ask("a", "{single};{around_tone};SWE:TIME 10;COUN 3;CALC:SOUR {source};CALC:MARK:X 100 MHz")
    expect ask("a", "INIT;{to_marker};{ask_reference}") == ""
    if each(true, false) {
      _ = ask("b", "ABOR")
      expect ask("a", "") == "0"
      expect next_error("a") == -230
    } else {
      _ = ask("b", "POW:ATT 30")
      wait(ready_after - 1500ms)
      expect ask("b", ask_reference) == "0"
      expect ask("a", "") == "-10"
    }
  })
}

test "CALC:MARK:SET:RLEV takes no value, and isn't a query" with scenarios {
  with_server(() => {
    (command, code) = each(("calculate:marker1:set:rlevel -10", -108), ("{to_marker}?", -113))
    expect ask("a", "CALC:MARK:MAX;{command}") == ""
    expect next_error("a") == code and ask("a", ask_reference) == "0"
  })
}

// ## The distortion check

test "the check says which peaks are the instrument's own" with scenarios {
  with_server(() => {
    fields = ask("a", "{overdriven};MEAS:DIST?").split(',').map(field => copy field)
    expect fields[..5].join(",") == "5,100000000,-10,0,REAL"
    expect fields[1..].chunks(4).map(peak => "{peak[0]} {peak[3]}").sorted() == [
      "100000000 REAL",
      "101000000 REAL",
      "102000000 DISTORTION",
      "103000000 REAL",
      "99000000 DISTORTION",
    ]
  })
}

test "the check takes two sweeps, and no script sees its attenuation" with scenarios {
  with_server(() => {
    (command, expected) = each(("POW:ATT 5", "5;0"), ("POW:ATT:AUTO ON", "25;1"))
    expect ask("a", "{overdriven};{command};SWE:TIME 5;MEAS:DIST?") == ""
    wait(7s)
    expect ask("b", "POW:ATT?;ATT:AUTO?") == expected
    _ = ask("b", "TRAC?")
    expect ask("b", "TRAC:PRE?").split(',').get(5) == expected.cut(';').0
    expect ask("a", "") == ""

    if each(true, false) { close("a") } else { expect ask("a", "").contains("REAL") }
    expect ask("b", "POW:ATT?;ATT:AUTO?") == expected
  })
}

test "the check ignores the count and the source" with scenarios {
  with_server(() => {
    expect ask("a", "{overdriven};SWE:TIME 0.7;COUN 1000;CALC:SOUR MIN;MEAS:DIST?") == ""
    reply = ask("a", "")
    expect reply.count("REAL") == 3 and reply.count("DISTORTION") == 2
  })
}

test "a change during the check doesn't spoil it" with scenarios {
  with_server(() => {
    _ = ask("a", "{overdriven};SWE:TIME 1;MEAS:DIST?")
    _ = ask("b", "*RST")
    reply = ask("a", "")
    expect reply.count("REAL") == 3 and reply.count("DISTORTION") == 2
  })
}

test "ABOR gives up the run, and doesn't stop the check" with scenarios {
  with_server(() => {
    line = "{single};{overdriven};SWE:TIME 0.5;INIT;MEAS:DIST?\n"
    start = Clock.monotonic()
    _ = write_bytes("a", line, 200ms)
    _ = write_bytes("b", "ABOR\n", 10ms)
    wait(start + 980ms - Clock.monotonic())
    expect write_bytes("a", "", 10ms).bytes().is_empty()
    reply = write_bytes("a", "", 40ms).bytes().utf8_lossy()
    expect reply.starts_with("5,") and reply.count("REAL") == 3 and reply.count("DISTORTION") == 2

    expect ask("a", "TRAC?") == not_a_number
    expect [next_error("a"), next_error("a"), next_error("b")] == [-230, 0, 0]
  })
}

test "the check is refused if the attenuator can't go 10 dB higher" with scenarios {
  with_server(() => {
    expect ask("a", "POW:ATT 61;MEAS:DIST?") == not_a_number
    expect next_error("a") == -221
  })
}

// ## Scripts that wait for the same run

test "a script doesn't wait for the whole of another's batch of runs" with scenarios {
  with_server(() => {
    batch = "{single};SWE:TIME 0.1\n{"INIT;*OPC?\n".repeat(100)}"
    _ = tasks.all(
      () => send_and_close(batch, 11s),
      () => {
        wait(250ms)
        for line in ["*OPC?", "TRAC?", "HOLD:MAX?", "CALC:MARK:MAX;Y?"] {
          reply =
            write_bytes_until("b", "{line}\n", 300ms, so_far => so_far.bytes().ends_with("\n"))
          expect reply.bytes().ends_with("\n")
        }

        expect next_error("b") == 0
      },
    )
  })
}

test "a script gets the sweep that it waited for, though another then retunes" with scenarios {
  with_server(() => {
    _ = write_bytes("a", "{single};SWE:TIME 0.5;INIT;*WAI;FREQ:CENT 1 GHz\n", 100ms)
    reply = ask("b", each("TRAC?;TRAC:PRE?", "HOLD:MAX?;PRE?"))
    [levels, preamble] = reply.split(';').list() else panic("two replies")
    expect numbers(levels).size == 1001 and preamble.starts_with("0,3000000000,1001,")
    expect next_error("b") == 0
    expect ask("b", "TRAC?") == not_a_number
    expect next_error("b") == -230
  })
}

type FewSweeps = Int where 1 <= it <= 3
type Meddlings = List<Meddling> where 1 <= it.size <= 3

test "a run that ends undisturbed answers a waiting script, whatever another does next" (
  waiting: Waiting,
  source: commands.Source,
  count: FewSweeps,
  waits_first: Bool,
  afterward: Meddlings,
) with scenarios {
  with_server(() => {
    _ = ask("b", "CALC:SOUR {source.name};MARK:X 100 MHz;PEAK:THR -30")
    _ = write_bytes("a", "{single};{three_tones};SWE:TIME 1;COUN {count};INIT\n", 10ms)
    lines = [
      ("b", "{waiting.command};CALC:MARK:X?;SYST:ERR?\n"),
      ("a", "*WAI;{afterward.map(meddling => meddling.one).join(";")}\n"),
    ]
    for (name, line) in if waits_first { lines } else { [lines[1], lines[0]] } {
      _ = write_bytes(name, line, 10ms)
    }

    // The distortion check has two sweeps of its own.
    wait(if waiting is :distortion { 2s } else { count * 1s })
    reply = write_bytes("b", "", 10ms).bytes().utf8_lossy()
    marker = if waiting is :step { "101000000" } else { "100000000" }
    answer = reply.strip_suffix("{marker};{no_error}\n") else panic("got {reply}")
    match waiting {
      :wai | :search | :step => expect answer == ""
      :opc => expect answer == "1;"
      :reading => expect answer == "-10;"
      :peaks => expect answer == "2,100000000,-10,101000000,-10;"
      :distortion => expect answer.count("REAL") == 2
      :trace | :hold => {
        expect numbers(answer.trim_suffix(";"))[500] == -10.0
        preamble = ask("b", if waiting is :trace { "TRAC:PRE?" } else { "HOLD:PRE?" })
        expect preamble.starts_with("95000000,105000000,1001,100000,1,25,0,1.")
      }
    }
  })
}

// ## Clients that go quiet

test "a client that has closed its sending side gets what's ready within a minute" with scenarios {
  with_server(() => {
    line =
      each("SWE:TIME 59.9;INIT:CONT OFF;*WAI", "SWE:TIME 29.9;MEAS:DIST?", "SWE:TIME 59.9;TRAC?")
    reply = send_and_close("{around_tone};{line}\n*IDN?\n")
    expect reply.ends_with("{identity}\n")
  })
}

test "a client that has closed its sending side waits at most a minute, for all of its sweeps"
    with scenarios {
  with_server(() => {
    line = each(
      "SWE:TIME 60.2;TRAC?",
      "SWE:TIME 4000;INIT:CONT OFF;*OPC?",
      "SWE:TIME 30.1;MEAS:DIST?",
      "SWE:TIME 20.1;COUN 3;HOLD:MAX?",
      "SWE:TIME 40.5;INIT:CONT OFF;*WAI\n*RST;SWE:TIME 40;INIT:CONT OFF;*WAI",
    )
    start = Clock.monotonic()
    reply = send_and_close("*IDN?\n{line}\n*IDN?\n")
    expect reply == "{identity}\n"
    expect 60s <= Clock.monotonic() - start < 60_090ms
  })
}

test "a last line with no line ending is ignored" with scenarios {
  with_server(() => {
    _ = ask("b", single)
    start = Clock.monotonic()
    reply = send_and_close("*IDN?\nFREQ:CENT 1 GHz;CENT?")
    expect reply == "{identity}\n" and Clock.monotonic() - start < 1s
    expect ask("b", "FREQ:CENT?;SYST:ERR?") == "1500000000;{no_error}"
  })
}

test "a client that's still connected waits as long as the sweep takes" with scenarios {
  with_server(() => {
    expect ask("a", "SWE:TIME 4000;INIT:CONT OFF;*OPC?") == ""
    wait(3990s)
    expect ask("a", "") == ""
    wait(10s)
    expect ask("a", "") == "1"
  })
}

test "a connection is closed after an hour of silence" with scenarios {
  with_server(() => {
    expect ask("a", "*IDN?") == identity
    wait(59m)
    expect not write_bytes("a", "", 1s).is_closed()
    wait(1m)
    expect write_bytes("a", "", 1s).is_closed()
  })
}

// ## Scripts that have gone

test "a killed script doesn't reset the instrument under the next one" with scenarios {
  with_server(() => {
    _ = write_bytes("a", "{single};SWE:TIME 30;INIT;*WAI{each(";", "\n")}*RST\n", 500ms)
    close("a")
    wait(500ms)
    expect ask("b", "{single};{three_tones};SWE:TIME 0.2;INIT;*OPC?") == "1"
    expect ask("b", "TRAC?;TRAC:PRE?").contains(";95000000,105000000,1001,")
    wait(1s)
    expect ask("b", "INIT:CONT?") == "0"
  })
}

test "a script is only cut off if it has closed its sending side and been overtaken"
    with scenarios {
  with_server(() => {
    (is_closed, is_overtaken) = (each(true, false), each(true, false))
    line = "{single};SWE:TIME 0.5;INIT;*OPC?;FREQ:CENT 1 GHz;CENT?"
    (reply, _) = tasks.all(
      () => if is_closed { send_and_close("{line}\n") } else { "{ask("a", line)}\n" },
      () => {
        wait(200ms)
        if is_overtaken { _ = ask("b", "SWE:POIN 101") }
      },
    )

    is_cut_off = is_closed and is_overtaken
    expect reply == if is_cut_off { "1\n" } else { "1;1000000000\n" }
    expect ask("b", "FREQ:CENT?") == if is_cut_off { "1500000000" } else { "1000000000" }
  })
}

const slow_run = "{single};{around_tone};SWE:TIME 0.5;CALC:MARK:X 100 MHz;INIT"

const ask_shared = "FREQ:STAR?;STOP?;SWE:POIN?;COUN?;{ask_reference};{ask_linked};BAND:AUTO?"
  + ";POW:ATT:AUTO?;INIT:CONT?"

test "a script that has gone never changes the instrument under one that took over" (
  waiting: Waiting,
  takeover: Meddling,
  later: Meddling,
  is_on_one_line: Bool,
  closes_first: Bool,
) with scenarios {
  with_server(() => {
    separator = if is_on_one_line { ";" } else { "\n" }
    script = [slow_run, waiting.command, "SYST:ERR?", later.another, "*IDN?"].join(separator)
    (reply, as_left) = tasks.all(
      () => send_and_close("{script}\n", if closes_first { 100ms } else { 200.1ms }),
      () => {
        wait(200ms)
        ask("b", "{takeover.one};{ask_shared}")
      },
    )

    expect reply.ends_with("\"\n")
    expect ask("b", ask_shared) == as_left
  })
}

// The first script closes its sending side, and the other sends its line during the first's run.
fn overtake(later: Str, other: Str) -> Text {
  (reply, _) = tasks.all(
    () => send_and_close("{slow_run};{later}\n"),
    () => {
      wait(200ms)
      _ = ask("b", other)
    },
  )

  reply
}

test "an overtaken script goes on until a command would really change something" with scenarios {
  with_server(() => {
    harmless = "SWE:POIN 102;INIT:CONT OFF;ABOR;FREQ:STAR 1 GHz;FORM REAL;CALC:MARK:MAX;X?"
    expect overtake("*OPC?\n{harmless}\nFORM?;INIT;*IDN?\n*IDN?", "SWE:POIN 102").lines()
      == ["1", ask("b", "CALC:MARK:MAX;X?"), "REAL,32"]
  })
}

test "an overtaken script can't set the reference level or abort the run" with scenarios {
  with_server(() => {
    expect overtake("{each(to_marker, "TRAC?;ABOR")};*IDN?", "SWE:COUN 2").count(identity) == 0
    expect ask("b", "*OPC?;SWE:COUN:CURR?;{ask_reference}") == "1;2;0"
  })
}

test "a script isn't overtaken by one that changes nothing shared" with scenarios {
  with_server(() => {
    other = "SWE:POIN 101;INIT:CONT OFF;FREQ:STAR 1 GHz;FORM REAL;CALC:MARK:MAX;*CLS;*OPC?"
    expect overtake("*WAI;FREQ:CENT 1 GHz;INIT;*WAI;*RST;*IDN?", other) == "{identity}\n"
  })
}

test "a script that's still there after it was overtaken may tidy up and close" with scenarios {
  with_server(() => {
    _ = write_bytes("a", "{slow_run};*OPC?\n", 200ms)
    _ = write_bytes("b", "SWE:POIN 102\n", 10ms)
    expect ask("a", "") == "1"
    _ = write_bytes("a", "INIT;*WAI;*RST\n", 10ms)
    close("a")
    wait(1s)
    expect ask("b", "SWE:POIN?") == "1001"
  })
}

test "a script that's killed in a later wait only counts as overtaken if it changed nothing since"
    with scenarios {
  with_server(() => {
    (between, points) = each(("MEAS:DIST?", "102"), ("INIT;*WAI", "1001"))
    _ = write_bytes("a", "{slow_run};*WAI\n{between};*RST\n", 200ms)
    _ = write_bytes("b", "SWE:POIN 102\n", 700ms)
    close("a")
    wait(2s)
    expect ask("b", "SWE:POIN?") == points
  })
}

// ## Scenes

test "a scene file replaces the built-in signals" with scenarios {
  with_scene([`{"hertz": 2400000000, "dbm": -5}`], () => {
    expect ask("a", "CALC:PEAK?") == "1,2400000000,-5"
  })
}

test "an empty scene has no peaks, though the marker finds its highest noise" with scenarios {
  with_signals([], () => {
    expect ask("a", "{single};{three_tones};INIT;CALC:PEAK?;MEAS:DIST?") == "0;0"
    expect -75.0 <= numbers(ask("a", "CALC:MARK:MAX;Y?"))[0] <= -72.5
    expect ask("a", "CALC:MARK:MAX:NEXT;CALC:MARK:X?") == not_a_number
    expect [next_error("a"), next_error("a"), next_error("a")] == [-200, -200, 0]
  })
}

test "a signal that drifts and pulses shows where it's on, and not where it's off" with scenarios {
  (off_ms, on_at, off_at) = each(("1.9", "100 105 110", "120 180 200"), ("0.9", "105 195", ""))
  signal = `{"hertz": 100000000, "dbm": -30, "drift": {"to_hertz": 200000000, "ms": 1},`
    + ` "pulse": {"on_ms": 0.1, "off_ms": `
    + off_ms
    + "}}"
  with_scene([signal], () => {
    _ = ask("a", "{single};FREQ:STAR 50 MHz;STOP 250 MHz;SWE:TIME 3;INIT")
    wait(3s)
    for mhz in on_at.words() { expect_level(ask("a", "CALC:MARK:X {mhz} MHz;Y?"), -30.0) }
    for mhz in off_at.words() {
      expect numbers(ask("a", "CALC:MARK:X {mhz} MHz;Y?"))[0] < -62.0
    }
  })
}

// ## Signals that share a point

fn expect_highest(settings: Str, hertz: Int, dbm: F64) {
  [x, y] = ask("a", "{settings};CALC:MARK:MAX;X?;Y?").split(';').list() else panic("two replies")
  expect x == "{hertz}"
  expect_level(y, dbm)
}

// The point at 81 MHz covers 79.5 to 82.5 MHz, which is 30 times the filter's width.
const coarse = "*RST;FREQ:STOP 300 MHz;SWE:POIN 101;BAND 100 kHz"

const cluster: List<(Int, F64)> = [
  (79_998, -31.0),
  (79_999, -31.0),
  (80_000, -31.0),
  (80_001, -31.0),
  (80_002, -31.0),
]

test "a hump on the edge between two points shows in full at both" with scenarios {
  with_server(() => {
    levels = ask("a", "*RST;TRAC?").split(',').map(field => copy field)
    expect_level(levels[33], -7.324)
    expect_level(levels[34], -7.324)
  })
}

test "a hump in the middle of a wide point shows in full" with scenarios {
  with_server(() => expect_highest("*RST;SWE:POIN 101", 90_000_000, -7.324))
}

test "six carriers read the same on the full span as zoomed in" with scenarios {
  with_signals(List.filled_by(6, i => (899_000 + 400 * i, -30.0)), () => {
    expect_highest("*RST", 900_000_000, -22.811)
    expect_level(ask("a", "BAND 3 MHz;FREQ:CENT 900 MHz;SPAN 10 MHz;CALC:MARK:MAX;Y?"), -22.811)
  })
}

test "a signal doesn't hide weaker ones that add up to more" with scenarios {
  with_signals(each(cluster, cluster + [(81_000, -30.5)]), () => {
    expect_level(ask("a", "{coarse};CALC:MARK:X 81 MHz;Y?"), -24.013)
  })
}

test "carriers that add up to more than the product beneath them aren't distortion" with scenarios {
  with_signals(cluster + [(81_000, -30.5), (100_000, 0.0), (120_000, 0.0)], () => {
    reply = ask("a", "{coarse};POW:ATT 0;CALC:MARK:PEAK:THR -40;MEAS:DIST?")
    fields = reply.split(',').map(field => copy field)
    expect fields[0] == "4"
    [first, second, carriers, product] = fields[1..].chunks(4).list() else panic("four peaks")
    expect [first, second, product].map(peak => "{peak[0]} {peak[3]}")
      == ["99000000 REAL", "120000000 REAL", "141000000 DISTORTION"]
    expect carriers[0] == "81000000" and carriers[3] != "DISTORTION"
    expect_level(carriers[1], -23.037)
    expect_level(carriers[2], 0.965)
  })
}

test "signals that the filter tells apart aren't added, though they share a point" with scenarios {
  with_signals([(80_000, -30.0), (81_000, -30.0)], () => {
    expect ask("a", "{coarse};CALC:MARK:X 81 MHz;Y?") == "-30"
  })
}
