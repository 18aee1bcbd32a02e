// These tests run the real main on a simulated network and clock, so a wait takes no time and a
// race can be repeated.
import tasks
import server/scenarios { close, wait, write_bytes, write_bytes_until }
import ./commands
import ./end_to_end/client {
  Meddling, Waiting, around_tone, ask, ask_linked, ask_reference, expect_level, identity,
  next_error, no_error, not_a_number, numbers, send_and_close, single, three_tones, to_marker,
  with_scene, with_server, with_signals,
}

// ## Scripts that wait for the same run

test "a script doesn't wait for the whole of another's batch of runs" with scenarios {
  with_server(() => {
    batch = "{single};SWE:TIME 0.1\n{"INIT;*OPC?\n".repeat(100)}"
    _ = tasks.all(
      () => send_and_close(batch, 11s),
      () => {
        wait(250ms)
        for line in ["*OPC?", "TRAC?", "HOLD:MAX?", "CALC:MARK:MAX;Y?"] {
          reply =
            write_bytes_until("b", "{line}\n", 300ms, so_far => so_far.bytes().ends_with("\n"))
          expect reply.bytes().ends_with("\n")
        }

        expect next_error("b") == 0
      },
    )
  })
}

test "a script gets the sweep that it waited for, though another then retunes" with scenarios {
  with_server(() => {
    _ = write_bytes("a", "{single};SWE:TIME 0.5;INIT;*WAI;FREQ:CENT 1 GHz\n", 100ms)
    reply = ask("b", each("TRAC?;TRAC:PRE?", "HOLD:MAX?;PRE?"))
    [levels, preamble] = reply.split(';').list() else panic("two replies")
    expect numbers(levels).size == 1001 and preamble.starts_with("0,3000000000,1001,")
    expect next_error("b") == 0
    expect ask("b", "TRAC?") == not_a_number
    expect next_error("b") == -230
  })
}

type FewSweeps = Int where 1 <= it <= 3
type Meddlings = List<Meddling> where 1 <= it.size <= 3

test "a run that ends undisturbed answers a waiting script, whatever another does next" (
  waiting: Waiting,
  source: commands.Source,
  count: FewSweeps,
  waits_first: Bool,
  afterward: Meddlings,
) with scenarios {
  with_server(() => {
    _ = ask("b", "CALC:SOUR {source.name};MARK:X 100 MHz;PEAK:THR -30")
    _ = write_bytes("a", "{single};{three_tones};SWE:TIME 1;COUN {count};INIT\n", 10ms)
    lines = [
      ("b", "{waiting.command};CALC:MARK:X?;SYST:ERR?\n"),
      ("a", "*WAI;{afterward.map(meddling => meddling.one).join(";")}\n"),
    ]
    for (name, line) in if waits_first { lines } else { [lines[1], lines[0]] } {
      _ = write_bytes(name, line, 10ms)
    }

    // The distortion check has two sweeps of its own.
    wait(if waiting is :distortion { 2s } else { count * 1s })
    reply = write_bytes("b", "", 10ms).bytes().utf8_lossy()
    marker = if waiting is :step { "101000000" } else { "100000000" }
    answer = reply.strip_suffix("{marker};{no_error}\n") else panic("got {reply}")
    match waiting {
      :wai | :search | :step => expect answer == ""
      :opc => expect answer == "1;"
      :reading => expect answer == "-10;"
      :peaks => expect answer == "2,100000000,-10,101000000,-10;"
      :distortion => expect answer.count("REAL") == 2
      :trace | :hold => {
        expect numbers(answer.trim_suffix(";"))[500] == -10.0
        preamble = ask("b", if waiting is :trace { "TRAC:PRE?" } else { "HOLD:PRE?" })
        expect preamble.starts_with("95000000,105000000,1001,100000,1,25,0,1.")
      }
    }
  })
}

// ## Clients that go quiet

test "a client that has closed its sending side gets what's ready within a minute" with scenarios {
  with_server(() => {
    line =
      each("SWE:TIME 59.9;INIT:CONT OFF;*WAI", "SWE:TIME 29.9;MEAS:DIST?", "SWE:TIME 59.9;TRAC?")
    reply = send_and_close("{around_tone};{line}\n*IDN?\n")
    expect reply.ends_with("{identity}\n")
  })
}

test "a client that has closed its sending side waits at most a minute, for all of its sweeps"
    with scenarios {
  with_server(() => {
    line = each(
      "SWE:TIME 60.2;TRAC?",
      "SWE:TIME 4000;INIT:CONT OFF;*OPC?",
      "SWE:TIME 30.1;MEAS:DIST?",
      "SWE:TIME 20.1;COUN 3;HOLD:MAX?",
      "SWE:TIME 40.5;INIT:CONT OFF;*WAI\n*RST;SWE:TIME 40;INIT:CONT OFF;*WAI",
    )
    start = Clock.monotonic()
    reply = send_and_close("*IDN?\n{line}\n*IDN?\n")
    expect reply == "{identity}\n"
    expect 60s <= Clock.monotonic() - start < 60_090ms
  })
}

test "a last line with no line ending is ignored" with scenarios {
  with_server(() => {
    _ = ask("b", single)
    start = Clock.monotonic()
    reply = send_and_close("*IDN?\nFREQ:CENT 1 GHz;CENT?")
    expect reply == "{identity}\n" and Clock.monotonic() - start < 1s
    expect ask("b", "FREQ:CENT?;SYST:ERR?") == "1500000000;{no_error}"
  })
}

test "a client that's still connected waits as long as the sweep takes" with scenarios {
  with_server(() => {
    expect ask("a", "SWE:TIME 4000;INIT:CONT OFF;*OPC?") == ""
    wait(3990s)
    expect ask("a", "") == ""
    wait(10s)
    expect ask("a", "") == "1"
  })
}

test "a connection is closed after an hour of silence" with scenarios {
  with_server(() => {
    expect ask("a", "*IDN?") == identity
    wait(59m)
    expect not write_bytes("a", "", 1s).is_closed()
    wait(1m)
    expect write_bytes("a", "", 1s).is_closed()
  })
}

// ## Scripts that have gone

test "a killed script doesn't reset the instrument under the next one" with scenarios {
  with_server(() => {
    _ = write_bytes("a", "{single};SWE:TIME 30;INIT;*WAI{each(";", "\n")}*RST\n", 500ms)
    close("a")
    wait(500ms)
    expect ask("b", "{single};{three_tones};SWE:TIME 0.2;INIT;*OPC?") == "1"
    expect ask("b", "TRAC?;TRAC:PRE?").contains(";95000000,105000000,1001,")
    wait(1s)
    expect ask("b", "INIT:CONT?") == "0"
  })
}

test "a script is only cut off if it has closed its sending side and been overtaken"
    with scenarios {
  with_server(() => {
    (is_closed, is_overtaken) = (each(true, false), each(true, false))
    line = "{single};SWE:TIME 0.5;INIT;*OPC?;FREQ:CENT 1 GHz;CENT?"
    (reply, _) = tasks.all(
      () => if is_closed { send_and_close("{line}\n") } else { "{ask("a", line)}\n" },
      () => {
        wait(200ms)
        if is_overtaken { _ = ask("b", "SWE:POIN 101") }
      },
    )

    is_cut_off = is_closed and is_overtaken
    expect reply == if is_cut_off { "1\n" } else { "1;1000000000\n" }
    expect ask("b", "FREQ:CENT?") == if is_cut_off { "1500000000" } else { "1000000000" }
  })
}

const slow_run = "{single};{around_tone};SWE:TIME 0.5;CALC:MARK:X 100 MHz;INIT"

const ask_shared = "FREQ:STAR?;STOP?;SWE:POIN?;COUN?;{ask_reference};{ask_linked};BAND:AUTO?"
  + ";POW:ATT:AUTO?;INIT:CONT?"

test "a script that has gone never changes the instrument under one that took over" (
  waiting: Waiting,
  takeover: Meddling,
  later: Meddling,
  is_on_one_line: Bool,
  closes_first: Bool,
) with scenarios {
  with_server(() => {
    separator = if is_on_one_line { ";" } else { "\n" }
    script = [slow_run, waiting.command, "SYST:ERR?", later.another, "*IDN?"].join(separator)
    (reply, as_left) = tasks.all(
      () => send_and_close("{script}\n", if closes_first { 100ms } else { 200.1ms }),
      () => {
        wait(200ms)
        ask("b", "{takeover.one};{ask_shared}")
      },
    )

    expect reply.ends_with("\"\n")
    expect ask("b", ask_shared) == as_left
  })
}

// The first script closes its sending side, and the other sends its line during the first's run.
fn overtake(later: Str, other: Str) -> Text {
  (reply, _) = tasks.all(
    () => send_and_close("{slow_run};{later}\n"),
    () => {
      wait(200ms)
      _ = ask("b", other)
    },
  )

  reply
}

test "an overtaken script goes on until a command would really change something" with scenarios {
  with_server(() => {
    harmless = "SWE:POIN 102;INIT:CONT OFF;ABOR;FREQ:STAR 1 GHz;FORM REAL;CALC:MARK:MAX;X?"
    expect overtake("*OPC?\n{harmless}\nFORM?;INIT;*IDN?\n*IDN?", "SWE:POIN 102").lines()
      == ["1", ask("b", "CALC:MARK:MAX;X?"), "REAL,32"]
  })
}

test "an overtaken script can't set the reference level or abort the run" with scenarios {
  with_server(() => {
    expect overtake("{each(to_marker, "TRAC?;ABOR")};*IDN?", "SWE:COUN 2").count(identity) == 0
    expect ask("b", "*OPC?;SWE:COUN:CURR?;{ask_reference}") == "1;2;0"
  })
}

test "a script isn't overtaken by one that changes nothing shared" with scenarios {
  with_server(() => {
    other = "SWE:POIN 101;INIT:CONT OFF;FREQ:STAR 1 GHz;FORM REAL;CALC:MARK:MAX;*CLS;*OPC?"
    expect overtake("*WAI;FREQ:CENT 1 GHz;INIT;*WAI;*RST;*IDN?", other) == "{identity}\n"
  })
}

test "a script that's still there after it was overtaken may tidy up and close" with scenarios {
  with_server(() => {
    _ = write_bytes("a", "{slow_run};*OPC?\n", 200ms)
    _ = write_bytes("b", "SWE:POIN 102\n", 10ms)
    expect ask("a", "") == "1"
    _ = write_bytes("a", "INIT;*WAI;*RST\n", 10ms)
    close("a")
    wait(1s)
    expect ask("b", "SWE:POIN?") == "1001"
  })
}

test "a script that's killed in a later wait only counts as overtaken if it changed nothing since"
    with scenarios {
  with_server(() => {
    (between, points) = each(("MEAS:DIST?", "102"), ("INIT;*WAI", "1001"))
    _ = write_bytes("a", "{slow_run};*WAI\n{between};*RST\n", 200ms)
    _ = write_bytes("b", "SWE:POIN 102\n", 700ms)
    close("a")
    wait(2s)
    expect ask("b", "SWE:POIN?") == points
  })
}

// ## Scenes

test "a scene file replaces the built-in signals" with scenarios {
  with_scene([`{"hertz": 2400000000, "dbm": -5}`], () => {
    expect ask("a", "CALC:PEAK?") == "1,2400000000,-5"
  })
}

test "an empty scene has no peaks, though the marker finds its highest noise" with scenarios {
  with_signals([], () => {
    expect ask("a", "{single};{three_tones};INIT;CALC:PEAK?;MEAS:DIST?") == "0;0"
    expect -75.0 <= numbers(ask("a", "CALC:MARK:MAX;Y?"))[0] <= -72.5
    expect ask("a", "CALC:MARK:MAX:NEXT;CALC:MARK:X?") == not_a_number
    expect [next_error("a"), next_error("a"), next_error("a")] == [-200, -200, 0]
  })
}

test "a signal that drifts and pulses shows where it's on, and not where it's off" with scenarios {
  (off_ms, on_at, off_at) = each(("1.9", "100 105 110", "120 180 200"), ("0.9", "105 195", ""))
  signal = `{"hertz": 100000000, "dbm": -30, "drift": {"to_hertz": 200000000, "ms": 1},`
    + ` "pulse": {"on_ms": 0.1, "off_ms": `
    + off_ms
    + "}}"
  with_scene([signal], () => {
    _ = ask("a", "{single};FREQ:STAR 50 MHz;STOP 250 MHz;SWE:TIME 3;INIT")
    wait(3s)
    for mhz in on_at.words() { expect_level(ask("a", "CALC:MARK:X {mhz} MHz;Y?"), -30.0) }
    for mhz in off_at.words() {
      expect numbers(ask("a", "CALC:MARK:X {mhz} MHz;Y?"))[0] < -62.0
    }
  })
}

// ## Signals that share a point

fn expect_highest(settings: Str, hertz: Int, dbm: F64) {
  [x, y] = ask("a", "{settings};CALC:MARK:MAX;X?;Y?").split(';').list() else panic("two replies")
  expect x == "{hertz}"
  expect_level(y, dbm)
}

// The point at 81 MHz covers 79.5 to 82.5 MHz, which is 30 times the filter's width.
const coarse = "*RST;FREQ:STOP 300 MHz;SWE:POIN 101;BAND 100 kHz"

const cluster: List<(Int, F64)> = [
  (79_998, -31.0),
  (79_999, -31.0),
  (80_000, -31.0),
  (80_001, -31.0),
  (80_002, -31.0),
]

test "a hump on the edge between two points shows in full at both" with scenarios {
  with_server(() => {
    levels = ask("a", "*RST;TRAC?").split(',').map(field => copy field)
    expect_level(levels[33], -7.324)
    expect_level(levels[34], -7.324)
  })
}

test "a hump in the middle of a wide point shows in full" with scenarios {
  with_server(() => expect_highest("*RST;SWE:POIN 101", 90_000_000, -7.324))
}

test "six carriers read the same on the full span as zoomed in" with scenarios {
  with_signals(List.filled_by(6, i => (899_000 + 400 * i, -30.0)), () => {
    expect_highest("*RST", 900_000_000, -22.811)
    expect_level(ask("a", "BAND 3 MHz;FREQ:CENT 900 MHz;SPAN 10 MHz;CALC:MARK:MAX;Y?"), -22.811)
  })
}

test "a signal doesn't hide weaker ones that add up to more" with scenarios {
  with_signals(each(cluster, cluster + [(81_000, -30.5)]), () => {
    expect_level(ask("a", "{coarse};CALC:MARK:X 81 MHz;Y?"), -24.013)
  })
}

test "carriers that add up to more than the product beneath them aren't distortion" with scenarios {
  with_signals(cluster + [(81_000, -30.5), (100_000, 0.0), (120_000, 0.0)], () => {
    reply = ask("a", "{coarse};POW:ATT 0;CALC:MARK:PEAK:THR -40;MEAS:DIST?")
    fields = reply.split(',').map(field => copy field)
    expect fields[0] == "4"
    [first, second, carriers, product] = fields[1..].chunks(4).list() else panic("four peaks")
    expect [first, second, product].map(peak => "{peak[0]} {peak[3]}")
      == ["99000000 REAL", "120000000 REAL", "141000000 DISTORTION"]
    expect carriers[0] == "81000000" and carriers[3] != "DISTORTION"
    expect_level(carriers[1], -23.037)
    expect_level(carriers[2], 0.965)
  })
}

test "signals that the filter tells apart aren't added, though they share a point" with scenarios {
  with_signals([(80_000, -30.0), (81_000, -30.0)], () => {
    expect ask("a", "{coarse};CALC:MARK:X 81 MHz;Y?") == "-30"
  })
}
