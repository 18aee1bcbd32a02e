// Scripts that have gone, and when they're cut off.
import tasks
import server/scenarios { close, wait, write_bytes }
import ./client {
  Meddling, Waiting, around_tone, ask, ask_linked, ask_reference, identity, send_and_close, single,
  three_tones, to_marker, with_server,
}

with scenarios

test "a killed script doesn't reset the instrument under the next one" {
  with_server(() => {
    _ = write_bytes("a", "{single};SWE:TIME 30;INIT;*WAI{each(";", "\n")}*RST\n", 500ms)
    close("a")
    wait(500ms)
    expect ask("b", "{single};{three_tones};SWE:TIME 0.2;INIT;*OPC?") == "1"
    expect ask("b", "TRAC?;TRAC:PRE?").contains(";95000000,105000000,1001,")
    wait(1s)
    expect ask("b", "INIT:CONT?") == "0"
  })
}

test "a script is only cut off if it has closed its sending side and been overtaken" {
  with_server(() => {
    (is_closed, is_overtaken) = (each(true, false), each(true, false))
    line = "{single};SWE:TIME 0.5;INIT;*OPC?;FREQ:CENT 1 GHz;CENT?"
    (reply, _) = tasks.all(
      () => if is_closed { send_and_close("{line}\n") } else { "{ask("a", line)}\n" },
      () => {
        wait(200ms)
        if is_overtaken { _ = ask("b", "SWE:POIN 101") }
      },
    )

    is_cut_off = is_closed and is_overtaken
    expect reply == if is_cut_off { "1\n" } else { "1;1000000000\n" }
    expect ask("b", "FREQ:CENT?") == if is_cut_off { "1500000000" } else { "1000000000" }
  })
}

const slow_run = "{single};{around_tone};SWE:TIME 0.5;CALC:MARK:X 100 MHz;INIT"

const ask_shared = "FREQ:STAR?;STOP?;SWE:POIN?;COUN?;{ask_reference};{ask_linked};BAND:AUTO?"
  + ";POW:ATT:AUTO?;INIT:CONT?"

test "a script that has gone never changes the instrument under one that took over" (
  waiting: Waiting,
  takeover: Meddling,
  later: Meddling,
  is_on_one_line: Bool,
  closes_first: Bool,
) {
  with_server(() => {
    separator = if is_on_one_line { ";" } else { "\n" }
    script = [slow_run, waiting.command, "SYST:ERR?", later.another, "*IDN?"].join(separator)
    (reply, as_left) = tasks.all(
      () => send_and_close("{script}\n", if closes_first { 100ms } else { 200.1ms }),
      () => {
        wait(200ms)
        ask("b", "{takeover.one};{ask_shared}")
      },
    )

    expect reply.ends_with("\"\n")
    expect ask("b", ask_shared) == as_left
  })
}

// The first script closes its sending side, and the other sends its line during the first's run.
fn overtake(later: Str, other: Str) -> Text {
  (reply, _) = tasks.all(
    () => send_and_close("{slow_run};{later}\n"),
    () => {
      wait(200ms)
      _ = ask("b", other)
    },
  )

  reply
}

test "an overtaken script goes on until a command would really change something" {
  with_server(() => {
    harmless = "SWE:POIN 102;INIT:CONT OFF;ABOR;FREQ:STAR 1 GHz;FORM REAL;CALC:MARK:MAX;X?"
    expect overtake("*OPC?\n{harmless}\nFORM?;INIT;*IDN?\n*IDN?", "SWE:POIN 102").lines()
      == ["1", ask("b", "CALC:MARK:MAX;X?"), "REAL,32"]
  })
}

test "an overtaken script can't set the reference level or abort the run" {
  with_server(() => {
    expect overtake("{each(to_marker, "TRAC?;ABOR")};*IDN?", "SWE:COUN 2").count(identity) == 0
    expect ask("b", "*OPC?;SWE:COUN:CURR?;{ask_reference}") == "1;2;0"
  })
}

test "a script isn't overtaken by one that changes nothing shared" {
  with_server(() => {
    other = "SWE:POIN 101;INIT:CONT OFF;FREQ:STAR 1 GHz;FORM REAL;CALC:MARK:MAX;*CLS;*OPC?"
    expect overtake("*WAI;FREQ:CENT 1 GHz;INIT;*WAI;*RST;*IDN?", other) == "{identity}\n"
  })
}

test "a script that's still there after it was overtaken may tidy up and close" {
  with_server(() => {
    _ = write_bytes("a", "{slow_run};*OPC?\n", 200ms)
    _ = write_bytes("b", "SWE:POIN 102\n", 10ms)
    expect ask("a", "") == "1"
    _ = write_bytes("a", "INIT;*WAI;*RST\n", 10ms)
    close("a")
    wait(1s)
    expect ask("b", "SWE:POIN?") == "1001"
  })
}

test "a script that's killed in a later wait only counts as overtaken if it changed nothing since" {
  with_server(() => {
    (between, points) = each(("MEAS:DIST?", "102"), ("INIT;*WAI", "1001"))
    _ = write_bytes("a", "{slow_run};*WAI\n{between};*RST\n", 200ms)
    _ = write_bytes("b", "SWE:POIN 102\n", 700ms)
    close("a")
    wait(2s)
    expect ask("b", "SWE:POIN?") == points
  })
}
