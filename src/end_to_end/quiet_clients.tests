// Clients that go silent, or close their sending side.
import server/scenarios { wait, write_bytes }
import ./client { around_tone, ask, identity, no_error, send_and_close, single, with_server }

with scenarios

test "a client that has closed its sending side gets what's ready within a minute" {
  with_server(() => {
    line =
      each("SWE:TIME 59.9;INIT:CONT OFF;*WAI", "SWE:TIME 29.9;MEAS:DIST?", "SWE:TIME 59.9;TRAC?")
    reply = send_and_close("{around_tone};{line}\n*IDN?\n")
    expect reply.ends_with("{identity}\n")
  })
}

test "a client that has closed its sending side waits at most a minute, for all of its sweeps" {
  with_server(() => {
    line = each(
      "SWE:TIME 60.2;TRAC?",
      "SWE:TIME 4000;INIT:CONT OFF;*OPC?",
      "SWE:TIME 30.1;MEAS:DIST?",
      "SWE:TIME 20.1;COUN 3;HOLD:MAX?",
      "SWE:TIME 40.5;INIT:CONT OFF;*WAI\n*RST;SWE:TIME 40;INIT:CONT OFF;*WAI",
    )
    start = Clock.monotonic()
    reply = send_and_close("*IDN?\n{line}\n*IDN?\n")
    expect reply == "{identity}\n"
    expect 60s <= Clock.monotonic() - start < 60_090ms
  })
}

test "a last line with no line ending is ignored" {
  with_server(() => {
    _ = ask("b", single)
    start = Clock.monotonic()
    reply = send_and_close("*IDN?\nFREQ:CENT 1 GHz;CENT?")
    expect reply == "{identity}\n" and Clock.monotonic() - start < 1s
    expect ask("b", "FREQ:CENT?;SYST:ERR?") == "1500000000;{no_error}"
  })
}

test "a client that's still connected waits as long as the sweep takes" {
  with_server(() => {
    expect ask("a", "SWE:TIME 4000;INIT:CONT OFF;*OPC?") == ""
    wait(3990s)
    expect ask("a", "") == ""
    wait(10s)
    expect ask("a", "") == "1"
  })
}

test "a connection is closed after an hour of silence" {
  with_server(() => {
    expect ask("a", "*IDN?") == identity
    wait(59m)
    expect not write_bytes("a", "", 1s).is_closed()
    wait(1m)
    expect write_bytes("a", "", 1s).is_closed()
  })
}
