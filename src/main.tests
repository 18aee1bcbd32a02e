// These tests run the real main on a simulated network and clock, so a wait takes no time and a
// race can be repeated.
import tasks
import server/scenarios { checkpoint, send_sigterm, write_bytes }

const no_error = `0,"No error"`
const identity = "Simulated,Swept Spectrum Analyzer,0,1.0"

fn with_server(scenario: fn()) {
  scenarios.run(main, settings: ["--listen", "127.0.0.1:8090"], scenario)
}

// Sends a line on the named connection, which stays open. Returns the line that arrives within a
// second, or "" if none does.
fn ask(connection: Str, line: Str) -> Text {
  reply = write_bytes(connection, "{line}\n", 1s).bytes().utf8_lossy()
  expect reply.is_empty() or reply.ends_with("\n")
  reply.trim_suffix("\n")
}

// Returns the code of the connection's oldest error.
fn next_error(connection: Str) -> Int? { ask(connection, "SYST:ERR?").cut(',').0.to_int() }

// ## The protocol

test "a line's replies are joined by semicolons" with scenarios {
  with_server(() => {
    expect ask("a", "*idn?\r") == identity
    expect ask("a", "SYST:ERR?;*IDN?;ERR?; ;system:error:next?")
      == "{no_error};{identity};{no_error};{no_error}"
  })
}

test "a command that can't be read ends its line, and only its sender hears of it" with scenarios {
  with_server(() => {
    expect ask("a", "*IDN?;EAT;*IDN?") == identity
    expect ask("a", "*CLS 1") == ""
    _ = write_bytes("a", [0xff, '\n'], 1s)
    expect ask("b", "SYST:ERR?") == no_error
    expect ask("a", "SYST:ERR?") == `-113,"Undefined header"`
    expect [next_error("a"), next_error("a"), next_error("a")] == [-108, -101, 0]
  })
}

test "a full error queue keeps the oldest errors, and says that it overflowed" with scenarios {
  with_server(() => {
    _ = ask("a", "EAT\n".repeat(40))
    for _ in 0..31 { expect next_error("a") == -113 }
    expect next_error("a") == -350
    expect ask("a", "EAT\n*CLS;SYST:ERR?") == no_error
  })
}

test "a browser's request, or a line that's too long, closes the connection" with scenarios {
  with_server(() => {
    reply = write_bytes("a", "POST /{"x".repeat(each(1, 5000))} HTTP/1.1\r\n\r\n*IDN?\n", 1s)
    expect reply.bytes().is_empty() and reply.is_closed()
  })
}

test "a shutdown doesn't wait for an idle client" with scenarios {
  with_server(() => {
    expect ask("a", "*IDN?") == identity
    since = checkpoint()
    send_sigterm()
    expect since.exit_codes() == [0]
    expect checkpoint().at - since.at < 1000
  })
}

// ## Settings

const ask_linked = "BAND?;:SWE:TIME?;:POW:ATT?"

test "the span moves what's automatic, and leaves what's fixed" with scenarios {
  with_server(() => {
    expect ask("a", ask_linked) == "3000000;0.001;20"
    expect ask("a", "SENS:FREQ:CENT 100.5 MHz;SPAN 1e5;STAR?;STOP?") == "100450000;100550000"
    expect ask("b", ask_linked) == "1000;0.25;35"

    _ = ask("a", "BAND 300 Hz;POW:ATT 7 dB;FREQ:SPAN 36 kHz;DISP:TRAC:Y:RLEV -10.5 dBm")
    expect ask("b", "{ask_linked};DISP:WIND:TRAC:Y:SCAL:RLEV?") == "300;1;7;-10.5"
    expect ask("b", "BAND:AUTO?;SWE:TIME:AUTO?;POW:ATT:AUTO?") == "0;1;0"

    _ = ask("a", "SWE:TIME:AUTO OFF;BAND:AUTO ON;POW:ATT:AUTO 1")
    expect ask("b", ask_linked) == "1000;1;25"
    expect ask("b", "*RST;{ask_linked}") == "3000000;0.001;20"
    expect next_error("a") == 0
  })
}

test "a sweep that's too fast for a fixed filter is marked" with scenarios {
  with_server(() => {
    expect ask("a", "FREQ:SPAN 1 MHz;SWE:TIME 10 ms;UNC?;BAND?") == "0;30000"
    expect ask("a", "BAND 1 kHz;SWE:UNC?;TIME?") == "1;0.01"
    expect ask("a", "SWE:TIME:AUTO ON;SWE:UNC?;TIME?") == "0;2.5"
  })
}

test "a refused value changes nothing" with scenarios {
  with_server(() => {
    ask_all = "FREQ:STAR?;STOP?;SWE:POIN?;DISP:TRAC:Y:RLEV?;BAND:AUTO?;{ask_linked}"
    before = ask("a", ask_all)
    for (command, code) in [
      ("FREQ:CENT 3.1 GHz", -222),
      ("FREQ:SPAN 99", -222),
      ("FREQ:STAR 3 GHz", -221),
      ("SWE:POIN 10002", -222),
      ("SWE:TIME 999 us", -222),
      ("POW:ATT -1", -222),
      ("DISP:TRAC:Y:RLEV 20.001", -222),
      ("BAND 2 kHz", -224),
      ("BAND:AUTO MAYBE", -224),
      ("BAND", -109),
      ("BAND wide", -104),
      ("BAND 1 s", -131),
    ] {
      // The line goes on after a value that was understood, and refused.
      expect ask("a", "{command};*IDN?") == if code <= -200 { identity } else { "" }
      expect next_error("a") == code
      expect ask("a", ask_all) == before
    }
  })
}

test "scripts that change different settings at once lose none of them" with scenarios {
  with_server(() => {
    lines = ["FREQ:STAR 1 MHz", "FREQ:STOP 2 MHz", "BAND 100"]
    _ = simulate(only: [], () => tasks.map(lines, line => ask(line, line)))
    expect ask("a", "FREQ:STAR?;STOP?;{ask_linked}") == "1000000;2000000;100;250;40"
  })
}
