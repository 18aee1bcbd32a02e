// These tests run the real main on a simulated network and clock, so a wait takes no time and a
// race can be repeated.
import server/scenarios { checkpoint, send_sigterm, write_bytes }

const no_error = `0,"No error"`
const identity = "Simulated,Swept Spectrum Analyzer,0,1.0"

fn with_server(scenario: fn()) {
  scenarios.run(main, settings: ["--listen", "127.0.0.1:8090"], scenario)
}

// Sends a line on the named connection, which stays open. Returns the line that arrives within a
// second, or "" if none does.
fn ask(connection: Str, line: Str) -> Text {
  reply = write_bytes(connection, "{line}\n", 1s).bytes().utf8_lossy()
  expect reply.is_empty() or reply.ends_with("\n")
  reply.trim_suffix("\n")
}

// Returns the code of the connection's oldest error.
fn next_error(connection: Str) -> Int? { ask(connection, "SYST:ERR?").cut(',').0.to_int() }

// ## The protocol

test "a line's replies are joined by semicolons" with scenarios {
  with_server(() => {
    expect ask("a", "*idn?\r") == identity
    expect ask("a", "SYST:ERR?;*IDN?;ERR?; ;system:error:next?")
      == "{no_error};{identity};{no_error};{no_error}"
  })
}

test "a command that can't be read ends its line, and only its sender hears of it" with scenarios {
  with_server(() => {
    expect ask("a", "*IDN?;EAT;*IDN?") == identity
    expect ask("a", "*CLS 1") == ""
    _ = write_bytes("a", [0xff, '\n'], 1s)
    expect ask("b", "SYST:ERR?") == no_error
    expect ask("a", "SYST:ERR?") == `-113,"Undefined header"`
    expect [next_error("a"), next_error("a"), next_error("a")] == [-108, -101, 0]
  })
}

test "a full error queue keeps the oldest errors, and says that it overflowed" with scenarios {
  with_server(() => {
    _ = ask("a", "EAT\n".repeat(40))
    for _ in 0..31 { expect next_error("a") == -113 }
    expect next_error("a") == -350
    expect ask("a", "EAT\n*CLS;SYST:ERR?") == no_error
  })
}

test "a browser's request, or a line that's too long, closes the connection" with scenarios {
  with_server(() => {
    reply = write_bytes("a", "POST /{"x".repeat(each(1, 5000))} HTTP/1.1\r\n\r\n*IDN?\n", 1s)
    expect reply.bytes().is_empty() and reply.is_closed()
  })
}

test "a shutdown doesn't wait for an idle client" with scenarios {
  with_server(() => {
    expect ask("a", "*IDN?") == identity
    since = checkpoint()
    send_sigterm()
    expect since.exit_codes() == [0]
    expect checkpoint().at - since.at < 1000
  })
}
