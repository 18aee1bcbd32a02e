// Lines, replies and errors.
import server/scenarios { checkpoint, send_sigterm, write_bytes }
import ./client { ask, identity, next_error, no_error, with_server }

with scenarios

test "a line's replies are joined by semicolons" {
  with_server(() => {
    expect ask("a", "*idn?\r") == identity
    expect ask("a", "SYST:ERR?;*IDN?;ERR?; ;system:error:next?")
      == "{no_error};{identity};{no_error};{no_error}"
  })
}

test "a command that can't be read ends its line, and only its sender hears of it" {
  with_server(() => {
    expect ask("a", "*IDN?;EAT;*IDN?") == identity
    expect ask("a", "*CLS 1") == ""
    _ = write_bytes("a", [0xff, '\n'], 1s)
    expect ask("b", "SYST:ERR?") == no_error
    expect ask("a", "SYST:ERR?") == `-113,"Undefined header"`
    expect [next_error("a"), next_error("a"), next_error("a")] == [-108, -101, 0]
  })
}

test "a full error queue keeps the oldest errors, and says that it overflowed" {
  with_server(() => {
    _ = ask("a", "EAT\n".repeat(40))
    for _ in 0..31 { expect next_error("a") == -113 }
    expect next_error("a") == -350
    expect ask("a", "EAT\n*CLS;SYST:ERR?") == no_error
  })
}

test "a browser's request, or a line that's too long, closes the connection" {
  with_server(() => {
    reply = write_bytes("a", "POST /{"x".repeat(each(1, 5000))} HTTP/1.1\r\n\r\n*IDN?\n", 1s)
    expect reply.bytes().is_empty() and reply.is_closed()
  })
}

test "a line may have 4096 bytes, and no more" {
  with_server(() => {
    expect ask("a", "*IDN?".pad_end(4096)) == identity
    expect write_bytes("a", "{"*IDN?".pad_end(4097)}\n", 1s).is_closed()
  })
}

test "a shutdown doesn't wait for an idle client" {
  with_server(() => {
    expect ask("a", "*IDN?") == identity
    since = checkpoint()
    send_sigterm()
    expect since.exit_codes() == [0]
    expect checkpoint().at - since.at < 1000
  })
}
