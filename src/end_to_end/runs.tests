// Starting a run of sweeps, waiting for it and giving it up.
import server/scenarios { checkpoint, send_sigterm, wait, write_bytes }
import ./client {
  around_tone, ask, identity, next_error, not_a_number, numbers, single, with_server,
}

with scenarios

test "the count is shared, and leaves the time of one sweep alone" {
  with_server(() => {
    expect ask("a", "SWE:COUN?;SENS:SWE:COUNT 1000;TIME?") == "1;0.001"
    expect ask("b", "SWE:COUN?;*RST;SWE:COUN?") == "1000;1"
  })
}

test "*OPC? and *WAI wait for the whole run, and a trace only for one sweep" {
  with_server(() => {
    expect ask("a", "{single};{around_tone};SWE:TIME 10;COUN 3;INIT;SWE:COUN:CURR?") == "0"
    expect ask("a", "{each("*OPC?", "*WAI;*OPC?")};SWE:COUN:CURR?") == ""
    wait(10s)
    expect numbers(ask("b", "TRAC?")).size == 101
    expect ask("b", "SWE:COUN:CURR?") == "1"
    wait(17s)
    expect ask("a", "") == ""
    expect ask("a", "") == "1;3"

    last = ask("b", "TRAC?;TRAC:PRE?")
    wait(1m)
    expect ask("b", "ABOR;TRAC?;TRAC:PRE?;SWE:COUN:CURR?") == "{last};3"
  })
}

test "a change restarts an unfinished run, and ABOR gives up all of it" {
  with_server(() => {
    _ = ask("a", "{single};SWE:TIME 10;COUN 3;INIT")
    wait(25s)
    expect ask("b", "SWE:COUN:CURR?;POW:ATT 5;SWE:COUN:CURR?") == "2;0"
    wait(25s)
    expect ask("b", "SWE:COUN:CURR?;ABOR;SWE:COUN:CURR?;TRAC?") == "2;0;{not_a_number}"
    expect next_error("b") == -230
  })
}

test "*OPC? and *WAI wait for a single sweep, unless it's aborted" {
  with_server(() => {
    expect ask("a", "SWE:TIME 1.5;*OPC?") == "1"
    expect ask("a", "INIT:CONT OFF;INIT;*WAI;*IDN?") == ""
    expect ask("a", "") == identity

    expect ask("a", "SWE:TIME 4000;INIT;*OPC?;TRAC?") == ""
    expect ask("b", "ABOR;*OPC?") == "1"
    expect write_bytes("a", "", 10ms).bytes() == "1;{not_a_number}\n"
  })
}

test "a waiting *OPC? goes on for a count of sweeps once they're made continuous" {
  with_server(() => {
    expect ask("a", "{single};SWE:TIME 10;COUN 3;INIT;*OPC?") == ""
    wait(24s)
    expect ask("b", "INIT:CONT ON;*OPC?") == "1"
    wait(28s)
    expect ask("a", "") == ""
    expect ask("a", "") == "1"
  })
}

test "a shutdown doesn't wait for a long sweep" {
  with_server(() => {
    expect ask("a", "SWE:TIME 4000;{each("TRAC?", "HOLD:MAX?")}") == ""
    since = checkpoint()
    send_sigterm()
    expect since.exit_codes() == [0]
    expect checkpoint().at - since.at < 4000
  })
}
