// Telling real signals from the instrument's own, by MEAS:DIST?.
import server/scenarios { close, wait, write_bytes }
import ./client { ask, next_error, not_a_number, overdriven, single, with_server }

with scenarios

test "the check says which peaks are the instrument's own" {
  with_server(() => {
    fields = ask("a", "{overdriven};MEAS:DIST?").split(',').map(field => copy field)
    expect fields[..5].join(",") == "5,100000000,-10,0,REAL"
    expect fields[1..].chunks(4).map(peak => "{peak[0]} {peak[3]}").sorted() == [
      "100000000 REAL",
      "101000000 REAL",
      "102000000 DISTORTION",
      "103000000 REAL",
      "99000000 DISTORTION",
    ]
  })
}

test "the check takes two sweeps, and no script sees its attenuation" {
  with_server(() => {
    (command, expected) = each(("POW:ATT 5", "5;0"), ("POW:ATT:AUTO ON", "25;1"))
    expect ask("a", "{overdriven};{command};SWE:TIME 5;MEAS:DIST?") == ""
    wait(7s)
    expect ask("b", "POW:ATT?;ATT:AUTO?") == expected
    _ = ask("b", "TRAC?")
    expect ask("b", "TRAC:PRE?").split(',').get(5) == expected.cut(';').0
    expect ask("a", "") == ""

    if each(true, false) { close("a") } else { expect ask("a", "").contains("REAL") }
    expect ask("b", "POW:ATT?;ATT:AUTO?") == expected
  })
}

test "the check ignores the count and the source" {
  with_server(() => {
    expect ask("a", "{overdriven};SWE:TIME 0.7;COUN 1000;CALC:SOUR MIN;MEAS:DIST?") == ""
    reply = ask("a", "")
    expect reply.count("REAL") == 3 and reply.count("DISTORTION") == 2
  })
}

test "a change during the check doesn't spoil it" {
  with_server(() => {
    _ = ask("a", "{overdriven};SWE:TIME 1;MEAS:DIST?")
    _ = ask("b", "*RST")
    reply = ask("a", "")
    expect reply.count("REAL") == 3 and reply.count("DISTORTION") == 2
  })
}

test "ABOR gives up the run, and doesn't stop the check" {
  with_server(() => {
    line = "{single};{overdriven};SWE:TIME 0.5;INIT;MEAS:DIST?\n"
    start = Clock.monotonic()
    _ = write_bytes("a", line, 200ms)
    _ = write_bytes("b", "ABOR\n", 10ms)
    wait(start + 980ms - Clock.monotonic())
    expect write_bytes("a", "", 10ms).bytes().is_empty()
    reply = write_bytes("a", "", 40ms).bytes().utf8_lossy()
    expect reply.starts_with("5,") and reply.count("REAL") == 3 and reply.count("DISTORTION") == 2

    expect ask("a", "TRAC?") == not_a_number
    expect [next_error("a"), next_error("a"), next_error("b")] == [-230, 0, 0]
  })
}

test "the check is refused if the attenuator can't go 10 dB higher" {
  with_server(() => {
    expect ask("a", "POW:ATT 61;MEAS:DIST?") == not_a_number
    expect next_error("a") == -221
  })
}
