// Changing the settings, reading them back and resetting them.
import tasks
import server/scenarios
import ./client {
  ask, ask_linked, identity, next_error, no_error, not_a_number, single, with_server,
}

with scenarios

test "the span moves what's automatic, and leaves what's fixed" {
  with_server(() => {
    expect ask("a", ask_linked) == "3000000;0.001;20"
    expect ask("a", "SENS:FREQ:CENT 100.5 MHz;SPAN 1e5;STAR?;STOP?") == "100450000;100550000"
    expect ask("b", ask_linked) == "1000;0.25;35"

    _ = ask("a", "BAND 300 Hz;POW:ATT 7 dB;FREQ:SPAN 36 kHz;DISP:TRAC:Y:RLEV -10.5 dBm")
    expect ask("b", "{ask_linked};DISP:WIND:TRAC:Y:SCAL:RLEV?") == "300;1;7;-10.5"
    expect ask("b", "BAND:AUTO?;SWE:TIME:AUTO?;POW:ATT:AUTO?") == "0;1;0"

    _ = ask("a", "SWE:TIME:AUTO OFF;BAND:AUTO ON;POW:ATT:AUTO 1")
    expect ask("b", ask_linked) == "1000;1;25"
    expect ask("b", "*RST;{ask_linked}") == "3000000;0.001;20"
    expect next_error("a") == 0
  })
}

test "a sweep that's too fast for a fixed filter is marked" {
  with_server(() => {
    expect ask("a", "FREQ:SPAN 1 MHz;SWE:TIME 10 ms;UNC?;BAND?") == "0;30000"
    expect ask("a", "BAND 1 kHz;SWE:UNC?;TIME?") == "1;0.01"
    expect ask("a", "SWE:TIME:AUTO ON;SWE:UNC?;TIME?") == "0;2.5"
  })
}

test "*RST resets the sender's own state apart from its errors, and nobody else's" {
  with_server(() => {
    ask_own = "FORM?;FORM:BORD?;:CALC:SOUR?;:CALC:MARK:PEAK:EXC?;THR?;:CALC:MARK:X?"
    for name in ["a", "b"] {
      _ = ask(name, "FORM REAL;FORM:BORD SWAP;CALC:MARK:PEAK:EXC 3;THR -50;CALC:MARK:X 1 MHz")
      _ = ask(name, "CALC:SOUR minimum")
    }

    expect ask("a", "BAND 2;*RST;{ask_own}") == "ASC;NORM;SWE;6;-200;{not_a_number}"
    expect next_error("a") == -224
    expect ask("b", ask_own) == "REAL,32;SWAP;MIN;3;-50;1000000"
    expect ask("b", "FORM ASCII;FORM?") == "ASC"
  })
}

test "a refused value changes nothing" {
  with_server(() => {
    ask_all =
      "FREQ:STAR?;STOP?;SWE:POIN?;COUN?;DISP:TRAC:Y:RLEV?;CALC:SOUR?;BAND:AUTO?;{ask_linked}"
    before = ask("a", ask_all)
    for (command, code) in [
      ("FREQ:CENT 3.1 GHz", -222),
      ("FREQ:SPAN 99", -222),
      ("FREQ:STAR 3 GHz", -221),
      ("SWE:POIN 10002", -222),
      ("SWE:COUN 0", -222),
      ("SWE:COUN 1001", -222),
      ("SWE:TIME 999 us", -222),
      ("POW:ATT -1", -222),
      ("DISP:TRAC:Y:RLEV 20.001", -222),
      ("BAND 2 kHz", -224),
      ("BAND:AUTO MAYBE", -224),
      ("FORM REAL,64", -224),
      ("FORM:BORD BIG", -224),
      ("CALC:SOUR PEAK", -224),
      ("BAND", -109),
      ("BAND wide", -104),
      ("BAND 1 s", -131),
    ] {
      // The line goes on after a value that was understood, and refused.
      expect ask("a", "{command};*IDN?") == if code <= -200 { identity } else { "" }
      expect next_error("a") == code
      expect ask("a", ask_all) == before
    }
  })
}

test "extra digits are rounded off" {
  with_server(() => {
    _ = ask("a", "{single};POW:ATT 7.5;SWE:COUN 2.5;TIME 1.0004 ms;DISP:TRAC:Y:RLEV -10.0004")
    expect ask("a", "POW:ATT?;SWE:COUN?;TIME?;DISP:TRAC:Y:RLEV?") == "8;3;0.001;-10"
    expect next_error("a") == 0
  })
}

test "scripts that change different settings at once lose none of them" {
  with_server(() => {
    lines = ["FREQ:STAR 1 MHz", "FREQ:STOP 2 MHz", "BAND 100"]
    _ = simulate(only: [], () => tasks.map(lines, line => ask(line, line)))
    expect ask("a", "FREQ:STAR?;STOP?;{ask_linked}") == "1000000;2000000;100;250;40"
  })
}

test "a keyword is read in its long or short form, and replied in its short one" {
  with_server(() => {
    for (setting, value, reply) in [
      ("FORM", "real", "REAL,32"),
      ("FORM", "Asc", "ASC"),
      ("FORM", "REAL , 32", "REAL,32"),
      ("FORM", "ascii", "ASC"),
      ("FORM:BORD", "swapped", "SWAP"),
      ("FORM:BORD", "NORMAL", "NORM"),
      ("CALC:SOUR", "average", "AVER"),
    ] {
      expect ask("a", "{setting} {value};{setting}?;SYST:ERR?") == "{reply};{no_error}"
    }

    for value in ["ASCI", "ASC,", "ASC,32", "REAL,", "REAL,32,", "REAL 32", "REAL,032", ",32"] {
      expect ask("a", "FORM {value};FORM?") == "ASC"
      expect next_error("a") == -224
    }
  })
}
