// Fetching a trace and its preamble.
import tasks
import server/scenarios { wait, write_bytes }
import ./client { around_tone, ask, next_error, not_a_number, numbers, with_server }

with scenarios

test "a binary trace has the same levels as one in text" {
  with_server(() => {
    levels = numbers(ask("a", "{around_tone};INIT:CONT OFF;INIT;TRAC:DATA? TRACE1"))
    expect levels.size == 101 and levels[50] == -10.0

    for order in ["NORM", "SWAP"] {
      expect ask("a", "FORM REAL, 32;FORM:BORD {order};BORD?;:FORM?") == "{order};REAL,32"
      block = write_bytes("a", "TRAC?\n", 1s).bytes()
      expect block.size == 410 and block.starts_with("#3404") and block.ends_with("\n")
      for point, level in levels {
        at = 5 + 4 * point
        expect F32(level).bits() == if order == "NORM" { block.be32(at) } else { block.le32(at) }
      }
    }

    expect ask("b", "FORM?;FORM:BORD?") == "ASC;NORM"
    expect ask("a", "INIT:CONT?;*RST;INIT:CONT?;FORM?") == "0;1;ASC"
  })
}

test "a trace can be fetched straight after its format is set" {
  with_server(() => {
    format = each("FORM REAL,32;FORM:BORD SWAP", "FORM:DATA REAL,32")
    block = write_bytes("a", "{around_tone};{format};{each("TRAC?", "TRAC:DATA?")}\n", 1s).bytes()
    expect block.size == 410 and block.starts_with("#3404")
  })
}

test "a change during a sweep starts it again, and a fetch waits for all of it" {
  with_server(() => {
    expect ask("a", "{around_tone};SWE:TIME 10;TRAC?;TRAC:PRE?") == ""
    wait(7s)
    _ = ask("b", "POW:ATT 40")
    wait(7s)
    expect ask("a", "") == ""
    wait(1s)
    [_, preamble] = ask("a", "").split(';').list() else panic("two replies")
    expect preamble.starts_with("99500000,100500000,101,10000,10,40,0,8")
  })
}

test "a preamble describes the fetched trace, even after the settings change" {
  with_server(() => {
    expect ask("a", "TRAC:PRE?") == not_a_number
    expect numbers(ask("a", "{around_tone};BAND 1 kHz;SWE:TIME 25 ms;TRAC?"))[50] < -22.0
    expect ask("b", "*RST;SWE:UNC?") == "0"
    expect ask("a", "TRAC:PRE?").starts_with("99500000,100500000,101,1000,0.025,35,1,")
  })
}

test "a preamble has the mark, whichever setting is to blame" {
  with_server(() => {
    (settings, mark) = each(
      ("BAND 1 kHz;SWE:TIME 2.5 s", "0"),
      ("BAND 1 kHz;SWE:TIME 2.499999 s", "1"),
      ("BAND 30", "0"),
      ("BAND 10", "1"),  // The automatic sweep time stops at 4000 s.
    )
    _ = ask("a", "{around_tone};{settings};INIT:CONT OFF")
    expect ask("a", "SWE:UNC?") == mark
    wait(4000s)
    expect numbers(ask("b", "TRAC?")).size == 101
    expect ask("b", "TRAC:PRE?").split(',').get(6) == mark
  })
}

test "a single sweep is kept until a setting changes, and continuous ones move on" {
  with_server(() => {
    expect ask("a", "{around_tone};TRAC?") != ask("a", "TRAC?")
    expect ask("a", "INIT:CONT OFF;TRAC?") == ask("b", "{around_tone};TRAC?")
    expect ask("a", "POW:ATT 0;TRAC?") == not_a_number
    expect next_error("a") == -230
    expect numbers(ask("a", "INIT;TRAC?")).size == 101
  })
}

test "scripts that fight over the settings each get a trace that fits its preamble" {
  with_server(() => {
    _ = ask("a", "{around_tone};BAND 10 kHz")
    changes = ["FREQ:CENT 99.8 MHz", "POW:ATT 50", "SWE:POIN 201"]
    replies = simulate(only: [], () => tasks.map_index(3, i => {
      wait(i * 20ms)  // A sweep takes 25 ms.
      ask("client-{i}", "TRAC?;TRAC:PRE?;{changes[i]};:TRAC?;TRAC:PRE?")
    }))

    parts = replies.join(";").split(';').map(numbers)
    expect parts.size == 12
    for pair in parts.chunks(2) {
      [start, stop, points, _, _, attenuation, ..] = pair[1] else panic("a short preamble")
      expect F64(pair[0].size) == points
      for point, level in pair[0] {
        offset = (start + (stop - start) * F64(point) / (points - 1.0) - 100e6).abs()
        if offset == 0.0 { expect level.is_near(-10.0, 0.01) }
        if offset > 50e3 { expect (level + 110.0 - attenuation).abs() <= 2.5 }
      }
    }
  })
}
