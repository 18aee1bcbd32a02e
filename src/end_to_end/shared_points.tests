// Signals that share a point of the trace.
import server/scenarios
import ./client { ask, expect_level, with_server, with_signals }

with scenarios

fn expect_highest(settings: Str, hertz: Int, dbm: F64) {
  [x, y] = ask("a", "{settings};CALC:MARK:MAX;X?;Y?").split(';').list() else panic("two replies")
  expect x == "{hertz}"
  expect_level(y, dbm)
}

// The point at 81 MHz covers 79.5 to 82.5 MHz, which is 30 times the filter's width.
const coarse = "*RST;FREQ:STOP 300 MHz;SWE:POIN 101;BAND 100 kHz"

const cluster: List<(Int, F64)> = [
  (79_998, -31.0),
  (79_999, -31.0),
  (80_000, -31.0),
  (80_001, -31.0),
  (80_002, -31.0),
]

test "a hump on the edge between two points shows in full at both" {
  with_server(() => {
    levels = ask("a", "*RST;TRAC?").split(',').map(field => copy field)
    expect_level(levels[33], -7.324)
    expect_level(levels[34], -7.324)
  })
}

test "a hump in the middle of a wide point shows in full" {
  with_server(() => expect_highest("*RST;SWE:POIN 101", 90_000_000, -7.324))
}

test "six carriers read the same on the full span as zoomed in" {
  with_signals(List.filled_by(6, i => (899_000 + 400 * i, -30.0)), () => {
    expect_highest("*RST", 900_000_000, -22.811)
    expect_level(ask("a", "BAND 3 MHz;FREQ:CENT 900 MHz;SPAN 10 MHz;CALC:MARK:MAX;Y?"), -22.811)
  })
}

test "a signal doesn't hide weaker ones that add up to more" {
  with_signals(each(cluster, cluster + [(81_000, -30.5)]), () => {
    expect_level(ask("a", "{coarse};CALC:MARK:X 81 MHz;Y?"), -24.013)
  })
}

test "carriers that add up to more than the product beneath them aren't distortion" {
  with_signals(cluster + [(81_000, -30.5), (100_000, 0.0), (120_000, 0.0)], () => {
    reply = ask("a", "{coarse};POW:ATT 0;CALC:MARK:PEAK:THR -40;MEAS:DIST?")
    fields = reply.split(',').map(field => copy field)
    expect fields[0] == "4"
    [first, second, carriers, product] = fields[1..].chunks(4).list() else panic("four peaks")
    expect [first, second, product].map(peak => "{peak[0]} {peak[3]}")
      == ["99000000 REAL", "120000000 REAL", "141000000 DISTORTION"]
    expect carriers[0] == "81000000" and carriers[3] != "DISTORTION"
    expect_level(carriers[1], -23.037)
    expect_level(carriers[2], 0.965)
  })
}

test "signals that the filter tells apart aren't added, though they share a point" {
  with_signals([(80_000, -30.0), (81_000, -30.0)], () => {
    expect ask("a", "{coarse};CALC:MARK:X 81 MHz;Y?") == "-30"
  })
}
