// The marker, its searches and the list of peaks.
import server/scenarios { wait, write_bytes }
import /src/commands
import ./client {
  around_pulse, around_tone, ask, next_error, not_a_number, numbers, overdriven, single, step,
  with_server,
}

with scenarios

test "a search goes down through the peaks, and then turns the marker off" {
  with_server(() => {
    expect ask("a", "{overdriven};CALC:MARK:MAX;X?;Y?") == "100000000;-10"
    expect [step("a", "NEXT"), step("a", "NEXT")] == ["101000000", "103000000"]
    expect ask("a", "CALC:MARK:Y?") == "-55"
    expect [step("a", "NEXT"), step("a", "NEXT")].sorted() == ["102000000", "99000000"]
    expect next_error("a") == 0
    expect [step("a", "NEXT"), step("a", "LEFT")] == [not_a_number, not_a_number]
    expect ask("a", "SYST:ERR?") == `-200,"Execution error: no peak found"`
  })
}

test "a search isn't disturbed by another script's search or settings" {
  with_server(() => {
    _ = ask("a", "{overdriven};CALC:MARK:X 101.5 MHz")
    expect step("a", "RIGHT") == "102000000"
    expect ask("b", "FREQ:CENT 200 MHz;CALC:MARK:MAX;X?") == "201000000"
    expect [step("a", "RIGHT"), step("a", "LEFT")] == ["103000000", "101000000"]
    expect ask("a", "CALC:MARK:Y?;SYST:ERR?")
      == `9.91E37;-200,"Execution error: the marker is outside the span"`
  })
}

test "a search doesn't meet a drifting signal again in a later sweep" {
  with_server(() => {
    expect ask("a", "FREQ:CENT 434 MHz;SPAN 10 MHz;CALC:MARK:MAX;X?") == "433000000"
    wait(15s)
    expect ask("a", "CALC:PEAK?").starts_with("1,4340")
    expect step("a", "NEXT") == not_a_number
  })
}

test "a search from a frequency doesn't stop again on the peak that's there" {
  with_server(() => {
    // The top of each signal is flat for several points.
    _ = ask("a", "FREQ:CENT 100.5 MHz;SPAN 3 MHz;BAND 100 kHz;SWE:POIN 10001")
    expect ask("a", "CALC:MARK:X 100 MHz;Y?") == "-10"
    expect step("a", "LEFT") == not_a_number
    expect step("a", "NEXT").starts_with("100999")
    expect step("a", "LEFT") == not_a_number
  })
}

test "a search with no trace leaves no marker" {
  with_server(() => {
    expect step("a", "NEXT") == not_a_number
    expect ask("a", "CALC:MARK:MAX;INIT:CONT OFF;ABOR;CALC:MARK:MAX;X?") == not_a_number
  })
}

test "a step that can't begin a search turns the marker off" {
  with_server(() => {
    (change, code) = each(("POW:ATT 5", -230), ("FREQ:CENT 200 MHz;INIT", -200))
    _ = ask("a", "{overdriven};INIT:CONT OFF;CALC:MARK:X 101 MHz")
    _ = ask("b", change)
    expect step("a", each("NEXT", "LEFT", "RIGHT")) == not_a_number
    expect next_error("a") == code
  })
}

test "the list of peaks obeys the threshold and the excursion" {
  with_server(() => {
    expect ask("a", "{overdriven};CALC:MARK:PEAK:THR -58;THR?;CALC:PEAK?")
      == "-58;3,100000000,-10,101000000,-10,103000000,-55"
    expect ask("a", "CALC:MARK:PEAK:EXC 100 dB;EXC?;CALC:PEAK?") == "100;0"
  })
}

// Whether the trace falls by the excursion on one side of a point, before anything outranks it.
fn falls_away(levels: [F64], point: Int, way: Int, excursion: F64) -> Bool {
  var at = point + way
  while levels.get(at) is some(level) {
    if level > levels[point] or (way < 0 and level == levels[point]) { return false }
    if levels[point] - level > excursion - 0.0005 { return true }  // Levels have three places.
    at += way
  }

  false
}

// Whether the trace stays within the excursion of a peak, all the way from it to the marker.
fn is_on_top(levels: [F64], peak: Int, marker: Int, excursion: F64) -> Bool {
  levels[min(peak, marker)..max(peak, marker) + 1].all(
    level => levels[peak] - level < excursion - 0.0005
  )
}

type Point = Int where 0 <= it <= 100
type Move = next | left | right | retune
type Moves = List<Move> where it.size <= 20
type Fall = Int where 1 <= it <= 6  // Below 5 dB, the noise has peaks too.

fn hertz_at(point: Int) -> Text { "{95_000_000 + 100_000 * point}" }

test "any search goes where a script works out from the trace" (
  source: commands.Source,
  start: Point?,
  excursion: Fall,
  moves: Moves,
) {
  with_server(() => {
    fetch: Text = if source is :sweep { "TRAC?" } else { "HOLD:{source.name}?" }
    levels = numbers(ask("a", "{overdriven};SWE:POIN 101;COUN 2;INIT:CONT OFF;*WAI;{fetch}"))
    _ = ask("a", "CALC:SOUR {source.name};CALC:MARK:PEAK:EXC {excursion}")
    _ = ask(
      "a",
      if start is some(point) { "CALC:MARK:X {hertz_at(point)}" } else { "CALC:MARK:MAX" },
    )
    var position = start else 50, is_searching = start is none
    var unseen = List
      .filled_by(101, point => point)
      .filter(
        point => not is_on_top(levels, point, position, F64(excursion))
          and [-1, 1].all(way => falls_away(levels, point, way, F64(excursion)))
      )
    expect ask("a", "CALC:MARK:X?") == hertz_at(position)
    for move in moves {
      expected: Int? = match move {
        :next => unseen.min_by(point => (-levels[point], point))
        :left => unseen.last_where(point => point < position)
        :right => unseen.first_where(point => point > position)
        :retune => {
          if is_searching {
            _ = ask("a", "FREQ:SPAN 1 MHz;CALC:MARK:PEAK:EXC 50;CALC:SOUR MIN;INIT;CALC:PEAK?")
          }

          continue
        }
      }

      expect step("a", move.name) == (expected.map(hertz_at) else not_a_number)
      is_searching = true
      position = expected else position
      unseen.retain(point => point != position)
    }
  })
}

test "a pulsed signal is several peaks in a sweep, and one in the maximum" {
  with_server(() => {
    settings = "{single};{around_pulse};BAND 1 MHz;SWE:TIME 0.2;SWE:COUN 7;CALC:MARK:PEAK:THR -60"
    expect write_bytes("a", "{settings};INIT;*OPC?\n", 1350ms).bytes().is_empty()
    expect write_bytes("a", "", 100ms).bytes() == "1\n"
    expect numbers(ask("a", "CALC:PEAK?"))[0] > 2.0

    [count, hertz, dbm] = numbers(ask("a", "CALC:SOUR MAX;CALC:PEAK?")) else panic("one peak")
    expect count == 1.0 and hertz.is_near(1090e6, 0.1e6) and dbm.is_near(-30.0, 0.05)
    expect numbers(ask("a", "CALC:MARK:MAX;X?")) == [hertz]
    expect numbers(ask("a", "CALC:MARK:Y?")) == [dbm]

    // The marker reads whichever levels are the source now, and the search goes on in its own.
    lowest = numbers(ask("a", "HOLD:MIN?"))[((hertz - 1085e6) / 10e3).to_int_clamped(0, 1000)]
    expect numbers(ask("a", "CALC:SOUR MIN;CALC:MARK:Y?")) == [lowest]
    expect step("a", "NEXT") == not_a_number
    expect ask("b", "CALC:SOUR?") == "SWE"
  })
}

test "a search of a hold waits and fails as a fetch would, and isn't a fetch" {
  with_server(() => {
    (search, found) = each(
      ("CALC:MARK:MAX;X?", "100000000"),
      ("CALC:MARK:X 99.6 MHz;CALC:MARK:MAX:RIGHT;:CALC:MARK:X?", "100000000"),
      ("CALC:MARK:X 100 MHz;Y?", "-10"),
      ("CALC:PEAK?", "1,100000000,-10"),
    )
    expect ask("a", "{single};{around_tone};SWE:TIME 0.5;COUN 5;CALC:SOUR AVER;INIT;{search}") == ""
    expect [ask("a", ""), ask("a", "")] == ["", found]
    expect ask("a", "HOLD:PRE?;TRAC:PRE?;*CLS") == "{not_a_number};{not_a_number}"

    expect ask("a", "INIT;{search}") == ""
    _ = ask("b", "ABOR")
    expect ask("a", "") == not_a_number
    expect next_error("a") == -230
  })
}
