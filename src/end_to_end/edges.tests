// Moving the sweep by its start and its stop.
import server/scenarios
import ./client { ask, next_error, single, with_server }

with scenarios

const ask_edges = "FREQ:STAR?;STOP?"

test "a start and a stop together can move the sweep up or down the band" {
  with_server(() => {
    _ = ask("a", "{single};FREQ:CENT 1 GHz;SPAN 1 MHz")
    expect ask("a", "FREQ:STAR 2 GHz;STOP 2.1 GHz;{ask_edges}") == "2000000000;2100000000"
    expect ask("a", "FREQ:STOP 110 MHz;STAR 90 MHz;{ask_edges}") == "90000000;110000000"
    expect next_error("a") == 0

    expect ask("a", "FREQ:STAR 2 GHz;{ask_edges}") == "90000000;110000000"
    expect [next_error("a"), next_error("a")] == [-221, 0]
    expect ask("a", "FREQ:STAR 2 GHz;STOP 1 GHz;{ask_edges}") == "90000000;1000000000"
    expect [next_error("a"), next_error("a")] == [-221, 0]
  })
}

test "a start and a stop that repeat the sweep keep its trace, and a query parts such a pair" {
  with_server(() => {
    before = ask("a", "{single};FREQ:CENT 100 MHz;SPAN 10 MHz;INIT;TRAC?;TRAC:PRE?")
    expect ask("a", "FREQ:STOP 105 MHz;STAR 95 MHz;TRAC?;TRAC:PRE?") == before
    expect next_error("a") == 0

    expect ask("a", "FREQ:STAR 2 GHz;STAR?;STOP 2.1 GHz;STAR?;STOP?")
      == "95000000;95000000;2100000000"
    expect [next_error("a"), next_error("a")] == [-221, 0]
  })
}

test "a sweep may hang over the end of the band" {
  with_server(() => {
    expect ask("a", "{single};FREQ:CENT 100 MHz;STAR?;STOP?") == "-1400000000;1600000000"
    _ = ask("a", "INIT;TRAC?")
    expect ask("a", "TRAC:PRE?").starts_with("-1400000000,1600000000,1001,")
    expect ask("a", "FREQ:STAR 0;CENT?;SPAN?") == "800000000;1600000000"
    expect next_error("a") == 0
  })
}

// An edge is this many times 50 Hz, so two may be too close to make a sweep, or just far enough.
type Fifties = Int where -1 <= it <= 8
type Tuning = start(Fifties) | stop(Fifties) | blank | other | new_line
type Tunings = List<Tuning> where it.size <= 10

// The start, the stop and the errors that these leave, by the README's rule.
fn tuned(tunings: [Tuning]) -> (Int, Int, List<Int>) {
  var start = 3, stop = 5, errors = List<Int>()
  var left = tunings.filter(tuning => tuning is not :blank)
  while not left.is_empty() {
    if left is [:start(low), :stop(high), ..] | [:stop(high), :start(low), ..]
        and 0 <= low <= high - 2 {
      (start, stop) = (low, high)
      left.remove_range(0, 2)
      continue
    }

    match left.remove(0) {
      :start(-1) | :stop(-1) => errors.push(-222)
      :start(low) => if low <= stop - 2 { start = low } else { errors.push(-221) }
      :stop(high) => if high >= start + 2 { stop = high } else { errors.push(-221) }
      else => {}
    }
  }

  (50 * start, 50 * stop, errors)
}

test "any starts and stops leave the sweep that a plain model does" (tunings: Tunings) {
  with_server(() => {
    _ = ask("a", "FREQ:STOP 250\nFREQ:STAR 150")
    commands = tunings.map(tuning => match tuning {
      :start(low) => "FREQ:STAR {50 * low}"
      :stop(high) => "FREQ:STOP {50 * high}"
      :blank => " "
      :other => "FORM ASC"
      :new_line => "\n"
    })

    _ = ask("a", commands.join(";"))
    (start, stop, errors) = tuned(tunings)
    expect ask("b", ask_edges) == "{start};{stop}"
    for code in errors + [0] { expect next_error("a") == code }
  })
}
