// Fetching a run's highest, lowest and average levels.
import tasks
import server/scenarios { close, wait, write_bytes }
import /src/hardware { Decibels }
import /src/helpers { setup_with }
import /src/scene
import /src/slow_model
import /src/trace
import ./client {
  around_pulse, around_tone, ask, next_error, not_a_number, numbers, single, with_scene,
  with_server,
}

with scenarios

const all_holds = "HOLD:MIN?;AVER?;MAX?"

fn levels_in(reply: Str) -> List<Decibels> {
  reply.split(',').map(field => Decibels.read(field) else panic("not a level: {field}"))
}

// When a preamble's sweep began, in microseconds.
fn began(preamble: Str) -> Int {
  (numbers(preamble)[7] * 1e6).round().to_int() else panic("a time is finite")
}

// The reply to `all_holds` is what these traces come to.
fn expect_holds_of(traces: [List<Decibels>], reply: Str) {
  [lows, means, highs] = reply.split(';').map(levels_in) else panic("three replies")
  expect [lows, means, highs].all(levels => levels.size == traces[0].size)
  for point in 0..lows.size {
    (low, mean, high) = slow_model.held(traces.map(levels => levels[point]))
    expect lows[point] == low and highs[point] == high and (means[point] - mean).abs() <= 0.001
  }
}

test "a hold catches the pulsed signal, in either format" {
  with_server(() => {
    reply = ask("a", "{single};{around_pulse};SWE:COUN 14;INIT;{all_holds}")
    [lows, means, highs] = reply.split(';').map(numbers) else panic("three replies")
    expect highs[500].is_near(-30.0, 0.05) and lows[500] < -72.0
    expect means[500].is_near(-38.45, 0.05) or means[500].is_near(-36.69, 0.05)

    preamble = ask("a", "HOLD:PRE?")
    expect preamble.starts_with("1085000000,1095000000,1001,100000,0.0025,25,0,")
    expect numbers(preamble)[8..] == [14.0]

    for (name, levels) in [("MIN", lows), ("AVER", means), ("MAX", highs)] {
      block = write_bytes("a", "FORM REAL,32;HOLD:{name}?\n", 1s).bytes()
      expect block.size == 4011 and block.starts_with("#44004")
      for point, level in levels { expect F32(level).bits() == block.be32(6 + 4 * point) }
    }
  })
}

test "a binary hold follows the script's byte order" {
  with_server(() => {
    levels = numbers(ask("a", "{single};SWE:POIN 101;COUN 3;INIT;HOLD:AVER?"))
    block = write_bytes("a", "FORM REAL,32;FORM:BORD SWAP;HOLD:AVER?\n", 1s).bytes()
    expect levels.size == 101
    expect block.size == 410 and block.starts_with("#3404") and block.ends_with("\n")
    for point, level in levels { expect F32(level).bits() == block.le32(5 + 4 * point) }
    expect next_error("a") == 0
  })
}

test "a hold is of exactly the sweeps that another script sees meanwhile" {
  with_server(() => {
    settings = "{single};FREQ:CENT 100 MHz;SPAN 10 MHz;SWE:TIME 0.3;SWE:COUN 5"
    _ = write_bytes("a", "{settings};INIT;{all_holds}\n", 10ms)
    var seen = Map<Int, List<Decibels>>(), counts = List<Text>()
    for _ in 0..20 {
      [levels, preamble, count] =
        ask("b", "TRAC?;TRAC:PRE?;SWE:COUN:CURR?").split(';').list() else panic("three replies")
      seen[began(preamble)] = levels_in(levels)
      counts.push(count)
    }

    expect counts.is_sorted() and Set.of(counts).keys() == ["1", "2", "3", "4", "5"]
    expect_holds_of(seen.values(), ask("a", ""))
    first = began(ask("a", "HOLD:PRE?"))
    expect seen.keys() == List.filled_by(5, i => first + 300_000 * i)
  })
}

test "a hold that's waited for follows a change, and fails if it's aborted" {
  with_server(() => {
    is_aborted = each(false, true)
    _ = write_bytes("a", "{single};SWE:TIME 0.2;SWE:COUN 5;INIT;HOLD:MAX?\n", 500ms)
    _ = write_bytes("b", if is_aborted { "ABOR\n" } else { "SWE:POIN 101\n" }, 10ms)
    if is_aborted {
      expect write_bytes("a", "", 10ms).bytes() == "{not_a_number}\n"
      expect ask("a", "TRAC?;SWE:COUN:CURR?") == "{not_a_number};0"
      expect [next_error("a"), next_error("a"), next_error("a")] == [-230, -230, 0]
    } else {
      expect write_bytes("a", "", 950ms).bytes().is_empty()
      expect numbers(write_bytes("a", "", 100ms).bytes().utf8_lossy().trim()).size == 101
    }
  })
}

test "a continuous hold is of the newest sweeps, and covers a drifting signal's path" {
  drifting = `{"hertz": 100000000, "dbm": -20, "drift": {"to_hertz": 101000000, "ms": 50}}`
  with_scene([drifting], () => {
    _ = ask("a", "{single};FREQ:CENT 100.5 MHz;SPAN 2 MHz;BAND 100 kHz;SWE:COUN 100;INIT:CONT ON")
    var earlier: Int? = none
    for pause in [0s, 500ms, 50m] {
      wait(pause)
      [newest, lows, highs, preamble] = ask("a", "TRAC?;TRAC:PRE?;HOLD:MIN?;MAX?;PRE?")
          .split(';')
          .list()[1..]
        else panic("five replies")
      expect numbers(highs)[250..751].all(level => level.is_near(-20.0, 0.2))
      expect numbers(lows).all(level => level < -70.0)
      time = began(preamble)
      expect time >= began(newest) - 99_000
      if earlier is some(was) {
        expect time - was >= pause.micros() and (time - was) % 1000 == 0
      }

      earlier = time
    }
  })
}

test "a hold stays until its count changes, and with a count of 1 it's the trace" {
  with_server(() => {
    reply = ask("a", "{single};FREQ:CENT 100 MHz;SPAN 10 MHz;SWE:COUN 100;INIT;{all_holds}")
    holds = reply.split(';').map(numbers)
    expect holds.all(levels => levels[500].is_near(-10.0, 0.05))
    expect holds[1][0..201].all(level => -75.5 < level < -74.3)
    expect ask("a", "SWE:COUN 100;{all_holds}") == reply

    expect ask("a", "SWE:COUN 1;HOLD:MAX?") == not_a_number
    expect next_error("a") == -230
    levels = ask("a", "INIT;TRAC?")
    expect ask("a", all_holds) == "{levels};{levels};{levels}"
  })
}

test "each preamble goes by its own script's fetches of its own kind" {
  with_server(() => {
    _ = ask("a", "{single};{around_tone};SWE:COUN 3;INIT;*WAI;TRAC?")
    of_trace = ask("a", "TRAC:PRE?")
    expect ask("a", "HOLD:PRE?") == not_a_number
    expect next_error("a") == -230

    _ = ask("a", "HOLD:AVER?")
    of_hold = ask("a", "HOLD:PRE?")
    expect began(of_trace) - began(of_hold) == 50_000
    expect ask("b", "HOLD:PRE?;SWE:COUN 2") == not_a_number
    expect ask("a", "HOLD:MAX?;PRE?;TRAC:PRE?") == "{not_a_number};{of_hold};{of_trace}"
    expect ask("a", "INIT;TRAC?;HOLD:PRE?").ends_with(";{of_hold}")
    expect ask("a", "*RST;HOLD:PRE?") == not_a_number
  })
}

test "scripts that want one hold all get it, though one of them leaves" {
  with_server(() => {
    _ = ask("a", "{single};{around_tone};SWE:COUN 9")
    _ = write_bytes("leaver", "INIT;{all_holds}\n", 10ms)
    replies = simulate(only: [], () => tasks.map_index(3, i => {
      if i == 0 { close("leaver") }
      ask("client-{i}", all_holds)
    }))

    expect replies.all(reply => reply == replies[0]) and replies[0].count(",") == 300
    expect ask("a", all_holds) == replies[0]
    expect ask("a", "INIT;{all_holds}") != replies[0]
  })
}

test "scripts that fight over the settings each get a hold that fits its preamble" {
  with_server(() => {
    _ = ask("a", "{around_tone};BAND 10 kHz;SWE:COUN 2;INIT:CONT {each("ON", "OFF")}")
    changes = ["FREQ:CENT 99.8 MHz", "POW:ATT 50", "SWE:COUN 3"]
    replies = simulate(only: [], () => tasks.map_index(3, i => {
      wait(i * 50ms)  // A sweep takes 25 ms.
      ask("client-{i}", "HOLD:MAX?;PRE?;{changes[i]};INIT;HOLD:MAX?;PRE?")
    }))

    parts = replies.join(";").split(';').map(field => copy field)
    expect parts.size == 12
    for pair in parts.chunks(2) {
      [start, _, _, _, _, attenuation, _, _, count] =
        pair[1].split(',').map(field => field.to_int() else 0) else panic("a short preamble")
      described = setup_with([
        :center(start + 500_000),
        :span(1_000_000),
        :points(101),
        :filter(:khz_10),
        :attenuation(attenuation),
      ])
      traces = List.filled_by(
        count,
        i => trace.record(scene.built_in, trace.Sweep {
          setup: described,
          started: began(pair[1]) * 1us + i * 25ms,
        }).levels,
      )
      expect levels_in(pair[0])
        == List.filled_by(101, point => slow_model.held(traces.map(levels => levels[point])).2)
    }
  })
}
