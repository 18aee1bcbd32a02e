// Signals from a scene file.
import server/scenarios { wait }
import ./client {
  ask, expect_level, next_error, not_a_number, numbers, single, three_tones, with_scene,
  with_signals,
}

with scenarios

test "a scene file replaces the built-in signals" {
  with_scene([`{"hertz": 2400000000, "dbm": -5}`], () => {
    expect ask("a", "CALC:PEAK?") == "1,2400000000,-5"
  })
}

test "an empty scene has no peaks, though the marker finds its highest noise" {
  with_signals([], () => {
    expect ask("a", "{single};{three_tones};INIT;CALC:PEAK?;MEAS:DIST?") == "0;0"
    expect -75.0 <= numbers(ask("a", "CALC:MARK:MAX;Y?"))[0] <= -72.5
    expect ask("a", "CALC:MARK:MAX:NEXT;CALC:MARK:X?") == not_a_number
    expect [next_error("a"), next_error("a"), next_error("a")] == [-200, -200, 0]
  })
}

test "a signal that drifts and pulses shows where it's on, and not where it's off" {
  (off_ms, on_at, off_at) = each(("1.9", "100 105 110", "120 180 200"), ("0.9", "105 195", ""))
  signal = `{"hertz": 100000000, "dbm": -30, "drift": {"to_hertz": 200000000, "ms": 1},`
    + ` "pulse": {"on_ms": 0.1, "off_ms": `
    + off_ms
    + "}}"
  with_scene([signal], () => {
    _ = ask("a", "{single};FREQ:STAR 50 MHz;STOP 250 MHz;SWE:TIME 3;INIT")
    wait(3s)
    for mhz in on_at.words() { expect_level(ask("a", "CALC:MARK:X {mhz} MHz;Y?"), -30.0) }
    for mhz in off_at.words() {
      expect numbers(ask("a", "CALC:MARK:X {mhz} MHz;Y?"))[0] < -62.0
    }
  })
}
