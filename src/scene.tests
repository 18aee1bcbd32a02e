fn quarter_microseconds(count: Int) -> Instant {
  Instant { whole: count / 4 * 1us, fraction: F64(count % 4) / 4.0 }
}

test "a drifting signal goes there and back" {
  drift = Drift { to_hertz: 2000, time: 10s }
  expect [0s, 5s, 10s, 12s, 20s, 21s].map(whole => drift.frequency_at(1000.0, Instant { whole }))
    == [1000.0, 1500.0, 2000.0, 1800.0, 1000.0, 1100.0]
  expect drift.frequency_at(3000.0, Instant { whole: 1s }) == 2900.0
}

type Short = Int where 1 <= it <= 30
type Quarters = Int where 0 <= it <= 120

test "a drift's range is that of every moment in the interval" (
  home: Frequency,
  to_hertz: Frequency,
  time: Short,
  from: u16,
  length: Quarters,
) {
  drift = Drift { to_hertz, time: time * 1us }
  moments = List.filled_by(length + 1, i => quarter_microseconds(from + i))
  seen = moments.map(moment => drift.frequency_at(F64(home), moment))
  (low, high) = drift.range_during(F64(home), moments[0], moments[length])
  expect seen.min() == low and seen.max() == high
}

test "a pulse counts if it's on at any moment of the interval" (
  on: Short,
  off: Short,
  from: u8,
  length: Short,
) {
  pulse = Pulse { on: on * 1us, off: off * 1us }
  expect pulse.is_on_during(Int(from) * 1us, (from + length - 1) * 1us)
    == List.filled_by(length, i => from + i).any(time => time % (on + off) < on)
}

type ManyQuarters = Int where 0 <= it <= 2000

test "a signal that drifts and pulses reaches just as far as it does while it's on" (
  hertz: Frequency,
  to_hertz: Frequency,
  time: u8,
  on: Short,
  off: Short,
  from: u16,
  length: ManyQuarters,
) {
  drift = Drift { to_hertz, time: (Int(time) + 1) * 1us }
  signal = Signal { hertz, dbm: 0, drift, pulse: Pulse { on: on * 1us, off: off * 1us } }
  var seen = List<F64>(), was_on = false
  for moment in Int(from)..=from + length {
    is_on = moment / 4 % (on + off) < on
    if is_on or was_on {
      seen.push(drift.frequency_at(F64(hertz), quarter_microseconds(moment)))
    }

    was_on = is_on
  }

  tone = signal.tone_during(quarter_microseconds(from), quarter_microseconds(from + length))
  expect tone?.low == seen.min() and tone?.high == seen.max()
}

test "the range of remainders is that of the whole sequence" {
  modulus = each(1..=21)
  for first in 0..modulus {
    for step in 0..modulus {
      for count in 1..=modulus + 1 {
        all = List.filled_by(count, i => (first + i * step) % modulus)
        (least, most) = remainder_range(first, step, count, modulus)
        expect all.min() == least and all.max() == most
      }
    }
  }
}

test "a scene is read from JSON" {
  text = `{"signals": [{"hertz": 1500000000, "dbm": -20.5, "drift": {"to_hertz": 7, "ms": 2000},`
    + ` "pulse": {"on_ms": 0.01, "off_ms": 1}}]}`
  expect json.decode<Scene>(text).signals == [
    Signal {
      hertz: 1_500_000_000,
      dbm: -20.5,
      drift: Drift { to_hertz: 7, time: 2s },
      pulse: Pulse { on: 10us, off: 1ms },
    },
  ]
}

test "a signal that's out of range is refused" {
  fields = each(
    `"hertz": 3000000001, "dbm": 0`,
    `"hertz": 1, "dbm": 11`,
    `"hertz": 1, "dbm": 0, "drift": {"to_hertz": 2, "ms": 0}`,
    `"hertz": 1, "dbm": 0, "pulse": {"on_ms": 0, "off_ms": 0}`,
  )
  expect json.try_decode<Scene>(`{"signals": [{` + fields + "}]}") is none
}
