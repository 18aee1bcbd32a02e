import ./hardware { Frequency }

fn quarter_microseconds(count: Int) -> Instant {
  Instant { whole: count / 4 * 1us, fraction: F64(count % 4) / 4.0 }
}

test "a drifting signal goes there and back" {
  drift = Drift { to_hertz: 2000, time: 10s }
  expect [0s, 5s, 10s, 12s, 20s, 21s].map(whole => frequency_at(drift, 1000.0, Instant { whole }))
    == [1000.0, 1500.0, 2000.0, 1800.0, 1000.0, 1100.0]
  expect frequency_at(drift, 3000.0, Instant { whole: 1s }) == 2900.0
}

type Short = Int where 1 <= it <= 30
type Quarters = Int where 0 <= it <= 120

test "a drift's range is that of every moment in the interval" (
  home: Frequency,
  to_hertz: Frequency,
  time: Short,
  from: u16,
  length: Quarters,
) {
  drift = Drift { to_hertz, time: time * 1us }
  moments = List.filled_by(length + 1, i => quarter_microseconds(from + i))
  seen = moments.map(moment => frequency_at(drift, F64(home), moment))
  (low, high) = range_during(drift, F64(home), moments[0], moments[length])
  expect seen.min() == low and seen.max() == high
}

test "a pulse counts if it's on at any moment of the interval" (
  on: Short,
  off: Short,
  from: u8,
  length: Short,
) {
  pulse = Pulse { on: on * 1us, off: off * 1us }
  expect (train_during(pulse, Int(from) * 1us, (from + length - 1) * 1us) is not none)
    == List.filled_by(length, i => from + i).any(time => time % (on + off) < on)
}

type ManyQuarters = Int where 0 <= it <= 2000

test "a signal that drifts and pulses reaches just as far as it does while it's on" (
  hertz: Frequency,
  to_hertz: Frequency,
  time: u8,
  on: Short,
  off: Short,
  from: u16,
  length: ManyQuarters,
) {
  drift = Drift { to_hertz, time: (Int(time) + 1) * 1us }
  signal = Signal { hertz, dbm: 0, drift, pulse: Pulse { on: on * 1us, off: off * 1us } }
  var seen = List<F64>(), was_on = false
  for moment in Int(from)..=from + length {
    is_on = moment / 4 % (on + off) < on
    if is_on or was_on {
      seen.push(frequency_at(drift, F64(hertz), quarter_microseconds(moment)))
    }

    was_on = is_on
  }

  tone = tone_during(signal, quarter_microseconds(from), quarter_microseconds(from + length))
  expect tone?.low == seen.min() and tone?.high == seen.max()
}

test "the range of remainders is that of the whole sequence" {
  modulus = each(1..=21)
  for first in 0..modulus {
    for step in 0..modulus {
      for count in 1..=modulus + 1 {
        all = List.filled_by(count, i => (first + i * step) % modulus)
        (least, most) = remainder_range(first, step, count, modulus)
        expect all.min() == least and all.max() == most
      }
    }
  }
}
