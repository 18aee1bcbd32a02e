// Where each signal is during one point of a sweep. Times are counted from when the instrument was
// switched on.
import ./hardware { milliwatts }
import ./scene { Drift, Pulse, Scene, Signal }

// A time with its fraction of a microsecond, which a Duration can't have. A point of a sweep may
// take only a tenth of one.
pub data Instant { whole: Duration, fraction: F64 = 0.0 }

// What a signal does during one point of a sweep: the frequencies that it covers, and its power.
pub data Tone { low: F64, high: F64, milliwatts: F64 } where low <= high

// The signals that are on at any time from `from` to `to`.
pub fn tones_during(scene: Scene, from: Instant, to: Instant) -> List<Tone> {
  scene.signals.filter_map(signal => tone_during(signal, from, to))
}

fn tone_during(signal: Signal, from: Instant, to: Instant) -> Tone? {
  // A pulse only switches on a whole microsecond, so the fractions make no difference to it.
  train: Train? = if signal.pulse is some(pulse) {
    try train_during(pulse, from.whole, to.whole)
  } else {
    none
  }

  home = F64(signal.hertz)
  (low, high) = match (signal.drift, train) {
    (none, _) => (home, home)
    (some(drift), none) => range_during(drift, home, from, to)
    (some(drift), some(pulses)) => range_while_on(drift, pulses, home, from, to)
  }

  Tone { low, high, milliwatts: milliwatts(signal.dbm) }
}

// One or more pulses in a row. `first` and `last` are when the outer two begin.
data Train { first: Duration, last: Duration, period: Duration, on: Duration }

// The pulses that are on at some time from `from` to `to`, if there are any.
fn train_during(pulse: Pulse, from: Duration, to: Duration) -> Train? {
  period = pulse.on + pulse.off
  last = to.round_down(period)
  if from >= last + pulse.on { return none }

  latest = from.round_down(period)
  first = if from < latest + pulse.on { latest } else { latest + period }
  Train { first, last, period, on: pulse.on }
}

fn range_during(drift: Drift, home: F64, from: Instant, to: Instant) -> (F64, F64) {
  // The extremes come at the ends of the interval, or where the signal turns back.
  turn = from.whole.round_down(drift.time) + drift.time
  var low = frequency_at(drift, home, from), high = low
  for whole in [turn, turn + drift.time] {
    frequency = frequency_at(drift, home, if whole <= to.whole { Instant { whole } } else { to })
    low = min(low, frequency)
    high = max(high, frequency)
  }

  (low, high)
}

fn range_while_on(drift: Drift, train: Train, home: F64, from: Instant, to: Instant) -> (F64, F64) {
  Train { first, last, period, on } = train

  // The interval may cut its first and last pulses short, but those between them are whole.
  outer = [first, last].map(
    start => range_during(
      drift,
      home,
      if start <= from.whole { from } else { Instant { whole: start } },
      if start + on > to.whole { to } else { Instant { whole: start + on } },
    )
  )
  inner = starts_nearest_turns(drift, first + period, period, (last - first) / period - 1).map(
    start => range_during(drift, home, Instant { whole: start }, Instant { whole: start + on })
  )

  var low = F64.infinity(), high = -F64.infinity()
  for (lowest, highest) in outer + inner { (low, high) = (min(low, lowest), max(high, highest)) }
  (low, high)
}

// One point may have millions of pulses. Those that reach furthest begin nearest to one of the
// drift's two turns, before it or after it. Returns how far into the drift's cycle they begin.
fn starts_nearest_turns(
  drift: Drift,
  first: Duration,
  period: Duration,
  count: Int,
) -> List<Duration> {
  if count <= 0 { return [] }
  cycle = (drift.time * 2).micros()
  [0, drift.time.micros()].flat_map(turn => {
    after_turn = (first.micros() - turn).floor_mod(cycle)
    (least, most) = remainder_range(after_turn, period.micros() % cycle, count, cycle)
    [least, most].map(offset => (turn + offset) % cycle * 1us)
  })
}

// The least and the greatest of (first + i × step) % modulus, for i in 0..count. It takes as few
// calls as Euclid's algorithm does.
fn remainder_range(first: Int, step: Int, count: Int, modulus: Int) -> (Int, Int) {
  require 0 <= first < modulus and 0 <= step < modulus and count > 0
  decreases modulus

  unwrapped = first + step * (count - 1)
  (wraps, last) = (unwrapped / modulus, unwrapped % modulus)
  if wraps == 0 { return (first, last) }

  // Any other extreme is just after a wrap, or a step before that. From the last wrap back to the
  // first, the values just after them are a sequence of the same kind, with `step` as its modulus.
  // allow(deep-input): The modulus halves in every two calls.
  (least, most) = remainder_range(last % step, modulus % step, wraps, step)
  (min(first, least), max(last, most - step + modulus))
}

// Neither the time nor the frequency may be rounded. A signal that moved in steps would give the
// filter's skirts teeth, and each of those would count as a peak.
fn frequency_at(drift: Drift, home: F64, time: Instant) -> F64 {
  into_cycle = F64((time.whole - time.whole.round_down(drift.time * 2)).micros()) + time.fraction
  each_way = F64(drift.time.micros())
  from_home = min(into_cycle, 2.0 * each_way - into_cycle)
  home + (F64(drift.to_hertz) - home) * from_home / each_way
}
