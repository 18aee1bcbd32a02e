// The made-up signals at the instrument's input. Times are counted from when it was switched on.
import json { Json }
import time { Milliseconds }
import ./hardware { Decibels, Frequency }

// The mixer's work at each point grows with the square of this.
const max_signals = 32

type SignalLevel = Decibels where -200 <= it <= 10
type Interval = Milliseconds where it > 0s, "must be above 0"
type Signals = List<Signal> where it.size <= max_signals

// A signal is steady unless it has a drift or a pulse.
pub data Signal { hertz: Frequency, dbm: SignalLevel, drift: Drift? = none, pulse: Pulse? = none }

// The signal glides to another frequency in `time`, comes back as fast, and does so again.
pub data Drift { to_hertz: Frequency, time: Interval }
Drift is Json { time as "ms" }

pub data Pulse { on: Interval, off: Interval }

Pulse is Json {
  on as "on_ms"
  off as "off_ms"
}

pub data Scene is Json { signals: Signals }

// A time with its fraction of a microsecond, which a Duration can't hold. A point of a sweep may
// take only a tenth of one.
pub data Instant { whole: Duration, fraction: F64 = 0.0 }

// What a signal does during one point of a sweep: the frequencies that it covers, and its power.
pub data Tone { low: F64, high: F64, milliwatts: F64 } where low <= high

pub const built_in = Scene {
  signals: [
    Signal { hertz: 100_000_000, dbm: -10 },
    Signal { hertz: 101_000_000, dbm: -10 },
    Signal { hertz: 103_000_000, dbm: -55 },  // This one is easy to mistake for distortion.
    Signal { hertz: 433_000_000, dbm: -40, drift: Drift { to_hertz: 435_000_000, time: 30s } },
    Signal { hertz: 1_090_000_000, dbm: -30, pulse: Pulse { on: 1ms, off: 6ms } },
  ],
}

// A hold of the built-in signals takes seconds at most, and one of many more can take minutes.
pub fn Scene.is_heavy(self) -> Bool { @signals.size > built_in.signals.size }

pub fn milliwatts(level: Decibels) -> F64 { F64(10).pow(F64(level.units) / 10_000.0) }

// The signals that are on at any time from `from` to `to`.
pub fn Scene.tones_during(self, from: Instant, to: Instant) -> List<Tone> {
  @signals.filter_map(signal => signal.tone_during(from, to))
}

fn Signal.tone_during(self, from: Instant, to: Instant) -> Tone? {
  // A pulse only switches on a whole microsecond, so the fractions make no difference to it.
  if @pulse is some(pulse) and not pulse.is_on_during(from.whole, to.whole) { return none }
  home = F64(@hertz)
  (low, high) = match (@drift, @pulse) {
    (none, _) => (home, home)
    (some(drift), none) => drift.range_during(home, from, to)
    (some(drift), some(pulse)) => drift.range_while_on(pulse, home, from, to)
  }

  Tone { low, high, milliwatts: milliwatts(@dbm) }
}

fn Pulse.is_on_during(self, from: Duration, to: Duration) -> Bool {
  latest_start = to.round_down(@on + @off)
  from < latest_start + @on
}

fn Drift.range_during(self, home: F64, from: Instant, to: Instant) -> (F64, F64) {
  // The extremes come at the ends of the interval, or where the signal turns back.
  turn = from.whole.round_down(@time) + @time
  var low = @frequency_at(home, from), high = low
  for whole in [turn, turn + @time] {
    frequency = @frequency_at(home, if whole <= to.whole { Instant { whole } } else { to })
    low = min(low, frequency)
    high = max(high, frequency)
  }

  (low, high)
}

// The pulse has to be on at some time from `from` to `to`.
fn Drift.range_while_on(self, pulse: Pulse, home: F64, from: Instant, to: Instant) -> (F64, F64) {
  period = pulse.on + pulse.off
  latest = from.whole.round_down(period)
  first = if from.whole < latest + pulse.on { latest } else { latest + period }
  last = to.whole.round_down(period)

  // The interval may cut its first and last pulses short, but those between them are whole.
  outer = [first, last].map(
    start => @range_during(
      home,
      if start <= from.whole { from } else { Instant { whole: start } },
      if start + pulse.on > to.whole { to } else { Instant { whole: start + pulse.on } },
    )
  )
  inner = @starts_nearest_turns(first + period, period, (last - first) / period - 1).map(
    start => @range_during(home, Instant { whole: start }, Instant { whole: start + pulse.on })
  )

  var low = F64.infinity(), high = -F64.infinity()
  for (lowest, highest) in outer + inner { (low, high) = (min(low, lowest), max(high, highest)) }
  (low, high)
}

// One point may hold millions of pulses. Those that reach furthest begin nearest to one of the
// drift's two turns, before it or after it. Returns how far into the drift's cycle they begin.
fn Drift.starts_nearest_turns(
  self,
  first: Duration,
  period: Duration,
  count: Int,
) -> List<Duration> {
  if count <= 0 { return [] }
  cycle = (@time * 2).micros()
  [0, @time.micros()].flat_map(turn => {
    after_turn = (first.micros() - turn).floor_mod(cycle)
    (least, most) = remainder_range(after_turn, period.micros() % cycle, count, cycle)
    [least, most].map(offset => (turn + offset) % cycle * 1us)
  })
}

// The least and the greatest of (first + i × step) % modulus, for i in 0..count. It takes as few
// calls as Euclid's algorithm does.
fn remainder_range(first: Int, step: Int, count: Int, modulus: Int) -> (Int, Int) {
  require 0 <= first < modulus and 0 <= step < modulus and count > 0
  decreases modulus

  unwrapped = first + step * (count - 1)
  (wraps, last) = (unwrapped / modulus, unwrapped % modulus)
  if wraps == 0 { return (first, last) }

  // Any other extreme is just after a wrap, or a step before that. From the last wrap back to the
  // first, the values just after them are a sequence of the same kind, with `step` as its modulus.
  // allow(deep-input): The modulus halves in every two calls.
  (least, most) = remainder_range(last % step, modulus % step, wraps, step)
  (min(first, least), max(last, most - step + modulus))
}

// Neither the time nor the frequency may be rounded. A signal that moved in steps would give the
// filter's skirts teeth, and each of those would count as a peak.
fn Drift.frequency_at(self, home: F64, time: Instant) -> F64 {
  into_cycle = F64((time.whole - time.whole.round_down(@time * 2)).micros()) + time.fraction
  each_way = F64(@time.micros())
  from_home = min(into_cycle, 2.0 * each_way - into_cycle)
  home + (F64(@to_hertz) - home) * from_home / each_way
}
