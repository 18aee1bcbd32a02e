// A slow model of what a point shows, from the rules in README.md and NOTES.md. It takes the
// signals' movements, the filter's shape and the noise from those rules too, so keep it from
// calling src/motion.stet, src/trace.stet, src/detector.stet or src/hold.stet.
import math { pi }
import ./hardware { Decibels }
import ./motion { Tone }
import ./scene { Signal }
import ./setup { Setup }
import ./trace { Sweep }

// The filter's width in hertz and its gain, at this speed. The mark isn't consulted.
pub fn swept_filter(setup: Setup) -> (F64, F64) {
  width = F64(setup.filter().width)
  rate = F64(setup.span) * 1e6 / F64(setup.sweep_time().micros()) / width / width
  k = F64(4).ln() / pi
  widening = max(((1.0 + k * k * rate * rate) / (1.0 + k * k * 0.16)).sqrt(), 1.0)
  (width * widening, 1.0 / widening)
}

// Powers are in milliwatts.
pub fn power_of(level: Decibels) -> F64 { F64(10).pow(F64(level.units) / 1000.0 / 10.0) }

pub fn level_of(power: F64) -> Decibels {
  Decibels.from_float(10.0 * power.log10(), :half_even) else panic("no power")
}

// What a hold shows at a point where its sweeps had these levels: the lowest, the mean and the
// highest.
pub fn held(levels: [Decibels]) -> (Decibels, Decibels, Decibels) {
  rising = levels.sorted()
  mean = rising.sum(level => power_of(level) / F64(levels.size))
  (rising[0], level_of(mean), rising[rising.size - 1])
}

// The least and the most noise that a point can have.
pub fn noise_range(setup: Setup) -> (F64, F64) {
  floor = 1e-15 * F64(setup.filter().width) * F64(10).pow(F64(setup.attenuation()) / 10.0)
  ripple = F64(10).pow(0.25)
  (floor / ripple, floor * ripple)
}

// Tries the whole of a point's slice in small steps.
pub fn most_power_seen(tones: [Tone], setup: Setup, point: Int) -> F64 {
  (width, gain) = swept_filter(setup)
  spacing = F64(setup.span) / F64(setup.points - 1)
  end = F64(setup.start()) + spacing * (F64(point) + 0.5)
  var tuning = end - spacing, most = 0.0
  loop {
    var total = 0.0, nearest_edge = F64.infinity()
    for tone in tones {
      (low, high) = (tone.low, tone.high)
      widths_away = (tuning - tuning.clamp(low, high)) / width
      total += tone.milliwatts * gain * F64(0.5).pow(4.0 * widths_away * widths_away)
      nearest_edge = min(nearest_edge, min((tuning - low).abs(), (tuning - high).abs()))
    }

    most = max(most, total)
    if tuning == end { return most }

    // A step misses at most 0.002 dB. The total is flat where no tone ends within five widths.
    tuning = min(tuning + max(width / 40.0, nearest_edge - 5.0 * width), end)
  }
}

// The real signals, during one point. Times are counted in ticks, of which a microsecond has as
// many as the sweep has points, so that each point begins and ends exactly on one.
pub fn input_at(signals: [Signal], sweep: Sweep, point: Int) -> List<Tone> {
  from = ticks(sweep.started, sweep) + i128(sweep.setup.sweep_time().micros() * point)
  to = from + i128(sweep.setup.sweep_time().micros())
  signals.filter_map(signal => {
    if signal.pulse is some(pulse) {
      period = ticks(pulse.on, sweep) + ticks(pulse.off, sweep)
      if from % period >= ticks(pulse.on, sweep) and from / period == to / period { return none }
    }

    home = F64(signal.hertz)
    var low = home, high = home
    if signal.drift is some(drift) {
      travel = F64(drift.to_hertz) - home
      leg = ticks(drift.time, sweep)
      shares = if signal.pulse is some(pulse) {
        shares_while_on(leg, ticks(pulse.on, sweep), ticks(pulse.off, sweep), from, to)
      } else {
        shares_seen(leg, from, to)
      }

      seen = shares.map(share => home + travel * share)
      low = seen.min() else panic("a point has two ends")
      high = seen.max() else panic("a point has two ends")
    }

    Tone { low, high, milliwatts: power_of(signal.dbm) }
  })
}

fn ticks(time: Duration, sweep: Sweep) -> i128 { i128(time.micros()) * i128(sweep.setup.points) }

// How far along its way a drifting signal is, from 0 to 1, at a point's ends and wherever it turns.
fn shares_seen(leg: i128, from: i128, to: i128) -> List<F64> {
  var shares = [from, to].map(tick => F64(((tick + leg) % (2 * leg) - leg).abs()) / F64(leg))
  if from / (2 * leg) < to / (2 * leg) { shares.push(0.0) }
  if (from + leg) / (2 * leg) < (to + leg) / (2 * leg) { shares.push(1.0) }
  shares
}

// The same, for the times when its pulse is on. This goes through the point a pulse or a leg at a
// time, whichever is longer, and stops once the two have come back into step.
fn shares_while_on(leg: i128, on: i128, off: i128, from: i128, to: i128) -> List<F64> {
  period = on + off
  end = if max(leg, period) < to - from { min(to, from + 2 * leg * period) } else { to }
  var at = from, shares = List<F64>()
  loop {
    if at % period >= on { at += period - at % period }
    if at > end { return shares }
    stop = min(max(at - at % period + on, at - at % leg + leg), end)
    shares.append(shares_seen(leg, at, min(stop, stop - stop % period + on)))
    if stop == end { return shares }
    at = stop
  }
}
