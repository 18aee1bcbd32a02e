// A slow model of what a point shows, from the rules in NOTES.md. It takes the filter's shape and
// the noise from those rules too, so keep it from calling src/trace.stet or src/detector.stet.
import math { pi }
import ./hardware { Decibels }
import ./scene { Scene, Signal, Tone }
import ./setup { Setup }
import ./trace { Sweep }

// The filter's width in hertz and its gain, at this speed. The mark isn't consulted.
pub fn swept_filter(setup: Setup) -> (F64, F64) {
  width = F64(setup.filter().width)
  rate = F64(setup.span) * 1e6 / F64(setup.sweep_time().micros()) / width / width
  k = F64(4).ln() / pi
  widening = max(((1.0 + k * k * rate * rate) / (1.0 + k * k * 0.16)).sqrt(), 1.0)
  (width * widening, 1.0 / widening)
}

// Powers are in milliwatts.
pub fn power_of(level: Decibels) -> F64 { F64(10).pow(F64(level.units) / 1000.0 / 10.0) }

pub fn level_of(power: F64) -> Decibels {
  Decibels.from_float(10.0 * power.log10(), :half_even) else panic("no power")
}

// The least and the most noise that a point can have.
pub fn noise_range(setup: Setup) -> (F64, F64) {
  floor = 1e-15 * F64(setup.filter().width) * F64(10).pow(F64(setup.attenuation()) / 10.0)
  ripple = F64(10).pow(0.25)
  (floor / ripple, floor * ripple)
}

// Tries the whole of a point's slice in small steps.
pub fn most_power_seen(tones: [Tone], setup: Setup, point: Int) -> F64 {
  (width, gain) = swept_filter(setup)
  spacing = F64(setup.span) / F64(setup.points - 1)
  end = F64(setup.start()) + spacing * (F64(point) + 0.5)
  var tuning = end - spacing, most = 0.0
  loop {
    var total = 0.0, nearest_edge = F64.infinity()
    for tone in tones {
      (low, high) = (F64(tone.low), F64(tone.high))
      widths_away = (tuning - tuning.clamp(low, high)) / width
      total += tone.milliwatts * gain * F64(0.5).pow(4.0 * widths_away * widths_away)
      nearest_edge = min(nearest_edge, min((tuning - low).abs(), (tuning - high).abs()))
    }

    most = max(most, total)
    if tuning == end { return most }

    // A step misses at most 0.002 dB. The total is flat where no tone ends within five widths.
    tuning = min(tuning + max(width / 40.0, nearest_edge - 5.0 * width), end)
  }
}

// The real signals, during one point.
pub fn input_at(signals: [Signal], sweep: Sweep, point: Int) -> List<Tone> {
  time = sweep.setup.sweep_time()
  Scene { signals }.tones_during(
    sweep.started + time * point / sweep.setup.points,
    sweep.started + time * (point + 1) / sweep.setup.points,
  )
}
