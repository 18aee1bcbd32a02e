// What a sweep shows. A trace is worked out all at once, from the scene and one `Sweep`, so there's
// never a half-written one for a script to see.
import math { pi }
import random
import ./detector { Response }
import ./hardware { Decibels, milliwatts }
import ./mixer
import ./motion { Instant }
import ./scene { Scene }
import ./setup { Setup }

// How far the noise strays from its floor, either way, in dB.
const noise_ripple = 2.5

pub data Sweep { setup: Setup, started: Duration }

// Points can be as little as 0.01 Hz apart.
pub type Hertz = Decimal(3)

pub fn Sweep.frequency_of(self, point: Int) -> Hertz {
  require 0 <= point < @setup.points

  Hertz.units(@setup.start() * 1000 + @setup.span * 1000 * point / (@setup.points - 1))
}

// So two peaks are never reported at the same frequency.
pub proof fn frequencies_rise(sweep: Sweep, lower: Int, higher: Int) {
  require 0 <= lower < higher < sweep.setup.points

  claim sweep.frequency_of(lower) < sweep.frequency_of(higher)
}

pub fn Sweep.point_nearest(self, frequency: Hertz) -> Int? {
  claim (result is not none) == (@frequency_of(0) <= frequency <= @frequency_of(@setup.points - 1))
  claim if result is some(point) {
    0 <= point < @setup.points and covers(@setup, point, frequency)
  }

  claim every point in 0..@setup.points {
    if frequency == @frequency_of(point) { result == point }
  }

  last = @setup.points - 1
  if not (@frequency_of(0) <= frequency <= @frequency_of(last)) { return none }
  (frequency - @frequency_of(0)).units.mul_div(last, @setup.span * 1000, :half_up)
}

// The frequency is no more than half a step from the point.
spec fn covers(setup: Setup, point: Int, frequency: Hertz) -> Bool {
  span = 1000 * setup.span
  from_start = frequency.units - 1000 * setup.start()
  2 * (from_start * (setup.points - 1) - point * span).abs() <= span
}

// There's a level for each of the sweep's points, from the start frequency to the stop frequency.
pub data Trace { sweep: Sweep, levels: List<Decibels> } where levels.size == sweep.setup.points

// The attenuation is made up for after the mixer, which raises the mixer's noise by as much.
pub fn noise_floor(setup: Setup) -> Decibels {
  setup.filter().noise + hardware.decibels(setup.attenuation())
}

// Each point covers a slice of the sweep's time, and the frequencies that are nearest to it.
pub fn record(scene: Scene, sweep: Sweep) -> Trace {
  claim result.sweep == sweep and result.levels.size == sweep.setup.points

  setup = sweep.setup
  response = response_of(setup)
  attenuation = setup.attenuation()
  spacing = F64(setup.span) / F64(setup.points - 1)
  floor = milliwatts(noise_floor(setup))

  // A sweep's noise is its own, but is the same each time that it's fetched.
  var rng = random.stream(sweep.started.micros(), attenuation)
  var levels = List<Decibels>()
  for point in 0..setup.points {
    input = motion.tones_during(scene, sweep.start_of(point), sweep.start_of(point + 1))
    tones = mixer.distort(input, attenuation)
    middle = F64(setup.start()) + spacing * F64(point)
    signal = response.detect(tones, middle - spacing / 2.0, middle + spacing / 2.0)
    noise = floor * F64(10).pow((rng.float() - rng.float()) * noise_ripple / 10.0)
    levels.push(to_dbm(signal + noise))
  }

  Trace { sweep, levels }
}

fn Sweep.start_of(self, point: Int) -> Instant {
  scaled = @setup.sweep_time().micros() * point
  Instant {
    whole: @started + scaled / @setup.points * 1us,
    fraction: F64(scaled % @setup.points) / F64(@setup.points),
  }
}

pub fn to_dbm(power: F64) -> Decibels {
  Decibels.from_float(10.0 * power.log10(), :half_even) else panic("there's always some noise")
}

// A filter that's swept too fast shows a signal wider and lower. The small error at the fastest
// calibrated rate is corrected for.
fn response_of(setup: Setup) -> Response {
  width = F64(setup.filter().width)
  rate = F64(setup.span) / setup.sweep_time().float_seconds() / (width * width)
  widening = if setup.is_uncalibrated() { smear(rate) / smear(0.4) } else { 1.0 }
  Response { width: width * widening, gain: 1.0 / widening }
}

fn smear(rate: F64) -> F64 { (2.0 * F64(2).ln() / pi * rate).hypot(1.0) }
