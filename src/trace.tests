import ./crowds { Crowd, Tenths, View }
import ./helpers { setup_with, steady, sweep_of }
import ./peaks { Criteria }
import ./scene { Drift, Pulse, Signal }
import ./setup { Change }
import ./slow_model { input_at, level_of, most_power_seen, noise_range, swept_filter }

fn highest(levels: [Decibels]) -> Decibels { levels.max() else panic("a trace has points") }

test "a signal shows its level, and is 3 dB down at the filter's edges" {
  // Points 495 and 506 each reach to 5 kHz from the signal.
  levels = sweep_of([steady(100_000_500, -20)], [:filter(:khz_10)]).levels
  expect levels[500] == -20
  expect levels[495] == -23.01 and levels[506] == -23.01
}

test "a narrow filter tells two signals apart, and a wide one doesn't" {
  pair = [steady(99_990_000, -20), steady(100_010_000, -20)]
  narrow = sweep_of(pair, [:filter(:khz_3), :attenuation(30)]).levels
  expect narrow[490] == -20 and narrow[500] < -80 and narrow[510] == -20
  wide = sweep_of(pair, [:filter(:khz_100)]).levels
  expect wide[490] < wide[500] and wide[500] > wide[510]
}

test "the noise rises with the filter's width and with the attenuation" {
  (filter, attenuation, floor) = each(
    (hardware.Filter.khz_1, 0, -120),
    (hardware.Filter.khz_100, 0, -100),
    (hardware.Filter.khz_1, 30, -90),
  )
  levels = sweep_of([], [:filter(filter), :attenuation(attenuation)]).levels
  expect levels.all(level => (level.units - floor * 1000).abs() <= 2500)
  expect Set.of(levels.map(level => level.units)).size > 500
}

test "a sweep that's too fast shows a signal lower and wider" {
  levels = sweep_of([steady(100_000_000, -20)], [:filter(:khz_1), :sweep_time(25ms)]).levels
  expect -32.5 < levels[500] < -32.3
  expect levels[508] > levels[500] - 3
}

// The points are one filter width apart, so the signal's neighbors reach to the filter's edges.
test "an unmarked sweep reads true, and a marked one reads lower and wider the faster it is" {
  filter = each(hardware.Filter.all)
  just_enough = (500_000_000).ceil_div(filter.width) * 1us
  var slower_top: Decibels = -20, slower_fall: Decibels = 3.01
  for percent in [800, 101, 100, 99, 90, 50, 10, 1] {
    time = just_enough * percent / 100
    if percent < 100 and time < 1ms { return }  // No sweep is that fast.
    shown = sweep_of(
      [steady(1_500_000_000, -20)],
      [
        :center(1_500_000_000),
        :span(200 * filter.width),
        :points(201),
        :filter(filter),
        :sweep_time(max(time, 1ms)),
        :attenuation(0),
      ],
    )
    top = shown.levels[100]
    fall = top - shown.levels[101]
    expect shown.levels[99] == shown.levels[101]
    expect shown.sweep.setup.is_uncalibrated() == (percent < 100)
    if percent < 100 {
      expect top < slower_top and fall < slower_fall
    } else {
      expect top == -20 and fall == 3.01
    }

    slower_top = top
    slower_fall = fall
  }
}

test "signals between two points are neither lost nor added together" {
  pair = [steady(100_000_200, -20), steady(100_000_400, -20)]
  expect highest(sweep_of(pair, [:filter(:hz_30)]).levels) == -20
}

test "a drifting signal shows where the sweep meets it" {
  drift = Drift { to_hertz: 100_500_000, time: 10s }
  drifting = Signal { hertz: 100_000_000, dbm: -20, drift }
  (started, point) = each((0s, 526), (4s, 737), (14s, 762))
  levels = sweep_of([drifting], [:sweep_time(1s)], started).levels
  expect levels.find(highest(levels)) == point
}

test "a signal that drifts within one point's time shows at every frequency that it covers" {
  drift = Drift { to_hertz: 100_020_000, time: 100us }  // A point takes 10 ms.
  drifting = Signal { hertz: 100_000_000, dbm: -20, drift }
  levels = sweep_of([drifting], [:filter(:khz_1), :sweep_time(10_010ms)]).levels
  for point, level in levels { expect (level == -20) == (500 <= point <= 520) }
}

test "a signal that drifts by a few hertz is one peak in a narrow filter" {
  drift = Drift { to_hertz: 100_000_100, time: 50s }
  drifting = Signal { hertz: 100_000_000, dbm: -30, drift }
  levels = sweep_of([drifting], [:center(100_000_040), :span(100), :filter(:hz_3)]).levels
  expect peaks.find(levels, Criteria {}).size == 1
}

test "a chirp is one peak in a sweep that has ten points to the microsecond" {
  drift = Drift { to_hertz: 2_000_000_000, time: 1ms }
  chirp = Signal { hertz: 1_000_000_000, dbm: -10, drift }
  changes: List<Change> = [:center(1_500_000_000), :span(3_000_000_000), :points(10_001)]
  expect peaks.find(sweep_of([chirp], changes).levels, Criteria {}).size == 1
}

test "a pulsed signal shows only at the points during which it's on" {
  pulsed = Signal { hertz: 100_000_000, dbm: -20, pulse: Pulse { on: 5ms, off: 95ms } }
  levels = sweep_of([pulsed], [:filter(:mhz_3), :sweep_time(1001ms)], 500us).levels
  for point, level in levels { expect (level > -21) == ((point + 1) % 100 <= 5) }
}

test "an overdriven mixer shows false signals, and automatic attenuation hides them" {
  pair = [steady(99_900_000, 0), steady(100_100_000, 0)]
  overdriven = sweep_of(pair, [:attenuation(0)]).levels
  expect overdriven[200] == -30 and overdriven[400] == 0 and overdriven[800] == -30

  automatic = sweep_of(pair, [])
  expect automatic.levels[400] == 0
  expect automatic.levels[200] < noise_floor(automatic.sweep.setup) + 3
}

test "any sweep can be recorded, and reads the same each time" (setup: Setup, started: u32) {
  sweep = Sweep { setup, started: Int(started) * 1s }
  expect record(scene.built_in, sweep) == record(scene.built_in, sweep)
}

test "a point's frequency leads back to it" (setup: Setup, seed: u16) {
  sweep = Sweep { setup, started: 0s }
  point = seed % setup.points
  expect sweep.point_nearest(sweep.frequency_of(point)) == point
}

// ## Crowded scenes

fn expect_as_modeled(signals: [Signal], shown: Trace, point: Int) {
  setup = shown.sweep.setup
  tones = mixer.distort(input_at(signals, shown.sweep, point), setup.attenuation())
  most = most_power_seen(tones, setup, point)
  (least_noise, most_noise) = noise_range(setup)
  expect shown.levels[point] >= level_of(most + least_noise) - 0.05
  expect shown.levels[point] <= level_of(most + most_noise) + 0.05
}

test "each point shows the most power that the filter passes in its slice" (crowd: Crowd) {
  (signals, sweep) = (crowd.signals(), crowd.view.sweep())
  shown = record(Scene { signals }, sweep)
  for point in 0..shown.levels.size { expect_as_modeled(signals, shown, point) }
}

// A signal that's at the center halfway through the sweep, and moves at `pace` tenths of its speed.
data Crossing { filter: hardware.Filter, points: hardware.PointCount, pace: Tenths, round: u16 }

test "a drifting signal reads as the model says, and as one peak, at any scale" (drawn: Crossing) {
  span = 100 * drawn.filter.width
  setup = setup_with([:span(span), :filter(drawn.filter), :points(drawn.points), :attenuation(0)])
  half_way = span * drawn.pace / 20
  drift = Drift { to_hertz: setup.center + half_way, time: setup.sweep_time() }
  signals = [Signal { hertz: setup.center - half_way, dbm: -30, drift }]

  shown = record(Scene { signals }, Sweep { setup, started: drift.time * 2 * Int(drawn.round) })
  for point in 0..shown.levels.size { expect_as_modeled(signals, shown, point) }

  // A signal that keeps up with the sweep is a level line.
  expect peaks.find(shown.levels, Criteria {}).size == if drawn.pace == 10 { 0 } else { 1 }
}

type FewSignals = List<Signal> where it.size <= 3

test "any signals read as the model says, under any settings" (
  drawn: FewSignals,
  setup: Setup,
  started: u32,
) {
  // Each signal is folded into the span, or as near as the band allows.
  signals = drawn.map(signal => Signal {
    ..signal,
    hertz: (setup.start() + signal.hertz % (setup.span + 1)).clamp(0, hardware.max_frequency),
  })

  shown = record(Scene { signals }, Sweep { setup, started: Int(started) * 1ms })
  for signal in signals {
    nearest = (signal.hertz - setup.start()) * (setup.points - 1) / setup.span
    for point in max(nearest - 2, 0)..min(nearest + 3, setup.points) {
      expect_as_modeled(signals, shown, point)
    }
  }
}

type Micros = Int where 1 <= it <= 100_000
data Burst { leg: Micros, on: Micros, off: Micros }

// A point may hold part of a pulse, or millions.
test "a signal that drifts and pulses reads as the model says, at any sweep time" (
  burst: Burst,
  time: hardware.SweepTime,
  started: u32,
) {
  signal = Signal {
    ..steady(100_000_000, -10),
    drift: Drift { to_hertz: 200_000_000, time: burst.leg * 1us },
    pulse: Pulse { on: burst.on * 1us, off: burst.off * 1us },
  }

  setup = setup_with([:stop(600_000_000), :points(101), :sweep_time(time), :attenuation(0)])
  shown = record(Scene { signals: [signal] }, Sweep { setup, started: Int(started) * 1us })
  for point in 0..101 by 4 { expect_as_modeled([signal], shown, point) }
}

// Both sweeps begin at the same time, so they have the same noise.
test "adding a signal never lowers a point" (crowd: Crowd) {
  (signals, sweep) = (crowd.signals(), crowd.view.sweep())
  with_all = record(Scene { signals }, sweep).levels
  for added in 0..signals.size {
    var others = copy signals
    others.remove(added)
    for point, level in record(Scene { signals: others }, sweep).levels {
      expect with_all[point] >= level - 0.05
    }
  }
}

test "a lone signal reads exactly, wherever it lies in its slice" (view: View, place: u16) {
  sweep = view.sweep()
  signal = steady(sweep.setup.center + view.spacing * Int(place) / 65_536, 0)
  level = highest(record(Scene { signals: [signal] }, sweep).levels)
  expect level == level_of(swept_filter(sweep.setup).1)
}

// Each point holds up to twenty million pulses, and Fibonacci numbers are Euclid's slowest case.
test "the slowest sweep doesn't go through a drifting signal's pulses one by one" {
  (leg, off) = each((10s, 1us), (5473us, 6764us), (forever, 1us), (1us, forever))
  signal = Signal {
    ..steady(100_000_000, -30),
    drift: Drift { to_hertz: 100_100_000, time: leg },
    pulse: Pulse { on: 1us, off },
  }

  shown = sweep_of(List.filled(32, signal), [:points(101), :sweep_time(4000s)])
  expect (shown.levels[50] > -15) == (off < forever)
}
