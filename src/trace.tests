import ./helpers { setup_with, steady, sweep_of }
import ./scene { Drift, Pulse, Signal }
import ./setup { Change }

fn highest(levels: [Decibels]) -> Decibels { levels.max() else panic("a trace has points") }

test "a signal shows its level, and is 3 dB down at the filter's edges" {
  // Points 495 and 506 each reach to 5 kHz from the signal.
  levels = sweep_of([steady(100_000_500, -20)], [:filter(:khz_10)]).levels
  expect levels[500] == -20
  expect levels[495] == -23.01 and levels[506] == -23.01
}

test "a narrow filter tells two signals apart, and a wide one doesn't" {
  pair = [steady(99_990_000, -20), steady(100_010_000, -20)]
  narrow = sweep_of(pair, [:filter(:khz_3), :attenuation(30)]).levels
  expect narrow[490] == -20 and narrow[500] < -80 and narrow[510] == -20
  wide = sweep_of(pair, [:filter(:khz_100)]).levels
  expect wide[490] < wide[500] and wide[500] > wide[510]
}

test "the noise rises with the filter's width and with the attenuation" {
  (filter, attenuation, floor) = each(
    (hardware.Filter.khz_1, 0, -120),
    (hardware.Filter.khz_100, 0, -100),
    (hardware.Filter.khz_1, 30, -90),
  )
  levels = sweep_of([], [:filter(filter), :attenuation(attenuation)]).levels
  expect levels.all(level => (level.units - floor * 1000).abs() <= 2500)
  expect Set.of(levels.map(level => level.units)).size > 500
}

test "a sweep that's too fast shows a signal lower and wider" {
  levels = sweep_of([steady(100_000_000, -20)], [:filter(:khz_1), :sweep_time(25ms)]).levels
  expect -32.5 < levels[500] < -32.3
  expect levels[508] > levels[500] - 3
}

test "signals between two points are neither lost nor added together" {
  pair = [steady(100_000_200, -20), steady(100_000_400, -20)]
  expect highest(sweep_of(pair, [:filter(:hz_30)]).levels) == -20
}

test "a drifting signal shows where the sweep meets it" {
  drift = Drift { to_hertz: 100_500_000, time: 10s }
  drifting = Signal { hertz: 100_000_000, dbm: -20, drift }
  (started, point) = each((0s, 526), (4s, 737), (14s, 762))
  levels = sweep_of([drifting], [:sweep_time(1s)], started).levels
  expect levels.find(highest(levels)) == point
}

test "a pulsed signal shows only at the points during which it's on" {
  pulsed = Signal { hertz: 100_000_000, dbm: -20, pulse: Pulse { on: 5ms, off: 95ms } }
  levels = sweep_of([pulsed], [:filter(:mhz_3), :sweep_time(1001ms)], 500us).levels
  for point, level in levels { expect (level > -21) == ((point + 1) % 100 <= 5) }
}

test "an overdriven mixer shows false signals, and automatic attenuation hides them" {
  pair = [steady(99_900_000, 0), steady(100_100_000, 0)]
  overdriven = sweep_of(pair, [:attenuation(0)]).levels
  expect overdriven[200] == -30 and overdriven[400] == 0 and overdriven[800] == -30

  automatic = sweep_of(pair, [])
  expect automatic.levels[400] == 0
  expect automatic.levels[200] < noise_floor(automatic.sweep.setup) + 3
}

test "any sweep can be recorded, and reads the same each time" (setup: Setup, started: u32) {
  sweep = Sweep { setup, started: Int(started) * 1s }
  expect record(scene.built_in, sweep) == record(scene.built_in, sweep)
}

test "a point's frequency leads back to it" (setup: Setup, seed: u16) {
  sweep = Sweep { setup, started: 0s }
  point = seed % setup.points
  expect sweep.point_nearest(sweep.frequency_of(point)) == point
}
