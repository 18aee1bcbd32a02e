import ./helpers { setup_with, steady, sweep_of }
import ./scene { Drift, Pulse, Signal, Tone }
import ./setup { Change }

fn highest(levels: [Decibels]) -> Decibels { levels.max() else panic("a trace has points") }

test "a signal shows its level, and is 3 dB down at the filter's edges" {
  // Points 495 and 506 each reach to 5 kHz from the signal.
  levels = sweep_of([steady(100_000_500, -20)], [:filter(:khz_10)]).levels
  expect levels[500] == -20
  expect levels[495] == -23.01 and levels[506] == -23.01
}

test "a narrow filter tells two signals apart, and a wide one doesn't" {
  pair = [steady(99_990_000, -20), steady(100_010_000, -20)]
  narrow = sweep_of(pair, [:filter(:khz_3), :attenuation(30)]).levels
  expect narrow[490] == -20 and narrow[500] < -80 and narrow[510] == -20
  wide = sweep_of(pair, [:filter(:khz_100)]).levels
  expect wide[490] < wide[500] and wide[500] > wide[510]
}

test "the noise rises with the filter's width and with the attenuation" {
  (filter, attenuation, floor) = each(
    (hardware.Filter.khz_1, 0, -120),
    (hardware.Filter.khz_100, 0, -100),
    (hardware.Filter.khz_1, 30, -90),
  )
  levels = sweep_of([], [:filter(filter), :attenuation(attenuation)]).levels
  expect levels.all(level => (level.units - floor * 1000).abs() <= 2500)
  expect Set.of(levels.map(level => level.units)).size > 500
}

test "a sweep that's too fast shows a signal lower and wider" {
  levels = sweep_of([steady(100_000_000, -20)], [:filter(:khz_1), :sweep_time(25ms)]).levels
  expect -32.5 < levels[500] < -32.3
  expect levels[508] > levels[500] - 3
}

test "signals between two points are neither lost nor added together" {
  pair = [steady(100_000_200, -20), steady(100_000_400, -20)]
  expect highest(sweep_of(pair, [:filter(:hz_30)]).levels) == -20
}

test "a drifting signal shows where the sweep meets it" {
  drift = Drift { to_hertz: 100_500_000, time: 10s }
  drifting = Signal { hertz: 100_000_000, dbm: -20, drift }
  (started, point) = each((0s, 526), (4s, 737), (14s, 762))
  levels = sweep_of([drifting], [:sweep_time(1s)], started).levels
  expect levels.find(highest(levels)) == point
}

test "a pulsed signal shows only at the points during which it's on" {
  pulsed = Signal { hertz: 100_000_000, dbm: -20, pulse: Pulse { on: 5ms, off: 95ms } }
  levels = sweep_of([pulsed], [:filter(:mhz_3), :sweep_time(1001ms)], 500us).levels
  for point, level in levels { expect (level > -21) == ((point + 1) % 100 <= 5) }
}

test "an overdriven mixer shows false signals, and automatic attenuation hides them" {
  pair = [steady(99_900_000, 0), steady(100_100_000, 0)]
  overdriven = sweep_of(pair, [:attenuation(0)]).levels
  expect overdriven[200] == -30 and overdriven[400] == 0 and overdriven[800] == -30

  automatic = sweep_of(pair, [])
  expect automatic.levels[400] == 0
  expect automatic.levels[200] < noise_floor(automatic.sweep.setup) + 3
}

test "any sweep can be recorded, and reads the same each time" (setup: Setup, started: u32) {
  sweep = Sweep { setup, started: Int(started) * 1s }
  expect record(scene.built_in, sweep) == record(scene.built_in, sweep)
}

test "a point's frequency leads back to it" (setup: Setup, seed: u16) {
  sweep = Sweep { setup, started: 0s }
  point = seed % setup.points
  expect sweep.point_nearest(sweep.frequency_of(point)) == point
}

// ## Crowded scenes

// A slow model of the detector, which tries the whole of a point's slice in small steps.
fn most_power_seen(tones: [Tone], setup: Setup, point: Int) -> F64 {
  Response { width, gain } = response_of(setup)
  spacing = F64(setup.span) / F64(setup.points - 1)
  end = F64(setup.start()) + spacing * (F64(point) + 0.5)
  var tuning = end - spacing, most = 0.0
  loop {
    var total = 0.0, nearest_edge = F64.infinity()
    for tone in tones {
      (low, high) = (F64(tone.low), F64(tone.high))
      widths_away = (tuning - tuning.clamp(low, high)) / width
      total += tone.milliwatts * gain * F64(0.5).pow(4.0 * widths_away * widths_away)
      nearest_edge = min(nearest_edge, min((tuning - low).abs(), (tuning - high).abs()))
    }

    most = max(most, total)
    if tuning == end { return most }

    // A step misses at most 0.002 dB. The total is flat where no tone ends within five widths.
    tuning = min(tuning + max(width / 40.0, nearest_edge - 5.0 * width), end)
  }
}

fn input_at(signals: [Signal], sweep: Sweep, point: Int) -> List<Tone> {
  time = sweep.setup.sweep_time()
  Scene { signals }.tones_during(
    sweep.started + time * point / sweep.setup.points,
    sweep.started + time * (point + 1) / sweep.setup.points,
  )
}

// A crowd's signals are within a few filter widths of each other, and of similar strength.
type Tenths = Int where -30 <= it <= 30  // of the filter's width
type Weaker = Int where 0 <= it <= 12    // dB
type Behavior = steady | pulsed | drifting(Tenths)
data Member { offset: Tenths, weaker: Weaker, behavior: Behavior }
type Members = List<Member> where it.size <= 6

// A point's slice is from a hundredth of the filter's width to 3000 times it.
table View     | filter: hardware.Filter | spacing: Int | time: Duration {
  zoomed_in    | :khz_100                | 1000         | 10ms
  narrow       | :khz_100                | 30_000       | 10ms
  matched      | :khz_100                | 100_000      | 10ms
  wide         | :khz_100                | 700_000      | 100ms
  widest       | :khz_10                 | 30_000_000   | 100s
  uncalibrated | :khz_10                 | 100_000      | 10ms
}

fn View.sweep(self) -> Sweep {
  setup = setup_with([
    :span(@spacing * 100),
    :points(101),
    :filter(@filter),
    :sweep_time(@time),
    :attenuation(0),
  ])
  Sweep { setup, started: 0s }
}

data Crowd { members: Members, view: View, is_overdriven: Bool, is_between_points: Bool }

fn Crowd.signals(self) -> List<Signal> {
  setup = @view.sweep().setup
  middle = setup.center + if @is_between_points { @view.spacing / 2 } else { 0 }
  tenth = (response_of(setup).width / 10.0).to_int() else panic("a width is finite")
  strongest: Decibels = if @is_overdriven { 10 } else { -30 }
  @members.map(member => {
    signal = steady(middle + member.offset * tenth, strongest - hardware.decibels(member.weaker))
    match member.behavior {
      :steady => signal
      :pulsed => Signal { ..signal, pulse: Pulse { on: @view.time / 500, off: @view.time / 60 } }
      :drifting(to) => Signal {
        ..signal,
        drift: Drift { to_hertz: middle + to * tenth, time: @view.time / 30 },
      }
    }
  })
}

test "each point shows the most power that the filter passes in its slice" (crowd: Crowd) {
  (signals, sweep) = (crowd.signals(), crowd.view.sweep())
  floor = noise_floor(sweep.setup)
  for point, level in record(Scene { signals }, sweep).levels {
    most = most_power_seen(mixer.distort(input_at(signals, sweep, point), 0), sweep.setup, point)
    expect level >= to_dbm(most + milliwatts(floor - 2.5)) - 0.05
    expect level <= to_dbm(most + milliwatts(floor + 2.5)) + 0.05
  }
}

// Both sweeps begin at the same time, so they have the same noise.
test "adding a signal never lowers a point" (crowd: Crowd) {
  (signals, sweep) = (crowd.signals(), crowd.view.sweep())
  with_all = record(Scene { signals }, sweep).levels
  for added in 0..signals.size {
    var others = copy signals
    others.remove(added)
    for point, level in record(Scene { signals: others }, sweep).levels {
      expect with_all[point] >= level - 0.05
    }
  }
}

test "a lone signal reads exactly, wherever it lies in its slice" (view: View, place: u16) {
  sweep = view.sweep()
  signal = steady(sweep.setup.center + view.spacing * Int(place) / 65_536, 0)
  level = highest(record(Scene { signals: [signal] }, sweep).levels)
  expect level == to_dbm(response_of(sweep.setup).gain)
}
