import ./helpers { steady, sweep_of }
import ./scene { Drift, Pulse, Scene, Signal, milliwatts }
import ./setup { Change }

// Each peak's point and verdict, from left to right.
fn verdicts(signals: [Signal], changes: [Change]) -> List<(Int, Verdict)> {
  first = sweep_of(signals, changes)
  findings(signals, first)
    .sorted_by(found => found.point)
    .map(found => (found.point, found.verdict))
}

fn findings(signals: [Signal], first: Trace, criteria: Criteria = Criteria {}) -> List<Finding> {
  compare(first, trace.record(Scene { signals }, second_sweep(first.sweep)), criteria)
}

test "intermodulation is told from a real signal of the same height" {
  signals = [steady(99_900_000, -10), steady(100_100_000, -10), steady(100_400_000, -60)]
  expect verdicts(signals, [:attenuation(0)])
    == [(200, :distortion), (400, :real), (600, :real), (800, :distortion), (900, :real)]
}

test "the harmonic of a signal that's outside the span is distortion" {
  expect verdicts([steady(50_000_000, 0)], [:attenuation(0)]) == [(500, :distortion)]
}

test "a peak that the raised noise covers isn't judged, whether it's real or not" {
  signal = each(steady(100_000_000, -100), steady(50_000_000, -19.5))
  expect verdicts([signal], [:attenuation(0)]).map(found => found.1) == [:unsure]
}

test "pulsed and drifting signals are real" {
  pulsed = Signal { hertz: 99_800_000, dbm: -40, pulse: Pulse { on: 1ms, off: 6ms } }
  drifting = Signal {
    hertz: 100_100_000,
    dbm: -40,
    drift: Drift { to_hertz: 100_400_000, time: 2s },
  }

  found = verdicts([pulsed, drifting], [:filter(:khz_1), :sweep_time(3s), :attenuation(0)])

  // The sweep crosses point 300 between two pulses, so that signal shows on either side of it.
  expect found == [(299, :real), (301, :real), (828, :real)]
}

// With so few frequencies, products often land on real signals.
type Megahertz = Int where 1 <= it <= 6
type Dbm = Int where -100 <= it <= 10
type Lowered = Int where 0 <= it <= 60

test "no verdict is wrong, even on noise" (levels: Map<Megahertz, Dbm>, attenuation: Lowered) {
  signals =
    levels.map((megahertz, dbm) => steady(megahertz * 1_000_000, Decibels.units(dbm * 1000)))
  first = sweep_of(signals, [
    :start(0),
    :stop(20_000_000),
    :points(401),
    :filter(:khz_10),
    :attenuation(attenuation),
  ])
  for found in findings(signals, first, Criteria { excursion: 1 }) {
    real_level = signals.first_where(signal => signal.hertz == found.point * 50_000)?.dbm
    match found.verdict {
      :real => expect real_level is not none
      :distortion => if real_level is some(hidden) {
        expect hidden <= first.levels[found.point] - 6
      }
      :unsure => {}
    }
  }
}

// Carriers on one frequency, which add up.
type CarrierCount = Int where 0 <= it <= 8
type CarrierDbm = Int where -40 <= it <= -28
data Stack { count: CarrierCount, dbm: CarrierDbm }

// Point 27 covers 80, 81 and 82 MHz, and the strong pair puts a product of -30 dBm at 80 MHz.
test "a peak that's mostly real is never distortion, however it's shared" (stacks: [Stack; 3]) {
  var signals: List<Signal> = [steady(100_000_000, 0), steady(120_000_000, 0)], real_power = 0.0
  for i, stack in stacks {
    level = Decibels.units(stack.dbm * 1000)
    signals.grow_by(stack.count, steady((80 + i) * 1_000_000, level))
    real_power = max(real_power, F64(stack.count) * milliwatts(level))
  }

  first = sweep_of(signals, [
    :start(0),
    :stop(300_000_000),
    :points(101),
    :filter(:khz_100),
    :attenuation(0),
  ])
  found = findings(signals, first).first_where(found => found.point == 27) else panic("no peak")
  if real_power > milliwatts(first.levels[27]) / 2.0 { expect found.verdict != :distortion }
}
