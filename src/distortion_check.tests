import ./crowds { Member, Members, View }
import ./hardware { milliwatts }
import ./helpers { steady, sweep_of }
import ./scene { Drift, Pulse, Scene, Signal }
import ./setup { Change }
import ./slow_model { input_at, level_of, most_power_seen, noise_range, power_of }

// Each peak's point and verdict, from left to right.
fn verdicts(signals: [Signal], changes: [Change]) -> List<(Int, Verdict)> {
  first = sweep_of(signals, changes)
  findings(signals, first)
    .sorted_by(found => found.point)
    .map(found => (found.point, found.verdict))
}

fn findings(signals: [Signal], first: Trace, criteria: Criteria = Criteria {}) -> List<Finding> {
  compare(first, trace.record(Scene { signals }, second_sweep(first.sweep)), criteria)
}

test "intermodulation is told from a real signal of the same height" {
  signals = [steady(99_900_000, -10), steady(100_100_000, -10), steady(100_400_000, -60)]
  expect verdicts(signals, [:attenuation(0)])
    == [(200, :distortion), (400, :real), (600, :real), (800, :distortion), (900, :real)]
}

test "the harmonic of a signal that's outside the span is distortion" {
  expect verdicts([steady(50_000_000, 0)], [:attenuation(0)]) == [(500, :distortion)]
}

test "a peak that the raised noise covers isn't judged, whether it's real or not" {
  signal = each(steady(100_000_000, -100), steady(50_000_000, -19.5))
  expect verdicts([signal], [:attenuation(0)]).map(found => found.1) == [:unsure]
}

test "pulsed and drifting signals are real" {
  pulsed = Signal { hertz: 99_800_000, dbm: -40, pulse: Pulse { on: 1ms, off: 6ms } }
  drifting = Signal {
    hertz: 100_100_000,
    dbm: -40,
    drift: Drift { to_hertz: 100_400_000, time: 2s },
  }

  found = verdicts([pulsed, drifting], [:filter(:khz_1), :sweep_time(3s), :attenuation(0)])

  // The sweep crosses point 300 between two pulses, so that signal shows on either side of it.
  expect found == [(299, :real), (301, :real), (828, :real)]
}

// With so few frequencies, products often land on real signals.
type Megahertz = Int where 1 <= it <= 6
type Dbm = Int where -100 <= it <= 10
type Lowered = Int where 0 <= it <= 60

test "no verdict is wrong, even on noise" (levels: Map<Megahertz, Dbm>, attenuation: Lowered) {
  signals =
    levels.map((megahertz, dbm) => steady(megahertz * 1_000_000, Decibels.units(dbm * 1000)))
  first = sweep_of(signals, [
    :start(0),
    :stop(20_000_000),
    :points(401),
    :filter(:khz_10),
    :attenuation(attenuation),
  ])
  for found in findings(signals, first, Criteria { excursion: 1 }) {
    real_level = signals.first_where(signal => signal.hertz == found.point * 50_000)?.dbm
    match found.verdict {
      :real => expect real_level is not none
      :distortion => if real_level is some(hidden) {
        expect hidden <= first.levels[found.point] - 6
      }
      :unsure => {}
    }
  }
}

// Carriers on one frequency, which add up.
type CarrierCount = Int where 0 <= it <= 8
type CarrierDbm = Int where -40 <= it <= -28
data Stack { count: CarrierCount, dbm: CarrierDbm }

// Point 27 covers 80, 81 and 82 MHz, and the strong pair puts a product of -30 dBm at 80 MHz.
test "a peak that's mostly real is never distortion, however it's shared" (stacks: [Stack; 3]) {
  var signals: List<Signal> = [steady(100_000_000, 0), steady(120_000_000, 0)], real_power = 0.0
  for i, stack in stacks {
    level = Decibels.units(stack.dbm * 1000)
    signals.grow_by(stack.count, steady((80 + i) * 1_000_000, level))
    real_power = max(real_power, F64(stack.count) * milliwatts(level))
  }

  first = sweep_of(signals, [
    :start(0),
    :stop(300_000_000),
    :points(101),
    :filter(:khz_100),
    :attenuation(0),
  ])
  found = findings(signals, first).first_where(found => found.point == 27) else panic("no peak")
  if real_power > milliwatts(first.levels[27]) / 2.0 { expect found.verdict != :distortion }
}

// ## Real signals and products that share a point

// Judges each peak by how much of its power the real signals would give alone.
fn expect_fair_verdicts(signals: [Signal], sweep: Sweep) {
  first = trace.record(Scene { signals }, sweep)
  raised_noise = 10.0 * noise_range(sweep.setup).1
  for found in findings(signals, first, Criteria { excursion: 1 }) {
    peak = power_of(first.levels[found.point])
    share = most_power_seen(input_at(signals, sweep, found.point), sweep.setup, found.point) / peak
    match found.verdict {
      :real => expect share > 0.5
      :distortion => expect share < 0.255  // That's 6 dB down, give or take 0.05.

      // A check that was never sure would be no use.
      :unsure => expect peak < 10.0 * raised_noise or 0.02 < share < 0.85
    }
  }
}

type Order = second | third
type Height = Int where 0 <= it <= 36  // dB above the first sweep's noise
type Slight = Int where 0 <= it <= 15

// A crowd of real signals, and a strong one elsewhere whose product falls among them.
data Contest {
  view: View,
  attenuation: Slight,
  started: u16,
  crowd: Members,
  crowd_height: Height,
  source: Member,
  order: Order,
  product_height: Height,
}

fn Contest.sweep(self) -> Sweep {
  var setup = @view.sweep().setup
  setup.apply(:attenuation(@attenuation))
  Sweep { setup, started: Int(@started) * 100us }
}

fn Contest.signals(self) -> List<Signal> {
  setup = @sweep().setup
  noise = trace.noise_floor(setup)
  product = noise + hardware.decibels(@product_height)
  loss = hardware.decibels(@attenuation)
  source = Member { ..@source, weaker: 0 }
  sources: List<Signal> = match @order {
    :second => [
      source.signal(@view, setup.center / 2, min((product + loss + 61).div(2, :floor), 10)),
    ]
    :third => {
      level = min((product + loss * 2 + 30).div(3, :floor), 10)
      [
        steady(setup.center + 210_000_000, level),
        source.signal(@view, setup.center + 420_000_000, level),
      ]
    }
  }

  strongest = noise + hardware.decibels(@crowd_height)
  sources + @crowd.map(member => member.signal(@view, setup.center, strongest))
}

test "no verdict is wrong, whatever shares a point and however it's swept" (contest: Contest) {
  expect_fair_verdicts(contest.signals(), contest.sweep())
}

// The noise decides these, so each is tried in many sweeps.
test "a peak that's mostly distortion isn't real, though noise makes up for what it lost" {
  crowd_height = each(12, 13, 14, 15, 16)
  product_height = crowd_height + each(0, 1, 2)
  lone = Member { offset: 0, weaker: 0, behavior: :steady }
  order = each(Order.all)
  for started in 0..20 {
    contest = Contest {
      view: :wide,
      attenuation: 0,
      started: u16(started),
      crowd: [lone],
      crowd_height,
      source: lone,
      order,
      product_height,
    }

    expect_fair_verdicts(contest.signals(), contest.sweep())
  }
}

// Every mix, in steps of 0.1 dB, under the noise that's most misleading. The raised noise's floor
// is at 0 dBm, and a product falls by 10 or 20 dB.
test "no noise can make a verdict wrong" {
  (first_noise, second_noise) = (power_of(each(-12.5, -7.5)), power_of(each(-2.5, 2.5)))
  left = each(0.1, 0.01)
  for real_tenths in -100..200 {
    real = power_of(Decibels.units(100 * real_tenths))
    for product_tenths in -100..200 {
      product = power_of(Decibels.units(100 * product_tenths))
      peak = real + product + first_noise
      second = level_of(real + product * left + second_noise)
      verdict = judge(level_of(peak) - second, second)
      if verdict is :real { expect real > peak / 2.0 }
      if verdict is :distortion { expect real < peak / 3.98 }
      if real_tenths >= 60 and product_tenths <= real_tenths - 120 { expect verdict == :real }
    }
  }
}
