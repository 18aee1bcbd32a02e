import ./crowds { Crowd }
import ./helpers { setup_with }
import ./scene { Scene }
import ./slow_model

fn hold_of(traces: [Trace]) -> Hold {
  var tally = Tally(traces[0].sweep)
  for shown in traces { tally.add(shown) }
  tally.finish()
}

// The hold of sweeps that each have one of these levels at every point.
fn flat_hold(levels: [Decibels]) -> [Decibels; 3] {
  setup = setup_with([:points(101), :count(levels.size)])
  held = hold_of(List.filled_by(levels.size, i => Trace {
    sweep: Sweep { setup, started: i * 1ms },
    levels: List.filled(101, levels[i]),
  })).points[50]

  [held.minimum, held.average, held.maximum]
}

test "the average is of the milliwatts, and not of the decibels" {
  expect flat_hold([-10, -150]) == [-150, -13.01, -10]
  expect flat_hold([-20, -10, -30]) == [-30, -14.318, -10]
}

// This is wider than the levels that any scene can show.
type Level = Decibels where -200 <= it <= 200

test "the average of equal levels is exactly that level" (level: Level) {
  expect flat_hold(List.filled(each(1, 3, 1000), level)) == [level, level, level]
}

type FewSweeps = Int where 1 <= it <= 6

test "a hold is what the model makes of its sweeps' traces" (crowd: Crowd, count: FewSweeps) {
  var setup = crowd.view.sweep().setup
  setup.apply(:count(count))
  scene = Scene { signals: crowd.signals() }
  traces = List.filled_by(count, i => trace.record(scene, Sweep {
    setup,
    started: 7ms + crowd.view.time * i,
  }))

  held = hold_of(traces)
  [lows, means, highs] = [Statistic.minimum, :average, :maximum].map(
    statistic => held.trace(statistic).levels
  ) else panic("three statistics")
  for point in 0..setup.points {
    (low, mean, high) = slow_model.held(traces.map(shown => shown.levels[point]))
    expect lows[point] == low and highs[point] == high and (means[point] - mean).abs() <= 0.001
  }
}
