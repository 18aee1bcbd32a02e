// The highest, lowest and average levels of several sweeps in a row. A hold is known by its first
// sweep, whose settings say how many follow it.
import ./hardware { Decibels, milliwatts }
import ./trace { Sweep, Trace, to_dbm }

pub type Statistic = maximum | minimum | average

// The sweeps of a hold are back to back, under the same settings.
pub fn sweep_at(first: Sweep, position: Int) -> Sweep {
  Sweep { ..first, started: first.started + first.setup.sweep_time() * position }
}

// A hold that's being worked out. It takes one trace at a time, so that the work can be stopped,
// and a thousand traces are never in memory together.
pub type Tally {
  pub readonly first: Sweep,
  pub readonly added: Int = 0,
  totals: List<Total> = [],  // one for each point, once a trace has been added
  traces: ProofOnly<List<Trace>> = proof_only([]),  // those that have been added
}
  claim @added == @traces.size and are_in_a_row(@traces, @first)
  claim if @added > 0 { @totals.size == @first.setup.points }
  claim if @added > 0 {
    every point, total in @totals {
      is_lowest(total.lowest, @traces, point)
        and is_highest(total.highest, @traces, point)
        and identical(total.power, total_power(@traces, point))
    }
  }

data Total { lowest: Decibels, highest: Decibels, power: F64 }

pub fn Tally.new(first: Sweep) -> Tally {
  claim result.first == first

  Tally { first }
}

pub fn Tally.remaining(self) -> Int { @first.setup.count - @added }

pub fn Tally.add(edit self, shown: Trace) {
  require @remaining() > 0 and shown.sweep == sweep_at(@first, @added)

  @totals = if @added == 0 {
    shown.levels.map(level => Total { lowest: level, highest: level, power: milliwatts(level) })
  } else {
    List.filled_by(@totals.size, point => @totals[point].with_level(shown.levels[point]))
  }

  @added += 1
  @traces = proof_only(@traces + [shown])
}

fn Total.with_level(self, level: Decibels) -> Total {
  Total {
    lowest: min(@lowest, level),
    highest: max(@highest, level),
    power: @power + milliwatts(level),
  }
}

pub fn Tally.finish(self) -> Hold {
  require @remaining() == 0
  claim result.first == @first

  points = @totals.map(total => Held {
    minimum: total.lowest,
    average: to_dbm(total.power / F64(@added)),
    maximum: total.highest,
  })

  Hold { first: @first, points, traces: @traces }
}

pub type Hold { pub readonly first: Sweep, points: List<Held>, traces: ProofOnly<List<Trace>> }
  claim @traces.size == @first.setup.count and are_in_a_row(@traces, @first)
  claim @points.size == @first.setup.points
  claim every point, held in @points {
    is_lowest(held.minimum, @traces, point)
      and is_highest(held.maximum, @traces, point)
      and held.average == to_dbm(total_power(@traces, point) / F64(@first.setup.count))
  }

// The error in a mean is far below the 0.001 dB to which it's rounded, so it stays in this range.
data Held { minimum: Decibels, average: Decibels, maximum: Decibels }
  where minimum <= average <= maximum

// The result can be sent and searched as if it were the first sweep's trace.
pub fn Hold.trace(self, statistic: Statistic) -> Trace {
  claim result.sweep == @first
  claim every point, level in result.levels {
    match statistic {
      :maximum => is_highest(level, @traces, point)
      :minimum => is_lowest(level, @traces, point)
      :average => level == to_dbm(total_power(@traces, point) / F64(@first.setup.count))
    }
  }

  // A hold of one sweep is that sweep's trace.
  claim if @first.setup.count == 1 { result == @traces[0] }

  levels = @points.map(held => match statistic {
    :maximum => held.maximum
    :minimum => held.minimum
    :average => held.average
  })

  Trace { sweep: @first, levels }
}

// A script that compares the three never finds them out of order.
pub proof fn statistics_are_in_order(held: Hold, point: Int) {
  require 0 <= point < held.first.setup.points

  claim held.trace(:minimum).levels[point]
    <= held.trace(:average).levels[point]
    <= held.trace(:maximum).levels[point]
}

// Each sweep has the first one's settings, and began as the one before it ended.
spec fn are_in_a_row(traces: [Trace], first: Sweep) -> Bool {
  every i, shown in traces {
    shown.sweep.setup == first.setup
      and shown.sweep.started == first.started + first.setup.sweep_time() * i
  }
}

// Each trace counts once. They're added in order, since a sum of floats depends on that.
spec fn total_power(traces: [Trace], point: Int) -> F64 {
  last = traces.last() else return 0.0
  level = last.levels.get(point) else return 0.0
  power = milliwatts(level)
  if traces.size == 1 { power } else { total_power(traces[..traces.size - 1], point) + power }
}

spec fn is_lowest(level: Decibels, traces: [Trace], point: Int) -> Bool {
  (any shown in traces { shown.levels.get(point) == level })
    and every shown in traces { shown.levels.get(point) is some(seen) and seen >= level }
}

spec fn is_highest(level: Decibels, traces: [Trace], point: Int) -> Bool {
  (any shown in traces { shown.levels.get(point) == level })
    and every shown in traces { shown.levels.get(point) is some(seen) and seen <= level }
}
