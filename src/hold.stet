// The highest, lowest and average levels of several sweeps in a row. A hold is known by its first
// sweep, whose settings say how many follow it.
import ./hardware { Decibels }
import ./scene { Scene, milliwatts }
import ./trace { Sweep, Trace, to_dbm }

pub type Statistic = maximum | minimum | average

// The sweeps of a hold are back to back, under the same settings.
pub fn sweep_at(first: Sweep, position: Int) -> Sweep {
  Sweep { ..first, started: first.started + first.setup.sweep_time() * position }
}

// A hold that's being worked out. It takes one trace at a time, so that the work can be stopped,
// and a thousand traces are never in memory together.
pub type Tally {
  pub readonly first: Sweep,
  pub readonly added: Int = 0,
  totals: List<Total> = [],  // one for each point, once a trace has been added
}

data Total { lowest: Decibels, highest: Decibels, power: F64 }

pub fn Tally.new(first: Sweep) -> Tally { Tally { first } }

pub fn Tally.remaining(self) -> Int { @first.setup.count - @added }

pub fn Tally.add(edit self, shown: Trace) {
  require @remaining() > 0 and shown.sweep == sweep_at(@first, @added)

  @totals = if @added == 0 {
    shown.levels.map(level => Total { lowest: level, highest: level, power: milliwatts(level) })
  } else {
    List.filled_by(@totals.size, point => @totals[point].with_level(shown.levels[point]))
  }

  @added += 1
}

fn Total.with_level(self, level: Decibels) -> Total {
  Total {
    lowest: min(@lowest, level),
    highest: max(@highest, level),
    power: @power + milliwatts(level),
  }
}

pub fn Tally.finish(self) -> Hold {
  require @remaining() == 0

  points = @totals.map(total => Held {
    minimum: total.lowest,
    average: to_dbm(total.power / F64(@added)),
    maximum: total.highest,
  })

  Hold { first: @first, points }
}

pub type Hold { pub readonly first: Sweep, points: List<Held> }

// The error in a mean is far below the 0.001 dB to which it's rounded, so it stays in this range.
data Held { minimum: Decibels, average: Decibels, maximum: Decibels }
  where minimum <= average <= maximum

// The result can be sent and searched as if it were the first sweep's trace.
pub fn Hold.trace(self, statistic: Statistic) -> Trace {
  levels = @points.map(held => match statistic {
    :maximum => held.maximum
    :minimum => held.minimum
    :average => held.average
  })

  Trace { sweep: @first, levels }
}
