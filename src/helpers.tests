import ./hardware { Decibels }
import ./scene { Scene, Signal }
import ./setup { Change, Setup }
import ./trace { Sweep, Trace }

// The settings after a reset and then these changes.
pub fn setup_with(changes: [Change]) -> Setup {
  var changed = Setup()
  for change in changes { changed.apply(change) }
  changed
}

pub fn steady(hertz: Int, dbm: Decibels) -> Signal { Signal { hertz, dbm } }

// Unless the changes say otherwise, point 500 is at 100 MHz, and the points are 1 kHz apart.
pub fn sweep_of(signals: [Signal], changes: [Change], started: Duration = 0s) -> Trace {
  usual: List<Change> = [:center(100_000_000), :span(1_000_000)]
  trace.record(Scene { signals }, Sweep { setup: setup_with(usual + changes), started })
}
