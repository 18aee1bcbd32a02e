// The instrument as a waiting command sees it. That's the shared one until what the command wants
// is complete, and then it stands still. So it doesn't matter how late the command wakes, or what
// other scripts have done by then.
import ./instrument { Instrument, Progress, Wanted }

pub type Awaited { wanted: Wanted, pub readonly instrument: Instrument }

pub fn Awaited.new(wanted: Wanted, instrument: Instrument) -> Awaited {
  Awaited { wanted, instrument }
}

fn Awaited.progress(self) -> Progress { @instrument.progress(@wanted) }

pub fn Awaited.advance_to(edit self, now: Duration) {
  require now < forever

  claim if is_due(old self, now) {
    is_answered(old self, self)
  } else {
    @progress() == (old self).progress()
  }

  match @progress() {
    :complete(_) => {}
    :sweeping(until) => @instrument.advance_to(min(now, until))
    :idle => @instrument.advance_to(now)
  }
}

// A script has just changed the shared instrument.
pub fn Awaited.follow(edit self, changed: Instrument) {
  // A change only counts if it comes before the end.
  claim if is_due(old self, changed.now) {
    is_answered(old self, self)
  } else {
    @progress() == changed.progress(@wanted)
  }

  @advance_to(changed.now)
  if @progress() is not :complete(_) { @instrument = changed }
}

spec fn is_due(awaited: Awaited, now: Duration) -> Bool {
  match awaited.progress() {
    :complete(_) => true
    :sweeping(until) => until <= now
    :idle => false
  }
}

// It's complete, and is the very sweep or full count that was waited for.
spec fn is_answered(was: Awaited, now: Awaited) -> Bool {
  :complete(first) = now.progress() else return false
  :sweeping(until) = was.progress() else return now.progress() == was.progress()
  first.setup == was.instrument.setup.for_sweep()
    and first.started.micros() + instrument.micros_for(was.wanted, first.setup) == until.micros()
}
