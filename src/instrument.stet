// When the instrument sweeps, and which sweeps a script may fetch.
//
// Nothing runs in the background. Sweeps under one setup all take the same time, so the clock alone
// says how many have finished. Times are counted from when the instrument was switched on.
import ./errors { Problem }
import ./setup {
  Change, Setup, has_taken_effect, is_refused, keeps_what_was_automatic, keeps_what_was_fixed,
}
import ./trace { Sweep }

pub type Instrument {
  pub readonly setup: Setup = Setup(),
  pub readonly is_continuous: Bool = true,
  pub readonly now: Duration = 0s,

  // The run of sweeps, whether it's single or continuous, and finished or under way. It's none if
  // there's nothing to fetch, and nothing is coming.
  run: Run? = Run { started: 0s, setup: Setup() },

  // The settings that were in force at every moment so far.
  past: ProofOnly<List<Stretch>> = proof_only([]),
}
  claim @now >= 0s and every stretch in @past { stretch.until <= @now }

  // A run's settings are those that were in force for as long as it was under way.
  claim if @run is some(run) {
    0s <= run.started <= @now
      and @setup.differs_only_in_level_from(run.setup)
      and (has_ended(run, @is_continuous, @now) or @setup.for_sweep() == run.setup.for_sweep())
      and every stretch in @past {
        stretch.until <= run.started
          or has_ended(run, @is_continuous, stretch.from)
          or stretch.setup.for_sweep() == run.setup.for_sweep()
      }
  }

  claim every pub method except [advance_to] { @now == old @now and @past == old @past }
  claim every pub method except [apply, reset] { @setup == old @setup }

// A finished run outlives the reference level, and so the automatic attenuation too. That's why it
// has its own copy of the settings.
data Run { started: Duration, setup: Setup }

data Stretch { from: Duration, until: Duration, setup: Setup }

spec fn has_ended(run: Run, is_continuous: Bool, time: Duration) -> Bool {
  not is_continuous and time.micros() - run.started.micros() >= micros_for(:full_count, run.setup)
}

// What a script can wait for: one sweep, or as many in a row as the count. A full count is what
// ends a single run, and what a hold is made from.
pub type Wanted = sweep | full_count

pub type Progress = complete(Sweep) | sweeping(until: Duration) | idle

pub fn Instrument.new() -> Instrument { Instrument {} }

pub fn Instrument.advance_to(edit self, now: Duration) {
  require now >= @now
  claim @now == now
  claim @past == old @past + [Stretch { from: old @now, until: now, setup: @setup }]

  @past = proof_only(@past + [Stretch { from: @now, until: now, setup: @setup }])
  @now = now
}

// Whether the two have the same settings and the same run.
pub fn Instrument.is_set_like(self, other: Instrument) -> Bool {
  @setup == other.setup and @is_continuous == other.is_continuous and @run == other.run
}

// Returns the newest complete sweep, or the first sweep of the newest full count, or else when
// there will be one.
pub fn Instrument.progress(self, wanted: Wanted) -> Progress {
  // Each sweep has run to its end, and its settings were in force from the first one's start to the
  // last one's end.
  claim if result is :complete(sweep) {
    end = sweep.started.micros() + micros_for(wanted, sweep.setup)
    sweep.started >= 0s and @now.micros() >= end and every stretch in @past {
      stretch.until <= sweep.started
        or stretch.from.micros() >= end
        or stretch.setup.for_sweep() == sweep.setup
    }
  }

  // Those settings still are, unless a single run has ended and then the reference level has moved.
  claim if result is :complete(sweep) and sweep.setup != @setup.for_sweep() {
    @run is some(run)
      and has_ended(run, @is_continuous, @now)
      and sweep.setup == run.setup.for_sweep()
      and @setup.differs_only_in_level_from(run.setup)
  }

  // Sweeps that have had their time are never kept back.
  claim if @run is some(run) and (@now - run.started).micros() >= micros_for(wanted, @setup) {
    result is :complete(_)
  }

  // While sweeps are continuous, none has ended since the last of them.
  claim if @is_continuous and result is :complete(sweep) {
    @now.micros() - sweep.started.micros()
      < micros_for(wanted, @setup) + @setup.sweep_time().micros()
  }

  // In single mode, the full count is the run itself, however long ago it ended.
  claim if wanted is :full_count and not @is_continuous and result is :complete(sweep) {
    @run?.started == sweep.started
  }

  run = @run else return :idle
  needed = match wanted {
    :sweep => 1
    :full_count => @setup.count
  }

  sweep_time = @setup.sweep_time()
  finished = @finished_sweeps()
  if finished < needed { return :sweeping(run.started + sweep_time * needed) }
  :complete(Sweep {
    setup: run.setup.for_sweep(),
    started: run.started + sweep_time * (finished - needed),
  })
}

pub spec fn micros_for(wanted: Wanted, setup: Setup) -> Int {
  setup.sweep_time().micros() * if wanted is :full_count { setup.count } else { 1 }
}

// Whether the run of a sweep that was once complete has been discarded. Any later run began after
// that sweep had ended.
pub fn Instrument.has_discarded(self, sweep: Sweep) -> Bool {
  run = @run else return true
  run.started > sweep.started
}

// How many sweeps have finished since the run began, up to the count.
pub fn Instrument.current_count(self) -> Int {
  // A script that polls this finds a trace ready once it's above 0, and the hold once it's the
  // count.
  claim (result > 0) == (@progress(:sweep) is :complete(_))
  claim (result == @setup.count) == (@progress(:full_count) is :complete(_))

  min(@finished_sweeps(), @setup.count)
}

fn Instrument.finished_sweeps(self) -> Int {
  run = @run else return 0
  fitted = (@now - run.started).micros() / @setup.sweep_time().micros()
  if @is_continuous { fitted } else { min(fitted, @setup.count) }
}

fn Instrument.is_sweeping(self) -> Bool { @is_continuous or @progress(:full_count) is :sweeping(_) }

// A change discards the trace, and a run that's under way begins again. The reference level is the
// exception, unless it moves the attenuation during a run.
pub fn Instrument.apply(edit self, change: Change) fails Problem {
  claim if succeeds { has_taken_effect(change, old @setup, @setup) }
  claim keeps_what_was_fixed(change, old @setup, @setup)
  claim keeps_what_was_automatic(change, old @setup, @setup)
  claim fails == is_refused(change, old @setup)

  // A change that's refused, or that repeats a setting, doesn't cost anyone their trace.
  claim if fails or @setup == old @setup { self == old self }

  // Nor does the reference level, unless it moves the attenuation during a run. Any other change
  // leaves nothing to fetch.
  claim if change is :reference_level(_)
      and (@setup.attenuation() == (old @setup).attenuation() or not (old self).is_sweeping()) {
    has_same_sweeps(old self, self)
  } else if @setup != old @setup {
    @current_count() == 0
  }

  // No change begins a run where none was under way, or ends one that was.
  claim @is_sweeping() == (old self).is_sweeping()

  var changed = @setup
  changed.apply(change)
  if @is_sweeping() {
    if not changed.can_continue_run_under_way(@setup) {
      @run = Run { started: @now, setup: changed }
    }
  } else if not changed.differs_only_in_level_from(@setup) {
    @run = none
  }

  @setup = changed
}

// A script finds the same sweeps finished, has as long to wait for the rest, and needn't give up
// its work on any.
spec fn has_same_sweeps(was: Instrument, now: Instrument) -> Bool {
  now.current_count() == was.current_count()
    and (every wanted: Wanted { now.progress(wanted) == was.progress(wanted) })
    and every sweep: Sweep { now.has_discarded(sweep) == was.has_discarded(sweep) }
}

pub fn Instrument.reset(edit self) {
  @setup = Setup()
  @is_continuous = true
  @run = Run { started: @now, setup: @setup }
}

// Discards the trace, so that the next one to be fetched was swept after this.
pub fn Instrument.initiate(edit self) { @run = Run { started: @now, setup: @setup } }

// Gives up all of the run that's under way. A continuous one begins again.
pub fn Instrument.abort(edit self) {
  if @is_continuous { @initiate() } else if @is_sweeping() { @run = none }
}

// Either way, a switch begins a run, so that the trace which is left to fetch is a fresh one.
pub fn Instrument.set_continuous(edit self, is_on: Bool) {
  if is_on != @is_continuous { @initiate() }
  @is_continuous = is_on
}
