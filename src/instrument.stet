// When the instrument sweeps, and which sweep a script may fetch.
//
// Nothing runs in the background. Sweeps under one setup all take the same time, so the clock alone
// says how many have finished. Times are counted from when the instrument was switched on.
import ./errors { Problem }
import ./setup {
  Change, Setup, has_taken_effect, is_refused, keeps_what_was_automatic, keeps_what_was_fixed,
}
import ./trace { Sweep }

pub type Instrument {
  pub readonly setup: Setup = Setup(),
  pub readonly is_continuous: Bool = true,
  pub readonly now: Duration = 0s,

  // When the single sweep, or the run of continuous ones, began. It's none if there's no sweep
  // under this setup, either finished or under way.
  run_started: Duration? = 0s,
  setup_changed: ProofOnly<Duration> = proof_only(0s),
}
  claim 0s <= @setup_changed <= @now
  claim if @run_started is some(started) { @setup_changed <= started <= @now }

  claim every pub method {
    @now >= old @now
      and @setup_changed == if @setup == old @setup { old @setup_changed } else { @now }
  }
  claim every pub method except [apply, reset] { @setup == old @setup }

pub type Progress = complete(Sweep) | sweeping(until: Duration) | idle

pub fn Instrument.new() -> Instrument { Instrument {} }

pub fn Instrument.advance_to(edit self, now: Duration) {
  require now >= @now

  @now = now
}

// Returns the newest complete sweep, or else when there will be one.
pub fn Instrument.progress(self) -> Progress {
  // The sweep has run to its end, and no setting has changed since it began.
  claim if result is :complete(sweep) {
    sweep.setup == @setup
      and sweep.started >= @setup_changed
      and @now.micros() - sweep.started.micros() >= sweep.setup.sweep_time().micros()
  }

  // A sweep that has had its time is never held back.
  claim if @run_started is some(started) and @now - started >= @setup.sweep_time() {
    result is :complete(_)
  }

  first = @run_started else return :idle
  sweep_time = @setup.sweep_time()
  elapsed = @now - first
  if elapsed < sweep_time { return :sweeping(first + sweep_time) }

  newest = if @is_continuous { first + elapsed.round_down(sweep_time) - sweep_time } else { first }
  :complete(Sweep { setup: @setup, started: newest })
}

// A change discards the trace, and a sweep that's under way begins again.
pub fn Instrument.apply(edit self, change: Change) fails Problem {
  claim if succeeds { has_taken_effect(change, old @setup, @setup) }
  claim keeps_what_was_fixed(change, old @setup, @setup)
  claim keeps_what_was_automatic(change, old @setup, @setup)
  claim fails == is_refused(change, old @setup)

  // A change that's refused, or that repeats a setting, doesn't cost anyone their trace.
  claim if fails or @setup == old @setup { self == old self }

  var changed = @setup
  changed.apply(change)
  if changed == @setup { return }

  @run_started = if @is_continuous or @progress() is :sweeping(_) { @now } else { none }
  @setup = changed
  @setup_changed = proof_only(@now)
}

pub fn Instrument.reset(edit self) {
  if @setup != Setup() { @setup_changed = proof_only(@now) }
  @setup = Setup()
  @is_continuous = true
  @run_started = @now
}

// Discards the trace, so that the next one to be fetched was swept after this.
pub fn Instrument.initiate(edit self) { @run_started = @now }

// Gives up the sweep that's under way. A continuous run begins again.
pub fn Instrument.abort(edit self) {
  if @is_continuous {
    @run_started = @now
  } else if @progress() is :sweeping(_) {
    @run_started = none
  }
}

// Either way, a switch begins a sweep, so that the trace which is left on hold is a fresh one.
pub fn Instrument.set_continuous(edit self, is_on: Bool) {
  if is_on != @is_continuous { @run_started = @now }
  @is_continuous = is_on
}
