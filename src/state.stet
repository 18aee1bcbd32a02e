// The one instrument that all connections share, and the clock that drives it.
import shared_state { SharedState }
import tasks
import ./instrument { Instrument }

pub shared port Shared = SharedState<State>

pub type State { switched_on: MonotonicTime, instrument: Instrument, change_count: Int = 0 }

// A script that has lost the instrument to another has tried to change it.
pub data Displaced {}

pub const changed = tasks.Notify.new()

pub fn new() -> SharedState<State> {
  shared_state.new(State { switched_on: Clock.monotonic(), instrument: Instrument() })
}

// A copy of the instrument as it is at this moment.
pub fn current() -> Instrument {
  var state = shared_state.read(Shared, stored => stored)
  state.catch_up()
  state.instrument
}

// How many commands have changed the settings or the run.
pub fn change_count() -> Int { shared_state.read(Shared, state => state.change_count) }

// Returns whether the command made a difference. A displaced script's may only make none.
pub fn change<E>(is_displaced: Bool, operate: pure fn(edit Instrument) fails E) -> Bool {
  shared_state.change(Shared, (state, tx) => {
    state.catch_up()
    var operated = state.instrument
    operate(edit operated)
    if operated.is_set_like(state.instrument) { return false }
    if is_displaced { fail Displaced {} }

    state.instrument = operated
    state.change_count += 1
    tx.wake_all(changed)
    true
  })
}

fn State.catch_up(edit self) { @instrument.advance_to(Clock.monotonic() - @switched_on) }
