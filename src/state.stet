// The one instrument that all connections share, and the clock that drives it.
import shared_state { SharedState }
import tasks
import ./instrument { Instrument }

pub shared port Shared = SharedState<State>

pub type State { switched_on: MonotonicTime, instrument: Instrument }

pub const changed = tasks.Notify.new()

pub fn new() -> SharedState<State> {
  shared_state.new(State { switched_on: Clock.monotonic(), instrument: Instrument() })
}

// A copy of the instrument as it is at this moment.
pub fn current() -> Instrument {
  var state = shared_state.read(Shared, stored => stored)
  state.catch_up()
  state.instrument
}

pub fn change<E>(operate: pure fn(edit Instrument) fails E) {
  shared_state.change(Shared, (state, tx) => {
    state.catch_up()
    operate(edit state.instrument)
    tx.wake_all(changed)
  })
}

fn State.catch_up(edit self) { @instrument.advance_to(Clock.monotonic() - @switched_on) }
