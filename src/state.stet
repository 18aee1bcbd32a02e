// The one instrument that all connections share.
import shared_state { SharedState }
import ./setup { Change, Setup }

pub shared port Shared = SharedState<Setup>

pub fn new() -> SharedState<Setup> { shared_state.new(Setup()) }

pub fn current() -> Setup { shared_state.read(Shared, setup => setup) }

pub fn apply(change: Change) {
  shared_state.change(Shared, (setup, _) => setup.apply(change))
}

pub fn reset() { shared_state.change(Shared, (setup, _) => setup = Setup()) }
