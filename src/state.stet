// The one instrument that all connections share, and the clock that drives it.
import shared_state { SharedState, Table, Visitor }
import tasks
import ./awaited { Awaited }
import ./instrument { Instrument, Wanted }

pub shared port Shared = SharedState<State>

pub type State {
  switched_on: MonotonicTime,
  instrument: Instrument,
  change_count: Int = 0,
  waits: Table<Int, Awaited> = Table(),  // one for each command that's waiting, by its ticket
  last_ticket: Int = 0,
}

fn State.visit_tables(edit self, edit visitor: Visitor) { @waits.visit(edit visitor) }

pub const changed = tasks.Notify.new()

pub fn new() -> SharedState<State> {
  shared_state.new(
    State { switched_on: Clock.monotonic(), instrument: Instrument() },
    State.visit_tables,
  )
}

// A copy of the instrument as it is at this moment.
pub fn current() -> Instrument { shared_state.read(Shared, state => state.current()) }

// How many commands have changed the settings or the run.
pub fn change_count() -> Int { shared_state.read(Shared, state => state.change_count) }

// Tries a command on a copy of the instrument.
pub fn would_change<E>(operate: pure fn(edit Instrument) fails E) -> Bool {
  before = current()
  var operated = copy before
  operate(edit operated)
  not operated.is_set_like(before)
}

// Returns whether the command made a difference.
pub fn change<E>(operate: pure fn(edit Instrument) fails E) -> Bool {
  shared_state.change(Shared, (state, tx) => {
    var operated = state.current()
    operate(edit operated)
    if operated.is_set_like(state.instrument) { return false }

    state.instrument = operated
    state.change_count += 1
    for id in state.waits.keys() { state.waits.at_to_edit(id).follow(operated) }
    tx.wake_all(changed)
    true
  })
}

// A command keeps this for as long as it waits.
pub unique type Ticket { id: Int } cleanup end_wait(id)

pub fn begin_wait(wanted: Wanted) -> Ticket {
  id = shared_state.change(Shared, (state, _) => {
    state.last_ticket += 1
    state.waits.put(state.last_ticket, Awaited(wanted, state.current()))
    state.last_ticket
  })

  Ticket { id }
}

// The instrument as it is at this moment, or as it was when what's wanted became complete.
pub fn Ticket.instrument(self) -> Instrument {
  shared_state.read(Shared, state => {
    var awaited = copy state.waits.at(@id)
    awaited.advance_to(state.now())
    awaited.instrument
  })
}

fn end_wait(id: Int) {
  shared_state.change(Shared, (state, _) => state.waits.remove(id))
}

fn State.now(self) -> Duration { Clock.monotonic() - @switched_on }

fn State.current(self) -> Instrument {
  var caught_up = @instrument
  caught_up.advance_to(@now())
  caught_up
}
