// Keeps a connection's commands back until a sweep has had its time.
import server/listener { Connection }
import ./instrument { Instrument, Wanted }
import ./presence { Presence }
import ./state
import ./trace { Sweep }

// Returns the newest complete sweep, or the first of the newest full count, and waits if there
// isn't one yet. Returns none if the instrument has none, and isn't making one.
pub fn for_sweeps(edit presence: Presence, edit connection: Connection, wanted: Wanted) -> Sweep? {
  claim if succeeds and result is some(sweep) {
    Instrument.progress(_, wanted) returned :complete(sweep)
  }

  ticket = state.begin_wait(wanted)
  loop {
    instrument = ticket.instrument()
    progress = instrument.progress(wanted)
    match progress {
      :complete(sweep) => return sweep
      :idle => return none
      :sweeping(until) => presence.wait_briefly(
        edit connection,
        until - instrument.now,
        () => ticket.instrument().progress(wanted) != progress,
      )
    }
  }
}

// The time is counted from when the instrument was switched on. No script's change ends this wait.
pub fn until_time(edit presence: Presence, edit connection: Connection, time: Duration) {
  loop {
    remaining = time - state.current().now
    if remaining <= 0s { return }
    presence.wait_briefly(edit connection, remaining, () => false)
  }
}
