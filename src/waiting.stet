// Holds a connection's commands back until a sweep has had its time.
import tasks
import server/listener { Connection, EndReason }
import ./instrument { Instrument, Wanted }
import ./state
import ./trace { Sweep }

// A client that has closed its sending side may still be reading, as netcat is, or may have left.
const patience_after_close = 1m

pub type Waiter { closed_at: MonotonicTime? = none }

pub fn Waiter.new() -> Waiter { Waiter {} }

// This looks again, since the connection isn't watched while a trace is worked out.
pub fn Waiter.has_closed(edit self, edit connection: Connection) -> Bool {
  @listen(edit connection, 0s, () => false)
  @closed_at is not none
}

// Returns the newest complete sweep, or the first of the newest hold, and waits if there isn't one
// yet. Returns none if the instrument has none, and isn't making one.
pub fn Waiter.wait_for(edit self, edit connection: Connection, wanted: Wanted) -> Sweep? {
  claim if succeeds and result is some(sweep) {
    Instrument.progress(_, wanted) returned :complete(sweep)
  }

  ticket = state.begin_wait(wanted)
  loop {
    instrument = ticket.instrument()
    progress = instrument.progress(wanted)
    match progress {
      :complete(sweep) => return sweep
      :idle => return none
      :sweeping(until) => @pause(
        edit connection,
        until - instrument.now,
        () => ticket.instrument().progress(wanted) != progress,
      )
    }
  }
}

pub fn Waiter.wait_until(edit self, edit connection: Connection, time: Duration) {
  loop {
    remaining = time - state.current().now
    if remaining <= 0s { return }
    @pause(edit connection, remaining, () => false)
  }
}

// Long work calls this between its steps. It fails if a wait would have, but doesn't wait.
pub fn Waiter.check_connection(edit self, edit connection: Connection) {
  @pause(edit connection, 0s, () => false)
}

// Long work runs beside this, and is given up when it returns: once `is_over`, or when the next
// `check_connection` is bound to fail.
pub fn Waiter.watch(self, is_over: concurrent nonblocking fn() -> Bool) {
  while not tasks.is_canceled() and not listener.is_draining() and @patience() > 0s {
    if state.changed.wait_until(min(@patience(), 1s), is_over) { return }
  }
}

fn Waiter.patience(self) -> Duration {
  @closed_at.map(closed => closed + patience_after_close - Clock.monotonic()) else forever
}

// This returns within a second, so that a shutdown is noticed during a long sweep.
pub fn Waiter.pause(
  edit self,
  edit connection: Connection,
  time: Duration,
  is_over: concurrent nonblocking fn() -> Bool,
) {
  connection.flush()
  if listener.is_draining() { fail EndReason.draining }
  patience = @patience()
  if patience <= 0s { fail EndReason.closed }

  @listen(edit connection, min(min(time, patience), 1s), is_over)
}

fn Waiter.listen(
  edit self,
  edit connection: Connection,
  time: Duration,
  is_over: concurrent nonblocking fn() -> Bool,
) {
  if connection.wait_for(state.changed, time, is_over) is :peer_closed {
    @closed_at = Clock.monotonic()
  }
}
