// Watches a connection while its commands wait, for a client that leaves or a server that stops.
import tasks
import server/listener { Connection, EndReason }
import ./state

// A client that has closed its sending side may still be reading, as netcat is, or may have left.
const patience_after_close = 1m

// A connection only reports its close once, so this remembers it.
pub type Presence { closed_at: MonotonicTime? = none }

pub fn Presence.new() -> Presence { Presence {} }

// This looks again, since the connection isn't watched while a trace is worked out.
pub fn Presence.has_closed(edit self, edit connection: Connection) -> Bool {
  @look_for_close(edit connection)
  @closed_at is not none
}

// Waits until `is_over` or the time is up, but may return sooner, so call it in a loop.
pub fn Presence.wait_briefly(
  edit self,
  edit connection: Connection,
  time: Duration,
  is_over: concurrent nonblocking fn() -> Bool,
) {
  connection.flush()
  if @reason_to_stop() is some(reason) { fail reason }
  @note_close(connection.wait_for(state.changed, min(time, @longest_wait()), is_over))
}

// Long work calls this between its steps. It fails if a wait would have, but doesn't wait.
pub fn Presence.fail_if_work_must_stop(edit self, edit connection: Connection) {
  connection.flush()
  if @reason_to_stop() is some(reason) { fail reason }
  @look_for_close(edit connection)
}

// Long work runs beside this, and is canceled when it returns: once `is_given_up`, or when the next
// `fail_if_work_must_stop` is bound to fail.
pub fn Presence.wait_until_work_must_stop(self, is_given_up: concurrent nonblocking fn() -> Bool) {
  while not tasks.is_canceled() and @reason_to_stop() is none {
    if state.changed.wait_until(@longest_wait(), is_given_up) { return }
  }
}

fn Presence.reason_to_stop(self) -> EndReason? {
  if listener.is_draining() { :draining } else if @patience() == 0s { :closed } else { none }
}

// A shutdown doesn't end a wait, so each is short enough for one to be noticed during a long sweep.
fn Presence.longest_wait(self) -> Duration { min(@patience(), 1s) }

// How much longer the client's commands may go on waiting.
fn Presence.patience(self) -> Duration {
  closed = @closed_at else return forever
  max(closed + patience_after_close - Clock.monotonic(), 0s)
}

// The listener has no call that only looks, but that's all that a wait of no time does.
fn Presence.look_for_close(edit self, edit connection: Connection) {
  @note_close(connection.wait_for(state.changed, 0s, () => false))
}

fn Presence.note_close(edit self, ended: listener.WaitResult) {
  if ended is :peer_closed { @closed_at = Clock.monotonic() }
}
