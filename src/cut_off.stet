// Stops a script that has gone from undoing what another has set up meanwhile.
//
// A script is overtaken if another changes the instrument while it waits. If it has also closed its
// sending side, it's cut off at its first command that would change the instrument.
part of session

pub type LineOutcome = finished | cut_off

// Only `guard_line` catches this.
data CutOff {}

type Standing {
  // The instrument's count of changes when this line began, or after the line's latest change.
  // Other scripts only run while this one waits, so that's when any more were made.
  changes_seen: Int = 0,

  // Whether this line was already queued when an earlier one was overtaken.
  was_overtaken: Bool = false,
}

// Whether another script changed the instrument while this one waited, and this one hasn't since.
fn Standing.is_overtaken(self) -> Bool { @was_overtaken or state.change_count() != @changes_seen }

// Runs one line's commands, and stops them if the script is cut off. The line's replies have to be
// finished after this returns, so that a line which is sent in answer to them doesn't seem queued.
pub fn Session.guard_line(
  edit self,
  edit connection: Connection,
  run_commands: fn(edit Session, edit Connection) fails EndReason | CutOff,
) -> LineOutcome {
  @standing.changes_seen = state.change_count()
  run_commands(edit self, edit connection) catch CutOff(_) { return :cut_off }

  // A client that sends a line after this was still there when its wait ended, so it starts afresh.
  if @standing.is_overtaken() {
    @standing.was_overtaken =
      @presence.has_closed(edit connection) or connection.buffered_size() > 0
  }

  :finished
}

// Every command that may change the instrument goes through here.
fn Session.change_instrument<E>(
  edit self,
  edit connection: Connection,
  operate: pure fn(edit Instrument) fails E,
) {
  if @standing.is_overtaken() and @presence.has_closed(edit connection) {
    if state.would_change(operate) { fail CutOff {} }
  } else if state.change(operate) {
    @standing = Standing { changes_seen: state.change_count() }
  }
}
