// Gets a hold for a script: it waits for the sweeps, and then works out their traces.
import cores
import server/listener { Connection, EndReason }
import ./errors { Problem }
import ./hold { Hold, Tally }
import ./scene { Scene }
import ./state
import ./trace { Sweep }
import ./waiting { Waiter }

// If the hold is discarded before it's ready, this goes on to the next, if one is coming.
pub fn newest(edit waiter: Waiter, edit connection: Connection, scene: Scene) -> Hold {
  loop {
    first = waiter.wait_for(edit connection, :hold) else fail Problem.no_trace
    if work_out(edit waiter, edit connection, scene, first) is some(held) { return held }
  }
}

// Returns none if the hold is discarded meanwhile.
fn work_out(edit waiter: Waiter, edit connection: Connection, scene: Scene, first: Sweep) -> Hold? {
  var tally = Tally(first)
  while tally.remaining() > 0 {
    waiter.check_connection(edit connection)
    sweep = hold.sweep_at(first, tally.added)
    shown = cores.compute(() => trace.record(scene, sweep)) else fail EndReason.aborted
    if state.current().has_discarded(first) { return none }
    tally.add(shown)
  }

  tally.finish()
}
