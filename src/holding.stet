// Gets a hold for a script: it waits for the sweeps, and then works out their traces.
import cores
import tasks
import server/listener { Connection, EndReason }
import ./errors { Problem }
import ./hold { Hold, Tally }
import ./hold_cache { Holds }
import ./instrument { Instrument }
import ./presence { Presence }
import ./scene { Scene }
import ./state
import ./trace { Sweep, Trace }
import ./waiting

// With the widest filters, one core would take twice the time that's allowed for a thousand sweeps.
const sweeps_at_once = 4

// How long a script goes on with a heavy scene's hold, even if that has been discarded.
const assured_work = 3s

// If the work on the hold is given up, this goes on to the next, if one is coming.
pub fn newest(edit presence: Presence, edit connection: Connection, scene: Scene) -> Frozen<Hold> {
  claim if succeeds {
    Instrument.progress(_, :full_count) returned :complete(result.first)
  }

  // A hold that's ready takes no wait, and one line can search it hundreds of times.
  if not tasks.yield_now() { fail EndReason.aborted }
  loop {
    first =
      waiting.for_sweeps(edit presence, edit connection, :full_count) else fail Problem.no_trace
    job = Job(scene, first)
    if find_or_work_out(edit presence, edit connection, scene, job) is some(held) { return held }
  }
}

// One script's wish for a complete hold.
data Job { first: Sweep, assured_until: MonotonicTime }

fn Job.new(scene: Scene, first: Sweep) -> Job {
  claim result.first == first

  Job {
    first,
    assured_until: Clock.monotonic() + if scene.is_heavy() { assured_work } else { forever },
  }
}

fn Job.is_given_up(self) -> Bool {
  Clock.monotonic() >= @assured_until and state.current().has_discarded(@first)
}

// Waits if another script is at work on the hold. Returns none if the job is given up.
fn find_or_work_out(
  edit presence: Presence,
  edit connection: Connection,
  scene: Scene,
  job: Job,
) -> Frozen<Hold>? {
  claim if succeeds and result is some(held) { held.first == job.first }

  connection.flush()  // A script that isn't reading mustn't get stuck while it has the turn.
  while not job.is_given_up() {
    if Holds.kept().first_where(held => held.first == job.first) is some(found) { return found }
    if Holds.take_turn(job.first) is some(_turn) {
      held = Frozen.of(try work_out(edit presence, edit connection, scene, job))
      Holds.keep(held)
      return held
    }

    presence.wait_briefly(edit connection, forever, () => not Holds.is_taken(job.first))
  }

  none
}

// Returns none if the job is given up.
fn work_out(edit presence: Presence, edit connection: Connection, scene: Scene, job: Job) -> Hold? {
  claim if succeeds and result is some(held) { held.first == job.first }

  presence.fail_if_work_must_stop(edit connection)
  var tally = Tally(job.first)
  while tally.remaining() > 0 {
    // One sweep of a heavy scene can take seconds, and longer on a busy machine, so it's cut short.
    traces = tasks.cancel_when(
      () => record_next(scene, tally),
      () => presence.wait_until_work_must_stop(() => job.is_given_up()),
    )
    presence.fail_if_work_must_stop(edit connection)
    if job.is_given_up() { return none }

    // allow(slow-guard): `add` checks that each is the next sweep, which only looks up a filter.
    for shown in traces { tally.add(shown else fail EndReason.aborted) }
  }

  tally.finish()
}

// Returns the tally's next few traces, in order. Each is none if its work was canceled.
fn record_next(scene: Scene, tally: Tally) -> List<Trace?> {
  tasks.map_index(min(tally.remaining(), sweeps_at_once), i => {
    cores.compute(() => trace.record(scene, hold.sweep_at(tally.first, tally.added + i)))
  })
}
