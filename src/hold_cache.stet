// The holds that have been worked out, and those that scripts are working on. All connections share
// them, so that the work on a hold is only done once, however many scripts want it.
import ./hold { Hold }
import ./state
import ./trace { Sweep }

pub shared port Holds = HoldCache { kept, keep, is_taken, take_turn, end_turn }

// A hold depends on nothing but its first sweep and the scene, which never changes.
pub type HoldCache { finished: List<Frozen<Hold>> = [], taken: List<Sweep> = [] }

// The right to work on a hold. However a script's work ends, another can then take over.
pub unique type Turn { first: Sweep } cleanup Holds.end_turn(first)

pub fn HoldCache.new() -> HoldCache { HoldCache {} }

pub fn HoldCache.kept(self) -> List<Frozen<Hold>> { @finished }

// The work on a discarded hold may end after that on a newer one, which it mustn't push out. So
// this keeps the hold that was last worked out, and the one that was last swept.
pub fn HoldCache.keep(edit self, take held: Frozen<Hold>) {
  newest = @finished.max_by(other => other.first.started)
  @finished = if newest is some(other) and other.first.started > held.first.started {
    [other, held]
  } else {
    [held]
  }
}

pub fn HoldCache.is_taken(self, first: Sweep) -> Bool { @taken.has(first) }

pub fn HoldCache.take_turn(edit self, first: Sweep) -> Turn? {
  if @is_taken(first) { return none }
  @taken.push(first)
  Turn { first }
}

pub fn HoldCache.end_turn(edit self, first: Sweep) {
  @taken.retain(other => other != first)
  state.changed.wake_all()
}
