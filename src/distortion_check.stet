// Tells real signals from the instrument's own, by sweeping again with more attenuation. A real
// signal keeps its level, and a false one falls by at least as much as was added.
import ./errors { Problem }
import ./hardware { Attenuation, Decibels }
import ./peaks { Criteria }
import ./setup { keeps_what_was_fixed }
import ./trace { Sweep, Trace }

const added_attenuation = 10
const max_real_drop: Decibels = 1
const min_false_drop: Decibels = 6
const min_height_above_noise: Decibels = 6
const min_height_for_a_drop: Decibels = 8

pub table Verdict | keyword: Str {
  real            | "REAL"
  distortion      | "DISTORTION"
  unsure          | "UNSURE"
}

pub data Finding { point: Int, drop: Decibels, verdict: Verdict }

// The second sweep replays the same stretch of the signals, as if both were triggered by them.
// Otherwise a signal that had drifted away, or was between pulses, would seem to be distortion.
pub fn second_sweep(first: Sweep) -> Sweep fails Problem {
  claim fails == (first.setup.attenuation() > 60)
  claim if succeeds {
    result.setup.attenuation() == first.setup.attenuation() + 10
      and result.started == first.started
      and result.setup.filter() == first.setup.filter()
      and result.setup.sweep_time() == first.setup.sweep_time()
      and keeps_what_was_fixed(:attenuation(result.setup.attenuation()), first.setup, result.setup)
  }

  raised = Attenuation.of(first.setup.attenuation() + added_attenuation)
    else fail Problem.settings_conflict
  var second = first
  second.setup.apply(:attenuation(raised))
  second
}

// Judges each peak of the first trace, highest first.
pub fn compare(first: Trace, second: Trace, criteria: Criteria) -> List<Finding> {
  proved require second_sweep(first.sweep) returns raised and second.sweep == raised

  claim result.map(found => found.point) == peaks.highest_first(first.levels, criteria)
  claim every found in result { follows_from(found, first, second) }

  floor = trace.noise_floor(second.sweep.setup)
  peaks.highest_first(first.levels, criteria).map(point => {
    drop = first.levels[point] - second.levels[point]
    Finding { point, drop, verdict: judge(drop, second.levels[point] - floor) }
  })
}

// The drop is what the two traces show, and the verdict is what NOTES.md gives for it.
spec fn follows_from(found: Finding, first: Trace, second: Trace) -> Bool {
  was = first.levels.get(found.point) else return false
  now = second.levels.get(found.point) else return false
  raised = second.sweep.setup
  drop = was.units - now.units
  height = now.units - raised.filter().noise.units - 1000 * raised.attenuation()
  found.drop.units == drop
    and (found.verdict is :distortion) == (drop >= 6000)
    and (found.verdict is :real)
      == ((drop <= 1000 and height >= 8000) or (drop <= 0 and height >= 6000))
}

// The noise rises with the attenuation, and can fill in for a false signal that has gone. So a
// level that holds means nothing unless it's clear of the noise. Just above it, the noise can still
// make up for half of a peak, but it makes a real signal rise, so there no drop is allowed.
fn judge(drop: Decibels, height_above_noise: Decibels) -> Verdict {
  if drop >= min_false_drop { return :distortion }
  allowed: Decibels = if height_above_noise >= min_height_for_a_drop { max_real_drop } else { 0 }
  if drop <= allowed and height_above_noise >= min_height_above_noise { return :real }
  :unsure
}
