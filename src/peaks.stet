// Finds the peaks of a trace, and steps through them. A peak is known by its point in the trace.
import ./hardware { Decibels }

pub type Excursion = Decibels where 0 < it <= 200
pub type Threshold = Decibels where -200 <= it <= 200

// A peak reaches the threshold, and the trace falls by the excursion on both sides of it before
// rising above it. Of equal tops with no such fall between them, only the leftmost is a peak.
pub data Criteria { excursion: Excursion = 6, threshold: Threshold = -200 }

fn is_peak(levels: [Decibels], point: Int, criteria: Criteria) -> Bool {
  require 0 <= point < levels.size
  claim result == stands_out(levels, point, criteria)

  top = levels[point]
  if top < criteria.threshold { return false }

  foot = top - criteria.excursion
  left = levels[..point].find_last_where(level => level >= top or level <= foot) else return false
  right = levels[point..].find_where(level => level > top or level <= foot) else return false
  levels[left] <= foot and levels[point + right] <= foot
}

pub spec fn stands_out(levels: [Decibels], point: Int, criteria: Criteria) -> Bool {
  top = levels.get(point) else return false
  foot = top.units - criteria.excursion.units
  top >= criteria.threshold
    and any left in 0..point {
      levels[left].units <= foot and every i in left..point { levels[i] < top }
    }
    and any right in point..levels.size {
      levels[right].units <= foot and every i in point..right { levels[i] <= top }
    }
}

// One hump never counts twice, however flat or ragged its top: there's a dip between a peak and
// anything that's higher, or as high and further left.
pub proof fn peaks_are_apart(levels: [Decibels], criteria: Criteria, peak: Int, other: Int) {
  require stands_out(levels, peak, criteria) and 0 <= other < levels.size

  claim if other < peak and levels[other] >= levels[peak] {
    any dip in other..peak {
      levels[dip].units <= levels[peak].units - criteria.excursion.units
    }
  }

  claim if other > peak and levels[other] > levels[peak] {
    any dip in peak..other {
      levels[dip].units <= levels[peak].units - criteria.excursion.units
    }
  }
}

// The peaks, from left to right.
pub fn find(levels: [Decibels], criteria: Criteria) -> List<Int> {
  claim every point: Int { result.has(point) == stands_out(levels, point, criteria) }
  claim every i in 0..result.size, j in i + 1..result.size { result[i] < result[j] }

  var found = List<Int>()
  for point in 0..levels.size {
    invariant every other: Int {
      found.has(other) == (other < point and stands_out(levels, other, criteria))
    }

    if is_peak(levels, point, criteria) { found.push(point) }
  }

  found
}

pub fn highest_first(levels: [Decibels], criteria: Criteria) -> List<Int> {
  claim every point: Int { result.has(point) == stands_out(levels, point, criteria) }
  claim every i in 0..result.size, j in i + 1..result.size {
    outranks(levels, result[i], result[j])
  }

  find(levels, criteria).sorted_by(point => -levels[point])
}

// The first point is higher than the second, or as high and further left.
pub spec fn outranks(levels: [Decibels], first: Int, second: Int) -> Bool {
  a = levels.get(first) else return false
  b = levels.get(second) else return false
  a > b or (a == b and first < second)
}

// So a stop at one peak never makes a walk pass over another.
pub proof fn tops_are_separate(levels: [Decibels], criteria: Criteria, peak: Int, other: Int) {
  require stands_out(levels, peak, criteria) and stands_out(levels, other, criteria)

  claim is_off_top(levels, criteria, peak, other) == (peak != other)
}

pub type Direction = next_highest | left | right

// A walk keeps the trace on which it began. Noise reorders the peaks in each new sweep, and drift
// moves them, so a walk that followed the newest could meet a signal again.
pub type Walk {
  pub readonly levels: List<Decibels>,
  pub readonly position: Int,
  unvisited: List<Int>,
  pub readonly criteria: ProofOnly<Criteria>,
  pub readonly visited: ProofOnly<List<Int>>,
}
  claim @visited.has(@position)
  claim every point: Int { @unvisited.has(point) == is_waiting(self, point) }
  claim every i in 0..@unvisited.size, j in i + 1..@unvisited.size { @unvisited[i] < @unvisited[j] }

pub fn Walk.new(levels: [Decibels], criteria: Criteria, start: Int) -> Walk {
  claim is_fresh(result, levels, criteria) and result.position == start

  Walk {
    levels,
    position: start,
    unvisited: find(levels, criteria).filter(peak => falls_between(levels, criteria, peak, start)),
    criteria: proof_only(criteria),
    visited: proof_only([start]),
  }
}

fn falls_between(levels: [Decibels], criteria: Criteria, peak: Int, other: Int) -> Bool {
  claim result == is_off_top(levels, criteria, peak, other)

  foot = levels[peak] - criteria.excursion
  levels[min(peak, other)..max(peak, other) + 1].any(level => level <= foot)
}

// Returns false if every peak in that direction has been visited.
pub fn Walk.step(edit self, direction: Direction) -> Bool {
  claim result == has_peak_ahead(old self, direction)
  claim if result { is_step(old self, direction, self) } else { self == old self }

  ahead = @unvisited.filter(point => lies_toward(direction, @position, point))
  next: Int? = match direction {
    :next_highest => ahead.max_by(point => @levels[point])
    :left => ahead.max()
    :right => ahead.min()
  }

  chosen = next else return false
  @position = chosen
  @unvisited.retain(point => point != chosen)
  @visited = proof_only(@visited + [chosen])
  true
}

fn lies_toward(direction: Direction, from: Int, point: Int) -> Bool {
  match direction {
    :next_highest => true
    :left => point < from
    :right => point > from
  }
}

// The rules for a walk. They call none of its code, so that one slip can't change both.

// The walk is over these levels, and has been nowhere but where it is.
pub spec fn is_fresh(walk: Walk, levels: [Decibels], criteria: Criteria) -> Bool {
  walk.levels == levels and walk.criteria == criteria and walk.visited == [walk.position]
}

// A peak is waiting until the walk has been anywhere on its top.
spec fn is_waiting(walk: Walk, point: Int) -> Bool {
  stands_out(walk.levels, point, walk.criteria)
    and every stop in walk.visited { is_off_top(walk.levels, walk.criteria, point, stop) }
}

// The trace falls by the excursion on the way from the peak to the other point.
spec fn is_off_top(levels: [Decibels], criteria: Criteria, peak: Int, other: Int) -> Bool {
  top = levels.get(peak) else return false
  any dip in 0..levels.size {
    (peak <= dip <= other or other <= dip <= peak)
      and levels[dip].units <= top.units - criteria.excursion.units
  }
}

spec fn is_ahead(walk: Walk, direction: Direction, point: Int) -> Bool {
  is_waiting(walk, point)
    and not (direction is :left and point >= walk.position)
    and not (direction is :right and point <= walk.position)
}

pub spec fn has_peak_ahead(walk: Walk, direction: Direction) -> Bool {
  any point: Int { is_ahead(walk, direction, point) }
}

// The walk has moved to a peak that it hadn't visited, and has passed over none that was higher,
// for :next_highest, or else nearer.
pub spec fn is_step(was: Walk, direction: Direction, now: Walk) -> Bool {
  now.levels == was.levels
    and now.criteria == was.criteria
    and now.visited == was.visited + [now.position]
    and is_ahead(was, direction, now.position)
    and every other: Int {
      if other != now.position and is_ahead(was, direction, other) {
        if direction is :next_highest {
          outranks(was.levels, now.position, other)
        } else {
          (now.position - was.position).abs() < (other - was.position).abs()
        }
      }
    }
}
