// Finds the peaks of a trace, and steps through them. A peak is known by its point in the trace.
import ./hardware { Decibels }

pub type Excursion = Decibels where 0 < it <= 200
pub type Threshold = Decibels where -200 <= it <= 200

// A peak reaches the threshold, and the trace falls by the excursion on both sides of it before
// rising above it. Of equal tops with no such fall between them, only the leftmost is a peak.
pub data Criteria { excursion: Excursion = 6, threshold: Threshold = -200 }

fn is_peak(levels: [Decibels], point: Int, criteria: Criteria) -> Bool {
  require 0 <= point < levels.size
  claim result == stands_out(levels, point, criteria)

  top = levels[point]
  if top < criteria.threshold { return false }

  foot = top - criteria.excursion
  left = levels[..point].find_last_where(level => level >= top or level <= foot) else return false
  right = levels[point..].find_where(level => level > top or level <= foot) else return false
  levels[left] <= foot and levels[point + right] <= foot
}

spec fn stands_out(levels: [Decibels], point: Int, criteria: Criteria) -> Bool {
  top = levels.get(point) else return false
  foot = top.units - criteria.excursion.units
  top >= criteria.threshold
    and any left in 0..point {
      levels[left].units <= foot and every i in left..point { levels[i] < top }
    }
    and any right in point..levels.size {
      levels[right].units <= foot and every i in point..right { levels[i] <= top }
    }
}

// One hump never counts twice, however flat or ragged its top: there's a dip between a peak and
// anything that's higher, or as high and further left.
pub proof fn peaks_are_apart(levels: [Decibels], criteria: Criteria, peak: Int, other: Int) {
  require stands_out(levels, peak, criteria) and 0 <= other < levels.size

  claim if other < peak and levels[other] >= levels[peak] {
    any dip in other..peak {
      levels[dip].units <= levels[peak].units - criteria.excursion.units
    }
  }

  claim if other > peak and levels[other] > levels[peak] {
    any dip in peak..other {
      levels[dip].units <= levels[peak].units - criteria.excursion.units
    }
  }
}

// The peaks, from left to right.
pub fn find(levels: [Decibels], criteria: Criteria) -> List<Int> {
  claim every point: Int { result.has(point) == stands_out(levels, point, criteria) }

  var found = List<Int>()
  for point in 0..levels.size {
    invariant every other: Int {
      found.has(other) == (other < point and stands_out(levels, other, criteria))
    }

    if is_peak(levels, point, criteria) { found.push(point) }
  }

  found
}

pub fn highest_first(levels: [Decibels], criteria: Criteria) -> List<Int> {
  find(levels, criteria).sorted_by(point => -levels[point])
}

pub type Direction = next_highest | left | right

// A walk keeps the trace on which it began. Noise reorders the peaks in each new sweep, and drift
// moves them, so a walk that followed the newest could meet a signal again.
pub type Walk {
  levels: List<Decibels>,
  pub readonly position: Int,
  unvisited: List<Int>,
  visited: ProofOnly<List<Int>>,
}
  claim @visited.has(@position)
  claim every point in @unvisited { 0 <= point < @levels.size and not @visited.has(point) }

pub fn Walk.new(levels: [Decibels], criteria: Criteria, start: Int) -> Walk {
  claim result.position == start and result.visited == [start] and result.levels == levels
  claim every point: Int {
    result.unvisited.has(point) == (point != start and stands_out(levels, point, criteria))
  }

  unvisited = find(levels, criteria).filter(point => point != start)
  Walk { levels, position: start, unvisited, visited: proof_only([start]) }
}

// Returns false if every peak in that direction has been visited.
pub fn Walk.step(edit self, direction: Direction) -> Bool {
  // No peak is visited twice.
  claim if result {
    not (old @visited).has(@position) and @visited == old @visited + [@position]
  } else {
    self == old self
  }

  // And none is missed.
  claim result == (old @unvisited).any(point => lies_toward(direction, old @position, point))
  claim if result {
    every point: Int {
      (old @unvisited).has(point) == (@unvisited.has(point) or point == @position)
    }
  }

  ahead = @unvisited.filter(point => lies_toward(direction, @position, point))
  next: Int? = match direction {
    :next_highest => ahead.max_by(point => @levels[point])
    :left => ahead.max()
    :right => ahead.min()
  }

  chosen = next else return false
  @position = chosen
  @unvisited.retain(point => point != chosen)
  @visited = proof_only(@visited + [chosen])
  true
}

fn lies_toward(direction: Direction, from: Int, point: Int) -> Bool {
  match direction {
    :next_highest => true
    :left => point < from
    :right => point > from
  }
}
