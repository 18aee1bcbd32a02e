// A connection's marker, which points at a frequency and is moved by peak searches.
import ./errors { Problem }
import ./hardware { Decibels }
import ./peaks { Criteria, Direction, Walk, has_peak_ahead, is_fresh, is_step, outranks }
import ./trace { Hertz, Trace }

pub type Marker { frequency: Hertz? = none, search: Search? = none }
  claim if @search is some(search) and @frequency is some(shown) {
    search.sweep.point_nearest(shown) == search.walk.position
  }

type Search { sweep: trace.Sweep, walk: Walk }
  claim @walk.levels.size == @sweep.setup.points
  claim every point in @walk.visited { 0 <= point < @sweep.setup.points }

pub fn Marker.off() -> Marker { Marker {} }

pub fn Marker.at(frequency: Hertz) -> Marker { Marker { frequency } }

// The highest point needn't meet the criteria, so this works on plain noise too.
pub fn Marker.at_highest(searched: Trace, criteria: Criteria) -> Marker {
  claim succeeds
    and result.search is some(search)
    and has_just_begun(search, searched, criteria)
    and result.frequency == searched.sweep.frequency_of(search.walk.position)
    and every other in 0..searched.levels.size {
      other == search.walk.position or outranks(searched.levels, search.walk.position, other)
    }

  highest = searched.levels.find_max_by(level => level) else panic("a trace has points")
  var marker = Marker.at(searched.sweep.frequency_of(highest))
  marker.begin_search(searched, criteria)
  marker
}

pub fn Marker.x(self) -> Hertz {
  claim if succeeds { @frequency == result } else { @frequency is none }

  @frequency else fail Problem.marker_off
}

pub fn Marker.y(self, shown: Trace) -> Decibels { shown.levels[@point_in(shown)] }

fn Marker.point_in(self, shown: Trace) -> Int {
  shown.sweep.point_nearest(@x()) else fail Problem.marker_outside
}

pub fn Marker.is_searching(self) -> Bool { @search is not none }

pub fn Marker.begin_search(edit self, searched: Trace, criteria: Criteria) {
  // Beginning again would forget which peaks have been visited.
  proved require not @is_searching()

  claim @frequency == old @frequency
  claim succeeds == (@frequency is some(shown) and searched.sweep.point_nearest(shown) is not none)
  claim if succeeds {
    @search is some(search)
      and has_just_begun(search, searched, criteria)
      and @frequency is some(shown)
      and searched.sweep.point_nearest(shown) == search.walk.position
  } else {
    self == old self
  }

  @search = Search {
    sweep: searched.sweep,
    walk: Walk(searched.levels, criteria, @point_in(searched)),
  }
}

spec fn has_just_begun(search: Search, searched: Trace, criteria: Criteria) -> Bool {
  search.sweep == searched.sweep and is_fresh(search.walk, searched.levels, criteria)
}

// With no peak left, the marker turns off. If it stayed, a script that doesn't look at the error
// queue would read the last peak again.
pub fn Marker.step(edit self, direction: Direction) {
  proved require @is_searching()

  claim has_stepped(old self, direction, self)
  claim fails == (@frequency is none)

  // A script never reads a frequency at which this search has stopped before.
  claim if old @search is some(was) {
    every point in was.walk.visited { @frequency != was.sweep.frequency_of(point) }
  }

  edit search = @search else panic("a search has begun")
  if not search.walk.step(direction) {
    @frequency = none
    fail Problem.no_peak
  }

  @frequency = search.sweep.frequency_of(search.walk.position)
}

// The marker is on the peak that its walk has stepped to, or is off because there was none.
pub spec fn has_stepped(before: Marker, direction: Direction, after: Marker) -> Bool {
  was = before.search else return false
  now = after.search else return false
  if not has_peak_ahead(was.walk, direction) { return now == was and after.frequency is none }
  now.sweep == was.sweep
    and is_step(was.walk, direction, now.walk)
    and after.frequency == now.sweep.frequency_of(now.walk.position)
}

// The marker is off, or is somewhere else.
pub spec fn has_left(before: Marker, after: Marker) -> Bool {
  after.frequency is none or after.frequency != before.frequency
}
