// A connection's marker, which points at a frequency and is moved by peak searches.
import ./errors { Problem }
import ./hardware { Decibels }
import ./peaks { Criteria, Direction, Walk }
import ./trace { Hertz, Trace }

pub type Marker { frequency: Hertz? = none, search: Search? = none }

type Search { sweep: trace.Sweep, walk: Walk }

pub fn Marker.off() -> Marker { Marker {} }

pub fn Marker.at(frequency: Hertz) -> Marker { Marker { frequency } }

// The highest point needn't meet the criteria, so this works on plain noise too.
pub fn Marker.at_highest(searched: Trace, criteria: Criteria) -> Marker {
  highest = searched.levels.find_max_by(level => level) else panic("a trace has points")
  var marker = Marker.at(searched.sweep.frequency_of(highest))
  marker.begin_search(searched, criteria)
  marker
}

pub fn Marker.x(self) -> Hertz { @frequency else fail Problem.marker_off }

pub fn Marker.y(self, shown: Trace) -> Decibels { shown.levels[@point_in(shown)] }

fn Marker.point_in(self, shown: Trace) -> Int {
  shown.sweep.point_nearest(@x()) else fail Problem.marker_outside
}

pub fn Marker.is_searching(self) -> Bool { @search is not none }

pub fn Marker.begin_search(edit self, searched: Trace, criteria: Criteria) {
  @search = Search {
    sweep: searched.sweep,
    walk: Walk(searched.levels, criteria, @point_in(searched)),
  }
}

// With no peak left, the marker turns off. If it stayed, a script that doesn't look at the error
// queue would read the last peak again.
pub fn Marker.step(edit self, direction: Direction) {
  edit search = @search else panic("a search has begun")
  if not search.walk.step(direction) {
    @frequency = none
    fail Problem.no_peak
  }

  @frequency = search.sweep.frequency_of(search.walk.position)
}
