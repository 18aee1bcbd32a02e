// Scenes for generated tests, in which several signals share a point.
import ./hardware { Decibels }
import ./helpers { setup_with, steady }
import ./scene { Drift, Pulse, Signal }
import ./slow_model { swept_filter }
import ./trace { Sweep }

// A crowd's signals are within a few filter widths of each other, and of similar strength.
pub type Tenths = Int where -30 <= it <= 30  // of the filter's width
type Weaker = Int where 0 <= it <= 12        // dB
pub type Behavior = steady | pulsed | drifting(Tenths) | both(Tenths)
pub data Member { offset: Tenths, weaker: Weaker, behavior: Behavior }
pub type Members = List<Member> where it.size <= 6

// A point's slice is from a hundredth of the filter's width to 3000 times it.
pub table View | filter: hardware.Filter | spacing: Int | time: Duration {
  zoomed_in    | :khz_100                | 1000         | 10ms
  narrow       | :khz_100                | 30_000       | 10ms
  matched      | :khz_100                | 100_000      | 10ms
  wide         | :khz_100                | 700_000      | 100ms
  widest       | :khz_10                 | 30_000_000   | 100s
  uncalibrated | :khz_10                 | 100_000      | 10ms
}

pub fn View.sweep(self) -> Sweep {
  setup = setup_with([
    :span(@spacing * 100),
    :points(101),
    :filter(@filter),
    :sweep_time(@time),
    :attenuation(0),
  ])
  Sweep { setup, started: 0s }
}

pub fn Member.signal(self, view: View, middle: Int, strongest: Decibels) -> Signal {
  width = swept_filter(view.sweep().setup).0
  tenth = (width / 10.0).to_int() else panic("a width is finite")
  signal = steady(middle + @offset * tenth, strongest - hardware.decibels(@weaker))
  match @behavior {
    :steady => signal
    :pulsed => Signal { ..signal, pulse: Pulse { on: view.time / 500, off: view.time / 60 } }
    :drifting(to) => Signal {
      ..signal,
      drift: Drift { to_hertz: middle + to * tenth, time: view.time / 30 },
    }
    :both(to) => Signal {
      ..signal,
      drift: Drift { to_hertz: middle + to * tenth, time: view.time / 400 },
      pulse: Pulse { on: view.time / 5000, off: view.time / 220 },
    }
  }
}

pub data Crowd { members: Members, view: View, is_overdriven: Bool, is_between_points: Bool }

pub fn Crowd.signals(self) -> List<Signal> {
  middle = @view.sweep().setup.center + if @is_between_points { @view.spacing / 2 } else { 0 }
  @members.map(member => member.signal(@view, middle, if @is_overdriven { 10 } else { -30 }))
}
