// The made-up signals at the instrument's input, as a scene file gives them.
import json { Json }
import time { Milliseconds }
import ./hardware { Decibels, Frequency }

// The mixer's work at each point grows with the square of this.
const max_signals = 32

// With this many, a hold takes seconds at most, and with many more it can take minutes.
const max_light_signals = 5

type SignalLevel = Decibels where -200 <= it <= 10
type Interval = Milliseconds where it > 0s, "must be above 0"
type Signals = List<Signal> where it.size <= max_signals

// A signal is steady unless it has a drift or a pulse.
pub data Signal { hertz: Frequency, dbm: SignalLevel, drift: Drift? = none, pulse: Pulse? = none }

// The signal glides to another frequency in `time`, comes back as fast, and does so again.
pub data Drift { to_hertz: Frequency, time: Interval }
Drift is Json { time as "ms" }

pub data Pulse { on: Interval, off: Interval }

Pulse is Json {
  on as "on_ms"
  off as "off_ms"
}

pub data Scene is Json { signals: Signals }

pub const built_in = Scene {
  signals: [
    Signal { hertz: 100_000_000, dbm: -10 },
    Signal { hertz: 101_000_000, dbm: -10 },
    Signal { hertz: 103_000_000, dbm: -55 },  // This one is easy to mistake for distortion.
    Signal { hertz: 433_000_000, dbm: -40, drift: Drift { to_hertz: 435_000_000, time: 30s } },
    Signal { hertz: 1_090_000_000, dbm: -30, pulse: Pulse { on: 1ms, off: 6ms } },
  ],
}

pub fn Scene.is_heavy(self) -> Bool { @signals.size > max_light_signals }
