// The data sheet of the simulated instrument: its ranges, its filters and its mixer.

pub const max_frequency = 3_000_000_000
pub const min_span = 100
pub const min_sweep_time = 1ms
pub const max_sweep_time = 4000s
pub const max_attenuation = 70

// Frequencies are in hertz.
pub type Frequency = Int where 0 <= it <= max_frequency
pub type Span = Int where min_span <= it <= max_frequency

pub type SweepTime = Duration where min_sweep_time <= it <= max_sweep_time
pub type PointCount = Int where 101 <= it <= 10_001
pub type SweepCount = Int where 1 <= it <= 1000

// A level in dBm, or the difference between two levels in dB.
pub type Decibels = Decimal(3)
pub type ReferenceLevel = Decibels where -130 <= it <= 20

// The attenuator in front of the mixer moves in whole decibels.
pub type Attenuation = Int where 0 <= it <= max_attenuation

pub fn decibels(attenuation: Attenuation) -> Decibels { Decibels.units(attenuation * 1000) }

pub fn milliwatts(level: Decibels) -> F64 { F64(10).pow(F64(level.units) / 10_000.0) }

// The levels at the mixer at which its products would be as strong as the signals that make them.
pub const second_order_intercept: Decibels = 55
pub const third_order_intercept: Decibels = 15

// The resolution filters, narrowest first. `width` is in hertz, between the points that are 3 dB
// down. `noise` is what the filter lets through of the mixer's -150 dBm in each hertz.
pub table Filter | width: Int | noise: Decibels {
  hz_1           | 1          | -150
  hz_3           | 3          | -145.229
  hz_10          | 10         | -140
  hz_30          | 30         | -135.229
  hz_100         | 100        | -130
  hz_300         | 300        | -125.229
  khz_1          | 1000       | -120
  khz_3          | 3000       | -115.229
  khz_10         | 10_000     | -110
  khz_30         | 30_000     | -105.229
  khz_100        | 100_000    | -100
  khz_300        | 300_000    | -95.229
  mhz_1          | 1_000_000  | -90
  mhz_3          | 3_000_000  | -85.229
}

pub fn Filter.of_width(width: Int) -> Filter? {
  Filter.all.first_where(filter => filter.width == width)
}

// The shortest sweep in which the filter reaches each signal's full height: 2.5 × span / width².
pub fn Filter.settling_time(self, span: Span) -> Duration {
  (2_500_000 * span).ceil_div(@width * @width) * 1us
}
