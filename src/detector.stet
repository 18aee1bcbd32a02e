// A peak detector behind a Gaussian filter. It finds the most power that gets through at any one
// tuning in a slice of frequencies, so a narrow filter can't lose a signal between two points.
import ./motion { Tone }

// Distances from a tone are in half widths of the filter. At this one it's 300 dB down.
const reach = 10.0

// In dB, no sum of tones has a sharper peak than a lone tone, which is 0.008 dB down half a step
// away. So steps of this size miss no more than that.
const max_step = 0.1

// A longer slice is scanned in parts, which bounds the memory and skips the empty stretches.
const max_scan = 200.0

// A skirt is followed until it has fallen by this much within the slice. All the tones of the
// largest scene together then lose under 0.002 dB.
const negligible = 1e-7

// The shape of the filter as it's swept. `width` is in hertz, between the points that are 3 dB
// down.
pub data Response { width: F64, gain: F64 }

// Returns the greatest total power, to within 0.01 dB, as the filter passes from `low` to `high`.
pub fn Response.detect(self, tones: [Tone], low: F64, high: F64) -> F64 {
  nearby = tones.filter(tone => @distance(tone, low, high) <= reach)
  if nearby.is_empty() { return 0.0 }
  if @half_widths(high - low) > max_scan {
    middle = (low + high) / 2.0

    // allow(may-not-terminate): Each call halves the slice, and none is split below `max_scan`.
    return max(@detect(nearby, low, middle), @detect(nearby, middle, high))
  }

  var scan = Scan(self, low, high)
  for tone in nearby { scan.add(tone) }

  // The steps may straddle a lone signal, which has to read exactly. So the filter is also tuned
  // right onto the strongest tone that begins in the slice.
  inside = nearby.filter(tone => low < tone.low < high)
  strongest = inside.max_by(tone => tone.milliwatts) else return scan.highest()
  tuning = strongest.low
  max(scan.highest(), nearby.sum(tone => @power(tone, @distance(tone, tuning, tuning))))
}

fn Response.half_widths(self, hertz: F64) -> F64 { 2.0 * hertz / @width }

fn Response.distance(self, tone: Tone, low: F64, high: F64) -> F64 {
  @half_widths(max(max(tone.low - high, low - tone.high), 0.0))
}

fn Response.power(self, tone: Tone, distance: F64) -> F64 {
  tone.milliwatts * @gain * (-distance * distance).exp2()
}

// The power that gets through at evenly spaced tunings, the first at `low` and the last at `high`.
// A tone passes in full at the tunings that it covers, and has a skirt on either side of them.
// Adding one takes a bounded time however many it covers, which keeps the largest scene fast.
type Scan {
  response: Response,
  low: F64,
  high: F64,
  step: F64,
  curvature: F64,      // how a skirt's fall in one step compares with that in the step before
  skirts: List<F64>,   // the skirts' total at each tuning
  changes: List<F64>,  // how the covering tones' total differs from that at the tuning before
}

fn Scan.new(response: Response, low: F64, high: F64) -> Scan {
  length = response.half_widths(high - low)
  steps = (length / max_step).ceil().to_int(1) else panic("a slice has some width")
  step = length / F64(steps)
  Scan {
    response,
    low,
    high,
    step,
    curvature: (-2.0 * step * step).exp2(),
    skirts: List.filled(steps + 1, 0.0),
    changes: List.filled(steps + 1, 0.0),
  }
}

fn Scan.add(edit self, tone: Tone) {
  count = @skirts.size
  start = @response.half_widths(tone.low - @low) / @step
  end = @response.half_widths(tone.high - @low) / @step

  // The tone covers the tunings in first..after, which may be none.
  first = start.ceil().to_int_clamped(0, count)
  after = (end.floor() + 1.0).to_int_clamped(0, count)
  if first < after {
    power = tone.milliwatts * @response.gain
    @changes[first] += power
    if after < count { @changes[after] -= power }
  }

  if first > 0 {
    from_high = @response.half_widths(tone.low - @high)
    @add_skirt(tone, first - 1, -1, from_high + F64(count - first) * @step)
  }

  if after < count {
    from_low = @response.half_widths(@low - tone.high)
    @add_skirt(tone, after, 1, from_low + F64(after) * @step)
  }
}

// Goes away from the tone, from the tuning `nearest`, which is at `distance` from it. Each power is
// worked out from the one before, which is much faster than an exponential at each step.
fn Scan.add_skirt(edit self, tone: Tone, nearest: Int, direction: Int, distance: F64) {
  var at = nearest, power = @response.power(tone, distance)
  var fall = (-(2.0 * distance + @step) * @step).exp2()
  least = power * negligible
  while 0 <= at < @skirts.size and power > least {
    @skirts[at] += power
    power *= fall
    fall *= @curvature
    at += direction
  }
}

fn Scan.highest(self) -> F64 {
  var covering = 0.0, highest = 0.0
  for at, skirts in @skirts {
    covering += @changes[at]
    highest = max(highest, covering + skirts)
  }

  highest
}
