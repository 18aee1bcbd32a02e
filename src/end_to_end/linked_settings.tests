// The linked settings, against a plain model of them.
import server/scenarios
import /src/hardware
import /src/setup
import ./client { ask, no_error, with_server }

with scenarios

// A plain model of the linked settings, from the README. Times are in microseconds.
type Panel {
  span: Int = 3_000_000_000,
  reference: Int = 0,
  fixed_width: Int? = none,
  fixed_time: Int? = none,
  fixed_attenuation: Int? = none,
}

fn width_at(position: Int) -> Int { (1 + 2 * (position % 2)) * Int(10).pow(position / 2) }

fn Panel.time_needed(self, width: Int) -> Int { (2_500_000 * @span).ceil_div(width * width) }

fn Panel.width(self) -> Int {
  @fixed_width
    else List.filled_by(14, width_at).first_where(
      width => 100 * width >= @span and @time_needed(width) <= (@fixed_time else 4_000_000_000)
    )
    else 3_000_000
}

fn Panel.time(self) -> Int {
  @fixed_time else @time_needed(@width()).clamp(1000, 4_000_000_000)
}

fn Panel.attenuation(self) -> Int {
  if @fixed_attenuation is some(fixed) { return fixed }
  noise = -150.0 + 10.0 * F64(@width()).log10() + 1e-9  // A tie mustn't be lost to rounding.
  var attenuation = 10
  loop {
    at_mixer = F64(@reference - attenuation)
    if max(2.0 * at_mixer - 55.0, 3.0 * at_mixer - 30.0) <= noise { return attenuation }
    attenuation += 5
  }
}

type WidthPosition = Int where 0 <= it <= 13
type Reference = Int where -130 <= it <= 20

type Knob =
  | span(hardware.Span)
  | reference(Reference)
  | width(WidthPosition)
  | time(hardware.SweepTime)
  | attenuation(hardware.Attenuation)
  | automatic(setup.Linked, Bool)
  | reset

type Knobs = List<Knob> where it.size <= 12

// Returns the command that does the same to the instrument.
fn Panel.turn(edit self, knob: Knob) -> Text {
  match knob {
    :span(span) => {
      @span = span
      "FREQ:SPAN {span}"
    }
    :reference(level) => {
      @reference = level
      "DISP:TRAC:Y:RLEV {level}"
    }
    :width(position) => {
      @fixed_width = width_at(position)
      "BAND {@width()}"
    }
    :time(time) => {
      @fixed_time = time.micros()
      "SWE:TIME {@time()} us"
    }
    :attenuation(amount) => {
      @fixed_attenuation = amount
      "POW:ATT {amount}"
    }
    :automatic(:filter, is_on) => {
      @fixed_width = if is_on { none } else { @width() }
      "BAND:AUTO {bit(is_on)}"
    }
    :automatic(:sweep_time, is_on) => {
      @fixed_time = if is_on { none } else { @time() }
      "SWE:TIME:AUTO {bit(is_on)}"
    }
    :automatic(:attenuation, is_on) => {
      @fixed_attenuation = if is_on { none } else { @attenuation() }
      "POW:ATT:AUTO {bit(is_on)}"
    }
    :reset => {
      self = Panel {}
      "*RST"
    }
  }
}

fn bit(is_on: Bool) -> Int {
  if is_on { 1 } else { 0 }
}

test "the commands agree with a plain model of the linked settings" (knobs: Knobs) {
  with_server(() => {
    var panel = Panel {}
    for knob in knobs {
      expect ask("a", "{panel.turn(knob)};:SYST:ERR?") == no_error
      for (query, expected) in [
        ("FREQ:CENT?", 1_500_000_000),
        ("FREQ:SPAN?", panel.span),
        ("DISP:TRAC:Y:RLEV?", panel.reference),
        ("BAND?", panel.width()),
        ("POW:ATT?", panel.attenuation()),
        ("BAND:AUTO?", bit(panel.fixed_width is none)),
        ("SWE:TIME:AUTO?", bit(panel.fixed_time is none)),
        ("POW:ATT:AUTO?", bit(panel.fixed_attenuation is none)),
        ("SWE:UNC?", bit(panel.time() < panel.time_needed(panel.width()))),
      ] {
        expect ask("b", query) == "{expected}"
      }

      expect ask("b", "SWE:TIME?").to_float() == F64(panel.time()) / 1e6
    }
  })
}
