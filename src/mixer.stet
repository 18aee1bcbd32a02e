// The false signals that the instrument's mixer makes out of strong real ones.
import ./hardware { Attenuation, milliwatts }
import ./motion { Tone }

// Returns the tones with their second and third harmonics, and the second- and third-order products
// of each pair. The powers are as displayed, with the attenuation made up for. So 10 dB more of it
// leaves a real tone where it was, and lowers a product by 10 or 20 dB.
pub fn distort(tones: [Tone], attenuation: Attenuation) -> List<Tone> {
  loss = hardware.decibels(attenuation)
  second = 1.0 / milliwatts(hardware.second_order_intercept + loss)
  third = 1.0 / milliwatts(hardware.third_order_intercept + loss).powi(2)

  var output = copy tones
  for i, a in tones {
    output.push(multiple(a, 2.0, second * a.milliwatts.powi(2) / 4.0))
    output.push(multiple(a, 3.0, third * a.milliwatts.powi(3) / 9.0))

    squared = multiple(a, 2.0, a.milliwatts.powi(2))
    for j, b in tones {
      if i < j { output.extend(sum_and_difference(a, b, second)) }
      if i != j { output.extend(sum_and_difference(squared, b, third)) }
    }
  }

  output
}

fn multiple(tone: Tone, factor: F64, power: F64) -> Tone {
  Tone { low: tone.low * factor, high: tone.high * factor, milliwatts: power }
}

fn sum_and_difference(a: Tone, b: Tone, strength: F64) -> [Tone; 2] {
  power = strength * a.milliwatts * b.milliwatts
  nearest = max(max(a.low - b.high, b.low - a.high), 0.0)
  furthest = max(a.high - b.low, b.high - a.low)
  [
    Tone { low: a.low + b.low, high: a.high + b.high, milliwatts: power },
    Tone { low: nearest, high: furthest, milliwatts: power },
  ]
}
