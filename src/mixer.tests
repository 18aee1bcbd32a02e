// Each tone's frequency, and its level to the nearest dB.
fn distort_pair(attenuation: Attenuation) -> List<(Int, F64)> {
  pair = [
    Tone { low: 100, high: 100, milliwatts: milliwatts(-10) },
    Tone { low: 107, high: 107, milliwatts: milliwatts(-20) },
  ]
  distort(pair, attenuation)
    .map(tone => (tone.low, (10.0 * tone.milliwatts.log10()).round()))
    .sorted_by(line => line.0)
}

test "two tones make the textbook products" {
  expect distort_pair(0) == [
    (7, -85.0),
    (93, -70.0),
    (100, -10.0),
    (107, -20.0),
    (114, -80.0),
    (200, -81.0),
    (207, -85.0),
    (214, -101.0),
    (300, -70.0),
    (307, -70.0),
    (314, -80.0),
    (321, -100.0),
  ]
}

test "10 dB of attenuation lowers each product by its order, and no real tone" {
  (before, after) = (distort_pair(0), distort_pair(10))
  expect List.filled_by(before.size, i => before[i].1 - after[i].1)
    == [10.0, 20.0, 0.0, 0.0, 20.0, 10.0, 10.0, 10.0, 20.0, 20.0, 20.0, 20.0]
}

test "the difference of tones that drift past each other reaches down to zero" {
  wide = Tone { low: 90, high: 120, milliwatts: 1.0 }
  narrow = Tone { low: 100, high: 101, milliwatts: 1.0 }
  expect sum_and_difference(wide, narrow, 1.0).map(tone => (tone.low, tone.high))
    == [(190, 221), (0, 20)]
}
