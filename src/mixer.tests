// Each tone's frequency, and its level to the nearest dB.
fn distort_pair(attenuation: Attenuation) -> List<(F64, F64)> {
  pair = [
    Tone { low: 100.0, high: 100.0, milliwatts: milliwatts(-10) },
    Tone { low: 107.0, high: 107.0, milliwatts: milliwatts(-20) },
  ]
  distort(pair, attenuation)
    .map(tone => (tone.low, (10.0 * tone.milliwatts.log10()).round()))
    .sorted_by(line => line.0)
}

test "two tones make the textbook products" {
  expect distort_pair(0) == [
    (7.0, -85.0),
    (93.0, -70.0),
    (100.0, -10.0),
    (107.0, -20.0),
    (114.0, -80.0),
    (200.0, -81.0),
    (207.0, -85.0),
    (214.0, -101.0),
    (300.0, -70.0),
    (307.0, -70.0),
    (314.0, -80.0),
    (321.0, -100.0),
  ]
}

test "10 dB of attenuation lowers each product by its order, and no real tone" {
  (before, after) = (distort_pair(0), distort_pair(10))
  expect List.filled_by(before.size, i => before[i].1 - after[i].1)
    == [10.0, 20.0, 0.0, 0.0, 20.0, 10.0, 10.0, 10.0, 20.0, 20.0, 20.0, 20.0]
}

test "the difference of tones that drift past each other reaches down to zero" {
  wide = tone_between(90, 120)
  narrow = tone_between(100, 101)
  expect sum_and_difference(wide, narrow, 1.0).map(tone => (tone.low, tone.high))
    == [(190.0, 221.0), (0.0, 20.0)]
}

type Hertz = Int where 0 <= it <= 12

fn tone_between(one: Int, other: Int) -> Tone {
  Tone { low: F64(min(one, other)), high: F64(max(one, other)), milliwatts: 1.0 }
}

test "the products of drifting tones cover just what steady ones make on the way" (
  a_ends: (Hertz, Hertz),
  b_ends: (Hertz, Hertz),
) {
  (a, b) = (tone_between(a_ends.0, a_ends.1), tone_between(b_ends.0, b_ends.1))
  var on_the_way = List<List<Tone>>()
  for x in min(a_ends.0, a_ends.1)..=max(a_ends.0, a_ends.1) {
    for y in min(b_ends.0, b_ends.1)..=max(b_ends.0, b_ends.1) {
      on_the_way.push(distort([tone_between(x, x), tone_between(y, y)], 0))
    }
  }

  for i, product in distort([a, b], 0) {
    frequencies = on_the_way.map(products => products[i].low)
    expect frequencies.max() == product.high

    // In whole hertz, 2x - y can step over 0.
    expect frequencies.min() == product.low or (product.low == 0.0 and frequencies.min() == 1.0)
  }
}
