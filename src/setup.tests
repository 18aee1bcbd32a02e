import ./helpers { setup_with }

// The filter's width, the sweep time and the attenuation.
fn linked(changes: [Change]) -> (Int, Duration, Int) {
  setup = setup_with(changes)
  (setup.filter().width, setup.sweep_time(), setup.attenuation())
}

test "a narrower span brings a narrower filter, a slower sweep and more attenuation" {
  expect linked([]) == (3_000_000, 1ms, 20)
  expect linked([:span(10_000_000)]) == (100_000, 2500us, 25)
  expect linked([:span(100_001)]) == (3000, 27_779us, 35)
  expect linked([:span(100_000)]) == (1000, 250ms, 35)
  expect linked([:span(100)]) == (1, 250s, 50)
}

test "a fixed filter leaves the sweep time to follow the span" {
  expect linked([:filter(:khz_1), :span(10_000_000)]) == (1000, 25s, 35)
}

test "a short fixed sweep time widens an automatic filter" {
  expect linked([:span(100_000), :sweep_time(250ms)]) == (1000, 250ms, 35)
  expect linked([:span(100_000), :sweep_time(10ms)]) == (10_000, 10ms, 30)
}

test "the attenuation follows the reference level, unless it's fixed" {
  expect linked([:span(100), :reference_level(20)]).2 == 70
  expect linked([:reference_level(-130)]).2 == 10
  expect linked([:attenuation(3), :span(100), :reference_level(20)]).2 == 3
}

test "a setting can be fixed where it is, and handed back" {
  expect linked([:fix_as_it_is(:filter), :span(100)]).0 == 3_000_000
  expect linked([:fix_as_it_is(:filter), :span(100), :automatic(:filter)]).0 == 1
}

test "a sweep that's a microsecond too fast is uncalibrated" {
  expect not setup_with([:span(100_000), :filter(:khz_1), :sweep_time(250ms)]).is_uncalibrated()
  expect setup_with([:span(100_000), :filter(:khz_1), :sweep_time(249_999us)]).is_uncalibrated()
}

test "even the slowest sweep can be too fast" {
  setup = setup_with([:filter(:hz_1)])
  expect setup.sweep_time() == 4000s and setup.is_uncalibrated()
}

test "one edge never pushes the other" {
  var setup = setup_with([:start(1000), :stop(2001)])
  expect (setup.center, setup.span) == (1500, 1001)
  expect setup.apply(each(:start(1902), :start(5000), :stop(0))) fails :settings_conflict
  setup.apply(:start(1901))
  expect (setup.start(), setup.stop()) == (1901, 2001)
}

test "an edge can't take the center out of the band" {
  var setup = setup_with([:center(0), :span(1000)])
  expect setup.apply(:stop(499)) fails :settings_conflict
  setup.apply(:stop(500))
}

test "each filter's noise matches its width" {
  filter = each(Filter.all)
  expect Decibels.from_float(-150.0 + 10.0 * F64(filter.width).log10(), :half_even) == filter.noise
}
