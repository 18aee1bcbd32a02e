// The instrument's settings, and how they're linked.
//
// Only what a user chose is stored. An automatic value is worked out whenever it's read, so it
// can't be stale, and no code has to write one setting because another has changed.
import ./errors { Problem }
import ./hardware {
  Attenuation, Decibels, Filter, Frequency, PointCount, ReferenceLevel, Span, SweepCount, SweepTime,
}

const min_automatic_attenuation = 10

pub type Setup {
  pub readonly center: Frequency = 1_500_000_000,
  pub readonly span: Span = hardware.max_frequency,
  pub readonly points: PointCount = 1001,
  pub readonly count: SweepCount = 1,  // the sweeps in a single run, and in a hold
  pub readonly reference_level: ReferenceLevel = 0,

  // Each of these is none while it's on automatic.
  fixed_filter: Filter? = none,
  fixed_sweep_time: SweepTime? = none,
  fixed_attenuation: Attenuation? = none,
}

// The settings that can be left on automatic.
pub type Linked = filter | sweep_time | attenuation

// A start and a stop that make a valid sweep, whatever the sweep was before.
pub data Edges { start: Frequency, stop: Frequency } where stop - start >= hardware.min_span

pub type Change =
  | center(Frequency)
  | span(Span)
  | start(Frequency)
  | stop(Frequency)
  | edges(Edges)
  | points(PointCount)
  | count(SweepCount)
  | reference_level(ReferenceLevel)
  | filter(Filter)
  | sweep_time(SweepTime)
  | attenuation(Attenuation)
  | automatic(Linked)
  | fix_as_it_is(Linked)  // Takes a setting off automatic, at the value that it has now.

pub fn Setup.new() -> Setup { Setup {} }

pub fn Setup.start(self) -> Int { @center - @span / 2 }
pub fn Setup.stop(self) -> Int { @start() + @span }

pub fn Setup.is_automatic(self, setting: Linked) -> Bool {
  match setting {
    :filter => @fixed_filter is none
    :sweep_time => @fixed_sweep_time is none
    :attenuation => @fixed_attenuation is none
  }
}

// On automatic, this is the narrowest filter that's at least a hundredth of the span, or else the
// widest, and that settles in the time that there is.
pub fn Setup.filter(self) -> Filter {
  claim if @is_automatic(:filter) {
    will_do(result, self)
      and every other: Filter { other.width >= result.width or not will_do(other, self) }
  }

  if @fixed_filter is some(fixed) { return fixed }
  time = @fixed_sweep_time else hardware.max_sweep_time
  Filter.all.first_where(
    filter => (filter.width * 100 >= @span or filter is :mhz_3)
      and filter.settling_time(@span) <= time
  ) else panic("the widest filter settles in the shortest sweep")
}

spec fn will_do(filter: Filter, setup: Setup) -> Bool {
  (100 * filter.width >= setup.span or filter.width == 3_000_000)
    and not is_too_fast(setup.span, filter, setup.fixed_sweep_time else 4000s)
}

// On automatic, this is as fast as the filter allows, within what the instrument can do.
pub fn Setup.sweep_time(self) -> SweepTime {
  claim if @is_automatic(:sweep_time) {
    (result == 4000s or not is_too_fast(@span, @filter(), result)) and every shorter: Duration {
      if 1ms <= shorter < result { is_too_fast(@span, @filter(), shorter) }
    }
  }

  @fixed_sweep_time
    else @filter().settling_time(@span).clamp(hardware.min_sweep_time, hardware.max_sweep_time)
}

// On automatic, this is the least of 10, 15, 20 dB and so on that hides the distortion of signals
// at the reference level. A narrower filter lets less noise through, and so needs more.
pub fn Setup.attenuation(self) -> Attenuation {
  claim if @is_automatic(:attenuation) {
    result >= 10
      and result % 5 == 0
      and hides_distortion(result, self)
      and every less in 10..result { less % 5 != 0 or not hides_distortion(less, self) }
  }

  if @fixed_attenuation is some(fixed) { return fixed }
  needed = (@reference_level - clean_mixer_level(@filter())).to_int(:ceiling)
  max(needed, min_automatic_attenuation).round_up(5)
}

// Products of the second and third order, with intercepts of 55 and 15 dBm, are down in the noise.
spec fn hides_distortion(attenuation: Int, setup: Setup) -> Bool {
  at_mixer = setup.reference_level.units - 1000 * attenuation
  noise = setup.filter().noise.units
  2 * at_mixer - 55_000 <= noise and 3 * at_mixer - 2 * 15_000 <= noise
}

// The highest level at the mixer whose products are no stronger than the filter's noise.
fn clean_mixer_level(filter: Filter) -> Decibels {
  min(
    (filter.noise + hardware.second_order_intercept).div(2, :floor),
    (filter.noise + hardware.third_order_intercept * 2).div(3, :floor),
  )
}

pub fn Setup.is_uncalibrated(self) -> Bool {
  claim result == is_too_fast(@span, @filter(), @sweep_time())

  @sweep_time() < @filter().settling_time(@span)
}

// A filter keeps up with a sweep of at most 0.4 × width² hertz a second.
spec fn is_too_fast(span: Int, filter: Filter, time: Duration) -> Bool {
  10 * span * 1_000_000 > 4 * filter.width * filter.width * time.micros()
}

// An automatic setting is never to blame for an uncalibrated sweep.
pub proof fn automatic_settings_keep_calibration(setup: Setup) {
  require setup.is_uncalibrated()

  claim not setup.is_automatic(:filter)
  claim if setup.is_automatic(:sweep_time) { is_too_fast(setup.span, setup.filter(), 4000s) }
}

// The reference level only reaches a sweep by way of an automatic attenuation. So a sweep keeps the
// attenuation and not the level, and is still the same sweep, to every script, once that has moved.
pub fn Setup.for_sweep(self) -> Setup {
  claim reads_alike(result, self)

  Setup { ..self, reference_level: 0, fixed_attenuation: @attenuation() }
}

// Whether a run that's under way with the earlier settings can go on with these. At most the
// reference level may differ, and the attenuation mustn't have followed it.
pub fn Setup.can_continue_run_under_way(self, earlier: Setup) -> Bool {
  claim result
    == (reads_alike(self, earlier)
      and every setting: Linked { @is_automatic(setting) == earlier.is_automatic(setting) })

  @differs_only_in_level_from(earlier) and @attenuation() == earlier.attenuation()
}

// Whether every choice is the same, apart from the reference level. The attenuation may have
// followed it, so this is enough to keep a finished run, but not one that's under way.
pub fn Setup.differs_only_in_level_from(self, earlier: Setup) -> Bool {
  claim if result {
    @count == earlier.count and @sweep_time() == earlier.sweep_time()
  }

  self == Setup { ..earlier, reference_level: @reference_level }
}

// Every value in a preamble is the same.
spec fn reads_alike(one: Setup, other: Setup) -> Bool {
  one.center == other.center
    and one.span == other.span
    and one.points == other.points
    and one.count == other.count
    and one.filter() == other.filter()
    and one.sweep_time() == other.sweep_time()
    and one.attenuation() == other.attenuation()
}

pub fn Setup.apply(edit self, change: Change) fails Problem {
  claim if succeeds { has_taken_effect(change, old self, self) }
  claim keeps_what_was_fixed(change, old self, self)
  claim keeps_what_was_automatic(change, old self, self)
  claim fails == is_refused(change, old self)
  claim if fails { self == old self }

  match change {
    :center(center) => @center = center
    :span(span) => @span = span
    :start(start) => @set_edges(start, @stop())
    :stop(stop) => @set_edges(@start(), stop)
    :edges(edges) => @set_edges(edges.start, edges.stop)
    :points(points) => @points = points
    :count(count) => @count = count
    :reference_level(level) => @reference_level = level
    :filter(filter) => @fixed_filter = filter
    :sweep_time(time) => @fixed_sweep_time = time
    :attenuation(attenuation) => @fixed_attenuation = attenuation
    :automatic(:filter) => @fixed_filter = none
    :automatic(:sweep_time) => @fixed_sweep_time = none
    :automatic(:attenuation) => @fixed_attenuation = none
    :fix_as_it_is(:filter) => @fixed_filter = @filter()
    :fix_as_it_is(:sweep_time) => @fixed_sweep_time = @sweep_time()
    :fix_as_it_is(:attenuation) => @fixed_attenuation = @attenuation()
  }
}

// A bench instrument would push the other edge out of the way, but a user may have fixed that one.
fn Setup.set_edges(edit self, start: Int, stop: Int) {
  span = Span.of(stop - start) else fail Problem.settings_conflict
  @center = Frequency.of(start + span / 2) else fail Problem.settings_conflict
  @span = span
}

// The setting reads back as it was set.
pub spec fn has_taken_effect(change: Change, was: Setup, now: Setup) -> Bool {
  match change {
    :center(center) => now.center == center
    :span(span) => now.span == span
    :start(start) => now.start() == start
    :stop(stop) => now.stop() == stop
    :edges(edges) => now.start() == edges.start and now.stop() == edges.stop
    :points(points) => now.points == points
    :count(count) => now.count == count
    :reference_level(level) => now.reference_level == level
    :filter(filter) => not now.is_automatic(:filter) and now.filter() == filter
    :sweep_time(time) => not now.is_automatic(:sweep_time) and now.sweep_time() == time
    :attenuation(amount) => not now.is_automatic(:attenuation) and now.attenuation() == amount
    :automatic(setting) => now.is_automatic(setting)
    :fix_as_it_is(setting) => is_fixed_as_it_was(setting, was, now)
  }
}

// Every setting that isn't on automatic, and that the change doesn't name, reads as it did.
pub spec fn keeps_what_was_fixed(change: Change, was: Setup, now: Setup) -> Bool {
  keeps_frequencies = match change {
    :center(_) => now.span == was.span
    :span(_) => now.center == was.center
    :start(_) => now.stop() == was.stop()
    :stop(_) => now.start() == was.start()
    :edges(_) => true
    else => now.center == was.center and now.span == was.span
  }

  keeps_frequencies
    and (change is :points(_) or now.points == was.points)
    and (change is :count(_) or now.count == was.count)
    and (change is :reference_level(_) or now.reference_level == was.reference_level)
    and every setting: Linked {
      was.is_automatic(setting) or names(change, setting) or is_fixed_as_it_was(setting, was, now)
    }
}

// A setting only comes off automatic when it's set, or fixed as it is.
pub spec fn keeps_what_was_automatic(change: Change, was: Setup, now: Setup) -> Bool {
  every setting: Linked {
    if was.is_automatic(setting)
        and not names(change, setting)
        and change != :fix_as_it_is(setting) {
      now.is_automatic(setting)
    }
  }
}

// Only a lone edge can be refused, and only if it would put the span or the center out of range.
pub spec fn is_refused(change: Change, was: Setup) -> Bool {
  match change {
    :start(start) => not is_in_range(start, was.stop())
    :stop(stop) => not is_in_range(was.start(), stop)
    else => false
  }
}

spec fn is_in_range(start: Int, stop: Int) -> Bool {
  100 <= stop - start <= 3_000_000_000 and 0 <= (start + stop).floor_div(2) <= 3_000_000_000
}

spec fn is_fixed_as_it_was(setting: Linked, was: Setup, now: Setup) -> Bool {
  not now.is_automatic(setting) and match setting {
    :filter => now.filter() == was.filter()
    :sweep_time => now.sweep_time() == was.sweep_time()
    :attenuation => now.attenuation() == was.attenuation()
  }
}

spec fn names(change: Change, setting: Linked) -> Bool {
  match change {
    :filter(_) => setting is :filter
    :sweep_time(_) => setting is :sweep_time
    :attenuation(_) => setting is :attenuation
    :automatic(named) => setting == named
    else => false
  }
}
