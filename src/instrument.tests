import ./hardware { Decibels }

type Ticks = Int where 1 <= it <= 5

type Step =
  | wait(Ticks)
  | sweep_time(Ticks)
  | attenuation(Ticks)
  | automatic_attenuation
  | reference_level(Ticks)
  | count(Ticks)
  | continuous(Bool)
  | initiate
  | abort
  | reset

// A sweep as hardware makes it: for each millisecond, its time and the settings then in force.
type Samples = List<(Int, InForce)>

// Every setting that the hardware goes by.
data InForce {
  edges: (Int, Int),
  points: Int,
  count: Int,
  width: Int,
  sweep_time: Duration,
  attenuation: Int,
}

fn in_force(setup: Setup) -> InForce {
  InForce {
    edges: (setup.start(), setup.stop()),
    points: setup.points,
    count: setup.count,
    width: setup.filter().width,
    sweep_time: setup.sweep_time(),
    attenuation: setup.attenuation(),
  }
}

type Model {
  setup: Setup = Setup(),
  is_continuous: Bool = true,
  now: Int = 0,
  under_way: Samples? = [],
  finished: List<Samples> = [],  // all the sweeps of this run
}

fn Model.tick(edit self) {
  if edit @under_way is some(samples) { samples.push((@now, in_force(@setup))) }
  @now += 1
  if @under_way is some(samples) and samples.size == @setup.sweep_time().ms() {
    @finished.push(samples)
    @under_way = if @is_continuous or @finished.size < @setup.count { [] } else { none }
  }
}

fn Model.restart(edit self) {
  @under_way = []
  @finished = []
}

fn Model.change(edit self, change: Change) {
  before = @setup
  @setup.apply(change)
  if @setup == before { return }
  if change is :reference_level(_)
      and (@under_way is none or in_force(@setup) == in_force(before)) {
    return
  }

  @finished = []
  if @under_way is not none { @restart() }
}

fn take_step(edit instrument: Instrument, edit model: Model, step: Step) {
  match step {
    :wait(ticks) => {
      instrument.advance_to(instrument.now + ticks * 1ms)
      for _ in 0..ticks { model.tick() }
    }
    :sweep_time(ticks) => {
      instrument.apply(:sweep_time(ticks * 1ms))
      model.change(:sweep_time(ticks * 1ms))
    }
    :attenuation(amount) => {
      instrument.apply(:attenuation(amount))
      model.change(:attenuation(amount))
    }
    :automatic_attenuation => {
      instrument.apply(:automatic(:attenuation))
      model.change(:automatic(:attenuation))
    }
    :reference_level(ticks) => {
      // On automatic, these levels get 20, 15, 15, 10 and 10 dB.
      level = Decibels.units(-2000 * ticks)
      instrument.apply(:reference_level(level))
      model.change(:reference_level(level))
    }
    :count(count) => {
      instrument.apply(:count(count))
      model.change(:count(count))
    }
    :continuous(is_on) => {
      instrument.set_continuous(is_on)
      if is_on != model.is_continuous { model.restart() }
      model.is_continuous = is_on
    }
    :initiate => {
      instrument.initiate()
      model.restart()
    }
    :abort => {
      instrument.abort()
      if model.under_way is not none { model.restart() }
      if not model.is_continuous { model.under_way = none }
    }
    :reset => {
      instrument.reset()
      model = Model { now: model.now }
    }
  }
}

fn expect_progress(progress: Progress, model: Model, needed: Int) {
  length = model.setup.sweep_time().ms()
  match progress {
    :complete(first) => {
      expect model.finished.last_items(needed).flatten()
        == List.filled_by(needed * length, i => (first.started.ms() + i, in_force(first.setup)))
    }
    :sweeping(until) => {
      expect model.finished.size < needed
      expect model.under_way?.size
        == (needed - model.finished.size) * length - (until.ms() - model.now)
    }
    :idle => expect model.finished.is_empty() and model.under_way is none
  }
}

test "the instrument agrees with one that sweeps a millisecond at a time" (steps: List<Step>) {
  var instrument = Instrument(), model = Model {}
  for step in steps {
    (was, had_finished) = (instrument.progress(:full_count), model.finished.size)
    take_step(edit instrument, edit model, step)
    if was is :complete(first) {
      expect instrument.has_discarded(first) == (model.finished.size < had_finished)
    }

    expect_progress(instrument.progress(:sweep), model, 1)
    expect_progress(instrument.progress(:full_count), model, model.setup.count)
    expect instrument.current_count() == min(model.finished.size, model.setup.count)
  }
}
