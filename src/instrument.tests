type Ticks = Int where 1 <= it <= 5

type Step =
  | wait(Ticks)
  | sweep_time(Ticks)
  | attenuation(Ticks)
  | continuous(Bool)
  | initiate
  | abort
  | reset

// A sweep as hardware makes it: for each millisecond, its time and the settings then in force.
type Samples = List<(Int, Setup)>

type Model {
  setup: Setup = Setup(),
  is_continuous: Bool = true,
  now: Int = 0,
  under_way: Samples? = [],
  finished: Samples? = none,
}

fn Model.tick(edit self) {
  if edit @under_way is some(samples) { samples.push((@now, @setup)) }
  @now += 1
  if @under_way?.size == @setup.sweep_time().ms() {
    @finished = @under_way
    @under_way = if @is_continuous { [] } else { none }
  }
}

fn Model.restart(edit self) {
  @under_way = []
  @finished = none
}

fn Model.change(edit self, change: Change) {
  before = @setup
  @setup.apply(change)
  if @setup == before { return }
  @finished = none
  if @under_way is not none { @restart() }
}

fn take_step(edit instrument: Instrument, edit model: Model, step: Step) {
  match step {
    :wait(ticks) => {
      instrument.advance_to(instrument.now + ticks * 1ms)
      for _ in 0..ticks { model.tick() }
    }
    :sweep_time(ticks) => {
      instrument.apply(:sweep_time(ticks * 1ms))
      model.change(:sweep_time(ticks * 1ms))
    }
    :attenuation(amount) => {
      instrument.apply(:attenuation(amount))
      model.change(:attenuation(amount))
    }
    :continuous(is_on) => {
      instrument.set_continuous(is_on)
      if is_on != model.is_continuous { model.restart() }
      model.is_continuous = is_on
    }
    :initiate => {
      instrument.initiate()
      model.restart()
    }
    :abort => {
      instrument.abort()
      if model.is_continuous { model.restart() } else { model.under_way = none }
    }
    :reset => {
      instrument.reset()
      model = Model { now: model.now }
    }
  }
}

test "the instrument agrees with one that sweeps a millisecond at a time" (steps: List<Step>) {
  var instrument = Instrument(), model = Model {}
  for step in steps {
    take_step(edit instrument, edit model, step)
    match instrument.progress() {
      :complete(sweep) => {
        length = sweep.setup.sweep_time().ms()
        expect model.finished == List.filled_by(length, i => (sweep.started.ms() + i, sweep.setup))
      }
      :sweeping(until) => {
        expect model.finished is none
        expect model.under_way?.size == (model.setup.sweep_time() - (until - instrument.now)).ms()
      }
      :idle => expect model.finished is none and model.under_way is none
    }
  }
}
