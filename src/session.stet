// Carries out one connection's commands, and keeps what belongs to that connection alone.
import ./commands { Action, Event, Query, Reading, Setting }
import ./errors { ErrorQueue, Problem }
import ./hardware { Decibels }
import ./scpi { seconds_text, switch_text }
import ./state

pub type Session { errors: ErrorQueue = ErrorQueue() }

pub fn Session.new() -> Session { Session {} }

pub fn Session.report(edit self, problem: Problem) { @errors.add(problem) }

pub fn Session.perform(edit self, action: Action) {
  match action {
    :event(event) => @handle(event)
    :change(change) => state.apply(change)
  }
}

fn Session.handle(edit self, event: Event) {
  match event {
    :clear_errors => @errors = ErrorQueue()
    :reset => state.reset()
  }
}

pub fn Session.answer(edit self, query: Query) -> List<u8> {
  match query {
    :setting(setting) => setting_text(setting).into_bytes()
    :reading(reading) => @take_reading(reading)
  }
}

fn setting_text(setting: Setting) -> Text {
  setup = state.current()
  match setting {
    :center => "{setup.center}"
    :span => "{setup.span}"
    :start => "{setup.start()}"
    :stop => "{setup.stop()}"
    :points => "{setup.points}"
    :reference_level => decibels_text(setup.reference_level)
    :filter => "{setup.filter().width}"
    :automatic_filter => switch_text(setup.is_automatic(:filter))
    :sweep_time => seconds_text(setup.sweep_time())
    :automatic_sweep_time => switch_text(setup.is_automatic(:sweep_time))
    :attenuation => "{setup.attenuation()}"
    :automatic_attenuation => switch_text(setup.is_automatic(:attenuation))
  }
}

fn Session.take_reading(edit self, reading: Reading) -> List<u8> {
  text: Text = match reading {
    :identity => "Simulated,Swept Spectrum Analyzer,0,1.0"
    :next_error => @errors.next_reply()
    :uncalibrated => switch_text(state.current().is_uncalibrated())
  }

  text.into_bytes()
}

fn decibels_text(level: Decibels) -> Text { level.text().without_trailing_zeros() }
