// Carries out one connection's commands, and keeps what belongs to that connection alone.
import ./commands { Action, Query }
import ./errors { ErrorQueue, Problem }

pub type Session { errors: ErrorQueue = ErrorQueue() }

pub fn Session.new() -> Session { Session {} }

pub fn Session.report(edit self, problem: Problem) { @errors.add(problem) }

pub fn Session.perform(edit self, action: Action) {
  match action {
    :clear_errors => @errors = ErrorQueue()
  }
}

pub fn Session.answer(edit self, query: Query) -> List<u8> {
  text: Text = match query {
    :identity => "Simulated,Swept Spectrum Analyzer,0,1.0"
    :next_error => @errors.next_reply()
  }

  text.into_bytes()
}
