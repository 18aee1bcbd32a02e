// What can go wrong with a command, and the queue in which a script finds that out.

const max_queued = 32

// The codes are SCPI's.
pub table Problem   | code: Int | message: Str {
  invalid_character | -101      | "Invalid character"
  wrong_type        | -104      | "Data type error"
  extra_parameter   | -108      | "Parameter not allowed"
  missing_parameter | -109      | "Missing parameter"
  undefined_header  | -113      | "Undefined header"
  invalid_suffix    | -131      | "Invalid suffix"
  no_peak           | -200      | "Execution error: no peak found"
  marker_off        | -200      | "Execution error: the marker is off"
  marker_outside    | -200      | "Execution error: the marker is outside the span"
  settings_conflict | -221      | "Settings conflict"
  out_of_range      | -222      | "Data out of range"
  illegal_value     | -224      | "Illegal parameter value"
  no_trace          | -230      | "Data corrupt or stale"
  queue_overflow    | -350      | "Queue overflow"
}

// Whether the command couldn't be read at all. As IEEE 488.2 says, the rest of its line is dropped.
pub fn Problem.ends_line(self) -> Bool { -199 <= @code <= -100 }

pub type ErrorQueue { problems: List<Problem> = [] }
  claim @problems.size <= max_queued

pub fn ErrorQueue.new() -> ErrorQueue { ErrorQueue {} }

// A full queue keeps its oldest problems, since the first is usually the cause of the rest.
pub fn ErrorQueue.add(edit self, problem: Problem) {
  if @problems.size < max_queued {
    @problems.push(problem)
  } else {
    @problems[max_queued - 1] = :queue_overflow
  }
}

// Removes the oldest problem, and returns it as the reply to SYSTem:ERRor?.
pub fn ErrorQueue.next_reply(edit self) -> Text {
  if @problems.is_empty() { return `0,"No error"` }
  problem = @problems.remove(0)
  "{problem.code},\"{problem.message}\""
}
