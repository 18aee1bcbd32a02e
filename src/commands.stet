// The instrument's commands, and how they're spelled.
import ./errors { Problem }
import ./hardware {
  Attenuation, Decibels, Filter, Frequency, PointCount, ReferenceLevel, Span, SweepCount, SweepTime,
}
import ./hold { Statistic }
import ./peaks { Excursion, Threshold }
import ./scpi { Statement, read_number }
import ./setup { Change, Edges, Linked }
import ./trace { Hertz }
import ./transfer { ByteOrder, Encoding }

// A query has a reply, and an action has none.
pub type Command = query(Query) | action(Action) | invalid(Problem)

pub type Query = setting(Setting) | reading(Reading)

pub type Action =
  | event(Event)
  | change(Change)
  | continuous(Bool)
  | encoding(Encoding)
  | byte_order(ByteOrder)
  | source(Source)
  | marker(Hertz)
  | excursion(Excursion)
  | threshold(Threshold)

// The levels that a script searches: those of the newest sweep, or one of a hold's.
pub table Source | pattern: Str | statistic: Statistic? {
  sweep          | "SWEep"      | none
  maximum        | "MAXimum"    | :maximum
  minimum        | "MINimum"    | :minimum
  average        | "AVERage"    | :average
}

// A setting takes a value, and can also be queried.
pub table Setting       | pattern: Str {
  center                | "[SENSe]:FREQuency:CENTer"
  span                  | "[SENSe]:FREQuency:SPAN"
  start                 | "[SENSe]:FREQuency:STARt"
  stop                  | "[SENSe]:FREQuency:STOP"
  points                | "[SENSe]:SWEep:POINts"
  count                 | "[SENSe]:SWEep:COUNt"
  reference_level       | "DISPlay:[WINDow1]:TRACe1:Y:[SCALe]:RLEVel"
  filter                | "[SENSe]:BANDwidth:[RESolution]"
  automatic_filter      | "[SENSe]:BANDwidth:[RESolution]:AUTO"
  sweep_time            | "[SENSe]:SWEep:TIME"
  automatic_sweep_time  | "[SENSe]:SWEep:TIME:AUTO"
  attenuation           | "[SENSe]:POWer:[RF]:ATTenuation"
  automatic_attenuation | "[SENSe]:POWer:[RF]:ATTenuation:AUTO"
  continuous            | "INITiate:CONTinuous"
  encoding              | "FORMat:[TRACe]:[DATA]"
  byte_order            | "FORMat:BORDer"
  source                | "CALCulate:SOURce"
  marker_frequency      | "CALCulate:MARKer1:X"
  excursion             | "CALCulate:MARKer1:PEAK:EXCursion"
  threshold             | "CALCulate:MARKer1:PEAK:THReshold"
}

// A reading can only be queried.
pub table Reading    | pattern: Str {
  identity           | "*IDN"
  next_error         | "SYSTem:ERRor:[NEXT]"
  uncalibrated       | "[SENSe]:SWEep:UNCalibrated"
  finished_sweeps    | "[SENSe]:SWEep:COUNt:CURRent"
  operation_complete | "*OPC"
  trace              | "TRACe1:[DATA]"
  preamble           | "TRACe1:PREamble"
  hold_maximum       | "HOLD:MAXimum"
  hold_minimum       | "HOLD:MINimum"
  hold_average       | "HOLD:AVERage"
  hold_preamble      | "HOLD:PREamble"
  marker_level       | "CALCulate:MARKer1:Y"
  peaks              | "CALCulate:PEAKs"
  distortion         | "MEASure:DISTortion"
}

// An event takes no value, and can't be queried.
pub table Event       | pattern: Str {
  clear_errors        | "*CLS"
  reset               | "*RST"
  wait                | "*WAI"
  initiate            | "INITiate:[IMMediate]"
  abort               | "ABORt"
  highest_point       | "CALCulate:MARKer1:MAXimum:[PEAK]"
  next_peak           | "CALCulate:MARKer1:MAXimum:NEXT"
  left_peak           | "CALCulate:MARKer1:MAXimum:LEFT"
  right_peak          | "CALCulate:MARKer1:MAXimum:RIGHt"
  marker_to_reference | "CALCulate:MARKer1:SET:RLEVel"
}

// Returns a line's commands, up to the first that can't be read. A start and a stop that are next
// to each other become one command, if together they make a valid sweep.
pub fn parse_line(line: Str) -> List<Command> {
  var parser = Parser(), parsed = List<Command>()
  for text in line.split(';') {
    if text.is_blank() { continue }
    command: Command = parser.parse(text) catch problem { :invalid(problem) }
    if parsed.last() is some(previous) and edges_of(previous, command) is some(edges) {
      parsed[parsed.size - 1] = :action(:change(:edges(edges)))
    } else {
      parsed.push(command)
    }

    if command is :invalid(problem) and problem.ends_line() { break }
  }

  parsed
}

fn edges_of(first: Command, second: Command) -> Edges? {
  (:action(:change(one)), :action(:change(other))) = (first, second) else return none
  match (one, other) {
    (:start(start), :stop(stop)) | (:stop(stop), :start(start))
      if stop - start >= hardware.min_span => Edges { start, stop }
    else => none
  }
}

// Reads the commands of one line, in order.
type Parser {
  branch: List<Text> = [],  // the previous command's keywords, without the last
}

fn Parser.new() -> Parser { Parser {} }

// As in SCPI, `FREQ:CENT 1e9;SPAN 1e6` looks for SPAN beside CENT. But a command is looked for at
// the root first, so the colon in `FORM:BORD SWAP;:TRAC?` may always be left out.
fn Parser.parse(edit self, text: Str) -> Command {
  statement = scpi.split_statement(text)
  is_whole =
    statement.is_from_root or find_header(statement.keywords, statement.is_query) is not none
  keywords = if is_whole { statement.keywords } else { @branch + statement.keywords }
  header = find_header(keywords, statement.is_query) else fail Problem.undefined_header
  if not keywords[0].starts_with("*") { @branch = keywords[..keywords.size - 1] }

  check_parameter(header, statement.parameter)
  match header {
    :query(query) => :query(query)
    :event(event) => :action(:event(event))
    :assignment(setting) =>
      :action(read_value(setting, statement.parameter) else fail Problem.out_of_range)
  }
}

type Header = query(Query) | event(Event) | assignment(Setting)

fn find_header(keywords: [Text], is_query: Bool) -> Header? {
  if Setting.all.first_where(setting => scpi.spells(keywords, setting.pattern)) is some(found) {
    if is_query { :query(:setting(found)) } else { :assignment(found) }
  } else if is_query {
    :query(:reading(try Reading.all.first_where(reading => scpi.spells(keywords, reading.pattern))))
  } else {
    :event(try Event.all.first_where(event => scpi.spells(keywords, event.pattern)))
  }
}

fn check_parameter(header: Header, parameter: Str) {
  if header is :assignment(_) {
    if parameter.is_empty() { fail Problem.missing_parameter }
  } else if not parameter.is_empty() {
    // Scripts that were written for instruments with several traces say which one they want.
    names_trace = header is :query(:reading(:trace)) and scpi.is_keyword(parameter, "TRACe1")
    if not names_trace { fail Problem.extra_parameter }
  }
}

// Returns none if the value is outside the setting's range.
fn read_value(setting: Setting, text: Str) -> Action? {
  match setting {
    :center => :change(:center(try Frequency.of(read_number(text, :hertz))))
    :span => :change(:span(try Span.of(read_number(text, :hertz))))
    :start => :change(:start(try Frequency.of(read_number(text, :hertz))))
    :stop => :change(:stop(try Frequency.of(read_number(text, :hertz))))
    :points => :change(:points(try PointCount.of(read_number(text, :count))))
    :count => :change(:count(try SweepCount.of(read_number(text, :count))))
    :reference_level => :change(:reference_level(try ReferenceLevel.of(read_decibels(text, :dbm))))
    :filter => :change(:filter(read_filter(text)))
    :automatic_filter => :change(read_automatic(:filter, text))
    :sweep_time => :change(:sweep_time(try SweepTime.of(read_number(text, :seconds, 6) * 1us)))
    :automatic_sweep_time => :change(read_automatic(:sweep_time, text))
    :attenuation => :change(:attenuation(try Attenuation.of(read_number(text, :decibels))))
    :automatic_attenuation => :change(read_automatic(:attenuation, text))
    :continuous => :continuous(scpi.read_switch(text))
    :encoding => :encoding(read_encoding(text))
    :byte_order => :byte_order(read_byte_order(text))
    :source => :source(read_source(text))
    :marker_frequency => :marker(Hertz.units(read_number(text, :hertz, 3)))
    :excursion => :excursion(try Excursion.of(read_decibels(text, :decibels)))
    :threshold => :threshold(try Threshold.of(read_decibels(text, :dbm)))
  }
}

fn read_decibels(text: Str, unit: scpi.Unit) -> Decibels {
  Decibels.units(read_number(text, unit, 3))
}

fn read_filter(text: Str) -> Filter {
  Filter.of_width(read_number(text, :hertz)) else fail Problem.illegal_value
}

fn read_automatic(setting: Linked, text: Str) -> Change {
  if scpi.read_switch(text) { :automatic(setting) } else { :fix_as_it_is(setting) }
}

fn read_encoding(text: Str) -> Encoding {
  (keyword, bits) = text.cut(',')
  encoding = Encoding.all.first_where(known => scpi.is_keyword(keyword.trim(), known.pattern))
    else fail Problem.illegal_value
  if bits is some(given) and encoding.bits != given.trim() { fail Problem.illegal_value }
  encoding
}

fn read_byte_order(text: Str) -> ByteOrder {
  ByteOrder.all.first_where(order => scpi.is_keyword(text, order.pattern))
    else fail Problem.illegal_value
}

fn read_source(text: Str) -> Source {
  Source.all.first_where(source => scpi.is_keyword(text, source.pattern))
    else fail Problem.illegal_value
}
