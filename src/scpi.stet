// SCPI's syntax, apart from any one command.
import decimal
import ./errors { Problem }

// One command of a line, such as `FREQ:CENT 1 GHz`, taken apart.
pub data Statement {
  keywords: List<Text>,
  is_from_root: Bool,  // It began with a colon.
  is_query: Bool,
  parameter: Text,  // This is empty if there's none.
}

// The reply to a query that fails, so that a script is never left waiting for one.
pub const not_a_number = "9.91E37"

const blank = ascii_set(" \t")

pub fn split_statement(text: Str) -> Statement {
  trimmed = text.trim()
  header_size = trimmed.find_in(blank) else trimmed.size
  header = trimmed[..header_size]
  Statement {
    keywords: header.trim_prefix(":").trim_suffix("?").split(':').map(keyword => copy keyword),
    is_from_root: header.starts_with(":"),
    is_query: header.ends_with("?"),
    parameter: trimmed[header_size..].trim(),
  }
}

// Whether `word` is the long or the short form of a name such as "FREQuency", in either case. A
// name that ends in 1, such as "MARKer1", may be written without it.
pub fn is_keyword(word: Str, name: Str) -> Bool {
  long = name.trim_suffix("1")
  given = if name.ends_with("1") { word.trim_suffix("1") } else { word }
  given.equals_no_case_ascii(long) or given.equals_no_case_ascii(short_form(long))
}

pub fn short_form(name: Str) -> Str {
  name[..name.bytes.find_where(c => c is 'a'..='z') else name.size]
}

// Whether the keywords spell a pattern such as "[SENSe]:FREQuency:CENTer", in which the names in
// brackets may be left out.
pub fn spells(keywords: [Text], pattern: Str) -> Bool {
  var matched = 0
  for node in pattern.split(':') {
    name = node.trim_prefix("[").trim_suffix("]")
    if keywords.get(matched) is some(word) and is_keyword(word, name) {
      matched += 1
    } else if not node.starts_with("[") {
      return false
    }
  }

  matched == keywords.size
}

pub fn read_switch(parameter: Str) -> Bool {
  match parameter.upper_ascii() {
    "ON" | "1" => true
    "OFF" | "0" => false
    else => fail Problem.illegal_value
  }
}

pub type Unit = hertz | seconds | decibels | dbm | count

// The power of ten that a suffix multiplies by, if it suits the unit.
table suffix_power(unit: Unit, suffix: Str) -> Int? {
  _         | ""    => 0
  :hertz    | "HZ"  => 0
  :hertz    | "KHZ" => 3
  :hertz    | "MHZ" => 6
  :hertz    | "GHZ" => 9
  :seconds  | "S"   => 0
  :seconds  | "MS"  => -3
  :seconds  | "US"  => -6
  :decibels | "DB"  => 0
  :dbm      | "DBM" => 0
  _         | _     => none
}

// Reads a number such as "1.5e3 kHz" as a count of its `places`th decimal place, so that 3 gives
// thousandths of the unit. It's rounded, since scripts print floats such as 0.30000000000000004.
pub fn read_number(parameter: Str, unit: Unit, places: decimal.Places = 0) -> Int {
  last = parameter.bytes.find_last_where(c => not c.is_letter()) else fail Problem.wrong_type
  written = decimal.split(parameter[..last + 1].trim_end()) else fail Problem.wrong_type
  power = suffix_power(unit, parameter[last + 1..].upper_ascii()) else fail Problem.invalid_suffix
  (digits, scale) = written.significant()
  magnitude = round_digits(digits, scale + power + places) else fail Problem.out_of_range
  if written.is_negative { -magnitude } else { magnitude }
}

// Rounds digits × 10^scale to a whole number, unless that has too many digits for an Int.
fn round_digits(digits: Str, scale: Int) -> Int? {
  whole_digits = digits.size + scale
  if digits.is_empty() or whole_digits < 0 { return 0 }
  if whole_digits > 18 { return none }

  padded = digits.pad_end(whole_digits + 1, '0')
  whole = "0{padded[..whole_digits]}".to_int() else panic("18 digits fit in an Int")
  if padded[whole_digits] >= '5' { whole + 1 } else { whole }
}

// The opposite of read_number.
pub fn number_text(count: Int, places: decimal.Places) -> Text {
  decimal.text(count, places).without_trailing_zeros()
}

pub fn seconds_text(time: Duration) -> Text { number_text(time.micros(), 6) }

pub fn switch_text(is_on: Bool) -> Text {
  if is_on { "1" } else { "0" }
}
