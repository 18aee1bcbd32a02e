// How traces, and what is found in them, are written for a script.
import ./distortion_check { Finding }
import ./hardware { Decibels }
import ./scpi { seconds_text, switch_text }
import ./trace { Hertz, Sweep, Trace }

// A script may follow the keyword with a comma and the bits, and a reply always does.
pub table Encoding | pattern: Str | bits: Str? {
  ascii            | "ASCii"      | none
  real_32          | "REAL"       | "32"
}

pub table ByteOrder | pattern: Str {
  big_endian        | "NORMal"
  little_endian     | "SWAPped"
}

pub fn encode(levels: [Decibels], encoding: Encoding, order: ByteOrder) -> List<u8> {
  match encoding {
    :ascii => levels.map(decibels_text).join(",").into_bytes()
    :real_32 => binary_block(levels, order)
  }
}

// An IEEE 488.2 block: #, the number of digits in the size, the size in bytes, and the data.
fn binary_block(levels: [Decibels], order: ByteOrder) -> List<u8> {
  size = "{levels.size * 4}"
  var block = "#{size.size}{size}".into_bytes()
  for level in levels {
    bits = F32(F64(level.units) / 1000.0).bits()
    match order {
      :big_endian => block.put_be32(bits)
      :little_endian => block.put_le32(bits)
    }
  }

  block
}

pub fn preamble(sweep: Sweep) -> Text {
  setup = sweep.setup
  fields: List<Text> = [
    "{setup.start()}",
    "{setup.stop()}",
    "{setup.points}",
    "{setup.filter().width}",
    seconds_text(setup.sweep_time()),
    "{setup.attenuation()}",
    switch_text(setup.is_uncalibrated()),
    seconds_text(sweep.started),
  ]
  fields.join(",")
}

pub fn hold_preamble(first: Sweep) -> Text { "{preamble(first)},{first.setup.count}" }

pub fn point_text(shown: Trace, point: Int) -> Text {
  "{hertz_text(shown.sweep.frequency_of(point))},{decibels_text(shown.levels[point])}"
}

pub fn finding_text(shown: Trace, found: Finding) -> Text {
  "{point_text(shown, found.point)},{decibels_text(found.drop)},{found.verdict.keyword}"
}

// The count comes first, so that an empty list isn't an empty line.
pub fn counted_list(entries: [Text]) -> Text {
  var text = "{entries.size}"
  for entry in entries { text.add(",{entry}") }
  text
}

pub fn encoding_text(encoding: Encoding) -> Text {
  keyword = scpi.short_form(encoding.pattern)
  if encoding.bits is some(bits) { "{keyword},{bits}" } else { keyword }
}

pub fn hertz_text(frequency: Hertz) -> Text { frequency.text().without_trailing_zeros() }

pub fn decibels_text(level: Decibels) -> Text { level.text().without_trailing_zeros() }
