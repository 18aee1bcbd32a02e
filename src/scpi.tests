test "a keyword has a long form and a short one, and nothing between" {
  expect is_keyword(each("FREQ", "freq", "Frequency"), "FREQuency")
  expect not is_keyword(each("", "FRE", "FREQU", "FREQ1"), "FREQuency")
  expect is_keyword(each("MARK", "mark1", "MARKER1"), "MARKer1")
  expect not is_keyword(each("MARK2", "MARK11", "1"), "MARKer1")
}

test "only the names in brackets may be left out" {
  pattern = "[SENSe]:BANDwidth:[RESolution]"
  expect spells(split_statement(each("BAND", ":sens:band?", "BAND:RES 3")).keywords, pattern)
  expect not spells(split_statement(each("", "SENS:RES", "BAND:", "BAND:AUTO")).keywords, pattern)
}

expect split_statement(" :FREQ:CENT\t 1 GHz ") == Statement {
  keywords: ["FREQ", "CENT"],
  is_from_root: true,
  is_query: false,
  parameter: "1 GHz",
}

test "a number may have a point, an exponent and a suffix" {
  text = each("1500000", "+1.5e6", "1.5MHz", ".0015 ghz", "15E2 KHZ", "1500000.", "1499999.5")
  expect read_number(text, :hertz) == 1_500_000
}

test "a number is rounded to the nearest unit" {
  expect read_number("0.30000000000000004", :seconds, 6) == 300_000
  expect read_number("-12.3456 dBm", :dbm, 3) == -12_346
  expect read_number(each("0", "-0.0", "0.49", "0e99", "1e-999999999999999999999"), :count) == 0
}

test "a bad number says what's wrong with it" {
  expect read_number(each("", "nan", "1,2", "1 2", "--1", "1é"), :hertz) fails :wrong_type
  expect read_number(each("1 ms", "1e"), :hertz) fails :invalid_suffix
  expect read_number(each("1e18", "-1e999999999999999999999"), :hertz) fails :out_of_range
}

test "a number reads back as it was written" (count: i32) {
  expect read_number(number_text(count, 3), :count, 3) == count
}

test "no text makes the readers panic" (text: Text) {
  _ = split_statement(text)
  _ = read_number(text, :hertz) catch _ { 0 }
}
