test "a keyword has a long form and a short one, and nothing between" {
  expect is_keyword(each("FREQ", "freq", "Frequency"), "FREQuency")
  expect not is_keyword(each("", "FRE", "FREQU", "FREQ1"), "FREQuency")
  expect is_keyword(each("MARK", "mark1", "MARKER1"), "MARKer1")
  expect not is_keyword(each("MARK2", "MARK11", "1"), "MARKer1")
}

test "only the names in brackets may be left out" {
  pattern = "[SENSe]:BANDwidth:[RESolution]"
  expect spells(split_statement(each("BAND", ":sens:band?", "BAND:RES 3")).keywords, pattern)
  expect not spells(split_statement(each("", "SENS:RES", "BAND:", "BAND:AUTO")).keywords, pattern)
}

expect split_statement(" :FREQ:CENT\t 1 GHz ") == Statement {
  keywords: ["FREQ", "CENT"],
  is_from_root: true,
  is_query: false,
  parameter: "1 GHz",
}
