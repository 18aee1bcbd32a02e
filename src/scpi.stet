// SCPI's syntax, apart from any one command.

// One command of a line, such as `FREQ:CENT 1 GHz`, taken apart.
pub data Statement {
  keywords: List<Text>,
  is_from_root: Bool,  // It began with a colon.
  is_query: Bool,
  parameter: Text,  // This is empty if there's none.
}

const blank = ascii_set(" \t")

pub fn split_statement(text: Str) -> Statement {
  trimmed = text.trim()
  header_size = trimmed.find_in(blank) else trimmed.size
  header = trimmed[..header_size]
  Statement {
    keywords: header.trim_prefix(":").trim_suffix("?").split(':').map(keyword => copy keyword),
    is_from_root: header.starts_with(":"),
    is_query: header.ends_with("?"),
    parameter: trimmed[header_size..].trim(),
  }
}

// Whether `word` is the long or the short form of a name such as "FREQuency", in either case. A
// name that ends in 1, such as "MARKer1", may be written without it.
pub fn is_keyword(word: Str, name: Str) -> Bool {
  long = name.trim_suffix("1")
  short = long.bytes[..long.bytes.find_where(c => c is 'a'..='z') else long.size]
  given = if name.ends_with("1") { word.trim_suffix("1") } else { word }
  given.equals_no_case_ascii(long) or given.bytes.equals_no_case_ascii(short)
}

// Whether the keywords spell a pattern such as "[SENSe]:FREQuency:CENTer", in which the names in
// brackets may be left out.
pub fn spells(keywords: [Text], pattern: Str) -> Bool {
  var matched = 0
  for node in pattern.split(':') {
    name = node.trim_prefix("[").trim_suffix("]")
    if keywords.get(matched) is some(word) and is_keyword(word, name) {
      matched += 1
    } else if not node.starts_with("[") {
      return false
    }
  }

  matched == keywords.size
}
