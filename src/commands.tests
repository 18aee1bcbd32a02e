// A pattern's headers, with and without each of the names in brackets, and each final 1.
fn headers_of(pattern: Str) -> List<Text> {
  var headers: List<Text> = [""]
  for node in pattern.split(':') {
    name = node.trim_prefix("[").trim_suffix("]")
    var longer = headers.map(header => "{header}:{name}")
    if name.strip_suffix("1") is some(bare) {
      longer.append(headers.map(header => "{header}:{bare}"))
    }

    headers = if node.starts_with("[") { headers + longer } else { longer }
  }

  headers.map(header => copy header.trim_prefix(":"))
}

// Each command as README.md spells it. A setting has the same header whether it's set or read.
fn spellings() -> List<Text> {
  queries = Setting.all.flat_map(setting => headers_of(setting.pattern))
    + Reading.all.flat_map(reading => headers_of(reading.pattern))
  queries.map(header => "{header}?") + Event.all.flat_map(event => headers_of(event.pattern))
}

test "a command means what it does alone, whatever comes before it on the line" {
  (first, second) = (each(spellings()), each(spellings()))
  var alone = Parser(), after_first = Parser()
  _ = after_first.parse(first)
  expect after_first.parse(second) == alone.parse(second)
}

test "a command's last keyword is enough after one that's beside it" {
  spelling = each(spellings())
  last = spelling.cut_last(':').1 else return
  if spellings().has(last) { return }  // That's a command by itself.

  var parser = Parser()
  command = parser.parse(spelling)
  expect parser.parse(last) == command
}
