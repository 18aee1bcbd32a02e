// The instrument's commands, and how they're spelled.
import ./errors { Problem }
import ./scpi { Statement }

// A query has a reply, and an action has none.
pub type Command = query(Query) | action(Action)

pub table Query | pattern: Str {
  identity      | "*IDN"
  next_error    | "SYSTem:ERRor:[NEXT]"
}

pub type Action = | clear_errors

table Verb     | takes_parameter: Bool | pattern: Str {
  clear_errors | false                 | "*CLS"
}

// Reads the commands of one line, in order.
pub type Parser {
  branch: List<Text> = [],  // the previous command's keywords, without the last
}

pub fn Parser.new() -> Parser { Parser {} }

// As in SCPI, `FREQ:CENT 1e9;SPAN 1e6` looks for SPAN beside CENT. A command that isn't there is
// looked for at the root, so the colon in `FREQ:CENT 1e9;:INIT` may be left out.
pub fn Parser.parse(edit self, text: Str) -> Command {
  statement = scpi.split_statement(text)
  nearby = @branch + statement.keywords
  is_nearby = not statement.is_from_root and find_header(nearby, statement.is_query) is not none
  keywords = if is_nearby { nearby } else { statement.keywords }
  header = find_header(keywords, statement.is_query) else fail Problem.undefined_header
  if not keywords[0].starts_with("*") { @branch = keywords[..keywords.size - 1] }

  match header {
    :query(query) => :query(parse_query(query, statement.parameter))
    :verb(verb) => :action(parse_action(verb, statement.parameter))
  }
}

type Header = query(Query) | verb(Verb)

fn find_header(keywords: [Text], is_query: Bool) -> Header? {
  if is_query {
    :query(try Query.all.first_where(query => scpi.spells(keywords, query.pattern)))
  } else {
    :verb(try Verb.all.first_where(verb => scpi.spells(keywords, verb.pattern)))
  }
}

fn parse_query(query: Query, parameter: Str) -> Query {
  if not parameter.is_empty() { fail Problem.extra_parameter }
  query
}

fn parse_action(verb: Verb, parameter: Str) -> Action {
  if verb.takes_parameter and parameter.is_empty() { fail Problem.missing_parameter }
  if not verb.takes_parameter and not parameter.is_empty() { fail Problem.extra_parameter }

  match verb {
    :clear_errors => :clear_errors
  }
}
