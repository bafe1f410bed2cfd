// Reads the file in which volunteers approve changes. Its lines look like these:
//
//   yes OCCUPATIONS "Ag Lab": "Labourer" => "ag lab": "Labourer"
//   no  OCCUPATIONS "carter": "Carman" => remove
import scan { Scanner }
import ./changes { Change, Pair }
import ./literal

pub data Approval { table_name: Text, change: Change }
pub data BadLine { line: Int, expected: Text }

// Returns the changes on the lines that begin with yes. A line ends with LF, CR LF or CR.
pub fn parse(text: Str) -> List<Approval> {
  var approvals = List<Approval>()
  plain = text.trim_prefix("\u{feff}").replace("\r\n", "\n").replace("\r", "\n")
  for index, line in plain.lines() {
    approval = parse_line(line) catch e { fail BadLine { line: index + 1, expected: e.what } }
    if approval is some(approved) { approvals.push(approved) }
  }

  approvals
}

type Expected { what: Text }

const comments = scan.Comments { line: "#" }

fn parse_line(line: Str) -> Approval? {
  var scanner = scan.new(line, comments)
  if scanner.skip_to_token() is none { return none }

  verdict = read_word(edit scanner).lower_ascii()
  if verdict == "no" { return none }
  if verdict != "yes" { fail Expected { what: "yes or no" } }

  table_name = read_word(edit scanner)
  if table_name.is_empty() { fail Expected { what: "a table's name" } }
  from = read_pair(edit scanner) else fail Expected { what: `the entry, as "key": "value"` }
  if not scanner.eat_token("=>") { fail Expected { what: "=>" } }

  to = if scanner.eat_token("remove") {
    none
  } else {
    some(read_pair(edit scanner) else fail Expected { what: `remove, or the new "key": "value"` })
  }

  if scanner.skip_to_token() is not none { fail Expected { what: "the end of the line" } }
  Approval { table_name, change: Change { from, to } }
}

fn read_word(edit scanner: Scanner) -> Text {
  _ = scanner.skip_to_token()
  scanner.eat_chars_while(char => not char.is_space() and char != '"')
}

fn read_pair(edit scanner: Scanner) -> Pair? {
  key = try literal.read_quoted(edit scanner)
  if not scanner.eat_token(":") { return none }
  Pair { key, value: try literal.read_quoted(edit scanner) }
}
