// Copies a script's bytes, with some lines left out and new ones put in.
import ./script { PythonReader }

const byte_order_mark = "\u{feff}"
const line_breaks = ascii_set("\r\n")
const blanks = ascii_set(" \t\u{c}\r\n")

// Each text takes the place of the line that it's filed under. Blank lines are dropped after a line
// that goes, unless a text has its place.
pub fn copy_of(source: [u8], encoding: Str, going: Set<Int>, texts: Map<Int, Text>) -> List<u8> {
  body = source.strip_prefix(byte_order_mark) else source
  ending = first_line_ending(body)
  var written = copy source[..source.size - body.size], follows_gap = false
  for index, line in lines_of(body) {
    if texts.get(index + 1) is some(text) {
      written.append(PythonReader.encode(text.replace("\n", ending), encoding))
      follows_gap = false
    } else if going.has(index + 1) {
      follows_gap = true
    } else if not (follows_gap and line.all(byte => blanks.has(byte))) {
      written.extend(line)
      follows_gap = false
    }
  }

  written
}

// Returns just the start of a copy, which ends with its first text, in the place of that line.
pub fn start_of_copy(
  source: [u8],
  encoding: Str,
  going: Set<Int>,
  line: Int,
  text: Text,
) -> List<u8> {
  size = lines_of(source).first_items(line).sum(each => each.size)
  copy_of(source[..size], encoding, going, Map.of_pairs([(line, text)]))
}

// As in Python, a line ends with LF, CR LF or CR. Each keeps its ending.
fn lines_of(body: [u8]) -> List<[u8]> {
  var lines = List<[u8]>(), start = 0
  while start < body.size {
    rest = body[start..]
    size = if rest.find_in(line_breaks) is some(at) {
      at + ending_of(rest[at..]).size
    } else {
      rest.size
    }

    lines.push(rest[..size])
    start += size
  }

  lines
}

fn first_line_ending(body: [u8]) -> Str {
  if body.find_in(line_breaks) is some(at) { ending_of(body[at..]) } else { "\n" }
}

// The bytes begin with a line ending.
fn ending_of(bytes: [u8]) -> Str {
  if bytes.starts_with("\r\n") { "\r\n" } else if bytes.starts_with("\r") { "\r" } else { "\n" }
}
