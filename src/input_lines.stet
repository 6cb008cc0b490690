// Reads a load's input a line at a time, and tells rows from comments and bad lines.
import io
import scan
import ./shapes { Row }
import ./wkt

// A line that goes wrong within this many bytes is refused without holding the rest of it.
const judged_bytes = 65_536

// A line up to this size is just read whole, since judging its start means parsing that twice.
const long_line_bytes = 4 * judged_bytes

pub data BadLine { line: Int, column: Int?, problem: Text }

// A long line that's bad from its start is left unread, since a refusal has no need of the rest.
pub type InputLine = row(Row) | blank_or_comment | bad(BadLine, is_unread: Bool)

// Returns none at the end of the input.
pub fn read_line(edit input: io.Reader, number: Int) -> InputLine? {
  line = input.read_line(long_line_bytes) catch io.Error { reason: :too_large, .. } {
    _ = input.fill(long_line_bytes)
    var start = input.buffered()
    if number == 1 { start = start.strip_prefix("\u{feff}") else start }
    check_start(start, number) catch bad { return :bad(bad, is_unread: true) }
    input.read_line()
  }

  parsed = parse_line(try line, number) catch bad { return :bad(bad, is_unread: false) }
  var row = parsed else return :blank_or_comment
  row.shape.sort_pieces()
  :row(row)
}

pub spec fn good_lines_read() -> Int {
  read_line.calls.count(call => call.result is some(some(:row(_))))
}

pub spec fn bad_lines_read() -> Int {
  read_line.calls.count(call => call.result is some(some(:bad(_, _))))
}

// Moves past the next LF, without holding what's before it.
pub fn discard_line(edit input: io.Reader) {
  while input.fill(1) > 0 {
    if input.buffered().find('\n') is some(end) { return input.skip(end + 1) }
    input.skip(input.buffered().size)
  }
}

// Fails if a long line is bad within its first `judged_bytes`, whatever follows them.
fn check_start(start: [u8], number: Int) {
  // Cutting a good line short makes a fault too, but only at the cut, or in a keyword or a sign
  // that's just before it. So the cut is made further on than any of those can reach.
  _ = parse_line(start[..judged_bytes + 32].trim_partial_char(), number) catch bad {
    if bad.column is some(column) and column > judged_bytes { return }
    fail bad
  }
}

// Returns none for a blank line or a comment.
fn parse_line(line: [u8], number: Int) -> Row? {
  contents = line.trim()
  if contents.starts_with("#") and contents.has('\r') {
    // What follows the CR may be rows, which mustn't pass for more of the comment.
    problem = "a line has to end with LF or CR LF, and not CR alone"
    fail BadLine { line: number, column: none, problem }
  }

  if contents.is_empty() or contents.starts_with("#") { return none }
  text = line.utf8() else fail BadLine { line: number, column: none, problem: "this isn't UTF-8" }
  wkt.parse_row(text) catch scan.ParseError { column, message, .. } {
    fail BadLine { line: number, column, problem: message }
  }
}
