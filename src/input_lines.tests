// These load whole inputs, so that they show what reaches the table.
import system { FakeDisk }
import tasks
import ./budget { Budget }
import ./records
import ./tables { Loaded, Stamp, WrongKind, load, load_skipping, save_input, small_memory }

with Fs, Disk, FileInfo, FileControl = FakeDisk.new()

table LineKind | text: Str {
  row          | "POINT (0 0)"
  comment      | "# A note"
  blank        | " "
}

table Ending | text: Str {
  lf         | "\n"
  cr_lf      | "\r\n"
  cr_cr_lf   | "\r\r\n"
  cr         | "\r"
}

test "a load has every row, or else is refused for a CR with no LF" (
  lines: List<(LineKind, Ending)>,
) {
  var input = ""
  for id, (kind, ending) in lines {
    if kind is :row { input.add("{id} ") }
    input.add("{kind.text}{ending.text}")
  }

  stamp = load([input]) catch BadLine(_) {
    expect lines.any(line => line.1 is :cr)
    return
  }

  expect stamp.rows == lines.count(line => line.0 is :row)
}

// Loads `start`, followed by so many copies of `filler` that they can't be held.
fn load_huge(start: [u8], filler: Str) -> Stamp {
  io.save("input", concat([start, filler.repeat(2 * small_memory / filler.size)]))
  tasks.isolated(limits: tasks.Limits { memory: small_memory }, () => {
    save_input("table", Budget { memory: 1024 })
  })
}

test "GeoJSON on one line, or a table with CR endings, is refused in small memory" {
  expect load_huge(`{"type":"FeatureCollection","features":[`, `{"name":"Café"},`) fails BadLine {
    line: 1,
    column: 1,
    ..,
  }

  expect load_huge("", "1 POINT (0 0)\r") fails BadLine { line: 1, column: 15, .. }
}

// No line that begins with one of these is good, and most only go wrong at their last byte.
const bad_starts: List<Str> = [
  "\{",
  "\0",
  "\u{feff}",
  "-+",
  "1.",
  "9223372036854775808",
  "1 2",
  "1 X",
  "1 POINTS",
  "1 MULTILINESTRINK",
  "1 POINT P",
  "1 POINT (P",
  "1 POINT (- ",
  "1 POINT (0-",
  "1 POINT (0 0 -",
  "1 POINT (0 1000000000000000001",
  "1 POINT (0 0)\r2",
  "1 POINT (0 0)é",
  "1 LINESTRING (0 0)",
  "1 POLYGON ((0 0, 9 0, 9 9, 0 9)",
  "1 MULTIPOINT (0 0,,",
  "# Survey\r1",
]

fn refusal(
  attempt: fn() -> Stamp fails BadLine | WrongKind | io.Error | records.Damaged | tasks.StopReport,
) -> BadLine? {
  _ = attempt() catch BadLine(bad) { return bad }
  none
}

test "a line that's bad by byte 65,536 is refused in small memory, whatever follows" {
  bad = each(bad_starts)
  start = "# Export\n{" ".repeat(each(0, 65_536 - bad.size))}{bad}"
  filler = each(" ", "0", "G", "€", ", 0 0", "\r3 POINT (0 0)")

  // It's refused just as a line that's short enough to hold is.
  expected = refusal(() => load(["{start}{filler.repeat(40)}"]))
  stamp = load(["1 POINT (0 0)"])
  expect expected?.line == 2 and refusal(() => load_huge(start, filler)) == expected
  expect tables.open_checked("table")?.stamp == stamp
}

const good_lines: List<Str> = [
  "-9223372036854775808 MULTILINESTRING ((+1 -1000000000000000000, 0 0), (1 1, 2 2))",
  "+7multipolygon(((0 0,9 0,\r0 9,-000000000000000000000000000000000000000000000 0)))",
  "1 MULTIPOINT (1 2, (3 4))",
  "# 🛣 € é 1 POINT\r",
  "",
]

test "a good line of any length is taken, whichever of its bytes is the 65,536th" {
  line = each(good_lines)
  (mark, shift) = (each("", "\u{feff}"), each(-40..=line.size))
  long = "{mark}{" ".repeat(65_536 - shift)}{line}{" ".repeat(1 << 19)}\r"
  expect load([long, "2 POINT (0 0)"]) == load([line, "2 POINT (0 0)"])
}

test "a huge bad line is skipped in small memory, and the lines around it are kept" {
  (first, last) = ("1 POINT (0 0)", "2 POINT (5 5)")
  start = each("\{", "1 POLYGON EMPTY", "# Survey\r1")
  filler = each(" ", "€", "\r3 POINT (0 0)")
  expected = refusal(() => load([first, "{start}{filler}"])) else panic("the line is bad")
  huge = "{start}{filler.repeat(2 * small_memory / filler.size)}"
  rest = each("", "\n", "\n{last}", "\r\n{last}\n")

  stamp = load(if rest.contains(last) { [first, last] } else { [first] })
  expect load_skipping("{first}\n{huge}{rest}") == (Loaded { stamp, skipped: 1 }, [expected])
}

test "skipping a long line takes no more and no less, wherever it ends and goes wrong" {
  size = each(1 << 18, 5 << 16) + each(-3..=2)
  long = each("x".pad_end(size), "x".pad_start(size))
  (loaded, named) = load_skipping("{long}\n1 POINT (0 0)\n{long}\n{long}\r\n2 POINT (5 5)\nx")
  expect loaded == Loaded { stamp: load(["1 POINT (0 0)", "2 POINT (5 5)"]), skipped: 4 }
  expect named.map(bad => bad.line) == [1, 3, 4, 6]
}

test "a byte-order mark only belongs at the start, even if the first line is skipped" {
  first = "{each("", "\u{feff}")}x".pad_end(each(9, 1 << 19))
  (loaded, named) = load_skipping("{first}\n\u{feff}1 POINT (0 0)\n2 POINT (5 5)")
  expect loaded == Loaded { stamp: load(["2 POINT (5 5)"]), skipped: 2 }
  expect named.map(bad => (bad.line, bad.column)) == [(1, 1), (2, 1)]
}
