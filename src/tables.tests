import system { FakeDisk }
import tasks
import ./wkt

with Fs, Disk, FileInfo, FileControl = FakeDisk.new()

// Saves the rows in the file "input" as a table, and refuses a bad line.
pub fn save_input(path: Path, budget: Budget) -> Stamp {
  save(path, io.reader("input"), ".", budget, bad => { fail bad }).stamp
}

fn load(lines: [Str]) -> Stamp {
  io.save("input", lines.join("\n"))
  save_input("table", Budget { memory: 1024 })
}

test "a table gives back its rows, in the order that they were loaded" {
  lines: List<Str> = ["7 POINT (1 2)", "-3 POLYGON ((0 0, 9 0, 0 -1000000000000000000, 0 0))"]
  stamp = load(lines)
  stored = open("table") else panic("it was just saved")
  expect stored.stamp == stamp and stamp.rows == 2

  var rows = List<Row>()
  stored.scan((offset, heading) => {
    row = stored.row_at(offset)
    expect heading == Heading { id: row.id, bounds: row.shape.bounds() }
    rows.push(row)
  })

  expect rows == lines.map(line => wkt.parse_row(line))
}

test "the stamp changes with the rows, and not with how they're written" {
  stamp = load(["1 POINT (1 2)"])
  expect load(["# A comment", "", "1 point(1 2)"]) == stamp
  expect load(["1 POINT (1 3)"]) != stamp
  expect load(["2 POINT (1 2)"]) != stamp
}

test "the stamp notices a change to any row, even one that leaves its box alone" {
  (first, second) = ("1 LINESTRING (0 0, 9 9)", "2 LINESTRING (0 0, 5 5, 9 9)")
  stamp = load([first, second])
  expect load(["1 LINESTRING (0 9, 9 0)", second]) != stamp
  expect load([first, "2 LINESTRING (0 0, 5 6, 9 9)"]) != stamp

  // Tiles refer to rows by their offsets, so their order matters too.
  expect load([second, first]) != stamp
}

test "a table that's cut over to another version at any byte is damaged, or is one of the two" {
  versions = ["1 POINT (1 2)\n2 POINT (3 4)", "1 POINT (1 5)\n2 POINT (3 6)"].map(rows => {
    _ = load([rows])
    io.read("table")
  })

  for at in 0..versions[0].size {
    mixed = versions[0][..at] + versions[1][at..]
    io.save("table", mixed)
    if versions.has(mixed) {
      expect open("table") is not none
    } else {
      expect open("table") fails records.Damaged { file: "table" }
    }
  }
}

test "a repeated id is found, however far apart its lines are" {
  lines = List.filled_by(50, i => "{i % 49} POINT (0 0)")
  expect load(lines.map(line => line[..])) fails BadLine {
    line: 50,
    column: none,
    problem: "id 0 is already used on line 1",
  }

  expect open("table") is none
}

table LineKind | text: Str {
  row          | "POINT (0 0)"
  comment      | "# A note"
  blank        | " "
}

table Ending | text: Str {
  lf         | "\n"
  cr_lf      | "\r\n"
  cr_cr_lf   | "\r\r\n"
  cr         | "\r"
}

test "a load has every row, or else is refused for a CR with no LF" (
  lines: List<(LineKind, Ending)>,
) {
  var input = ""
  for id, (kind, ending) in lines {
    if kind is :row { input.add("{id} ") }
    input.add("{kind.text}{ending.text}")
  }

  stamp = load([input]) catch BadLine(_) {
    expect lines.any(line => line.1 is :cr)
    return
  }

  expect stamp.rows == lines.count(line => line.0 is :row)
}

const small_memory = 2 << 20

// Loads `start`, followed by so many copies of `filler` that they can't be held.
fn load_huge(start: [u8], filler: Str) -> Stamp {
  io.save("input", concat([start, filler.repeat(2 * small_memory / filler.size)]))
  tasks.isolated(limits: tasks.Limits { memory: small_memory }, () => {
    save_input("table", Budget { memory: 1024 })
  })
}

test "GeoJSON on one line, or a table with CR endings, is refused in small memory" {
  expect load_huge(`{"type":"FeatureCollection","features":[`, `{"name":"Café"},`) fails BadLine {
    line: 1,
    column: 1,
    ..,
  }

  expect load_huge("", "1 POINT (0 0)\r") fails BadLine { line: 1, column: 15, .. }
}

// No line that begins with one of these is good, and most only go wrong at their last byte.
const bad_starts: List<Str> = [
  "\{",
  "\0",
  "\u{feff}",
  "-+",
  "1.",
  "9223372036854775808",
  "1 2",
  "1 X",
  "1 POINTS",
  "1 MULTILINESTRINK",
  "1 POINT P",
  "1 POINT (P",
  "1 POINT (- ",
  "1 POINT (0-",
  "1 POINT (0 0 -",
  "1 POINT (0 1000000000000000001",
  "1 POINT (0 0)\r2",
  "1 POINT (0 0)é",
  "1 LINESTRING (0 0)",
  "1 POLYGON ((0 0, 9 0, 9 9, 0 9)",
  "1 MULTIPOINT (0 0,,",
  "# Survey\r1",
]

fn refusal(
  attempt: fn() -> Stamp fails BadLine | WrongKind | io.Error | records.Damaged | tasks.StopReport,
) -> BadLine? {
  _ = attempt() catch BadLine(bad) { return bad }
  none
}

test "a line that's bad by byte 65,536 is refused in small memory, whatever follows" {
  bad = each(bad_starts)
  start = "# Export\n{" ".repeat(each(0, 65_536 - bad.size))}{bad}"
  filler = each(" ", "0", "G", "€", ", 0 0", "\r3 POINT (0 0)")

  // It's refused just as a line that's short enough to hold is.
  expected = refusal(() => load(["{start}{filler.repeat(40)}"]))
  stamp = load(["1 POINT (0 0)"])
  expect expected?.line == 2 and refusal(() => load_huge(start, filler)) == expected
  expect open("table")?.stamp == stamp
}

const good_lines: List<Str> = [
  "-9223372036854775808 MULTILINESTRING ((+1 -1000000000000000000, 0 0), (1 1, 2 2))",
  "+7multipolygon(((0 0,9 0,\r0 9,-000000000000000000000000000000000000000000000 0)))",
  "1 MULTIPOINT (1 2, (3 4))",
  "# 🛣 € é 1 POINT\r",
  "",
]

test "a good line of any length is taken, whichever of its bytes is the 65,536th" {
  line = each(good_lines)
  (mark, shift) = (each("", "\u{feff}"), each(-40..=line.size))
  long = "{mark}{" ".repeat(65_536 - shift)}{line}{" ".repeat(1 << 19)}\r"
  expect load([long, "2 POINT (0 0)"]) == load([line, "2 POINT (0 0)"])
}

// Returns what was loaded, and the lines that were passed on as bad.
fn load_skipping(input: [u8]) -> (Loaded, List<BadLine>) {
  io.save("input", input)
  tasks.isolated(limits: tasks.Limits { memory: small_memory }, () => {
    var named = List<BadLine>()
    loaded = save("table", io.reader("input"), ".", Budget { memory: 1024 }, bad => named.push(bad))
    (loaded, named)
  })
}

test "a huge bad line is skipped in small memory, and the lines around it are kept" {
  (first, last) = ("1 POINT (0 0)", "2 POINT (5 5)")
  start = each("\{", "1 POLYGON EMPTY", "# Survey\r1")
  filler = each(" ", "€", "\r3 POINT (0 0)")
  expected = refusal(() => load([first, "{start}{filler}"])) else panic("the line is bad")
  huge = "{start}{filler.repeat(2 * small_memory / filler.size)}"
  rest = each("", "\n", "\n{last}", "\r\n{last}\n")

  stamp = load(if rest.contains(last) { [first, last] } else { [first] })
  expect load_skipping("{first}\n{huge}{rest}") == (Loaded { stamp, skipped: 1 }, [expected])
}

test "skipping a long line takes no more and no less, wherever it ends and goes wrong" {
  size = each(1 << 18, 5 << 16) + each(-3..=2)
  long = each("x".pad_end(size), "x".pad_start(size))
  (loaded, named) = load_skipping("{long}\n1 POINT (0 0)\n{long}\n{long}\r\n2 POINT (5 5)\nx")
  expect loaded == Loaded { stamp: load(["1 POINT (0 0)", "2 POINT (5 5)"]), skipped: 4 }
  expect named.map(bad => bad.line) == [1, 3, 4, 6]
}

test "a byte-order mark only belongs at the start, even if the first line is skipped" {
  first = "{each("", "\u{feff}")}x".pad_end(each(9, 1 << 19))
  (loaded, named) = load_skipping("{first}\n\u{feff}1 POINT (0 0)\n2 POINT (5 5)")
  expect loaded == Loaded { stamp: load(["2 POINT (5 5)"]), skipped: 2 }
  expect named.map(bad => (bad.line, bad.column)) == [(1, 1), (2, 1)]
}

test "a large file of the wrong kind is refused in small memory, even if bad lines are skipped" {
  stamp = load(["1 POINT (0 0)"])
  piece = each(`{"type":"Feature"},`, "1 POINT (0 0)\r", "{"1,".repeat(9000)}\n")
  wrong = "{each("", "# Export\n")}{piece.repeat(2 * small_memory / piece.size)}"
  expect load_skipping(wrong) fails WrongKind {}
  expect open("table")?.stamp == stamp
}

test "a file of any size is the wrong kind just if it has a bad line and no good one" {
  size = each(1, 65_536, 65_537)
  expect load_skipping("x".pad_end(size)) fails WrongKind {}
  expect load_skipping("#".pad_end(size)).0 == Loaded { stamp: load([]), skipped: 0 }
  expect load_skipping("{"x".pad_end(size)}\n1 POINT (0 0)").0.stamp.rows == 1
}
