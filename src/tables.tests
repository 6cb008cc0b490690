import system { FakeDisk }
import tasks
import ./wkt

with Fs, Disk, FileInfo, FileControl = FakeDisk.new()

// Saves the rows in the file "input" as a table, and refuses a bad line.
pub fn save_input(path: Path, budget: Budget) -> Stamp {
  save(path, io.reader("input"), ".", budget, bad => { fail bad }).stamp
}

pub fn open_checked(path: Path) -> Table? { (try open(path)).checked() }

pub fn load(lines: [Str]) -> Stamp {
  io.save("input", lines.join("\n"))
  save_input("table", Budget { memory: 1024 })
}

test "a table gives back its rows, in the order that they were loaded" {
  lines: List<Str> = ["7 POINT (1 2)", "-3 POLYGON ((0 0, 9 0, 0 -1000000000000000000, 0 0))"]
  stamp = load(lines)
  stored = open_checked("table") else panic("it was just saved")
  expect stored.stamp == stamp and stamp.rows == 2

  var rows = List<Row>()
  stored.scan((offset, heading) => {
    row = stored.row_at(offset)
    expect heading == Heading { id: row.id, bounds: row.shape.bounds() }
    rows.push(row)
  })

  expect rows == lines.map(line => wkt.parse_row(line))
}

test "the stamp changes with the rows, and not with how they're written" {
  stamp = load(["1 POINT (1 2)"])
  expect load(["# A comment", "", "1 point(1 2)"]) == stamp
  expect load(["1 POINT (1 3)"]) != stamp
  expect load(["2 POINT (1 2)"]) != stamp
}

test "the stamp notices a change to any row, even one that leaves its box alone" {
  (first, second) = ("1 LINESTRING (0 0, 9 9)", "2 LINESTRING (0 0, 5 5, 9 9)")
  stamp = load([first, second])
  expect load(["1 LINESTRING (0 9, 9 0)", second]) != stamp
  expect load([first, "2 LINESTRING (0 0, 5 6, 9 9)"]) != stamp

  // Tiles refer to rows by their offsets, so their order matters too.
  expect load([second, first]) != stamp
}

test "a table that's cut over to another version at any byte is damaged, or is one of the two" {
  versions = ["1 POINT (1 2)\n2 POINT (3 4)", "1 POINT (1 5)\n2 POINT (3 6)"].map(rows => {
    _ = load([rows])
    io.read("table")
  })

  for at in 0..versions[0].size {
    mixed = versions[0][..at] + versions[1][at..]
    io.save("table", mixed)
    if versions.has(mixed) {
      expect open_checked("table") is not none
    } else {
      expect open_checked("table") fails records.Damaged { file: "table" }
    }
  }
}

test "a repeated id is found, however far apart its lines are" {
  lines = List.filled_by(50, i => "{i % 49} POINT (0 0)")
  expect load(lines.map(line => line[..])) fails BadLine {
    line: 50,
    column: none,
    problem: "id 0 is already used on line 1",
  }

  expect open("table") is none
}

pub const small_memory = 2 << 20

// Returns what was loaded, and the lines that were passed on as bad.
pub fn load_skipping(input: [u8]) -> (Loaded, List<BadLine>) {
  io.save("input", input)
  tasks.isolated(limits: tasks.Limits { memory: small_memory }, () => {
    var named = List<BadLine>()
    loaded = save("table", io.reader("input"), ".", Budget { memory: 1024 }, bad => named.push(bad))
    (loaded, named)
  })
}

test "a large file of the wrong kind is refused in small memory, even if bad lines are skipped" {
  stamp = load(["1 POINT (0 0)"])
  piece = each(`{"type":"Feature"},`, "1 POINT (0 0)\r", "{"1,".repeat(9000)}\n")
  wrong = "{each("", "# Export\n")}{piece.repeat(2 * small_memory / piece.size)}"
  expect load_skipping(wrong) fails WrongKind {}
  expect open_checked("table")?.stamp == stamp
}

test "a file of any size is the wrong kind just if it has a bad line and no good one" {
  size = each(1, 65_536, 65_537)
  expect load_skipping("x".pad_end(size)) fails WrongKind {}
  expect load_skipping("#".pad_end(size)).0 == Loaded { stamp: load([]), skipped: 0 }
  expect load_skipping("{"x".pad_end(size)}\n1 POINT (0 0)").0.stamp.rows == 1
}
