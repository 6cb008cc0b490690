// Loading with `--skip-bad`.
import server/scenarios { CommandResult, read_file_bytes, run_command, write_file }
import ../main { failure, flawed_buildings, no_id, output, with_loaded_store, with_tool }

// What a load prints when it succeeds, having skipped these lines.
fn skipping(summary: Str, skipped: [Text]) -> CommandResult {
  stderr = skipped.map(line => "shapejoin: skipped {line}\n").join("")
  CommandResult { exit_code: 0, stdout: "{summary}\n", stderr }
}

// What it prints when it has skipped these lines, and found no good one.
fn wrong_kind(skipped: [Text]) -> CommandResult {
  refusal = failure(1, "no line is good, so this looks like the wrong kind of file")
  CommandResult { ..refusal, stderr: "{skipping("", skipped).stderr}{refusal.stderr}" }
}

test "bad lines are skipped, named and counted, but only with the option" with scenarios {
  with_tool(() => {
    write_file("buildings.txt", flawed_buildings)
    expect run_command("load db buildings buildings.txt")
      == failure(1, "line 2, column 12: expected `(`")
    expect run_command("load db buildings buildings.txt --skip-bad")
      == skipping("buildings: 3 shapes, 4 bad lines skipped", [
        "line 2, column 12: expected `(`",
        "line 5, column 13: a ring needs at least 4 points, and has to end where it starts",
        "line 7, column 11: expected a whole number from -10^18 to 10^18",
        "line 9, column 15: expected `)`",
      ])
  })
}

test "comments and blank lines aren't counted as skipped" with scenarios {
  with_tool(() => {
    write_file("roads.txt", "# the scheme\n\n1 LINESTRING (0 0, 100 0)\n")
    expect output("load db roads roads.txt --skip-bad") == "roads: 1 shape\n"
  })
}

// A fault is what follows the line's number in its message. Each ID becomes one digit.
table Sample | text: Str                       | fault: Str? {
  point      | "ID POINT (1 2)"                | none
  pieces     | "ID MULTIPOINT (9 9, 0 0)"      | none
  blank      | " "                             | none
  comment    | "# 1 POINT (1 2)"               | none
  empty      | "ID POLYGON EMPTY"              | ", column 11: expected `(`"
  cut_short  | "ID POINT (1 2"                 | ", column 13: expected `)`"
  two_rows   | "ID POINT (1 2)\r7 POINT (0 0)" | ", column 15: expected the end"
  hidden_row | "# Note\rID POINT (1 2)"        | ": a line has to end with LF or CR LF, and not CR alone"
}

test "skipping names just the bad lines, and does what loading any others would" (
  lines: List<(Sample, u8)>,
  has_cr: Bool,
) with scenarios {
  var all = List<Text>(), good = List<Text>(), named = ""
  for index, (sample, id) in lines {
    text = sample.text.replace("ID", "{id % 10}")
    all.push(text)
    good.push(if sample.fault is none { text } else { "" })
    if sample.fault is some(fault) { named.add("shapejoin: skipped line {index + 1}{fault}\n") }
  }

  count = match lines.count(line => line.0.fault is not none) {
    0 => ""
    1 => ", 1 bad line skipped"
    many => ", {many} bad lines skipped"
  }

  with_tool(() => {
    for folder in ["db", "plain"] { _ = output("load {folder} roads roads") }
    has_row = lines.any(line => line.0 is :point | :pieces)
    plain = if has_row or named.is_empty() {
      run_command("load plain roads -", good.join("\n"))
    } else {
      wrong_kind([])
    }

    input = all.join(if has_cr { "\r\n" } else { "\n" })
    expect run_command("load db roads - --skip-bad --memory 1K", input) == CommandResult {
      exit_code: plain.exit_code,
      stdout: plain.stdout.replace("\n", "{count}\n"),
      stderr: "{named}{plain.stderr}",
    }

    expect read_file_bytes("db/roads.table") == read_file_bytes("plain/roads.table")
  })
}

test "one good line is enough to replace a table, and its id loses its leading zeros"
    with scenarios {
  with_loaded_store(() => {
    mostly_bad = "id,geometry\n9223372036854775808 POINT (1 1)\n0012 POINT (2 2)\n13 POINT (3"
    expect run_command("load db buildings - --skip-bad", mostly_bad)
      == skipping("buildings: 1 shape, 3 bad lines skipped", [
        "line 1, {no_id}",
        "line 2, {no_id}",
        "line 4, column 12: expected a whole number from -10^18 to 10^18",
      ])
    _ = output("join db --within 5")
    expect output("report db --within 5") == "status,building,road\nnear,12,1\n"
  })
}

test "skipping every line is refused, whether the file is large or small" with scenarios {
  with_tool(() => {
    _ = output("load db roads roads")
    expect run_command("load db roads - --skip-bad", "1 POINT (0 0)\r".repeat(5000))
      == wrong_kind(["line 1, column 15: expected the end"])
    expect run_command("load db roads - --skip-bad", [0xff])
      == wrong_kind(["line 1: this isn't UTF-8"])
    expect output("status db") == "roads: 2 shapes\nbuildings: not loaded\n"
  })
}

// Joins the good lines of the flawed buildings, and expects the scene to leave that join as it is.
fn expect_join_is_kept(scene: fn()) {
  with_tool(() => {
    _ = output("load db roads -", "1 LINESTRING (0 0, 100 0)")
    expect run_command("load db buildings - --skip-bad", flawed_buildings).exit_code == 0
    expect output("join db --within 5")
      == "within 5: 2 pairs, 1 unaffected building; 1 tile joined (0 in blocks), 0 split\n"
    scene()
    expect output("report db --within 5")
      == "status,building,road\nnear,10,1\nunaffected,12,\nnear,14,1\n"
  })
}

test "a small file with no good line leaves the table and its join" with scenarios {
  expect_join_is_kept(() => {
    expect run_command("load db roads - --skip-bad", "1 LINESTRING (0.5 0, 100.5 0)\n")
      == wrong_kind(["line 1, column 15: expected a whole number from -10^18 to 10^18"])

    write_file("export.csv", "# an export\n\nid,geometry\n10,\"POINT (200 1100)\"")
    expect run_command("load db buildings export.csv --skip-bad") == wrong_kind([
      "line 3, {no_id}",
      "line 4, column 3: expected POINT, LINESTRING, POLYGON or a MULTI form of one",
    ])
  })
}

test "a repeated id refuses a load that skips, and leaves the table and its join" with scenarios {
  repeated = "2 LINESTRING (0 7, 100 7)\n3 LINESTRING (5 5)\n2 LINESTRING (0 9, 100 9)\n"
  expect_join_is_kept(() => {
    expect run_command("load db roads - --skip-bad", repeated) == CommandResult {
      exit_code: 1,
      stderr: """
        shapejoin: skipped line 2, column 14: a line needs at least 2 points
        shapejoin: line 3: id 2 is already used on line 1

        """,
    }
  })
}

test "a join stays finished if the same good lines are loaded among other bad ones" with scenarios {
  headed = """
    id geometry
    10 POLYGON ((10 5, 20 5, 20 15, 10 15, 10 5))
    12 POINT (30 6)
    14 POINT (103 4)

    """
  expect_join_is_kept(() => {
    expect run_command("load db buildings - --skip-bad --memory 1K", headed)
      == skipping("buildings: 3 shapes, 1 bad line skipped", ["line 1, {no_id}"])
  })
}
