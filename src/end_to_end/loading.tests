// What `load` takes and refuses, and the folders that it makes a store in.
import server/scenarios { read_file, run_command, write_file }
import ../main { failure, no_id, output, report_within_5, with_loaded_store, with_tool }

test "tables are loaded from a file or standard input, and replaced" with scenarios {
  with_tool(() => {
    expect output("load db roads roads") == "roads: 2 shapes\n"
    expect output("status db") == "roads: 2 shapes\nbuildings: not loaded\n"
    expect output("load db buildings -", "") == "buildings: 0 shapes\n"
    expect output("load db roads -", "\u{feff}1 POINT (0 0)\r\n") == "roads: 1 shape\n"
    expect output("status db") == "roads: 1 shape\nbuildings: 0 shapes\n"
  })
}

test "input with only comments and blank lines empties the table" with scenarios {
  with_loaded_store(() => {
    expect output("load db buildings - --skip-bad", "# none yet\n\n#1 POINT (1 2)\n")
      == "buildings: 0 shapes\n"
  })
}

test "a bad line is reported, and leaves the old table" with scenarios {
  with_tool(() => {
    _ = output("load db roads roads")
    expect run_command("load db roads -", "# Survey\n1 POINT (0.5 0)")
      == failure(1, "line 2, column 10: expected a whole number from -10^18 to 10^18")
    expect run_command("load db roads -", "1 POINT (0 0)\n1 POINT (5 5)")
      == failure(1, "line 2: id 1 is already used on line 1")
    expect run_command("load db roads -", [0xff]) == failure(1, "line 1: this isn't UTF-8")
    expect run_command("load db roads x") == failure(3, "\"x\": no such file or folder")
    expect output("status db") == "roads: 2 shapes\nbuildings: not loaded\n"
  })
}

test "rows that a bare CR hides in a comment don't empty the table" with scenarios {
  with_tool(() => {
    _ = output("load db roads roads")
    expect run_command("load db roads -", "# Survey\r1 POINT (0 0)\r2 POINT (5 5)\r")
      == failure(1, "line 1: a line has to end with LF or CR LF, and not CR alone")
    expect output("status db") == "roads: 2 shapes\nbuildings: not loaded\n"
  })
}

test "a file of the wrong kind is refused, and the old table is still joined" with scenarios {
  with_loaded_store(() => {
    write_file("export.json", `{"type":"FeatureCollection","features":[]}`)
    expect run_command("load db buildings export.json --memory 1M") == failure(1, "line 1, {no_id}")
    cr_endings = "19 POINT (2 2)\n20 POINT (0 0)\r21 POINT (1 1)\r"
    expect run_command("load db buildings - --memory 1M", cr_endings)
      == failure(1, "line 2, column 16: expected the end")

    _ = output("join db --within 5")
    expect output("report db --within 5") == report_within_5
  })
}

test "somebody else's folder is left alone" with scenarios {
  with_tool(() => {
    write_file("mine/roads.table", "keep")
    expect run_command(each("load mine roads roads", "status mine", "status missing"))
      == failure(1, "that folder isn't a store, and only load makes one, in a new or empty folder")
    expect read_file("mine/roads.table") == "keep"
  })
}

test "a store in another format is refused" with scenarios {
  with_loaded_store(() => {
    write_file("db/format", "shapejoin store, format 2")
    expect run_command(each("status db", "join db --within 5", "load db roads roads"))
      == failure(1, "that folder isn't a store, and only load makes one, in a new or empty folder")
  })
}
