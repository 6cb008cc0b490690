// How a join is paused, resumed, shown and dropped, and when it counts as finished.
import server/scenarios { run_command }
import ../main {
  buildings, failure, load_tables, not_joined, output, report_within_5, roads, small_join, street,
  tiles_joined, with_busy_street, with_highways, with_loaded_store, with_tool,
}
import ../plane { Distance }

test "a join, a report and a schedule each need both tables" with scenarios {
  with_tool(() => {
    _ = output("load db roads roads")
    expect run_command("{each("join", "report", "schedule")} db --within 5")
      == failure(1, "the buildings haven't been loaded")
  })
}

test "each run of a paused join does as many more tiles as it's asked to" with scenarios {
  with_busy_street(() => {
    var total = 0
    for tiles in [1, 1, 0, 2] {
      _ = output("{small_join} --max-tiles {tiles}")
      total += tiles
      expect tiles_joined() == total
    }
  })
}

test "a paused join shows in the status, carries on with other memory, and can then be dropped"
    with scenarios {
  with_highways(() => {
    tables_text = "roads: 19 shapes\nbuildings: 19 shapes\n"
    paused = "within 5: unfinished, 1 waiting; 0 tiles joined (0 in blocks), 0 split\n"
    expect output("join db --within 5 --max-tiles 0") == paused
    expect output("status db") == "{tables_text}{paused}"
    expect output("join db --within 5 --memory 1M")
      == "within 5: 258 pairs, 1 unaffected building; 1 tile joined (0 in blocks), 0 split\n"

    expect output("drop db --within 5") == ""
    expect output("status db") == tables_text
  })
}

test "status follows each join, until it's dropped" with scenarios {
  with_loaded_store(() => {
    tables_text = output("status db")
    finished = output("join db --within 10")
    paused = output("join db --within 5 --max-tiles 0")
    expect paused == "within 5: unfinished, 1 waiting; 0 tiles joined (0 in blocks), 0 split\n"
    expect output("status db") == "{tables_text}{paused}{finished}"

    expect output("drop db --within 5") == ""
    expect output("status db") == "{tables_text}{finished}"

    _ = output("load db roads buildings")
    expect output("status db").ends_with("\nwithin 10: nothing is joined for these tables\n")
    _ = output("load db roads roads")
    expect output("status db") == "{tables_text}{finished}"
  })
}

test "each distance keeps a join of its own" (one: Distance, other: Distance) with scenarios {
  if one == other { return }
  with_loaded_store(() => {
    tables_text = output("status db")
    lines = [one, other].sorted().map(distance => output("join db --within {distance}"))
    expect output("status db") == "{tables_text}{lines.join("")}"
  })
}

test "there's no report until these tables have been joined at this distance" with scenarios {
  with_loaded_store(() => {
    refusal = not_joined(5)
    _ = output("join db --within 6")
    expect run_command("report db --within 5") == refusal
    _ = output("join db --within 5 --max-tiles 0")
    expect run_command("report db --within 5") == refusal
    _ = output("join db --within 5")
    _ = output("load db {each("roads", "buildings")} -", "1 POINT (0 0)")
    expect run_command("report db --within 5") == refusal
  })
}

// The far building was placed so that the two tables' rows have the same CRC-64.
test "a change can't be hidden by moving another building to suit" with scenarios {
  with_tool(() => {
    load_tables(street, "1 POINT (5 60)\n2 POINT (1099511627776 1099511627776)")
    _ = output("join db --within 5")
    _ = output("load db buildings -", "1 POINT (5 1)\n2 POINT (1841952433573 1099517046385)")
    expect run_command("report db --within 5") == not_joined(5)
  })
}

test "a paused join starts over once either table has changed" with scenarios {
  with_tool(() => {
    load_tables(each(roads, street), each(buildings, "10 POINT (0 0)"))
    _ = output("join db --within 5 --memory 1K --max-tiles 0")
    _ = output("load db roads roads")
    _ = output("load db buildings buildings")
    _ = output("join db --within 5")
    expect output("report db --within 5") == report_within_5
  })
}
