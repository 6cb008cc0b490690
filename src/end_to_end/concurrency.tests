// Two commands that use one store at the same time.
import server/scenarios { check_concurrent, write_file }
import ../main { output, street, with_loaded_store, with_tool }

table Concurrent | arguments: Str {
  load_roads     | "load db roads buildings"
  load_buildings | "load db buildings roads"
  status         | "status db"
}

test "two commands at once act as if one ran after the other" (
  first: Concurrent,
  second: Concurrent,
) with scenarios {
  with_tool(() => {
    _ = output("load db roads roads")
    check_concurrent(first.arguments, second.arguments, reads: ["status db"], busy: ["is busy"])
  })
}

test "status doesn't describe the old table beside the new table's joins" with scenarios {
  with_loaded_store(() => {
    _ = output("join db --within 5")
    check_concurrent("status db", "load db roads buildings", reads: ["status db"])
  })
}

// Loading `street` as the roads brings the outdated join back, and outdates the other two.
test "a reader sees a store as it was before a load or after it, whatever its joins"
    with scenarios {
  reader = each("status db", "report db --within 4", "report db --within 5")
  table_name = each("roads", "buildings")
  with_loaded_store(() => {
    write_file("street", street)
    _ = output("load db roads street")
    _ = output("join db --within 4")
    _ = output("load db roads roads")
    _ = output("join db --within 5")
    _ = output("join db --within 6 --max-tiles 0")
    check_concurrent(reader, "load db {table_name} street", reads: ["status db"])
  })
}

table BesideJoin | arguments: Str {
  join           | "join db --within 5"
  report         | "report db --within 5"
  drop           | "drop db --within 5"
  load           | "load db roads buildings"
}

test "a join and another command at once act as if one ran after the other" with scenarios {
  with_loaded_store(() => {
    other = each(BesideJoin.all).arguments
    (first, second) = each((BesideJoin.join.arguments, other), (other, BesideJoin.join.arguments))
    check_concurrent(first, second, reads: ["report db --within 5", "status db"], busy: ["is busy"])
  })
}

// The tables that are loaded have the same ids as the old ones, in other places.
table BesideSchedule | arguments: Str {
  load_roads         | "load db roads moved_roads"
  load_buildings     | "load db buildings moved_buildings"
  join               | "join db --within 6"
  drop               | "drop db --within 5"
  schedule           | "schedule db --within 5 --gap 9"
}

test "a schedule and another command at once act as if one ran after the other" with scenarios {
  set_time_limit(120s)
  (ours, other) = ("schedule db --within 5", each(BesideSchedule.all).arguments)
  (first, second) = each((ours, other), (other, ours))
  with_loaded_store(() => {
    write_file("moved_roads", "1 LINESTRING (100 1, 0 1)\n2 LINESTRING (51 50, 51 -50)")
    write_file("moved_buildings", "10 POINT (1 1)\n12 POINT (49 1)\n14 POINT (2 2)")
    _ = output("join db --within 5")
    check_concurrent(first, second, reads: ["status db"])
  })
}
