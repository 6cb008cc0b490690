// Stores that older releases wrote still open and carry on.
import server/scenarios { run_command, write_file }
import ../main {
  contents_of, damaged, load_tables, output, overwrite_start, record_size, small_join, tiles_joined,
  with_busy_street, with_tool,
}

// Earlier releases wrote these for the busy street, with a finished join within 3, and one within 4
// that's paused after 2 tiles. Neither could notice a mix, and the older one's stamps were CRCs.
const unmarked_store = embed "../old_stores/unmarked/"
const crc_store = embed "../old_stores/crc_stamps/"

fn restore_old_store() {
  for (name, contents) in each(unmarked_store, crc_store) { write_file("db/{name}", contents) }
}

test "an earlier release's finished join is finished, and its paused one carries on"
    with scenarios {
  with_busy_street(() => {
    _ = output(small_join)
    expected = (output("report db --within 3"), output("schedule db --within 3"))
    restore_old_store()
    expect output("{small_join} --max-tiles 0").starts_with("within 3: 17 pairs,")
    expect (output("report db --within 3"), output("schedule db --within 3")) == expected

    _ = output("join db --within 4 --memory 1K --max-tiles 1")
    expect tiles_joined() == 3
    _ = output("join db --within 4")
    expect (output("report db --within 4"), output("schedule db --within 4")) == expected
  })
}

test "an earlier release's work is checked as a whole once it's been resumed" with scenarios {
  with_tool(() => {
    restore_old_store()
    command = "join db --within 4 --memory 1K --max-tiles"
    _ = output("{command} 1")

    // A run that joins no tile has no other reason to read this byte.
    var work = contents_of("db/within-4.work")
    work[50] ^= 1
    write_file("db/within-4.work", work)
    expect run_command("{command} 0") == damaged("db/within-4.work")
  })
}

test "an earlier release's join gives no report while a table is mixed" with scenarios {
  with_tool(() => {
    restore_old_store()
    load_tables("1 LINESTRING (0 1, 100000 1)", "0 LINESTRING (0 4, 2 4)", "other")
    name = each("roads.table", "buildings.table")
    overwrite_start(name, record_size(contents_of("db/{name}"), 0))
    expect run_command("report db --within 3") == damaged("db/{name}")
  })
}
