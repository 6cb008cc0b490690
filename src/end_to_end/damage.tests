// Files that have a changed byte, are cut short or missing, or come wholly or partly from another
// store.
import random
import server/scenarios { read_file_bytes, remove_file, run_command, write_file }
import ../main {
  contents_of, damaged, load_tables, output, overwrite_start, record_size, small_join, street,
  undisturbed_join, with_busy_street, with_loaded_store, with_tool,
}
import ../model { input_text }
import ../shapes { Row }

test "a damaged result prints no line of a report, and isn't called finished" with scenarios {
  with_loaded_store(() => {
    _ = output("join db --within 5")
    path = "db/within-5.result"
    good = contents_of(path)
    for at in 0..good.size {
      var changed = copy good
      changed[at] ^= 1
      write_file(path, changed)
      for command in ["report", "join"] {
        expect run_command("{command} db --within 5") == damaged(path)
      }
    }
  })
}

test "a damaged table or result prints no line of a schedule" with scenarios {
  path = "db/{each("roads.table", "buildings.table", "within-5.result")}"
  with_loaded_store(() => {
    _ = output("join db --within 5")
    good = contents_of(path)
    for at in 0..good.size by 3 {
      var changed = copy good
      if at % 5 == 0 { changed.truncate(at) } else { changed[at] ^= 1 }
      write_file(path, changed)
      expect run_command("schedule db --within 5 {if at % 2 == 0 { "--gap 9" } else { "" }}")
        == damaged(path)
    }
  })
}

table StoreFile   | path: Str {
  roads_table     | "db/roads.table"
  buildings_table | "db/buildings.table"
  checkpoint      | "db/within-3.checkpoint"
  work            | "db/within-3.work"
}

test "damage anywhere in a paused join's files or its tables is reported" (
  file: StoreFile,
  position: u16,
  is_cut: Bool,
) with scenarios {
  with_busy_street(() => {
    _ = output("{small_join} --max-tiles 2")
    var contents = contents_of(file.path)
    at = Int(position) * 37 % contents.size
    if is_cut { contents.truncate(at) } else { contents[at] ^= 0x10 }
    write_file(file.path, contents)

    expect run_command(small_join) == damaged(file.path)
  })
}

test "a join that has lost its work file can be dropped and run again" with scenarios {
  with_busy_street(() => {
    expected = undisturbed_join()
    _ = output("{small_join} --max-tiles 2")
    remove_file("db/within-3.work")
    expect run_command(small_join) == damaged("db/within-3.work")
    _ = output("drop db --within 3")
    expect undisturbed_join() == expected
  })
}

test "a join refuses the work file of a join of other tables" with scenarios {
  with_tool(() => {
    for (folder, first, second) in [("other", 1, 60), ("db", 60, 1)] {
      load_tables(street, "1 POINT (5 {first})\n2 POINT (5 {second})", folder)
      _ = output("join {folder} --within 5 --max-tiles 0")
    }

    path = "db/within-5.work"
    write_file(path, contents_of("other/within-5.work"))
    expect run_command("join db --within 5") == damaged(path)
  })
}

// The two stores' tables may be the same or not. Their rows are all of one size, so that the
// records of one store often begin just where the other's do.
test "whichever file comes from another store, a report is right or refused" (seed: u32)
    with scenarios {
  var rng = random.new(seed)
  road_rows = model.random_dots(edit rng, 3)
  ours = model.random_dots(edit rng, 4)
  theirs = if rng.chance(0.3) { ours } else { model.random_dots(edit rng, 4) }
  with_tool(() => {
    for (folder, rows) in [("db", ours), ("other", theirs)] {
      load_tables(input_text(road_rows), input_text(rows), folder)
      _ = output(
        "join {folder} --within 3 --memory {1 << rng.below(3)}K --max-tiles {rng.below(3) / 2}"
      )
    }

    name = each("buildings.table", "within-3.checkpoint", "within-3.work", "within-3.result")
    write_file("db/{name}", read_file_bytes("other/{name}") else return)

    result = run_command("join db --within 3")
    if result.exit_code == 0 {
      building_rows = if name == "buildings.table" { theirs } else { ours }
      expect output("report db --within 3") == model.report(road_rows, building_rows, 3)
    } else {
      expect result == damaged("db/within-3.work")
    }
  })
}

const avenue = "LINESTRING (0 0, 1000000 0)"

// 10,000 buildings along the avenue, each either 5 or 9 from it.
fn avenue_buildings(is_near: fn(Int) -> Bool) -> Text {
  var rows = ""
  for id in 1..=10_000 {
    rows.add("{id} POINT ({100 * id} {if is_near(id) { 5 } else { 9 }})\n")
  }

  rows
}

test "a table that's part old and part new is damaged, until it's loaded again" with scenarios {
  with_tool(() => {
    load_tables("1 {avenue}", avenue_buildings(_ => false), "other")
    load_tables("1 {avenue}", avenue_buildings(id => id == 1))
    overwrite_start("buildings.table", 65_536)
    expect run_command("join db --within 5") == damaged("db/buildings.table")

    load_tables("1 {avenue}", avenue_buildings(id => id == 1))
    _ = output("join db --within 5")
    expect output("report db --within 5").starts_with("status,building,road\nnear,1,1\n")
  })
}

test "a result that's part old and part new is damaged" with scenarios {
  with_tool(() => {
    for (folder, near) in [("other", 1), ("db", 2)] {
      load_tables("1 {avenue}", avenue_buildings(id => id == near), folder)
      _ = output("join {folder} --within 5")
    }

    overwrite_start("within-5.result", 16_384)
    for command in ["report", "schedule", "join"] {
      expect run_command("{command} db --within 5") == damaged("db/within-5.result")
    }
  })
}

// The buildings are the same and all near, so both results have the same counts, and only the
// roads' stamp tells their pages apart.
test "a result with a page from a join of other roads is damaged" with scenarios {
  with_tool(() => {
    for (folder, road) in [("other", 1), ("db", 2)] {
      load_tables("{road} {avenue}", avenue_buildings(_ => true), folder)
      _ = output("join {folder} --within 5")
    }

    size = record_size(contents_of("other/within-5.result"), 0)
    expect size == record_size(contents_of("db/within-5.result"), 0)
    overwrite_start("within-5.result", size)
    expect run_command("report db --within 5") == damaged("db/within-5.result")
  })
}

// Takes each record but the last from either version of a file.
fn mix_of(ours: [u8], theirs: [u8], edit rng: random.Rng) -> List<u8> {
  var mixed = List<u8>(), is_theirs = rng.chance(0.5)
  loop {
    at = mixed.size
    end = at + record_size(ours, at)
    if ours.size - end < 16 { return mixed + ours[at..] }
    mixed.extend(if is_theirs and end <= theirs.size { theirs[at..end] } else { ours[at..end] })
    if rng.chance(0.3) { is_theirs = not is_theirs }
  }
}

// Mixes the other store's file into ours, and returns whether that changed it.
fn mix_in(name: Str, edit rng: random.Rng) -> Bool {
  ours = contents_of("db/{name}")
  mixed = mix_of(ours, contents_of("other/{name}"), edit rng)
  write_file("db/{name}", mixed)
  mixed != ours
}

// Swaps the places of two rows. The records of the two versions are then of much the same sizes, so
// each record of a mix has a good checksum.
fn other_version(take rows: List<Row>) -> List<Row> {
  (rows[0].shape, rows[2].shape) = (rows[2].shape, rows[0].shape)
  rows
}

table Stage | max_tiles: Int? {
  loaded    | none
  paused    | 0
  finished  | 99
}

test "a mixed table is refused at any stage of a join, and leaves no trace in it" (seed: u32)
    with scenarios {
  var rng = random.new(seed)
  (road_rows, building_rows) = (model.random_dots(edit rng, 3), model.random_dots(edit rng, 6))
  (name, stage) = (each("roads.table", "buildings.table"), each(Stage.all))
  expected = model.report(road_rows, building_rows, 3)
  with_tool(() => {
    load_tables(input_text(road_rows), input_text(building_rows))
    load_tables(
      input_text(other_version(road_rows)),
      input_text(other_version(building_rows)),
      "other",
    )
    if stage.max_tiles is some(tiles) { _ = output("{small_join} --max-tiles {tiles}") }
    if not mix_in(name, edit rng) { return }

    expect run_command(small_join) == damaged("db/{name}")
    if stage is :finished {
      expect run_command("schedule db --within 3") == damaged("db/{name}")
      expect output("report db --within 3") == expected
    }

    load_tables(input_text(road_rows), input_text(building_rows))
    _ = output(small_join)
    expect output("report db --within 3") == expected
  })
}

test "a mixed result is refused, until it's dropped" (seed: u32) with scenarios {
  var rng = random.new(seed)
  (road_rows, building_rows) = (model.random_dots(edit rng, 3), model.random_dots(edit rng, 6))
  with_tool(() => {
    load_tables(input_text(road_rows), input_text(building_rows))
    load_tables(input_text(road_rows), input_text(other_version(building_rows)), "other")
    for folder in ["db", "other"] { _ = output("join {folder} --within 3") }
    if not mix_in("within-3.result", edit rng) { return }

    for command in ["report", "schedule", "join"] {
      expect run_command("{command} db --within 3") == damaged("db/within-3.result")
    }

    for command in ["drop", "join"] { _ = output("{command} db --within 3") }
    expect output("report db --within 3") == model.report(road_rows, building_rows, 3)
  })
}

test "a paused join's work is refused if it's mixed with another's, or with a copy's that went on" (
  seed: u32,
) with scenarios {
  var rng = random.new(seed)
  (road_rows, building_rows) = (model.random_dots(edit rng, 3), model.random_dots(edit rng, 9))
  is_copy = each(false, true)
  with_tool(() => {
    load_tables(input_text(road_rows), input_text(building_rows))
    _ = output("{small_join} --max-tiles 0")
    if is_copy {
      load_tables(input_text(road_rows), input_text(building_rows), "other")
      for name in ["within-3.checkpoint", "within-3.work"] {
        write_file("other/{name}", contents_of("db/{name}"))
      }
    } else {
      load_tables(input_text(road_rows), input_text(other_version(building_rows)), "other")
    }

    lines = [("db", "1K"), ("other", if is_copy { "4K" } else { "1K" })].map(((folder, memory)) => {
      output("join {folder} --within 3 --memory {memory} --max-tiles 1")
    })

    if not lines.all(line => line.contains("unfinished")) { return }
    if not mix_in("within-3.work", edit rng) { return }
    expect run_command(small_join) == damaged("db/within-3.work")
  })
}
