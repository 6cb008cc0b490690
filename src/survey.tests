import random
import system { FakeDisk }
import ./join
import ./model
import ./plane { Distance }
import ./store { Store, load_text }

with Fs, Disk, FileInfo, FileControl = FakeDisk.new()

fn joined_store(folder: Path, roads: Str, buildings: Str, distance: Distance) -> Store {
  db = store.open_or_create(folder)
  load_text(db, :roads, roads)
  load_text(db, :buildings, buildings)
  _ = join.run(db, distance, budget.default_budget, none)
  db
}

fn lines_of(joined: Finished, memory: Int) -> List<Line> {
  var lines = List<Line>()
  each_line(joined, ".", Budget { memory }, line => lines.push(line))
  lines
}

test "the lines within each smaller distance are just the pairs of a join within that" (seed: u32) {
  var rng = random.new(seed)
  (roads, buildings) = (model.random_rows(edit rng, 4, 12), model.random_rows(edit rng, 9, 12))
  db = joined_store("db", model.input_text(roads), model.input_text(buildings), 6)
  lines = lines_of(finished.open_with_tables(db, 6), 1024 << rng.below(8))
  for distance in 0..=6 {
    within = lines.filter(line => line.measure.distance <= distance)
    expect within.map(line => (line.building, line.road)).sorted()
      == model.near_pairs(roads, buildings, distance)
  }
}

test "a join that's been opened is measured as it was, whatever is loaded or dropped" {
  db = joined_store("db", "1 LINESTRING (0 0, 9 0)", "2 POINT (4 3)", 5)
  joined = finished.open_with_tables(db, 5)
  load_text(db, :roads, "3 LINESTRING (9 1, 0 1)")
  load_text(db, :buildings, "4 POINT (1 1)")
  join.drop(db, 5)
  measure = Measure { distance: 3, place: routes.Place { chainage: 4, side: :left } }
  expect lines_of(joined, 1024) == [Line { road: 1, building: 2, measure }]
}

// The table is changed in place once it's open, and each record's checksum is still good.
test "a row from another table is damage, if its pair is then unknown or not near" {
  db = joined_store("db", "1 POINT (0 0)", "2 POINT (1 3)", 5)
  _ = joined_store("other", "1 POINT (0 0)", each("3 POINT (1 3)", "2 POINT (1 9)"), 5)
  joined = finished.open_with_tables(db, 5)
  theirs = io.read("other/buildings.table")
  seal = Int(theirs.load_le64(theirs.size - 8))
  io.open_to_write("db/buildings.table").write_at(0, theirs[..seal])
  expect lines_of(joined, 1024) fails records.Damaged { file: "db/within-5.result" }
}
