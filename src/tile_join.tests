import file_changes { Writer }
import random
import system { FakeDisk }
import ./model
import ./plane { world }
import ./shapes { Row }

with Fs, Disk, FileInfo, FileControl = FakeDisk.new()

fn table_of(path: Path, rows: [Row]) -> Table {
  io.save("input", model.input_text(rows))
  _ = tables.save(path, io.reader("input"), ".", budget.default_budget)
  tables.open(path) else panic("it was just saved")
}

fn chain_of(edit writer: Writer, rows: Table, margin: Distance) -> Chain {
  var builder = chains.Builder.new<Entry>(Chain {}, 3)
  rows.scan((offset, heading) => {
    builder.add(edit writer, Entry { bounds: heading.bounds.grown(margin), offset })
  })

  builder.flush(edit writer)
}

test "two tiles that see every shape report each pair once, whole or in blocks" (seed: u32) {
  var rng = random.new(seed)
  (roads, buildings) = (model.random_rows(edit rng, 5, 15), model.random_rows(edit rng, 9, 15))
  inputs = Inputs {
    roads: table_of("roads", roads),
    buildings: table_of("buildings", buildings),
    distance: rng.below(6),
    budget: Budget { memory: [1024, 3000, 10_000, 1 << 20][rng.below(4)] },
  }

  work = io.open_to_write("work")
  var whole = Tile { region: world, roads: Chain {}, buildings: Chain {} }
  file_changes.write_from(work, 0, (edit writer) => {
    whole.roads = chain_of(edit writer, inputs.roads, inputs.distance)
    whole.buildings = chain_of(edit writer, inputs.buildings, 0)
  })

  var found = List<(Int, Int)>()
  (low, high) = tiles.Cut { axis: :x, at: 0 }.halves(world)
  for region in [low, high] {
    join_tile(
      inputs,
      work,
      Tile { ..whole, region },
      pair => found.push((pair.building, pair.road)),
    )
  }

  expect found.sorted() == model.near_pairs(roads, buildings, inputs.distance)
}
