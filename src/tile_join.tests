import file_changes { Writer }
import random
import system { FakeDisk }
import tasks
import ./model
import ./plane { Point, world }
import ./shapes { Row, Shape }

with Fs, Disk, FileInfo, FileControl = FakeDisk.new()

fn table_of(path: Path, rows: [Row]) -> Table {
  io.save("input", model.input_text(rows))
  _ = tables.save_input(path, budget.default_budget)
  tables.open_checked(path) else panic("it was just saved")
}

fn chain_of(edit writer: Writer, rows: Table, margin: Distance) -> Chain {
  var builder = chains.Builder.new<Entry>(Chain {}, 3)
  rows.scan((offset, heading) => {
    builder.add(edit writer, Entry { bounds: heading.bounds.grown(margin), offset })
  })

  builder.flush(edit writer)
}

fn only_tile(work: io.File, inputs: Inputs) -> Tile {
  var whole = Tile { region: world, roads: Chain {}, buildings: Chain {} }
  file_changes.write_from(work, 0, (edit writer) => {
    whole.roads = chain_of(edit writer, inputs.roads, inputs.distance)
    whole.buildings = chain_of(edit writer, inputs.buildings, 0)
  })

  whole
}

test "two tiles that see every shape report each pair once, whole or in blocks" (seed: u32) {
  var rng = random.new(seed)
  (roads, buildings) = (model.random_rows(edit rng, 5, 15), model.random_rows(edit rng, 9, 15))
  inputs = Inputs {
    roads: table_of("roads", roads),
    buildings: table_of("buildings", buildings),
    distance: rng.below(6),
    budget: Budget { memory: [1024, 3000, 10_000, 1 << 20][rng.below(4)] },
  }

  work = io.open_to_write("work")
  whole = only_tile(work, inputs)
  var found = List<(Int, Int)>()
  (low, high) = tiles.Cut { axis: :x, at: 0 }.halves(world)
  for region in [low, high] {
    join_tile(
      inputs,
      work,
      Tile { ..whole, region },
      pair => found.push((pair.building, pair.road)),
    )
  }

  expect found.sorted() == model.near_pairs(roads, buildings, inputs.distance)
}

// Lines that all start at the origin.
fn heap_of(count: Int, points: Int) -> List<Row> {
  shape = Shape { parts: [:line(List.filled_by(points, x => Point { x, y: 0 }))] }
  List.filled_by(count, id => Row { id, shape })
}

test "a crowded tile is joined without holding all of its boxes, candidates or roads" {
  (road_count, road_points, building_count) = each((4000, 1, 1), (1, 1, 4000), (100, 60, 1))
  inputs = Inputs {
    roads: table_of("roads", heap_of(road_count, road_points)),
    buildings: table_of("buildings", heap_of(building_count, 1)),
    distance: 0,
    budget: Budget { memory: 16 << 10 },
  }

  work = io.open_to_write("work")
  whole = only_tile(work, inputs)
  pair_count = tasks.isolated(limits: tasks.Limits { memory: 2 * inputs.budget.memory }, () => {
    var count = 0
    join_tile(inputs, work, whole, _ => count += 1)
    count
  })

  expect pair_count == road_count * building_count
}
