// Joins one tile: sweeps its boxes for candidates, and then checks their true outlines.
import bytes { Bytes }
import io
import ./budget { Budget }
import ./chains { Chain }
import ./outlines { Outline }
import ./plane { Bounds, Distance }
import ./records
import ./sweep { Entry }
import ./tables { Table }
import ./tiles

// The chains hold an Entry for each shape whose box touches the region.
pub data Tile is Bytes { region: Bounds, roads: Chain, buildings: Chain }

pub fn Tile.load(self) -> Size { @roads.size + @buildings.size }
pub fn Tile.is_crowded(self, budget: Budget) -> Bool { @load() > budget.capacity() }

pub data Inputs { roads: Table, buildings: Table, distance: Distance, budget: Budget }

// The ids of a building and a road that's near it.
pub data Pair is Bytes { building: Int, road: Int }

// The offsets of two rows whose boxes meet.
data Candidate { road: Size, building: Size }

// Passes on the near pairs that the tile owns. If it's crowded, each block of its roads is swept
// with each block of its buildings in turn.
pub fn join_tile<E>(
  inputs: Inputs,
  work: io.File,
  tile: Tile,
  report: fn(Pair) fails E | io.Error | records.Damaged,
) {
  // However large the tile is, only a block of each table is held, and a crowded tile's two blocks
  // fit in memory together.
  claim before sweep.sweep(roads, buildings, _) {
    room = inputs.budget.capacity()
    max(roads.size, buildings.size) <= room
      and (tile.roads.size + tile.buildings.size <= room or roads.size + buildings.size <= room)
  }

  // Candidates are checked a batch at a time.
  claim before check_outlines(given, batch, _) { batch.size <= given.budget.capacity() }
  claim before Batch.new(given) { given.budget == inputs.budget }

  capacity = inputs.budget.capacity()
  block_items = if tile.is_crowded(inputs.budget) { capacity / 2 } else { capacity }
  var batch = Batch.new(inputs)
  chains.each_block<Entry>(work, tile.roads, block_items, (edit roads) => {
    chains.each_block<Entry>(work, tile.buildings, block_items, (edit buildings) => {
      sweep.sweep(edit roads, edit buildings, (road, building) => {
        if not tiles.owns_pair(tile.region, road.bounds, building.bounds) { return }

        batch.add(Candidate { road: road.offset, building: building.offset }, report)
      })
    })
  })

  batch.check(report)
}

// The candidates that haven't been checked yet.
type Batch { inputs: read Inputs, candidates: List<Candidate> = [] }
  claim @candidates.size <= @inputs.budget.capacity()

fn Batch.new(inputs: Inputs) -> Batch { Batch { inputs } }

fn Batch.add<E>(
  edit self,
  candidate: Candidate,
  report: fn(Pair) fails E | io.Error | records.Damaged,
) {
  if @candidates.size == @inputs.budget.capacity() { @check(report) }
  @candidates.push(candidate)
}

fn Batch.check<E>(edit self, report: fn(Pair) fails E | io.Error | records.Damaged) {
  check_outlines(@inputs, edit @candidates, report)
  @candidates.clear()
}

data Road { id: Int, outline: Outline }

// Holds as many of the roads as fit, and reads their buildings in the order of the file.
fn check_outlines<E>(
  inputs: Inputs,
  edit candidates: [Candidate],
  report: fn(Pair) fails E | io.Error | records.Damaged,
) {
  candidates.sort_by_int(candidate => candidate.road)
  var start = 0
  while start < candidates.size {
    (roads, count) = read_roads(inputs, candidates[start..])
    edit group = candidates[start..start + count]
    group.sort_by_int(candidate => candidate.building)
    for of_building in group.chunks_by(candidate => candidate.building) {
      building = inputs.buildings.row_at(of_building[0].building)
      outline = Outline.new(building.shape)
      for candidate in of_building {
        road = roads.get(candidate.road) else panic("the group's roads were all read")
        if road.outline.is_near(outline, inputs.distance) {
          report(Pair { building: building.id, road: road.id })
        }
      }
    }

    start += count
  }
}

spec fn total_weight(roads: Map<Size, Road>) -> Int {
  roads.entry_list().sum(entry => entry.value.outline.weight())
}

spec fn is_light(roads: Map<Size, Road>, limit: Int) -> Bool {
  roads.is_empty() or any _, road in roads { total_weight(roads) - road.outline.weight() < limit }
}

// Returns the first candidates' roads by offset, and how many candidates that covers.
fn read_roads(inputs: Inputs, candidates: [Candidate]) -> (Map<Size, Road>, Size) {
  // Apart from one, which may be of any size, the roads fit in half of the memory.
  claim if succeeds { is_light(result.0, inputs.budget.capacity() / 2) }

  // The first candidate is always covered, and each one that's covered has its road.
  claim if succeeds {
    min(1, candidates.size) <= result.1 <= candidates.size
      and every candidate in candidates[..result.1] { result.0.has(candidate.road) }
  }

  var roads = Map<Size, Road>(), weight = 0
  for index, candidate in candidates {
    invariant weight == total_weight(roads) and is_light(roads, inputs.budget.capacity() / 2)

    if roads.has(candidate.road) { continue }
    if weight >= inputs.budget.capacity() / 2 { return (roads, index) }

    row = inputs.roads.row_at(candidate.road)
    outline = Outline.new(row.shape)
    weight += outline.weight()
    roads[candidate.road] = Road { id: row.id, outline }
  }

  (roads, candidates.size)
}
