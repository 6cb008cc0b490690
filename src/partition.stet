// Copies shapes' boxes into tiles.
import file_changes { Writer }
import io
import ./budget { Budget }
import ./chains { Builder, Chain }
import ./layout { Layout, Sample }
import ./plane { Bounds, Distance, world }
import ./records
import ./sweep { Entry }
import ./tables { Table }
import ./tile_join { Inputs, Tile }
import ./tiles

// Samples both tables, lays out tiles over the whole plane, and fills them.
pub fn first_tiles(edit writer: Writer, inputs: Inputs) -> List<Tile> {
  var sample = Sample.new(inputs.budget.sample_size())
  each_entry(inputs.roads, inputs.distance, entry => sample.add(entry.bounds))
  each_entry(inputs.buildings, 0, entry => sample.add(entry.bounds))

  // Aiming for half-full tiles leaves room for the sample's error.
  planned = layout.plan(sample, inputs.budget.capacity() / 2, inputs.budget.fanout())

  var roads = Copier.new(planned, world, inputs.budget)
  each_entry(inputs.roads, inputs.distance, entry => roads.add(edit writer, entry))
  road_chains = roads.finish(edit writer)

  var buildings = Copier.new(planned, world, inputs.budget)
  each_entry(inputs.buildings, 0, entry => buildings.add(edit writer, entry))
  tiles_of(planned.regions(world), road_chains, buildings.finish(edit writer))
}

// Returns the tile's two halves, or none if no cut was found that reduces its load.
pub fn split(edit writer: Writer, work: io.File, tile: Tile, limits: Budget) -> (Tile, Tile)? {
  claim if succeeds and result is some((low, high)) {
    3 * low.load() <= 2 * tile.load() and 3 * high.load() <= 2 * tile.load()
  }

  var sample = Sample.new(limits.sample_size())
  for chain in [tile.roads, tile.buildings] {
    chains.each_item<Entry>(work, chain, entry => sample.add(entry.bounds))
  }

  cut = try tiles.best_cut(tile.region, sample.boxes)
  planned = Layout.fork(cut, 1, :tile, :tile)
  roads = copy_to_halves(edit writer, work, tile.roads, planned, tile.region, limits)
  buildings = copy_to_halves(edit writer, work, tile.buildings, planned, tile.region, limits)
  halves = tiles_of(planned.regions(tile.region), roads, buildings)

  // The sample only proposes, and the true loads decide. Halves that fail are never pointed at.
  (low, high) = (halves[0], halves[1])
  if tiles.reduces_load(tile.load(), low.load(), high.load()) { (low, high) } else { none }
}

fn copy_to_halves(
  edit writer: Writer,
  work: io.File,
  chain: Chain,
  planned: Layout,
  whole: Bounds,
  limits: Budget,
) -> List<Chain> {
  proved require planned.fits(whole)

  var copier = Copier.new(planned, whole, limits)
  chains.each_item<Entry>(work, chain, entry => copier.add(edit writer, entry))
  copier.finish(edit writer)
}

fn each_entry<E>(
  rows: Table,
  margin: Distance,
  visit: fn(Entry) fails E | io.Error | records.Damaged,
) {
  rows.scan((offset, heading) => visit(Entry { bounds: heading.bounds.grown(margin), offset }))
}

fn tiles_of(regions: [Bounds], roads: [Chain], buildings: [Chain]) -> List<Tile> {
  List.filled_by(regions.size, i => Tile {
    region: regions[i],
    roads: roads[i],
    buildings: buildings[i],
  })
}

// Builds a chain for each of a layout's tiles.
type Copier {
  planned: Layout,
  whole: Bounds,
  builders: List<Builder<Entry>>,
  touched: List<Int> = [],  // This is only kept to save allocating it for each box.
}
  claim @planned.fits(@whole) and @builders.size == @planned.region_list(@whole).size

fn Copier.new(planned: Layout, whole: Bounds, limits: Budget) -> Copier {
  proved require planned.fits(whole)

  builders = planned.regions(whole).map(_ => Builder.new<Entry>(Chain {}, limits.page_items()))
  Copier { planned, whole, builders }
}

fn Copier.add(edit self, edit writer: Writer, entry: Entry) {
  // The box is copied once into each tile that it touches, and into no other.
  claim if succeeds and @whole.meets(entry.bounds) {
    every number, region in @planned.region_list(@whole) {
      had = (old @builders)[number].added
      @builders[number].added == if region.meets(entry.bounds) { had + [entry] } else { had }
    }
  }

  @touched.clear()
  @planned.add_touched(entry.bounds, 0, edit @touched)
  for at, number in @touched {
    invariant @builders.size == (old @builders).size
    invariant every i in 0..@builders.size {
      had = (old @builders)[i].added
      (@touched[..at].count_of(i) != 0 or @builders[i].added == had)
        and (@touched[..at].count_of(i) != 1 or @builders[i].added == had + [entry])
    }

    @builders[number].add(edit writer, entry)
  }
}

fn Copier.finish(take self, edit writer: Writer) -> List<Chain> {
  var filled = List<Chain>()
  for edit builder in @builders { filled.push(builder.flush(edit writer)) }
  filled
}
