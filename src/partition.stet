// Copies shapes' boxes into tiles.
import file_changes { Writer }
import io
import ./budget { Budget }
import ./chains { Builder, Chain }
import ./layout { Layout, Sample }
import ./plane { Bounds, Distance, world }
import ./records
import ./sweep { Entry }
import ./tables { Table }
import ./tile_join { Inputs, Tile }

// Samples both tables, lays out tiles over the whole plane, and fills them.
pub fn first_tiles(edit writer: Writer, inputs: Inputs) -> List<Tile> {
  var sample = Sample.new(inputs.budget.sample_size())
  each_entry(inputs.roads, inputs.distance, entry => sample.add(entry.bounds))
  each_entry(inputs.buildings, 0, entry => sample.add(entry.bounds))

  // Aiming for half-full tiles leaves room for the sample's error.
  planned = layout.plan(sample, inputs.budget.capacity() / 2, inputs.budget.fanout())
  regions = planned.regions(world)

  var roads = Copier.new(planned, regions.size, inputs.budget)
  each_entry(inputs.roads, inputs.distance, entry => roads.add(edit writer, entry))
  road_chains = roads.finish(edit writer)

  var buildings = Copier.new(planned, regions.size, inputs.budget)
  each_entry(inputs.buildings, 0, entry => buildings.add(edit writer, entry))
  tiles_of(regions, road_chains, buildings.finish(edit writer))
}

fn each_entry<E>(
  rows: Table,
  margin: Distance,
  visit: fn(Entry) fails E | io.Error | records.Damaged,
) {
  rows.scan((offset, heading) => visit(Entry { bounds: heading.bounds.grown(margin), offset }))
}

fn tiles_of(regions: [Bounds], roads: [Chain], buildings: [Chain]) -> List<Tile> {
  List.filled_by(regions.size, i => Tile {
    region: regions[i],
    roads: roads[i],
    buildings: buildings[i],
  })
}

// Builds a chain for each of a layout's tiles.
type Copier { planned: Layout, builders: List<Builder<Entry>> }

fn Copier.new(planned: Layout, tile_count: Size, limits: Budget) -> Copier {
  builders = List.filled_by(tile_count, _ => Builder.new<Entry>(Chain {}, limits.page_items()))
  Copier { planned, builders }
}

fn Copier.add(edit self, edit writer: Writer, entry: Entry) {
  @planned.each_touched(entry.bounds, 0, number => @builders[number].add(edit writer, entry))
}

fn Copier.finish(take self, edit writer: Writer) -> List<Chain> {
  var filled = List<Chain>()
  for edit builder in @builders { filled.push(builder.flush(edit writer)) }
  filled
}
