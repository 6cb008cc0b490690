// Measures each pair of a finished join. A result only has ids, and a table has no index, so the
// rows are found by sorting.
import bytes { Anywhere, Bytes }
import io
import ./budget { Budget }
import ./closest { Role, Tree }
import ./finished { Finished }
import ./records
import ./routes { Measure, Route }
import ./shapes { Shape }
import ./sorter { Sortable, Sorter }
import ./tables { Extent, Table }

pub data Line is Bytes { road: Int, building: Int, measure: Measure }

// Either all of a road's lines have a chainage, or none has.
pub Line is Sortable {
  fn order(self) -> (Int, i128, Int) { (@road, @measure.place?.chainage else 0, @building) }
}

// Passes on a line for each of the join's pairs, in no useful order. It sorts in `folder`.
pub fn each_line<E>(
  joined: Finished,
  folder: Path,
  budget: Budget,
  visit: fn(Line) fails E | io.Error | records.Damaged,
) {
  var pairs = with_roads(joined, with_buildings(joined, folder, budget), folder, budget)
  var road: Held<Route>? = none, building: Held<Tree>? = none, count = 0
  pairs.each_in_order(pair => {
    edit from = hold(edit road, joined.roads, pair.road, Route.new)
    edit to = hold(edit building, joined.buildings, pair.building, Tree.new)

    // The larger shape is the one to search, since the smaller may be read again for each pair.
    measure = from.shape.measure(edit to.shape, pair.larger(), joined.distance())
      else fail joined.pairs.damaged()
    visit(Line { road: from.id, building: to.id, measure })
    count += 1
  })

  if count != joined.pairs.summary.tally.pairs { fail joined.pairs.damaged() }
}

// The row that was read last.
data Held<T> { offset: Size, id: Int, shape: T }

fn hold<T: Owned>(
  edit held: Held<T>?,
  rows: Table,
  wanted: Extent,
  prepare: fn(Shape) -> T,
) -> edit Held<T> fails io.Error | records.Damaged {
  if held?.offset != wanted.offset {
    // The old shape goes first, so that memory needn't have room for both.
    held = none
    row = rows.row_at(wanted.offset)
    held = Held { offset: wanted.offset, id: row.id, shape: prepare(row.shape) }
  }

  held else panic("it was just read")
}

data RowPair is Bytes { road: Extent, building: Extent }

fn RowPair.larger(self) -> Role {
  if @road.size >= @building.size { :road } else { :building }
}

// Pairs are grouped by the larger of their rows. So a long road or a huge building is read once for
// all of the smaller shapes that are near it, whatever the memory.
RowPair is Sortable {
  fn order(self) -> (Bool, Size, Size) {
    match @larger() {
      :road => (false, @road.offset, @building.offset)
      :building => (true, @building.offset, @road.offset)
    }
  }
}

// Returns a request for each pair's road, which carries its building's row.
fn with_buildings(joined: Finished, folder: Path, budget: Budget) -> Sorter<Lookup<Extent>> {
  var by_building = Sorter.new<Lookup<Int>>(folder, budget)
  joined.pairs.each_pair((building, road) => by_building.add(:request(building, road)))

  var by_road = Sorter.new<Lookup<Extent>>(folder, budget)
  look_up<Int>(joined.buildings, by_building, (row, road) => {
    by_road.add(:request(road, row else fail joined.pairs.damaged()))
  })

  by_road
}

fn with_roads(
  joined: Finished,
  take by_road: Sorter<Lookup<Extent>>,
  folder: Path,
  budget: Budget,
) -> Sorter<RowPair> {
  var pairs = Sorter.new<RowPair>(folder, budget)
  look_up<Extent>(joined.roads, by_road, (row, building) => {
    pairs.add(RowPair { road: row else fail joined.pairs.damaged(), building })
  })

  pairs
}

// A row sorts just before the requests for its id.
type Lookup<T> = row(id: Int, Extent) | request(id: Int, carried: T)

Lookup<T: Bytes<For>> is Bytes

Lookup<T: Bytes<Anywhere> + Plain> is Sortable {
  fn order(self) -> (Int, Bool) {
    match self {
      :row(id, _) => (id, false)
      :request(id, _) => (id, true)
    }
  }
}

// Passes on each request's row, or none if the table has no such id, and what the request carries.
fn look_up<T: Bytes<Anywhere> + Plain, E>(
  rows: Table,
  take lookups: Sorter<Lookup<T>>,
  answer: fn(Extent?, T) fails E | io.Error | records.Damaged,
) {
  rows.scan_extents((id, extent) => lookups.add(:row(id, extent)))
  var latest: (Int, Extent)? = none
  lookups.each_in_order(lookup => match lookup {
    :row(id, extent) => latest = (id, extent)
    :request(id, carried) => answer(if latest?.0 == id { latest?.1 } else { none }, carried)
  })
}
