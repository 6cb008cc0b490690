// Groups the near buildings on each side of a road into stretches that might share a barrier.
import bytes { Bytes }
import ./plane { Distance }
import ./sorter { Sortable }
import ./survey { Line }

// A road without chainage has no sides. It's one `whole` verge, with every building at 0.
pub type Verge = left | right | whole

// A building on one verge of a road.
pub data Mark is Bytes { road: Int, verge: Verge, chainage: i128, distance: Distance }

pub Mark is Sortable {
  fn order(self) -> (Int, Int, i128) { (@road, Int(@verge), @chainage) }
}

// Returns none if the line's building doesn't count on this verge.
pub fn mark_on(verge: Verge, line: Line) -> Mark? {
  place = line.measure.place
  counts = match place?.side {
    some(:left) => verge is :left
    some(:right) => verge is :right
    some(:both) => verge is :left | :right
    none => verge is :whole
  }

  if not counts { return none }
  Mark { road: line.road, verge, chainage: place?.chainage else 0, distance: line.measure.distance }
}

pub data Stretch {
  road: Int,
  verge: Verge,
  from: i128,
  to: i128,
  buildings: Int,
  nearest: Distance,
}

// `open` is the latest stretch, which is the last one once every mark has been added.
pub type Grouper { gap: Distance, pub readonly open: Stretch? = none }

pub fn Grouper.new(gap: Distance) -> Grouper { Grouper { gap } }

// Marks have to come in order. Returns the stretch before, if this mark begins another.
pub fn Grouper.add(edit self, mark: Mark) -> Stretch? {
  Mark { road, verge, chainage, distance } = mark
  if edit @open is some(stretch)
      and (stretch.road, stretch.verge) == (road, verge)
      and chainage - stretch.to <= @gap {
    stretch.to = chainage
    stretch.buildings += 1
    stretch.nearest = min(stretch.nearest, distance)
    return none
  }

  next = Stretch { road, verge, from: chainage, to: chainage, buildings: 1, nearest: distance }
  replace(edit @open, next)
}
