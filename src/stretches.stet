// Groups the near buildings on each side of a road into stretches that might share a barrier.
import bytes { Bytes }
import ./optionals { as_list }
import ./plane { Distance }
import ./sorter { Sortable }
import ./survey { Line }

// A road without chainage has no sides. It's one `whole` verge, with every building at 0.
pub type Verge = left | right | whole

// A building on one verge of a road.
pub data Mark is Bytes { road: Int, verge: Verge, chainage: i128, distance: Distance }

pub Mark is Sortable {
  fn order(self) -> (Int, Int, i128) { (@road, Int(@verge), @chainage) }
}

// Returns none if the line's building doesn't count on this verge.
pub fn mark_on(verge: Verge, line: Line) -> Mark? {
  // A building counts on its own side, on each if it's on both, and otherwise on the whole road.
  claim (result is not none) == match verge {
    :left => line.measure.place is some(at) and at.side is not :right
    :right => line.measure.place is some(at) and at.side is not :left
    :whole => line.measure.place is none
  }

  claim if result is some(mark) {
    (mark.road, mark.verge, mark.distance) == (line.road, verge, line.measure.distance)
      and if line.measure.place is some(at) {
        mark.chainage == at.chainage
      } else {
        mark.chainage == 0
      }
  }

  place = line.measure.place
  counts = match place?.side {
    some(:left) => verge is :left
    some(:right) => verge is :right
    some(:both) => verge is :left | :right
    none => verge is :whole
  }

  if not counts { return none }
  Mark { road: line.road, verge, chainage: place?.chainage else 0, distance: line.measure.distance }
}

pub data Stretch {
  road: Int,
  verge: Verge,
  from: i128,
  to: i128,
  buildings: Int,
  nearest: Distance,
}

// `open` is the latest stretch, which is the last one once every mark has been added. `closed` is
// all that `add` has returned.
pub type Grouper {
  gap: Distance,
  pub readonly open: Stretch? = none,
  pub readonly given: ProofOnly<List<Mark>> = proof_only([]),
  pub readonly closed: ProofOnly<List<Stretch>> = proof_only([]),
}
  // On each verge of each road, the stretches count every mark, and none twice.
  claim every road: Int {
    every verge: Verge {
      (@closed + as_list(@open)).sum(stretch => stretch.buildings_on(road, verge))
        == @given.count(mark => mark.road == road and mark.verge == verge)
    }
  }

spec fn Stretch.buildings_on(self, road: Int, verge: Verge) -> Int {
  if @road == road and @verge == verge { @buildings } else { 0 }
}

pub fn Grouper.new(gap: Distance) -> Grouper {
  claim result.given.is_empty() and result.closed.is_empty()

  Grouper { gap }
}

// Marks have to come in order. Returns the stretch before, if this mark begins another.
pub fn Grouper.add(edit self, mark: Mark) -> Stretch? {
  claim @given == old @given + [mark] and @closed == old @closed + as_list(result)

  // It joins the stretch before just if that's on its verge, and ended at most the gap before it.
  claim @open is some(now)
    and (now.road, now.verge, now.to) == (mark.road, mark.verge, mark.chainage)
    and if old @open is some(last)
        and (last.road, last.verge) == (mark.road, mark.verge)
        and mark.chainage <= last.to + @gap {
          result is none
            and now.from == last.from
            and now.nearest == min(last.nearest, mark.distance)
        } else {
          result == old @open and (now.from, now.nearest) == (mark.chainage, mark.distance)
        }

  @given = proof_only(@given + [mark])
  Mark { road, verge, chainage, distance } = mark
  if edit @open is some(stretch)
      and (stretch.road, stretch.verge) == (road, verge)
      and chainage - stretch.to <= @gap {
    stretch.to = chainage
    stretch.buildings += 1
    stretch.nearest = min(stretch.nearest, distance)
    return none
  }

  next = Stretch { road, verge, from: chainage, to: chainage, buildings: 1, nearest: distance }
  @closed = proof_only(@closed + as_list(@open))
  replace(edit @open, next)
}
