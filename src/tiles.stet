// The rules for tiles: which one reports a pair, and when one is split.
import ./plane { Axis, Bounds, Coordinate, Point, world }

// Whether the tile is the one to report this pair, whose boxes may be in many tiles. It is if it
// has the bottom left corner of their overlap.
pub fn owns_pair(region: Bounds, road: Bounds, building: Bounds) -> Bool {
  // Both boxes were copied into the tile, so it can see the pair.
  claim if result { region.meets(road) and region.meets(building) }
  claim if region == world { result == road.meets(building) }

  road.meets(building) and region.has(road.overlap_corner(building))
}

// The low half of a cut has the coordinates below `at`, and the high half has the rest.
pub data Cut { axis: Axis, at: Coordinate }

pub fn Cut.divides(self, region: Bounds) -> Bool { region.low(@axis) < @at <= region.high(@axis) }

pub fn Cut.halves(self, region: Bounds) -> (Bounds, Bounds) {
  require @divides(region)

  // Each point of the region is in exactly one half, and no other point is in either.
  claim every point: Point {
    Int(result.0.has(point)) + Int(result.1.has(point)) == Int(region.has(point))
  }

  // Of the boxes that touch the region, each half is given just those that touch it.
  claim every box: Bounds {
    if region.meets(box) {
      result.0.meets(box) == @is_low(box) and result.1.meets(box) == @is_high(box)
    }
  }

  match @axis {
    :x => (Bounds { ..region, right: @at - 1 }, Bounds { ..region, left: @at })
    :y => (Bounds { ..region, top: @at - 1 }, Bounds { ..region, bottom: @at })
  }
}

// A box that straddles the cut is both low and high.
pub fn Cut.is_low(self, box: Bounds) -> Bool { box.low(@axis) < @at }
pub fn Cut.is_high(self, box: Bounds) -> Bool { box.high(@axis) >= @at }

// However a tile is split, a pair that it owned has one owner afterward, and any other has none.
pub proof fn split_keeps_one_owner(region: Bounds, cut: Cut, road: Bounds, building: Bounds) {
  require cut.divides(region)

  claim Int(owns_pair(cut.halves(region).0, road, building))
      + Int(owns_pair(cut.halves(region).1, road, building))
    == Int(owns_pair(region, road, building))
}

// Whether it's worth splitting a tile with `load` boxes into halves with `low` and `high`.
pub fn reduces_load(load: Size, low: Size, high: Size) -> Bool {
  // Splitting comes to an end, and comparing each box with each in the halves is less work than in
  // the whole, however many boxes are copied into both.
  claim if result {
    low < load and high < load and low * low + high * high < load * load
  }

  claim result == (load > 0 and 3 * low <= 2 * load and 3 * high <= 2 * load)

  load > 0 and 3 * max(low, high) <= 2 * load
}

// Returns the cut that leaves the fewest boxes in the fuller half, if it reduces the load.
pub fn best_cut(region: Bounds, boxes: [Bounds]) -> Cut? {
  claim if result is some(cut) { cut.divides(region) }

  options = Axis.all.filter_map(axis => best_cut_on(axis, region, boxes))
  best = try options.min_by(option => (max(option.low, option.high), -option.spread))
  if reduces_load(boxes.size, best.low, best.high) { best.cut } else { none }
}

// `spread` breaks ties in favor of cutting across the longer side, which keeps tiles squarish.
data CutOption { cut: Cut, low: Size, high: Size, spread: Int }

// Only cuts at a box's low edge are tried, since moving a cut up to the next one never hurts.
fn best_cut_on(axis: Axis, region: Bounds, boxes: [Bounds]) -> CutOption? {
  claim if result is some(option) { option.cut.divides(region) }

  var lows = boxes.map(box => box.low(axis)), highs = boxes.map(box => box.high(axis))
  lows.sort_by_int(low => low)
  highs.sort_by_int(high => high)

  var best: CutOption? = none, ended = 0
  for low, at in lows {
    cut = Cut { axis, at }
    if (low > 0 and lows[low - 1] == at) or not cut.divides(region) { continue }
    while highs[ended] < at { ended += 1 }

    high = boxes.size - ended
    if best is some(other) and max(other.low, other.high) <= max(low, high) { continue }
    best = CutOption { cut, low, high, spread: lows[lows.size - 1] - lows[0] }
  }

  best
}
