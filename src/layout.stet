// Divides the whole plane into tiles, going by a sample of the boxes.
import random
import ./plane { Bounds, Point, world }
import ./tiles { Cut }

// Each box that's added has the same chance of being kept. The seed is fixed, so runs repeat.
pub type Sample {
  size: Size,
  rng: random.Rng = random.new(1),
  pub readonly seen: Size = 0,
  pub readonly boxes: List<Bounds> = [],
}
  claim @boxes.size <= @size

pub fn Sample.new(size: Size) -> Sample { Sample { size } }

pub fn Sample.add(edit self, box: Bounds) {
  @seen += 1
  if @boxes.size < @size { return @boxes.push(box) }

  slot = @rng.below(@seen)
  if slot < @size { @boxes[slot] = box }
}

// Tiles are numbered from 0, with a fork's `low_tiles` before those of its high half.
pub type Layout = tile | fork(cut: Cut, low_tiles: Int, low: Layout, high: Layout)

// Whether each cut lies inside the region that it divides, and each fork counts its tiles rightly.
pub spec fn Layout.fits(self, whole: Bounds) -> Bool {
  :fork(cut, low_tiles, low, high) = self else return true
  cut.divides(whole)
    and low.fits(cut.halves(whole).0)
    and high.fits(cut.halves(whole).1)
    and low_tiles == low.region_list(cut.halves(whole).0).size
}

// The tiles into which the layout divides `whole`, by number.
pub spec fn Layout.region_list(self, whole: Bounds) -> [Bounds] {
  claim result.size >= 1
  claim every region in result { whole.holds(region) }

  :fork(cut, _, low, high) = self else return [whole]
  if not cut.divides(whole) { return [whole] }
  low.region_list(cut.halves(whole).0) + high.region_list(cut.halves(whole).1)
}

// Cuts until a tile is expected to hold at most `target` boxes, no cut helps, or there are
// `max_tiles` of them.
pub fn plan(sample: Sample, target: Int, max_tiles: Int) -> Layout {
  claim result.fits(world) and result.region_list(world).size <= max(max_tiles, 1)

  if sample.seen <= target { return :tile }

  sample_target = Int(i128(target) * sample.boxes.size / sample.seen)
  plan_region(world, sample.boxes, sample_target, max_tiles)
}

fn plan_region(region: Bounds, boxes: [Bounds], target: Int, max_tiles: Int) -> Layout {
  claim result.fits(region) and result.region_list(region).size <= max(max_tiles, 1)

  if boxes.size <= target or max_tiles < 2 { return :tile }

  cut = tiles.best_cut(region, boxes) else return :tile
  (low_region, high_region) = cut.halves(region)
  low = plan_region(low_region, boxes.filter(box => cut.is_low(box)), target, max_tiles / 2)
  low_tiles = low.regions(low_region).size
  high_boxes = boxes.filter(box => cut.is_high(box))
  :fork(cut, low_tiles, low, plan_region(high_region, high_boxes, target, max_tiles - low_tiles))
}

pub fn Layout.regions(self, whole: Bounds) -> List<Bounds> {
  claim result == @region_list(whole)

  // The tiles leave no gap and don't overlap.
  claim every point: Point {
    result.count(region => region.has(point)) == Int(whole.has(point))
  }

  // Any two boxes that meet are reported by exactly one of the world's tiles.
  claim every road: Bounds {
    every building: Bounds {
      result.count(region => tiles.owns_pair(region, road, building))
        == Int(tiles.owns_pair(whole, road, building))
    }
  }

  :fork(cut, _, low, high) = self else return [whole]
  (low_region, high_region) = cut.halves(whole)
  low.regions(low_region) + high.regions(high_region)
}

// Adds the number of each tile that the box touches. `first` is the first tile's number.
pub fn Layout.add_touched(self, box: Bounds, first: Int, edit numbers: List<Int>) {
  // Each of those tiles is added once, and no other is.
  claim every whole: Bounds {
    every number: Int {
      if @fits(whole) and whole.meets(box) {
        numbers.count_of(number)
          == (old numbers).count_of(number)
            + Int(is_touched(@region_list(whole), number - first, box))
      }
    }
  }

  :fork(cut, low_tiles, low, high) = self else return numbers.push(first)
  if cut.is_low(box) { low.add_touched(box, first, edit numbers) }
  if cut.is_high(box) { high.add_touched(box, first + low_tiles, edit numbers) }
}

pub spec fn is_touched(regions: [Bounds], number: Int, box: Bounds) -> Bool {
  0 <= number < regions.size and regions[number].meets(box)
}
