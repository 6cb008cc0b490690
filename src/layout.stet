// Divides the whole plane into tiles, going by a sample of the boxes.
import random
import ./plane { Bounds, Point, world }
import ./tiles { Cut }

// Each box that's added has the same chance of being kept. The seed is fixed, so runs repeat.
pub type Sample {
  size: Size,
  rng: random.Rng = random.new(1),
  pub readonly seen: Size = 0,
  pub readonly boxes: List<Bounds> = [],
}
  claim @boxes.size <= @size

pub fn Sample.new(size: Size) -> Sample { Sample { size } }

pub fn Sample.add(edit self, box: Bounds) {
  @seen += 1
  if @boxes.size < @size { return @boxes.push(box) }

  slot = @rng.below(@seen)
  if slot < @size { @boxes[slot] = box }
}

// Tiles are numbered from 0, with a fork's `low_tiles` before those of its high half.
pub type Layout = tile | fork(cut: Cut, low_tiles: Int, low: Layout, high: Layout)

// Cuts until a tile is expected to hold at most `target` boxes, no cut helps, or there are
// `max_tiles` of them.
pub fn plan(sample: Sample, target: Int, max_tiles: Int) -> Layout {
  if sample.seen <= target { return :tile }

  sample_target = Int(i128(target) * sample.boxes.size / sample.seen)
  plan_region(world, sample.boxes, sample_target, max_tiles)
}

fn plan_region(region: Bounds, boxes: [Bounds], target: Int, max_tiles: Int) -> Layout {
  if boxes.size <= target or max_tiles < 2 { return :tile }

  cut = tiles.best_cut(region, boxes) else return :tile
  (low_region, high_region) = cut.halves(region)
  low = plan_region(low_region, boxes.filter(box => cut.is_low(box)), target, max_tiles / 2)
  low_tiles = low.regions(low_region).size
  high_boxes = boxes.filter(box => cut.is_high(box))
  :fork(cut, low_tiles, low, plan_region(high_region, high_boxes, target, max_tiles - low_tiles))
}

// The tiles into which the layout divides `whole`, by number.
pub fn Layout.regions(self, whole: Bounds) -> List<Bounds> {
  // The tiles leave no gap and don't overlap.
  claim every point: Point {
    result.count(region => region.has(point)) == Int(whole.has(point))
  }

  // Any two boxes that meet are reported by exactly one of the world's tiles.
  claim every road: Bounds {
    every building: Bounds {
      result.count(region => tiles.owns_pair(region, road, building))
        == Int(tiles.owns_pair(whole, road, building))
    }
  }

  :fork(cut, _, low, high) = self else return [whole]
  (low_region, high_region) = cut.halves(whole)
  low.regions(low_region) + high.regions(high_region)
}

// Passes on the number of each tile that the box touches. `first` is the first tile's number.
pub fn Layout.each_touched<E>(self, box: Bounds, first: Int, visit: fn(Int) fails E) {
  :fork(cut, low_tiles, low, high) = self else return visit(first)
  if cut.is_low(box) { low.each_touched(box, first, visit) }
  if cut.is_high(box) { high.each_touched(box, first + low_tiles, visit) }
}
