// Finds the boxes that meet, by sweeping a line across them.
import bytes { Bytes }
import ./plane { Axis, Bounds }

// A shape's box, and the offset of its row in its table. A road's box is grown by the distance.
pub data Entry is Bytes { bounds: Bounds, offset: Size }

// For each of its boxes, how many pairs that don't meet a sweep may look at.
type Patience = Int where it >= 1

// Dividing the boxes takes about as long as this.
const usual_patience: Patience = 128

// Passes on each road and building whose boxes meet, once. It leaves the lists in another order.
pub fn sweep<E>(edit roads: [Entry], edit buildings: [Entry], visit: fn(Entry, Entry) fails E) {
  claim if succeeds { has_swept(old roads, old buildings) }
  claim is_permutation(roads, old roads) and is_permutation(buildings, old buildings)

  sweep_or_divide(edit roads, edit buildings, usual_patience, visit)
}

// Whether each pair whose boxes meet has been passed on once, and no other has.
spec fn has_swept(roads: [Entry], buildings: [Entry]) -> Bool {
  every road: Entry {
    every building: Entry {
      pass_on(road, building).calls.size == pairings(roads, buildings, road, building)
    }
  }
}

// If boxes line up both ways, as along a bend, no axis suits them all. So a sweep that runs out of
// patience stops, and what's left is swept in two parts.
fn sweep_or_divide<E>(
  edit roads: [Entry],
  edit buildings: [Entry],
  patience: Patience,
  visit: fn(Entry, Entry) fails E,
) {
  claim if succeeds { has_swept(old roads, old buildings) }
  claim is_permutation(roads, old roads) and is_permutation(buildings, old buildings)

  axis = sweep_axis(roads, buildings)
  roads.sort_by_int(entry => entry.bounds.low(axis))
  buildings.sort_by_int(entry => entry.bounds.low(axis))

  // Whichever box the line reaches next is paired with those that it hasn't passed yet.
  var next_road = 0, next_building = 0, misses = 0
  while next_road < roads.size and next_building < buildings.size {
    invariant every road: Entry {
      every building: Entry {
        pass_on(road, building).calls.size
            + pairings(roads[next_road..], buildings[next_building..], road, building)
          == pairings(roads, buildings, road, building)
      }
    }

    if misses > patience * (roads.size + buildings.size) {
      return sweep_halves(edit roads[next_road..], edit buildings[next_building..], patience, visit)
    }

    if roads[next_road].bounds.low(axis) <= buildings[next_building].bounds.low(axis) {
      misses += pair_with_ahead(roads[next_road], true, buildings[next_building..], axis, visit)
      next_road += 1
    } else {
      misses += pair_with_ahead(buildings[next_building], false, roads[next_road..], axis, visit)
      next_building += 1
    }
  }
}

// Each building is in just one half, so no pair is found twice.
fn sweep_halves<E>(
  edit roads: [Entry],
  edit buildings: [Entry],
  patience: Patience,
  visit: fn(Entry, Entry) fails E,
) {
  claim if succeeds { has_swept(old roads, old buildings) }
  claim is_permutation(roads, old roads) and is_permutation(buildings, old buildings)

  box = box_around(buildings)
  axis = if box.right - box.left >= box.top - box.bottom { Axis.x } else { Axis.y }
  buildings.sort_by_int(entry => entry.bounds.low(axis) + entry.bounds.high(axis))
  half = buildings.size / 2
  sweep_nearby(edit roads, edit buildings[..half], patience, visit)
  sweep_nearby(edit roads, edit buildings[half..], patience, visit)
}

// Sweeps the buildings with just the roads that reach the box around them.
fn sweep_nearby<E>(
  edit roads: [Entry],
  edit buildings: [Entry],
  patience: Patience,
  visit: fn(Entry, Entry) fails E,
) {
  claim if succeeds { has_swept(old roads, old buildings) }
  claim is_permutation(roads, old roads) and is_permutation(buildings, old buildings)

  if buildings.is_empty() { return }

  count = move_to_front(edit roads, box_around(buildings))
  sweep_or_divide(edit roads[..count], edit buildings, patience, visit)
}

fn box_around(entries: [Entry]) -> Bounds {
  claim every entry in entries { result.holds(entry.bounds) }

  var box = entries[0].bounds
  for entry in entries { box = box.union(entry.bounds) }
  box
}

// Moves the entries that meet the box to the front, and returns how many there are.
fn move_to_front(edit entries: [Entry], box: Bounds) -> Size {
  claim is_permutation(entries, old entries) and result <= entries.size
  claim every entry in entries[result..] { not entry.bounds.meets(box) }

  var count: Size = 0
  for at in 0..entries.size {
    if entries[at].bounds.meets(box) {
      entries.swap(count, at)
      count += 1
    }
  }

  count
}

// How often a pair should be found. If no list has an entry twice, that's once or not at all.
spec fn pairings(roads: [Entry], buildings: [Entry], road: Entry, building: Entry) -> Int {
  if road.bounds.meets(building.bounds) {
    roads.count_of(road) * buildings.count_of(building)
  } else {
    0
  }
}

// Every pair goes through here, so that claims can count them.
fn pass_on<E>(road: Entry, building: Entry, visit: fn(Entry, Entry) fails E) {
  visit(road, building)
}

// Only the prover uses this. A claim can't name the calls of `visit`, but it can read what one
// collects, and `pass_on` can't tell this closure from any other.
fn pairs_passed_on(road: Entry, building: Entry) -> List<(Entry, Entry)> {
  claim result == [(road, building)]

  var pairs = List<(Entry, Entry)>()
  pass_on(road, building, (first, second) => pairs.push((first, second)))
  pairs
}

spec fn is_in_order(entries: [Entry], axis: Axis) -> Bool {
  every j in 0..entries.size {
    every i in 0..j { entries[i].bounds.low(axis) <= entries[j].bounds.low(axis) }
  }
}

// Pairs a road with the buildings ahead of it, or a building with the roads. Returns how many it
// looked at that it doesn't meet.
fn pair_with_ahead<E>(
  entry: Entry,
  is_road: Bool,
  ahead: [Entry],
  axis: Axis,
  visit: fn(Entry, Entry) fails E,
) -> Size {
  proved require is_in_order(ahead, axis)
  claim if succeeds { has_paired(entry, is_road, ahead) }

  // Once a box is found to begin past the entry's end, no other is looked at.
  claim before plane.Bounds.low(_, _) {
    every plane.Bounds.low(_, _) returned low { low <= entry.bounds.high(axis) }
  } except [visit]

  end = entry.bounds.high(axis)
  var misses: Size = 0
  for at, other in ahead {
    invariant has_paired(entry, is_road, ahead[..at])

    if other.bounds.low(axis) > end { break }
    if not other.bounds.meets(entry.bounds) {
      misses += 1
    } else if is_road {
      pass_on(entry, other, visit)
    } else {
      pass_on(other, entry, visit)
    }
  }

  misses
}

spec fn has_paired(entry: Entry, is_road: Bool, others: [Entry]) -> Bool {
  every road: Entry {
    every building: Entry {
      (ours, theirs) = if is_road { (road, building) } else { (building, road) }
      pass_on(road, building).calls.size
        == if ours == entry and road.bounds.meets(building.bounds) {
          others.count_of(theirs)
        } else {
          0
        }
    }
  }
}

// A sweep looks at every pair that overlaps along its axis. So for a village along a road that runs
// north, it has to go north too. A few pairs are enough to tell.
fn sweep_axis(roads: [Entry], buildings: [Entry]) -> Axis {
  var on_x = 0, on_y = 0
  for road in spaced_boxes(roads) {
    for building in spaced_boxes(buildings) {
      on_x += Int(road.left <= building.right and building.left <= road.right)
      on_y += Int(road.bottom <= building.top and building.bottom <= road.top)
    }
  }

  if on_x <= on_y { :x } else { :y }
}

fn spaced_boxes(entries: [Entry]) -> List<Bounds> {
  count = min(entries.size, 64)
  List.filled_by(count, i => entries[i * entries.size / count].bounds)
}
