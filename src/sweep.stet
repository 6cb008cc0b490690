// Finds the boxes that meet, by sweeping a line across them.
import bytes { Bytes }
import ./plane { Axis, Bounds }

// A shape's box, and the offset of its row in its table. A road's box is grown by the distance.
pub data Entry is Bytes { bounds: Bounds, offset: Size }

// Passes on each road and building whose boxes meet, once. It leaves the lists in another order.
pub fn sweep<E>(edit roads: [Entry], edit buildings: [Entry], visit: fn(Entry, Entry) fails E) {
  axis = sweep_axis(roads, buildings)
  roads.sort_by_int(entry => entry.bounds.low(axis))
  buildings.sort_by_int(entry => entry.bounds.low(axis))

  // Whichever box the line reaches next is paired with those that it hasn't passed yet.
  var next_road = 0, next_building = 0
  while next_road < roads.size and next_building < buildings.size {
    road = roads[next_road]
    building = buildings[next_building]
    if road.bounds.low(axis) <= building.bounds.low(axis) {
      each_meeting(road.bounds, buildings[next_building..], axis, other => visit(road, other))
      next_road += 1
    } else {
      each_meeting(building.bounds, roads[next_road..], axis, other => visit(other, building))
      next_building += 1
    }
  }
}

fn each_meeting<E>(box: Bounds, ahead: [Entry], axis: Axis, visit: fn(Entry) fails E) {
  end = box.high(axis)
  for entry in ahead {
    if entry.bounds.low(axis) > end { return }
    if entry.bounds.meets(box) { visit(entry) }
  }
}

// A sweep looks at every pair that overlaps along its axis. So for a village along a road that runs
// north, it has to go north too. A few pairs are enough to tell.
fn sweep_axis(roads: [Entry], buildings: [Entry]) -> Axis {
  var on_x = 0, on_y = 0
  for road in spaced_boxes(roads) {
    for building in spaced_boxes(buildings) {
      on_x += Int(road.left <= building.right and building.left <= road.right)
      on_y += Int(road.bottom <= building.top and building.bottom <= road.top)
    }
  }

  if on_x <= on_y { :x } else { :y }
}

fn spaced_boxes(entries: [Entry]) -> List<Bounds> {
  count = min(entries.size, 64)
  List.filled_by(count, i => entries[i * entries.size / count].bounds)
}
