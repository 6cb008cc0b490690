// What `schedule` prints, with and without `--gap`.
import random
import server/scenarios { run_command }
import ../main { buildings_at, load_tables, not_joined, output, street, with_highways, with_tool }
import ../model { input_text }
import ../plane { max_coordinate }
import ../schedule
import ../schedule_model

// Road 4 crosses the world five times, so its chainage passes 64 bits.
const winding_roads = """
  1 LINESTRING (0 0, 100 0, 100 0, 20 60)
  2 LINESTRING (1000 0, 1001 1, 1002 2, 1004 4, 1004 50)
  3 MULTILINESTRING ((0 30, 10 30), (0 20, 10 20))
  4 LINESTRING (-W 1000, W 1000, W 2000, -W 2000, -W 3000, W 3000, W 4000, -W 4000, -W 5000, W 5000)
  """

const scattered_buildings = """
  10 POLYGON ((10 5, 20 5, 20 15, 10 15, 10 5))
  11 POINT (40 -20)
  12 POINT (50 -21)
  13 POINT (110 3)
  14 POLYGON ((60 -5, 65 5, 70 -5, 60 -5))
  15 POINT (-3 0)
  16 POINT (66 38)
  17 MULTIPOINT ((30 7), (30 -7))
  18 MULTIPOINT ((25 5), (42 49))
  19 POINT (1006 24)
  20 POLYGON ((995 -5, 1002 -5, 1002 5, 995 5, 995 -5))
  21 POINT (1001 54)
  22 POINT (999999999999999999 5003)
  9 POINT (-8 24)
  """

fn with_winding_roads(scene: fn()) {
  with_tool(() => {
    expect output("load db roads -", winding_roads.replace("W", "{max_coordinate}"))
      == "roads: 4 shapes\n"
    expect output("load db buildings -", scattered_buildings) == "buildings: 14 shapes\n"
    expect output("join db --within 20")
      == "within 20: 14 pairs, 1 unaffected building; 1 tile joined (0 in blocks), 0 split\n"
    scene()
  })
}

const schedule_within_20 = """
  road,chainage,side,distance,building
  1,0,both,3,15
  1,10,left,5,10
  1,30,both,7,17
  1,40,right,20,11
  1,63,both,0,14
  1,100,right,11,13
  1,150,right,10,16
  1,176,right,5,18
  2,0,both,0,20
  2,25,right,2,19
  2,51,left,5,21
  3,,,9,9
  3,,,5,10
  4,10000000000000003999,left,3,22

  """

test "the schedule lists each road's near buildings in order along it" with scenarios {
  with_winding_roads(() => {
    expect output("schedule db --within 20 {each("", "--memory 1K")}") == schedule_within_20
  })
}

test "buildings exactly at the distance from a slanting road of many pieces are scheduled"
    with scenarios {
  points = List.filled_by(41, i => "{30 * i} {40 * i}")
  with_tool(() => {
    load_tables(
      "1 LINESTRING ({points.join(", ")})\n",
      """
        10 POINT (200 1100)
        11 POINT (199 1100)
        12 POLYGON ((715 120, 725 120, 725 110, 715 110, 715 120))
        13 POINT (1500 2000)
        """,
    )
    expect output("join db --within 500 --memory 1G")
      == "within 500: 3 pairs, 1 unaffected building; 1 tile joined (0 in blocks), 0 split\n"
    expect output("schedule db --within 500") == """
      road,chainage,side,distance,building
      1,525,right,500,12
      1,1000,left,500,10
      1,2000,both,500,13

      """
  })
}

test "a schedule is all printed, though it takes more than one piece of output" with scenarios {
  positions = List.filled_by(2000, i => 10 * i)
  lines = positions.map(x => "1,{x},left,3,{x / 10}\n").join("")
  expect lines.size > schedule.piece_size
  with_tool(() => {
    load_tables(street, buildings_at(positions))
    _ = output("join db --within 3")
    expect output("schedule db --within 3") == "road,chainage,side,distance,building\n{lines}"
  })
}

test "a schedule with no pairs is just its heading" with scenarios {
  with_tool(() => {
    load_tables(street, each("", "1 POINT (0 6)"))
    _ = output("join db --within 5")
    expect output("schedule db --within 5") == "road,chainage,side,distance,building\n"
    expect output("schedule db --within 5 --gap 1") == "road,side,from,to,buildings,nearest\n"
  })
}

test "there's no schedule until these tables have been joined at this distance" with scenarios {
  with_winding_roads(() => {
    _ = output("join db --within 5 --max-tiles 0")
    for distance in [5, 19] {
      expect run_command("schedule db --within {distance}") == not_joined(distance)
    }

    _ = output("load db {each("roads", "buildings")} -", "1 LINESTRING (0 1, 100 1)\n")
    expect run_command("schedule db --within 20") == not_joined(20)
  })
}

const stretches_within_20 = """
  road,side,from,to,buildings,nearest
  1,left,0,30,3,3
  1,left,63,63,1,0
  1,right,0,0,1,3
  1,right,30,63,3,0
  1,right,100,100,1,11
  1,right,150,176,2,5
  2,left,0,0,1,0
  2,left,51,51,1,5
  2,right,0,25,2,0
  3,,,,2,5
  4,left,10000000000000003999,10000000000000003999,1,3

  """

test "buildings that are at most the gap apart share a stretch" with scenarios {
  with_winding_roads(() => {
    expect output("schedule db --within 20 --gap 26 {each("", "--memory 1K")}")
      == stretches_within_20
    expect output("schedule db --within 20 --gap 25").contains("1,right,150,150,1,10\n")
  })
}

test "stretches are all printed, though they take more than one piece of output" with scenarios {
  var expected = """
    road,side,from,to,buildings,nearest
    1,left,0,0,1,4
    1,right,0,0,1,4
    3,left,0,0,1,0
    3,right,0,0,1,0

    """
  for road in max_coordinate..max_coordinate + 16 {
    for side in ["left", "right"] {
      for dot in 0..16 {
        chainage = max_coordinate + 1000 * dot
        expected.add("{road},{side},{chainage},{chainage},1,0\n")
      }
    }
  }

  expect expected.size > schedule.piece_size
  with_highways(() => {
    _ = output("join db --within 5")
    expect output("schedule db --within 5 --gap 999") == expected
  })
}

test "a gap takes the same values as a distance" with scenarios {
  with_winding_roads(() => {
    for gap in [0, max_coordinate] { _ = output("schedule db --within 20 --gap {gap}") }
    for gap in ["2.5", "-1", "1000000000000000001", ""] {
      result = run_command("schedule db --within 20 --gap {gap}")
      expect (result.exit_code, result.stdout) == (2, "")
    }
  })
}

test "the schedule matches the model, whatever the memory and the scale" (seed: u32)
    with scenarios {
  var rng = random.new(seed)
  var road_rows = model.random_rows(edit rng, rng.below(5), 10)
  for edit row in road_rows {
    if rng.chance(0.7) { row.shape = schedule_model.random_road(edit rng, 12) }
  }

  building_rows = model.random_rows(edit rng, rng.below(12), 10)
  (distance, scale) = (rng.below(8), [1, 1, max_coordinate / 20][rng.below(3)])
  with_tool(() => {
    load_tables(input_text(road_rows, scale), input_text(building_rows, scale))
    _ = output("join db --within {distance * scale}")
    command = "schedule db --within {distance * scale} --memory {1 << rng.below(6)}K"
    expect output(command) == schedule_model.schedule(road_rows, building_rows, distance, scale)
    gap = rng.below(8) * scale
    expect output("{command} --gap {gap}")
      == schedule_model.stretches(road_rows, building_rows, distance, gap, scale)
  })
}
