// Which buildings a report calls near, however the join is divided into tiles.
import random
import server/scenarios
import ../main {
  buildings_at, load_tables, output, report_within_5, street, with_highways, with_loaded_store,
  with_tool,
}
import ../model { input_text }
import ../plane { max_coordinate }

test "a building exactly at the distance is near" with scenarios {
  with_loaded_store(() => {
    expect output("join db --within 5")
      == "within 5: 4 pairs, 2 unaffected buildings; 1 tile joined (0 in blocks), 0 split\n"
    expect output("join db --within 4").starts_with("within 4: 2 pairs, 4 unaffected buildings;")
    expect output("report db --within 5") == report_within_5
  })
}

test "no building is lost far from the origin" with scenarios {
  with_tool(() => {
    load_tables(
      "1 LINESTRING (7654000 0, 7655000 0)\n",
      "10 POINT (7654321 5)\n11 POINT (7654400 6)\n12 POINT (7655003 4)\n",
    )
    expect output("join db --within 5 --memory 1400K")
      == "within 5: 2 pairs, 1 unaffected building; 1 tile joined (0 in blocks), 0 split\n"
    expect output("report db --within 5")
      == "status,building,road\nnear,10,1\nunaffected,11,\nnear,12,1\n"
  })
}

test "a road in a courtyard or inside a building is near it, but a ring road around one isn't"
    with scenarios {
  with_highways(() => {
    _ = output("join db --within 5")
    expect output("report db --within 5").ends_with("\nnear,101,1\nunaffected,102,\nnear,103,3\n")
  })
}

test "the report matches the model, whatever the memory and wherever it pauses" (seed: u32)
    with scenarios {
  var rng = random.new(seed)
  spread = [4, 20, 60][rng.below(3)]
  (road_count, building_count, distance) = (rng.below(8), rng.below(25), rng.below(7))
  road_rows = model.random_rows(edit rng, road_count, spread)
  building_rows = model.random_rows(edit rng, building_count, spread)
  with_tool(() => {
    _ = output("load db roads -", input_text(road_rows))
    _ = output("load db buildings - --memory 2K", input_text(building_rows))
    for pause in ["--max-tiles {rng.below(3)}", ""] {
      _ = output("join db --within {distance} --memory {1 << rng.below(4)}K {pause}")
    }

    expect output("report db --within {distance}")
      == model.report(road_rows, building_rows, distance)
  })
}

test "the report matches the model across the whole range of coordinates" (seed: u32)
    with scenarios {
  var rng = random.new(seed)
  (road_rows, building_rows) =
    (model.random_rows(edit rng, 6, 10), model.random_rows(edit rng, 15, 10))

  // The shapes reach 20 from the origin, so roads' boxes grow past the edge of the world.
  (distance, scale) = (rng.below(8), max_coordinate / 20)
  with_tool(() => {
    load_tables(input_text(road_rows, scale), input_text(building_rows, scale))
    _ = output("join db --within {distance * scale} --memory 2K")
    expect output("report db --within {distance * scale}")
      == model.report(road_rows, building_rows, distance)
  })
}

// With 1K of memory, a tile holds 4 boxes and the first layout has at most 4 tiles.
test "crowded tiles are split until they fit" with scenarios {
  with_tool(() => {
    load_tables(street, buildings_at(List.filled_by(32, i => 10 * i)))
    expect output("join db --within 3 --memory 1K")
      == "within 3: 32 pairs, 0 unaffected buildings; 16 tiles joined (0 in blocks), 12 split\n"
  })
}

test "a tile that no split would help is joined in blocks" with scenarios {
  with_tool(() => {
    load_tables(street, buildings_at(List.filled(32, 10)))
    expect output("join db --within 3 --memory 1K")
      == "within 3: 32 pairs, 0 unaffected buildings; 1 tile joined (1 in blocks), 0 split\n"
  })
}

test "splitting goes on only while it helps" with scenarios {
  with_tool(() => {
    load_tables(street, buildings_at(List.filled_by(80, i => 1000 * (i % 8))))
    expect output("join db --within 3 --memory 1K")
      == "within 3: 80 pairs, 0 unaffected buildings; 8 tiles joined (8 in blocks), 4 split\n"
  })
}

test "a pair that shares every tile is reported once" with scenarios {
  with_tool(() => {
    others = List.filled_by(32, i => "{i + 1} POINT ({10 * i} 900)")
    load_tables(
      "0 LINESTRING (0 0, 310 900)\n{others.join("\n")}",
      "7 LINESTRING (0 0, 310 0, 310 800)",
    )
    expect not output("join db --within 3 --memory 2K").contains("1 tile joined")
    expect output("report db --within 3") == "status,building,road\nnear,7,0\n"
  })
}
