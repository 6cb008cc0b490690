// The helpers for running the real main on a simulated machine, and the tests of its command line.
// The other tests that run it are in end_to_end/, which has a file for each subject.
import server/scenarios { CommandResult, read_file_bytes, run_command, write_file }
import ./plane { max_coordinate }

pub fn with_tool(scene: fn()) {
  scenarios.run(main, autostart: false, files: [("roads", roads), ("buildings", buildings)], scene)
}

// Runs a command that has to succeed, and returns what it prints.
pub fn output(arguments: Str, input: [u8] = []) -> Text {
  result = run_command(arguments, input)
  expect (result.exit_code, result.stderr) == (0, "")
  result.stdout
}

pub fn load_tables(road_rows: Str, building_rows: Str, folder: Str = "db") {
  _ = output("load {folder} roads -", road_rows)
  _ = output("load {folder} buildings -", building_rows)
}

pub fn failure(exit_code: Int, message: Str) -> CommandResult {
  CommandResult { exit_code, stderr: "shapejoin: {message}\n" }
}

pub fn damaged(path: Str) -> CommandResult { failure(3, "\"{path}\" is damaged") }

pub fn not_joined(distance: Int) -> CommandResult {
  failure(1, "there's no finished join of these tables within {distance}")
}

pub const no_id = "column 1: expected an id, which is a whole number of at most 64 bits"

pub fn contents_of(path: Str) -> List<u8> { read_file_bytes(path) else panic("the file was made") }

// A record has a header of 16 bytes, which begins with the size of the rest.
pub fn record_size(contents: [u8], at: Size) -> Size { 16 + Int(contents.load_le64(at)) }

// Puts the start of the other store's file over ours, as a resumed copy might.
pub fn overwrite_start(name: Str, size: Size) {
  (ours, theirs) = (contents_of("db/{name}"), contents_of("other/{name}"))
  write_file("db/{name}", theirs[..size] + ours[size..])
}

pub const roads = """
  1 LINESTRING (0 0, 100 0)
  2 LINESTRING (50 -50, 50 50)
  """

// Building 10 is exactly 5 from road 1, and 11 is one further. Building 12 is near both roads.
pub const buildings = """
  13 POLYGON ((200 200, 210 200, 210 210, 200 210, 200 200))
  10 POLYGON ((10 5, 20 5, 20 15, 10 15, 10 5))
  11 POLYGON ((30 6, 40 6, 40 16, 30 16, 30 6))
  12 POLYGON ((52 2, 60 2, 60 10, 52 10, 52 2))
  14 POINT (103 4)
  """

pub const report_within_5 = """
  status,building,road
  near,10,1
  unaffected,11,
  near,12,1
  near,12,2
  unaffected,13,
  near,14,1

  """

pub fn with_loaded_store(scene: fn()) {
  with_tool(() => {
    _ = output("load db roads roads")
    _ = output("load db buildings buildings")
    scene()
  })
}

pub const flawed_buildings = """
  10 POLYGON ((10 5, 20 5, 20 15, 10 15, 10 5))
  11 POLYGON EMPTY
  # surveyed twice

  12 POLYGON ((30 1, 40 1, 40 9, 30 9))
  12 POINT (30 6)
  13 POINT (50.5 2)
  14 POINT (103 4)
  15 POINT (60 1
  """

pub const street = "1 LINESTRING (0 0, 100000 0)"

// A small building at each of these positions beside the street.
pub fn buildings_at(positions: [Int]) -> Text {
  var rows = ""
  for id, x in positions { rows.add("{id} LINESTRING ({x} 3, {x + 2} 3)\n") }
  rows
}

// Joining these takes both splits and blocks.
pub fn with_busy_street(scene: fn()) {
  with_tool(() => {
    load_tables(street, buildings_at([0, 0, 0, 0, 0] + List.filled_by(12, i => 10 * i + 10)))
    scene()
  })
}

pub const small_join = "join db --within 3 --memory 1K"

// Returns what an undisturbed join prints, and its report, and then forgets it.
pub fn undisturbed_join() -> (Text, Text) {
  printed = (output(small_join), output("report db --within 3"))
  expect not printed.0.contains("(0 in blocks)") and not printed.0.contains(" 0 split")
  _ = output("drop db --within 3")
  printed
}

// This is of the join with the greatest distance.
pub fn tiles_joined() -> Int {
  (_, tally) = output("status db").cut_last(';')
  (tally?.words().first()?.to_int()) else panic("status shows a join")
}

// Road 1 is in a courtyard, 2 is a ring around a building, and 3 is inside one.
const enclosed_roads = """
  1 LINESTRING (24 1050, 60 1050)
  2 LINESTRING (0 2000, 100 2000, 100 2100, 0 2100, 0 2000)
  3 LINESTRING (40 3050, 60 3050)
  """

const enclosed_buildings = """
  101 POLYGON ((0 1000, 100 1000, 100 1100, 0 1100, 0 1000), (20 1020, 80 1020, 80 1080, 20 1080, 20 1020))
  102 POLYGON ((40 2040, 60 2040, 60 2060, 40 2060, 40 2040))
  103 POLYGON ((0 3000, 100 3000, 100 3100, 0 3100, 0 3000))
  """

// Loads those, and 16 highways that cross the world through the same 16 dots, which are 1,000
// apart.
pub fn with_highways(scene: fn()) {
  highway = "LINESTRING (-{max_coordinate} 0, {max_coordinate} 0)"
  highways = List.filled_by(16, i => "\n{max_coordinate + i} {highway}").join("")
  dots = List.filled_by(16, i => "\n{i + 1} POINT ({1000 * i} 0)").join("")
  with_tool(() => {
    expect output("load db roads -", "{enclosed_roads}{highways}") == "roads: 19 shapes\n"
    expect output("load db buildings -", "{enclosed_buildings}{dots}") == "buildings: 19 shapes\n"
    scene()
  })
}

test "a wrong command line exits with 2" with scenarios {
  with_tool(() => {
    wrong = each(
      "",
      "load db rivers roads",
      "load db roads roads --memory 12",
      "join db",
      "join db --within 5 --skip-bad",
      "join db --within -1",
    )
    expect run_command(wrong).exit_code == 2
  })
}
