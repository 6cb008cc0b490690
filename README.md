# shapejoin

shapejoin finds every building within a given distance of a road, in tables that are too large for
memory. It's meant for designers of noise barriers. It reports which buildings each road affects,
lists them in order along the road, and groups them into stretches that might share a barrier.

## Running it

Build the program in the project's folder, and move to an empty one.

```sh
stet build -o tmp/shapejoin
export PATH="$PWD/tmp:$PATH"
cd "$(mktemp -d)"
```

Load the roads and the buildings into a store, which is a folder, and join them within a distance.

```sh
echo '1 LINESTRING (0 0, 100 0)' > roads.txt
cat > buildings.txt <<END
10 POLYGON ((10 5, 20 5, 20 15, 10 15, 10 5))
11 POLYGON ((30 6, 40 6, 40 16, 30 16, 30 6))
12 POINT (25 3)
13 POINT (70 -4)
END

shapejoin load town roads roads.txt
shapejoin load town buildings buildings.txt
shapejoin join town --within 5
```

```text
roads: 1 shape
buildings: 4 shapes
within 5: 3 pairs, 1 unaffected building; 1 tile joined (0 in blocks), 0 split
```

The report is CSV, in order of building and then road. Building 10 is exactly 5 away, so it's near.

```sh
shapejoin report town --within 5
```

```text
status,building,road
near,10,1
unaffected,11,
near,12,1
near,13,1
```

The schedule lists the near buildings in order of road, chainage and building. Chainage is how far
along the road the closest spot lies. The side is `left`, `right` or `both` as you face along the
road, and the distance is rounded up. A road that isn't one line with some length has no chainage or
side, so those fields are empty. NOTES.md has the exact rules.

```sh
shapejoin schedule town --within 5
```

```text
road,chainage,side,distance,building
1,10,left,5,10
1,25,left,3,12
1,70,right,4,13
```

With `--gap`, the schedule shows the stretches on each side of each road. No building in a stretch
is more than the gap past the one before it.

```sh
shapejoin schedule town --within 5 --gap 20
```

```text
road,side,from,to,buildings,nearest
1,left,10,25,2,3
1,right,70,70,1,4
```

### Commands

| Command | What it does |
|-|-|
| `load STORE roads\|buildings FILE [--skip-bad]` | It replaces a table, and makes the store if need be. FILE may be `-`. |
| `join STORE --within D [--max-tiles N]` | It runs the join, or carries on after a kill, a crash or a pause after N tiles. |
| `report STORE --within D` | It prints a finished join. |
| `schedule STORE --within D [--gap G]` | It measures a finished join's pairs, and may run beside any other command. |
| `status STORE` | It shows the tables and how far each join has got, even while one runs. |
| `drop STORE --within D` | It removes a join. |

`load`, `join` and `schedule` take `--memory`, which is 64M by default.

The exit code is 1 for bad input or a refusal, and 2 for a wrong command line. It's 3 for lost
output, or for a file that can't be read or written or is damaged, but 141 if a pipe was closed.
Load a damaged table again, and drop a damaged join.

### Input

Each line has an id and a WKT `POINT`, `LINESTRING` or `POLYGON`, or a `MULTI` form of one.
Coordinates and distances are whole numbers on a flat plane, so choose a unit such as millimeters.

One bad line refuses a load, and the old table stays. With `--skip-bad`, each bad line is left out
and named on standard error, and the good lines replace the table.

## Limits and surprises

### Loads that may surprise you
- Even with `--skip-bad`, a load is refused if two good lines have one id, or if there are bad lines
  and no good one.
- With `--skip-bad`, one good line is enough, so a file that's cut short or mostly bad loads.
- If a skipped line can't be named, even because a pipe was closed, the load exits with 3 and the
  old table stays. Any other load that exits with 3 leaves either the old table or the whole new
  one.
- Input that's empty, or has only comments and blank lines, empties the table.
- A line that begins with `#` is a comment, even if a row follows on it.
- Ids are signed 64-bit numbers, and leading zeros aren't kept.

### Size and memory
- Coordinates run from -10^18 to 10^18, and a distance may be up to 10^18.
- The program takes a few megabytes more than `--memory`.
- Any one shape has to fit in memory, at about 120 bytes a point. `schedule` holds one road and one
  building, at about 180.
- Lines have no size limit. One whose first 65,536 bytes show that it's bad is refused or skipped in
  a few megabytes. Any other has to fit in memory, even if it goes wrong later or repeats an id.

### Speed
On one core, 10 million buildings (1.2 GB) load in about 11 seconds, and are joined with 200,000
roads in about 35, using under 20 MB. A finely drawn road costs little more than a plain one, and a
schedule usually takes one to six times as long as its join. These cases are slower:
- Each building is compared with every road whose box it meets. So give many long, slanting roads as
  short stretches, each in a row of its own.
- A huge shape may be read again for each tile, and less memory makes more tiles. A polygon of
  800,000 points over a million buildings takes a second at 64M, and 7 at 1M.
- A join is slow for buildings that are less than a piece's length out of reach, at a vast distance.
  It takes 45 seconds for 100,000 of them at 20 million pieces' lengths.
- A schedule may read the smaller shape again for each pair. It takes about 20 seconds for 3 million
  pairs of routes of 1,500 pieces and buildings of 100 corners.
- A schedule is slow when many pieces are nearly the closest. 100,000 buildings take about 5 seconds
  at 30,000 pieces' lengths from a slanting road, and 30 by the center of a circular one. Long
  pieces that cross or lie close together also take several seconds.

### Copied and older stores
- A file that mixes two versions, as a resumed copy can leave, is damaged. `join`, `report` and
  `schedule` look for that only as they open their files, so don't copy over a store while one runs.
  `status` doesn't look.
- Stores from older releases still open, and a mix in their tables is noticed. A mix may be missed
  in a result or a paused join that such a release wrote. So may a join that it ran on a mixed
  table, once that table is loaded again. If in doubt, drop those joins and run them again.

## What's proved, and what's only tested

These rules are proved one at a time, and no proof runs from the input to the report. Carrying data
between stages, sorting it, printing it and applying each rule with your `--within` or `--gap` are
only tested.

- **Loading.** A table is finished only once the input has ended, and is given just the good lines'
  rows. A bad line stops the load, or with `--skip-bad` is counted and gets a message, in order.
  Input is refused as the wrong kind exactly when it has bad lines and no good one. Telling where
  lines end and which are bad, refusing a repeated id, writing the rows and wording the messages are
  only tested.
- **Nearness.** Two shapes are called near exactly when their edges come within the distance, ties
  included, or a corner of one is inside an area of the other by the even-odd rule. Reading shapes
  and putting their pieces in order are only tested.
- **Finding pairs.** Near shapes have boxes that meet, once the road's is grown by the distance. The
  tiles cover the plane with no gap or overlap, each box that's placed goes once to each tile that
  it touches, and exactly one tile owns each two boxes that meet. A sweep of two blocks of boxes
  hands on each pair that meets once, and no other. That every box is placed, every tile and block
  is joined and every owned pair is compared is only tested.
- **Reports.** Of what the sorter gives, each pair is listed once, and each building is either in a
  pair or listed once as unaffected. No result is made while a tile is waiting. A report is printed
  only from a result for your distance and the present tables' stamps. A stamp is a count of rows
  and 64 bits of their SHA-256, and that it changes with the table is only tested.
- **Commits.** A checkpoint is saved only once its work is synced. Work is removed only after its
  checkpoint, and a join removes it only once the result is saved. What a crash then leaves is only
  tested.
- **Memory.** `--memory` limits the boxes in a block, the candidate pairs in a batch, the edges of
  the roads that are held (apart from one road), the items waiting to be sorted and the runs in a
  merge. Memory in bytes is only tested.
- **Schedules.** For any d up to `--within`, a building is measured as at most d from a road exactly
  when the two are near within d. At distance 0 it's on `both` sides, if the road has sides. A
  schedule is measured from a result for your distance and the tables that it names, takes no lock,
  and writes only temporary files. Other sides, chainage, dropping repeated points and finding each
  pair's rows are only tested.
- **Stretches.** A building counts on its own side, on each if it's on both, and once if its road
  has no sides. Each one that the sorter gives is counted once there, and joins the stretch before
  exactly when it's at most the gap further on. That every near building reaches the sorter is only
  tested.

Some rules are checked as the program runs. Each record has a checksum, a table's rows have to give
its stamp, and a result's pages and a paused join's work have to belong together. A split is used
only if each half has at most two thirds of the tile's boxes. A result is saved only if it's in
order and has as many pairs and buildings as it should, and a schedule is printed only if all of the
join's pairs were found and are near.

These things are only tested:
- Whole reports, schedules and stretches are compared with slow, plain models, on generated shapes,
  with different amounts of memory and coordinates up to 10^18.
- Simulated kills, power cuts and failing disks lose no committed tile, repeat none and leave no
  half table. A disk that fails while a schedule is printing leaves part of it, and the exit code is
  3.
- Two commands at once act as if one came first, except that `status` may show a join or a drop part
  of the way through.
- Damaged files, mixed files and joins of older tables are refused, and two older releases' stores
  open and carry on.
- Skipping bad lines gives the same table as loading just the good ones, and a huge bad line needs
  little memory.
- Scripts check the built program's speed on inputs of up to millions of shapes.

## Finding your way in the code

A join samples both tables and cuts the plane into tiles (src/layout.stet). It copies each shape's
box into the tiles that it touches, and splits crowded ones (src/partition.stet). It sweeps each
tile for boxes that meet (src/sweep.stet), compares their true outlines (src/tile_join.stet), and
commits after each tile (src/join.stet). A schedule finds each pair's rows by sorting
(src/survey.stet), and searches the larger shape for the closest spot (src/closest.stet).
src/nearness.stet defines what's near, and src/store.stet says how older stores differ.

Each module's tests are beside it. Those of whole commands are in src/end_to_end/, by subject, and
the scripts in test/ run the built program. To check a change, run `stet prove --thorough` and then
`stet test --thorough --scripts`. Run slow/memory.sh by hand too, if you've changed how data is
held.
