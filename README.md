# shapejoin

Finds every building within a given distance of a road, in tables too large for memory. It lists
each near pair once, and the buildings that no road affects. It also schedules the near buildings
along each road, and groups them into stretches that might share a barrier.

## Running it

Build it with `stet build -o tmp/shapejoin`, and put that on your PATH.

```sh
echo '1 LINESTRING (0 0, 100 0)' > roads.txt
cat > buildings.txt <<END
10 POLYGON ((10 5, 20 5, 20 15, 10 15, 10 5))
11 POLYGON ((30 6, 40 6, 40 16, 30 16, 30 6))
END

shapejoin load town roads roads.txt
shapejoin load town buildings buildings.txt
shapejoin join town --within 5
shapejoin report town --within 5
```

The report is CSV, in order of building and then road. Building 10 is exactly 5 away, so it's near.

```text
status,building,road
near,10,1
unaffected,11,
```

`shapejoin schedule town --within 5` then says where each near building is, in order of road,
chainage and building. Chainage is how far along the road its closest spot lies, side is `left`,
`right` or `both` as you face along it, and the distance is rounded up. NOTES.md has the exact rules.

```text
road,chainage,side,distance,building
1,10,left,5,10
```

With `--gap G`, it prints the stretches on each side of each road, in which no building is more than
G past the one before. A road that isn't one line with some length has no chainage or side, so those
fields are empty.

```text
road,side,from,to,buildings,nearest
1,left,10,10,1,5
```

| Command | What it does |
|-|-|
| `load STORE roads\|buildings FILE [--skip-bad]` | Replaces a table, and makes the folder STORE if need be. FILE may be `-` |
| `join STORE --within D` | Runs the join, or carries on after a kill, a crash or `--max-tiles N` |
| `report STORE --within D` | Prints a finished join |
| `schedule STORE --within D [--gap G]` | Measures a finished join's pairs. It may run beside any other command |
| `status STORE` | Shows the tables and how far each join has got, even while one runs |
| `drop STORE --within D` | Removes a join |

Each line of input has an id, which is a 64-bit integer, and a WKT `POINT`, `LINESTRING` or `POLYGON`,
or a `MULTI` form of one. Coordinates are whole numbers from -10^18 to 10^18 on a flat plane, so
choose a unit such as millimeters. The distance is a whole number of the same unit, up to 10^18.

One bad line refuses a load. With `--skip-bad`, each bad line is left out and named on standard
error, and the good lines replace the table.

```text
shapejoin: skipped line 2, column 12: expected `(`
buildings: 3 shapes, 1 bad line skipped
```

The load is still refused, and the old table stays, if two good lines have one id. So it is if the
input has bad lines and no good one, since that's the wrong kind of file. If a skipped line can't be
named, even because a pipe was closed, the load stops with exit code 3.

Some loads may surprise you:
- With `--skip-bad`, one good line is enough, so a file that's cut short or mostly bad loads.
- Empty input, or only comments and blank lines, empties the table.
- A line that begins with `#` is a comment, even if a row follows on it.
- Ids are signed 64-bit numbers, and leading zeros aren't kept.
- A load that exits with 3 leaves either the old table or the whole new one.

`load`, `join` and `schedule` take `--memory`, which is 64M by default. The program itself takes a few
megabytes more. On one core, 10 million buildings (1.2 GB) load in about 11 seconds, and are joined
with 200,000 roads in about 35, using under 20 MB.

Lines have no size limit. One whose first 65,536 bytes show that it's bad is refused or skipped in
a few megabytes, however long it is. Any other line may be held whole, and has to fit in memory. That
includes one that first goes wrong later, or whose only fault is to repeat another line's id. Any
one shape has to fit too, at about 120 bytes a point. `schedule` holds one road and one building, at
about 180.

Each building is compared with every road whose box it meets. So a join is much quicker if many long,
slanting roads are given as short stretches, each in a row of its own.

A finely drawn road costs little more than a plain one. A slanting road of 100,000 pieces is joined
with a million houses within 2 km in about 2 seconds. The exception is a building that's less than a
piece's length out of reach, at a vast distance. 100,000 of those take a second if the distance is
20,000 pieces' lengths, and 45 if it's 20 million.

A huge shape may be read again for each tile that it touches. A small `--memory` makes more tiles,
and so makes such a join slow. A polygon of 800,000 points over a million buildings takes a second
at 64M, and 7 at 1M.

A schedule usually takes one to six times as long as its join. A road of 100,000 pieces beside 100,000
buildings takes about a second, and 3 million pairs on one road take 5. The smaller shape of a pair
may be read again for each, so 3 million pairs of routes of 1,500 pieces and buildings of 100 corners
take about 20.

A schedule is slower when many pieces are within a few units of being the closest, which the join
needn't tell apart. So 100,000 buildings take about 5 seconds if they're 30,000 pieces' lengths from
a slanting road, and 30 if they're all by the center of a circular one. Long pieces that cross or lie
close together also take several seconds.

The exit code is 1 for bad input or a refusal, 2 for a wrong command line, and 3 for a file that
can't be read or written, or is damaged. Lost output is 3 too, or 141 if a pipe was closed. Load a
damaged table again, and drop a damaged join.

A file that's part one version and part another, as a resumed copy can leave, is damaged too. `join`,
`report` and `schedule` look for that as they open their files, so don't copy over a store while one
is running. `status` doesn't look.

Stores from older releases still open, and a mix in their tables is noticed. But a mix may not be
noticed in a result or a paused join that such a release wrote. Nor can a join that it ran on a mixed
table be told from a good one, once that table has been loaded again. If in doubt, `drop` those joins
and run them again.

## How it works

1. It samples both tables and cuts the plane into tiles with even loads (src/layout.stet).
2. It copies each shape's box into the tiles that it touches, with a road's box grown by the
   distance. A crowded tile is split in two while that reduces its load (src/partition.stet).
3. It sweeps each tile for boxes that meet, in blocks if it's still crowded. A sweep that passes too
   many that don't is divided in two (src/sweep.stet). A pair belongs to the tile that has the bottom
   left corner of the boxes' overlap, and only there are its true outlines compared
   (src/tile_join.stet).
4. It commits after each tile (src/join.stet), and at the end sorts the pairs on disk.

A schedule finds each pair's rows by sorting (src/survey.stet), searches the larger shape's edges for
the closest spot (src/closest.stet), taking the smaller's in runs (src/run_search.stet), and sorts the
measured lines.

## What's proved, and what's tested

The rules below are proved one at a time, and no single proof runs from the input to the report. What
connects them is only tested: carrying data from one stage to the next, sorting it, printing it, and
applying each rule with the `--within` or `--gap` that you gave.

Proved:
- **Loading.** A table is only finished once the input has ended. Each good line's row is added, and
  no other. With `--skip-bad`, each bad line is counted and gets a message on standard error, in order.
  Without it, a bad line stops the load. Input with bad lines and no good one never makes a table, and
  no other input is refused as the wrong kind. Telling where lines end and which are bad, refusing a
  repeated id, writing the rows, and what the messages and the summary say, are only tested.
- **Nearness.** Two shapes are called near exactly when a spot on an edge of one is within the
  distance of a spot on an edge of the other, ties included, or a corner of one is inside an area of
  the other by the even-odd rule. src/nearness.stet has that definition. Reading shapes from WKT, and
  putting their pieces in order, is only tested.
- **Boxes.** Near shapes have boxes that meet, once the road's is grown by the distance.
- **Tiles.** The tiles cover the plane with no gap or overlap. Two boxes that meet have exactly one
  owning tile, before and after any split, and both touch it. A box is added once to each tile that
  it touches, and to no other, and is kept until it's written with the tile's other boxes. That every
  shape's box gets that far, and that every tile is written out, read back and joined, is only tested.
- **The sweep.** Given a block of roads and a block of buildings, it finds each pair whose boxes
  meet once, and no other, however it's divided. Every pair that it finds is handed on, once and
  unchanged. It stops looking for a box's partners as soon as it's past that box. That every two blocks
  are swept, and that each pair which the tile owns is then compared, and kept if it's near, is only
  tested.
- **The result.** Of the pairs and buildings that the sorter gives, each pair is listed once, and
  each building is either in a pair or listed once as unaffected, never both.
- **Memory, counted in items.** `--memory` limits the boxes in a block, the candidates in a batch,
  the edges of the roads that are held (apart from one road), the links waiting to be sorted and the
  runs in a merge. A crowded tile's two blocks fit in that limit together. Laying out, splitting,
  joining and sorting are each given the limit that was asked for. Bytes are only tested.
- **Commits.** A checkpoint is only saved once all that was written before it has been synced, and it
  ends where the synced work does. Work is only removed, or started over, after its checkpoint has
  gone, and a join only removes it once its result is saved. These are about the order of calls.
  What a crash then leaves is only tested.
- **Reports.** No result is made while a tile is waiting. A report is only printed from a result that
  has the distance that was asked for and the present tables' stamps. A stamp is a count of rows and
  64 bits of their SHA-256, and that it changes with the table is only tested.
- **A schedule's distances.** For any d up to `--within`, a building is measured as at most d from a
  road exactly when the two are near within d, as defined above. Distance 0 has the side `both`, if
  the road has sides. Every other side is only tested, and so is chainage, apart from the arithmetic
  that rounds a length. So are finding each pair's rows, and dropping a road's repeated points.
- **Stretches.** A building counts on its own side, on each if it's on both, and once if its road has
  no sides. Of the buildings that the sorter gives, the stretches on each side of each road count
  every one once. One joins the stretch before exactly when it's on the same side of the same road and
  at most the gap further on. That every near building reaches the sorter is only tested.
- **A schedule's sources.** It's measured from a result at the distance that was asked for, and from
  tables that have that result's stamps. It takes no lock, writes to no file but its own temporary
  ones, and gives each sorter the memory that was asked for.

Checked as it runs:
- Each record's checksum, as it's read.
- As a file is opened: that a table's rows give its stamp, that each page of a result is for the
  result's own tables and distance, and that a paused join's work has the checksum that was committed.
- A split is only used if each half has at most two thirds of the tile's boxes. That a helpful cut
  is found is only tested.
- Before a result is saved: that the sorter's output is in order with no repeat, and that it has as
  many pairs as were committed and as many buildings as the table.
- Before a schedule is printed: that each pair's rows were found and are near, and that it has as
  many pairs as the join counted.

Only tested:
- The whole report, against a plain model that compares every building with every road, on generated
  shapes, with different amounts of memory, and with coordinates up to 10^18. A script also joins a
  million buildings.
- The whole schedule and its stretches, against a plain model in fractions, in the same ways. That
  damage prints none of it, and that it's never a mix of tables, whichever command runs beside it. A
  disk that fails while the sorted lines are being printed leaves part of them, and exits with 3.
- That kills, power cuts and failing disks lose no committed tile, repeat none and leave no half
  table, and that two commands at once act as if one came first. The exception is `status`, which
  may show a join or a drop part of the way through.
- That a line which is bad in its first 65,536 bytes is refused or skipped in small memory, and that
  a good one of any length is taken.
- That skipping gives the same table, byte for byte, as loading just the good lines, on generated
  files and on one of two million lines.
- That damaged files, mixed files and joins of older tables are refused, and that two older releases'
  stores open and carry on.
- Speed. Scripts join a city, a road of 250,000 pieces that come in no order, and a row of a million
  roads and buildings in one tile. Others join finely drawn, slanting roads within a wide distance,
  and bent routes in one tile. More schedule long roads, a huge building, 2 million pairs, and detailed
  buildings beside detailed roads.
- Memory in bytes. Tests join a crowded tile, and fill the sorter, under a limit. slow/memory.sh
  measures the built program on millions of shapes. The gate doesn't run it, so run it by hand after
  changing how data is held.
