# shapejoin

Finds every building within a given distance of a road, in tables too large for memory. It lists
each near pair once, and the buildings that no road affects.

## Running it

Build it with `stet build -o tmp/shapejoin`, and put that on your PATH.

```sh
echo '1 LINESTRING (0 0, 100 0)' > roads.txt
cat > buildings.txt <<END
10 POLYGON ((10 5, 20 5, 20 15, 10 15, 10 5))
11 POLYGON ((30 6, 40 6, 40 16, 30 16, 30 6))
END

shapejoin load town roads roads.txt
shapejoin load town buildings buildings.txt
shapejoin join town --within 5
shapejoin report town --within 5
```

The report is CSV, in order of building and then road. Building 10 is exactly 5 away, so it's near.

```text
status,building,road
near,10,1
unaffected,11,
```

| Command | What it does |
|-|-|
| `load STORE roads\|buildings FILE` | Replaces a table, and makes the folder STORE if need be. FILE may be `-` |
| `join STORE --within D` | Runs the join, or carries on after a kill, a crash or `--max-tiles N` |
| `report STORE --within D` | Prints a finished join |
| `status STORE` | Shows the tables and how far each join has got, even while one runs |
| `drop STORE --within D` | Removes a join |

Each line of input has an id, which is a 64-bit integer, and a WKT `POINT`, `LINESTRING` or `POLYGON`,
or a `MULTI` form of one. Coordinates are whole numbers from -10^18 to 10^18 on a flat plane, so
choose a unit such as millimeters. The distance is a whole number of the same unit, up to 10^18.

`load` and `join` take `--memory`, which is 64M by default. The program itself takes a few megabytes
more. On one core, 10 million buildings (1.2 GB) load in about 11 seconds, and are joined with
200,000 roads in about 35, using under 20 MB.

Lines have no size limit. One whose first 65,536 bytes show that it's bad is refused in a few
megabytes, however long it is. Any other line may be held whole, and has to fit in memory. That
includes one that first goes wrong later, or whose only fault is to repeat another line's id. Any
one shape has to fit too, at about 120 bytes a point.

Each building is compared with every road whose box it meets. So a join is much quicker if long,
slanting roads are given as short stretches, each in a row of its own.

A huge shape may be read again for each tile that it touches. A small `--memory` makes more tiles,
and so makes such a join slow. A polygon of 800,000 points over a million buildings takes a second
at 64M, and 7 at 1M.

The exit code is 1 for bad input or a refusal, 2 for a wrong command line, and 3 for a file that
can't be read or written, or is damaged. Lost output is 3 too, or 141 if a pipe was closed. Load a
damaged table again, and drop a damaged join.

## How it works

1. It samples both tables and cuts the plane into tiles with even loads (src/layout.stet).
2. It copies each shape's box into the tiles that it touches, with a road's box grown by the
   distance. A crowded tile is split in two while that reduces its load (src/partition.stet).
3. It sweeps each tile for boxes that meet, in blocks if it's still crowded. A pair belongs to the
   tile that has the bottom left corner of the boxes' overlap, and only there are its true outlines
   compared (src/tile_join.stet).
4. It commits after each tile (src/join.stet), and at the end sorts the pairs on disk.

## What's proved, and what's tested

Each stage's decisions are proved. Carrying data from one stage to the next, through files, is only
tested, so no single proof runs from the input to the report.

Proved:
- **Nearness.** Two shapes are called near exactly when a spot on an edge of one is within the
  distance of a spot on an edge of the other, ties included, or a corner of one is inside an area of
  the other by the even-odd rule. src/nearness.stet has that definition. Reading shapes from WKT, and
  putting their pieces in order, is only tested.
- **Boxes.** Near shapes have boxes that meet, once the road's is grown by the distance.
- **Tiles.** The tiles cover the plane with no gap or overlap. Two boxes that meet have exactly one
  owning tile, before and after any split, and both touch it. A box is added once to each tile that
  it touches, and to no other. A box that's added to a tile stays there: it's held until it's
  written in a page that's linked to the tile's earlier ones, and a flush writes all that's held.
  That every row's box gets that far, that every tile is flushed and queued, and that pages read
  back from the work file, is only tested.
- **The sweep.** Given a block of roads and a block of buildings, it finds each pair whose boxes
  meet once, and no other. Every pair that it finds is handed on, once and unchanged. It stops
  looking for a box's partners as soon as it's past that box. That every two blocks are swept, and
  that each pair which the tile owns then has its outlines compared, is only tested.
- **The result.** Of the pairs and buildings that the sorter gives, each pair is listed once, and
  each building is either in a pair or listed once as unaffected, never both. Sorting, saving those
  lines and printing them are only tested.
- **Memory, counted in items.** `--memory` limits the boxes in a block, the candidates in a batch,
  the edges of the roads that are held (apart from one road), the links waiting to be sorted and the
  runs in a merge. A crowded tile's two blocks fit in that limit together. Laying out, splitting,
  joining and sorting are each given the limit that was asked for. Bytes are only tested.
- **Commits.** A checkpoint is only saved once all that was written before it has been synced, and it
  ends where the synced work does. Work is only removed, or started over, after its checkpoint has
  gone, and a join only removes it once its result is saved. These are about the order of calls.
  What a crash then leaves is only tested.
- **Reports.** No result is made while a tile is waiting. A report is only printed from a result that
  has the distance that was asked for and the present tables' stamps. A stamp is a count of rows and
  64 bits of their SHA-256, and that it changes with the table is only tested.

Checked as it runs:
- Each record's checksum, as it's read, and that a paused join's work file is its own.
- A split is only used if each half has at most two thirds of the tile's boxes. That a helpful cut
  is found is only tested.
- Before a result is saved: that the sorter's output is in order with no repeat, and that it has as
  many pairs as were committed and as many buildings as the table.

Only tested:
- The whole report, against a plain model that compares every building with every road, on generated
  shapes, with different amounts of memory, and with coordinates up to 10^18. A script also joins a
  million buildings.
- That kills, power cuts and failing disks lose no committed tile, repeat none and leave no half
  table, and that two commands at once act as if one came first. The exception is `status`, which
  may show a join or a drop part of the way through.
- That a line which is bad in its first 65,536 bytes is refused in small memory, and that a good one
  of any length is taken.
- That damaged files and joins of older tables are refused.
- Speed. Scripts join a city, a road of 250,000 pieces that come in no order, and a row of a million
  roads and buildings in one tile.
- Memory in bytes. Tests join a crowded tile, and fill the sorter, under a limit. slow/memory.sh
  measures the built program on millions of shapes. The gate doesn't run it, so run it by hand after
  changing how data is held.
