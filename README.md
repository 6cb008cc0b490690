# shapejoin

Finds every building within a given distance of a road, in tables too large for memory. It lists
each near pair once, and the buildings that no road affects.

## Running it

Build it with `stet build -o tmp/shapejoin`, and put that on your PATH.

```sh
echo '1 LINESTRING (0 0, 100 0)' > roads.txt
cat > buildings.txt <<END
10 POLYGON ((10 5, 20 5, 20 15, 10 15, 10 5))
11 POLYGON ((30 6, 40 6, 40 16, 30 16, 30 6))
END

shapejoin load town roads roads.txt
shapejoin load town buildings buildings.txt
shapejoin join town --within 5
shapejoin report town --within 5
```

The report is CSV, in order of building and then road. Building 10 is exactly 5 away, so it's near.

```text
status,building,road
near,10,1
unaffected,11,
```

| Command | What it does |
|-|-|
| `load STORE roads\|buildings FILE` | Replaces a table, and makes the folder STORE if need be. FILE may be `-` |
| `join STORE --within D` | Runs the join, or carries on after a kill, a crash or `--max-tiles N` |
| `report STORE --within D` | Prints a finished join |
| `status STORE` | Shows the tables and how far each join has got, even while one runs |
| `drop STORE --within D` | Removes a join |

Each line of input has an id, which is a 64-bit integer, and a WKT `POINT`, `LINESTRING` or `POLYGON`,
or a `MULTI` form of one. Coordinates are whole numbers from -10^18 to 10^18 on a flat plane, so
choose a unit such as millimeters. The distance is a whole number of the same unit, up to 10^18.

`load` and `join` take `--memory`, which is 64M by default. The program itself takes a few megabytes
more, and any one shape has to fit in memory. On one core, 10 million buildings (1.2 GB) load in
about 11 seconds, and are joined with 200,000 roads in about 35, using under 20 MB.

The exit code is 1 for bad input or a refusal, 2 for a wrong command line, and 3 for a file that
can't be read or written, or is damaged. Load a damaged table again, and drop a damaged join.

## How it works

1. It samples both tables and cuts the plane into tiles with even loads (src/layout.stet).
2. It copies each shape's box into the tiles that it touches, with a road's box grown by the
   distance. A crowded tile is split in two while that reduces its load (src/partition.stet).
3. It sweeps each tile for boxes that meet, in blocks if it's still crowded. A pair belongs to the
   tile that has the bottom left corner of the boxes' overlap, and only there are its true outlines
   compared (src/tile_join.stet).
4. It commits after each tile (src/join.stet), and at the end sorts the pairs on disk.

## What's proved, and what's tested

Proved:
- A point is called near a straight edge exactly when some spot on the edge is within the distance,
  ties included. Extending that to two edges and to whole shapes is only tested.
- A shape's box holds all of its corners, and two edges that are called near have boxes that meet
  once one is grown by the distance.
- The tiles cover the plane with no gap or overlap. Two boxes that meet have exactly one owning
  tile, before and after any split, and both touch it. Copying the boxes there, and the sweep that
  finds them, are only tested.
- A split is only used if each half has at most two thirds of the tile's boxes, which is checked on
  every split. That a helpful cut is found is only tested.
- The budget limits how many boxes, candidates, roads and sorted runs are held at once, and a
  crowded tile is swept in blocks that fit in it together.
- A checkpoint is only saved once all that was written before it has been synced, and it ends where
  the synced work does. Work is only replaced after its checkpoint has gone, and a join only removes
  it once its result is saved.
- No result is made while a tile is waiting, and a report is only printed from a result that has the
  distance that was asked for and the stamps of the present tables.

Only tested:
- The whole report, against a plain model that compares every building with every road, on generated
  shapes and with different amounts of memory. A script also joins a million buildings.
- That kills, power cuts and failing disks lose no committed tile, repeat none and leave no half
  table, and that two commands at once act as if one came first.
- That damaged files and joins of older tables are refused.
- Memory in bytes. Tests join a crowded tile and fill the sorter under a limit. slow/memory.sh, which
  is run by hand, measures the built program on millions of shapes.

Checked as it runs: each record's checksum as it's read, and that no pair comes up twice.
