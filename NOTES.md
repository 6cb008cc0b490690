# Notes

## Open questions about the spec
None.

## Rules that must always hold
1. Every building within the distance of a road is listed with that road, and no other is. One
   that's exactly at the distance is near, and none is called unaffected because its box or its pair
   was lost on the way.
2. No pair is listed twice, however many tiles its shapes share.
3. Every building is either in a pair or listed once as unaffected, and never both.
4. A crowded tile is split only if that reduces its load. Otherwise it's joined in blocks.
5. A crash never loses or repeats a committed tile, and never leaves half a table.
6. I'm never given a report or a schedule that's unfinished, damaged or about older tables as if it
   were good. Nor am I given one that mixes old and new tables, or two versions of a file, within the
   limit that README.md gives for files that older releases wrote.
7. Large files don't need large memory, and the amount of memory never changes a report or a
   schedule.
8. Input with bad lines and no good one never replaces my table. A large file that's plainly the
   wrong kind is refused without large memory.
9. With `--skip-bad`, no good line is left out, and no bad one is left out without being named and
   counted. The table is the same as from loading just the good lines, so a finished join of those
   stays finished.
10. The schedule has each of the report's pairs exactly once. For any d up to its distance, its lines
    with a distance of at most d are exactly the pairs of a join within d.
11. No near building is missing from the stretches, or counted twice on one side of a road.
12. An older release's store still opens, with finished joins finished and paused ones resumable.

## Other rules that a user would notice
Loading:
- Blank lines and comments have line numbers, but aren't bad and aren't counted. Lines end with LF or
  CR LF, and a comment that goes on after a bare CR is a bad line.
- A skipped line runs to the next LF, so rows that only a bare CR separates are skipped as one line.
- Skipped lines are named as they're met, even if the load is then refused.
- A long line with several faults may be named for any of them.
- A repeated id is only looked for once every line has been read, and a skipped line doesn't use up
  its id. A shape in several pieces is one MULTI row.
- Fractions, third coordinates, `EMPTY` and rings that don't close make a line bad, and are never
  rounded or mended.

Shapes:
- A building is the ground that it covers. A road that lies wholly inside one is at distance 0, and
  one in a courtyard is measured to the courtyard's walls.
- Either table may hold any kind of shape. A closed LINESTRING covers no ground.

Stores:
- `load` only makes a store in a new or empty folder, and the store is for the user who made it.
- A second `load`, `join` or `drop` on a store is refused at once, and doesn't wait.
- Each distance keeps its own join. Once a table changes, that join has no report, and running it
  again starts over. Loading the same rows in the same order isn't a change, unless the table was
  loaded by a release whose stamps were CRCs.
- A table's stamp guards against accidents, and not against someone who prepares both tables.
- Each `join` first reads both tables and its own files in full, even if it's paused or finished, so
  damage anywhere in them stops it. `schedule` reads both tables and the result in full. `report`
  reads all of the result, but only the tables' stamps, unless an older release made the result.
  `status` only reads how each file ends.
- `schedule` sorts in the store's folder, so it has to be able to write there.

Joining:
- A join may be resumed with a different `--memory`, which is at least 1K. One that pauses for
  `--max-tiles` exits with 0, and prints "unfinished".
- Laying out the tiles is one commit, and so is sorting the result, so a kill repeats that step.
- A tile's load is its number of boxes, and each shape has one box, however long it is. So a heap of
  shapes, or long roads that run both ways, are never split, and their time grows with the roads
  times the buildings.
- Cuts in a large tile are chosen from a sample, so one that would only just help may be missed.
- Tiles that lack either roads or buildings are skipped, and aren't counted as joined.

Schedules:
- The closest spot is chosen before any rounding. Of equally close spots it's the first along the
  road, so a road that starts inside a building gives 0.
- Chainage adds up the pieces before the spot and the part of a piece up to it, each rounded to the
  nearest whole number, halves up. It may pass 64 bits. Repeated points make no piece.
- Side is `both` at distance 0, and at a bend it's the outside. Otherwise it's `left` or `right` if
  all of the building's closest points are strictly on that side of the piece that reaches the spot
  (the first piece, at the road's start), and else `both`.
- A road that turns straight back has no bend there, and nor has the start of one that ends where it
  began.
- A road that has no chainage has one stretch for all of its near buildings.
